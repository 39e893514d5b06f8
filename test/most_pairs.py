#!/usr/bin/env python3
"""A tree at both limits, with over four million pairs.

Each of six branches splits the faults by a bit of their index, so almost every pair triggers.
"""
import collections

from served import MAX_CAUSES, MAX_LINKS, analyze, draw, engineer, reviewer, timed

faults = [draw(f"fault{i:04}") for i in range(MAX_CAUSES - 20)]
splits = []
for bit in range(6):
    sides = [[f for i, f in enumerate(faults) if i >> bit & 1 == side] for side in (0, 1)]
    splits.append(draw(f"split{bit}", "all_of", [draw(f"side{bit}{i}", "any_of", sides[i]) for i in (0, 1)]))
spare_links = MAX_LINKS - 6 * len(faults) - 19
event = draw("pairs", "any_of", splits + [draw("all-at-once", "all_of", faults[:spare_links])])
analysis, path = analyze(event)

alike = collections.Counter(i % 64 for i in range(len(faults))).values()
expected = (len(faults) * (len(faults) - 1) - sum(n * (n - 1) for n in alike)) // 2
assert (analysis["single_count"], analysis["pair_count"]) == (0, expected), analysis
listed = timed("reading the pairs", lambda: sum(len(p["partners"]) for p in reviewer.items(f"{path}/pairs")))
assert listed == expected
assert len(list(reviewer.items(f"{path}/causes"))) == MAX_CAUSES
reviewer.add(f"{path}/signature", statement="Reviewed")

one_cause_more = draw("too-many-causes", "any_of", [event])
one_link_more = draw("too-many-links", "any_of", splits + faults[: spare_links + 2])
for too_large in (one_cause_more, one_link_more):
    engineer.add("/trees", event=too_large)
    assert reviewer.call("POST", f"/trees/{too_large}/analyses", status=422)["code"] == "tree_too_large"
