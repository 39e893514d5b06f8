#!/usr/bin/env python3
"""A tree at both limits, with over four million pairs.

Each of six branches splits the faults by a bit of their index, so almost every pair triggers.
"""
import collections
import concurrent.futures
import uuid

from served import MAX_CAUSES, MAX_LINKS, admin, analyze, draw, engineer, new_account, reviewer, timed

faults = [draw(f"fault{i:04}") for i in range(MAX_CAUSES - 20)]
splits = []
for bit in range(6):
    sides = [[f for i, f in enumerate(faults) if i >> bit & 1 == side] for side in (0, 1)]
    splits.append(draw(f"split{bit}", "all_of", [draw(f"side{bit}{i}", "any_of", sides[i]) for i in (0, 1)]))
spare_links = MAX_LINKS - 6 * len(faults) - 19
event = draw("pairs", "any_of", splits + [draw("all-at-once", "all_of", faults[:spare_links])])
analysis, path = analyze(event)

alike = collections.Counter(i % 64 for i in range(len(faults))).values()
expected = (len(faults) * (len(faults) - 1) - sum(n * (n - 1) for n in alike)) // 2
assert (analysis["single_count"], analysis["pair_count"]) == (0, expected), analysis
listed = timed("reading the pairs", lambda: sum(len(p["partners"]) for p in reviewer.items(f"{path}/pairs")))
assert listed == expected
assert len(list(reviewer.items(f"{path}/causes"))) == MAX_CAUSES
reviewer.add(f"{path}/signature", statement="Reviewed")

# Three reviewers analyze it at once, while an engineer adds causes that have nothing to do with it.
reviewers = [new_account(admin, name=name, role="reviewer") for name in ("Sam", "Tom", "Una")]
with concurrent.futures.ThreadPoolExecutor() as pool:
    runs = [pool.submit(timed, "analyzing it again", lambda r=r: r.add(f"/trees/{event}/analyses")) for r in reviewers]
    while not all(run.done() for run in runs):
        draw(f"unrelated{uuid.uuid4().hex}")
assert [(run.result()["status"], run.result()["pair_count"]) for run in runs] == [("open", expected)] * 3

one_cause_more = draw("too-many-causes", "any_of", [event])
one_link_more = draw("too-many-links", "any_of", splits + faults[: spare_links + 2])
for too_large in (one_cause_more, one_link_more):
    engineer.add("/trees", event=too_large)
    assert reviewer.call("POST", f"/trees/{too_large}/analyses", status=422)["code"] == "tree_too_large"
