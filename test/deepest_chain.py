#!/usr/bin/env python3
"""A chain as deep as a tree can be. Its event sorts first, so ordering it goes all the way down at once."""
from served import MAX_CAUSES, analyze, code, draw, reviewer, timed

fault = draw("power")
chain = [draw(f"link{MAX_CAUSES - 1:04}", "any_of", [fault])]
for level in range(MAX_CAUSES - 2, 1, -1):
    chain.append(draw(f"link{level:04}", "any_of", [chain[-1]]))
analysis, path = analyze(draw("link0001", "all_of", [chain[-1], fault]))
assert (analysis["single_count"], analysis["pair_count"], analysis["weak_point_count"]) == (1, 0, 1), analysis
assert len(list(reviewer.items(f"{path}/causes"))) == MAX_CAUSES

weak_point = timed("reading the weak point", lambda: reviewer.call("GET", f"{path}/weak-points/{fault}"))
assert weak_point["branches"] == [{"branch": code("link0001"), "backups": [chain[-1], fault]}], weak_point
crowbar = reviewer.add(f"{path}/safeguards", fault=fault, description="A crowbar circuit")
timed("signing", lambda: reviewer.add(f"{path}/signature", statement="Reviewed", safeguard_ids=[crowbar["id"]]))
