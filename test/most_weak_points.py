#!/usr/bin/env python3
"""A deep ladder of all-of branches, in which every fault is a single and a weak point of every rung."""
from served import MAX_CAUSES, analyze, draw, engineer, reviewer, timed

faults = [draw(f"fault{i:04}") for i in range(MAX_CAUSES // 2)]
rungs = [draw("rung-a", "any_of", faults), draw("rung-b", "any_of", faults)]
while len(faults) + len(rungs) < MAX_CAUSES:
    rungs.append(draw(f"rung{len(rungs)}", "all_of", rungs[-11:]))
analysis, path = analyze(rungs[-1])
assert analysis["single_count"] == analysis["weak_point_count"] == len(faults), analysis

points = timed("reading the weak points", lambda: [len(p["branches"]) for p in reviewer.items(f"{path}/weak-points")])
assert points == [len(rungs) - 2] * len(faults)
weak_point = timed("reading one", lambda: reviewer.call("GET", f"{path}/weak-points/{faults[0]}"))
assert len(weak_point["branches"]) == len(rungs) - 2
assert timed("reading the tree", lambda: len(list(reviewer.items(f"/trees/{rungs[-1]}/causes")))) == MAX_CAUSES

singles = [single["fault"] for single in reviewer.items(f"{path}/singles")]
timed("attaching safeguards", lambda: [reviewer.add(f"{path}/safeguards", fault=f, description="d" * 4000) for f in singles])
again = f"/analyses/{reviewer.add(f'/trees/{rungs[-1]}/analyses')['id']}"
copies = timed("copying them", lambda: reviewer.call("POST", f"{again}/safeguards/copies", {"from_analysis": analysis["id"]}))
assert copies["copied"] == len(faults)
ids = [safeguard["id"] for safeguard in reviewer.items(f"{again}/safeguards")]
timed("signing", lambda: reviewer.add(f"{again}/signature", statement="Reviewed", safeguard_ids=ids))

edit = {"revision": 1, "title": "Edited", "kind": "any_of", "inputs": [rungs[-1]]}
assert timed("refusing a cycle", lambda: engineer.call("PUT", f"/causes/{faults[0]}", edit, 409))["code"] == "cycle"
edited = engineer.call("PUT", f"/causes/{faults[0]}", {**edit, "kind": "fault", "inputs": []})
assert [f"/analyses/{id}" for id in edited["reopened"]] == [again], edited
