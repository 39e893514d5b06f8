#!/usr/bin/env python3
"""A ladder of all-of branches, whose every rung is weakened by every fault, though a pin holds it."""
from served import MAX_CAUSES, analyze, draw, reviewer, timed

pin, faults = draw("pin"), [draw(f"fault{i:04}") for i in range(MAX_CAUSES // 2 - 1)]
brake = draw("brake", "any_of", faults)
rungs = [draw("rung0000", "all_of", [brake, pin])]
while len(faults) + len(rungs) + 2 < MAX_CAUSES:
    rungs.append(draw(f"rung{len(rungs):04}", "all_of", [brake] + rungs[-11:]))
analysis, path = analyze(rungs[-1])
counts = (analysis["single_count"], analysis["pair_count"], analysis["weak_point_count"])
assert counts == (0, len(faults), len(faults) + 1), analysis

points = timed("reading the weak points", lambda: {p["fault"]: p["branches"] for p in reviewer.items(f"{path}/weak-points")})
assert points == {pin: rungs[2:], **{fault: rungs[1:] for fault in faults}}
weak_point = timed("reading one", lambda: reviewer.call("GET", f"{path}/weak-points/{faults[0]}"))
assert weak_point["branches"][-1] == {"branch": rungs[-1], "backups": [brake] + rungs[-12:-1]}, weak_point["branches"][-1]
