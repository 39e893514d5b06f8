#!/usr/bin/env python3
"""An analysis with 3,000 safeguards is signed in one request, with the longest statement.

They're copied in one request too, though they're on one fault and differ only in their last words.
Some of the copies are then corrected to the longest description, and all keep their order.
Once their fault is edited, a copy leaves them all out, and lists them in that order.
"""
from served import analyze, analyze_again, draw, redraw, reviewer, timed

fault, monitor = draw("power"), draw("monitor")
_, path = analyze(fault)
ids = timed("attaching", lambda: [
    reviewer.add(f"{path}/safeguards", fault=fault, description=str(i).rjust(4000, "d"), fails_with=(None, monitor)[i % 2])["id"]
    for i in range(3000)
])

statement = "\N{FIRE}" * 4000  # Each is sent as 12 bytes.
for wrong in (ids[:-1], ids + [ids[-1] + 1]):
    refusal = reviewer.call("POST", f"{path}/signature", {"statement": statement, "safeguard_ids": wrong}, 409)
    assert refusal["code"] == "safeguards_differ", refusal
signed = timed("signing", lambda: reviewer.add(f"{path}/signature", statement=statement, safeguard_ids=ids[::-1]))
assert signed["status"] == "signed", signed

_, path = analyze_again(fault)
for count in (3000, 0):
    copied = timed("copying", lambda: reviewer.call("POST", f"{path}/safeguards/copies", {"from_analysis": 1}))
    assert copied == {"copied": count, "left_out": []}, copied

listed = list(reviewer.items(f"{path}/safeguards"))
for at in range(2999, -1, -15):
    words = str(at).rjust(4000, "\N{FIRE}")
    listed[at] = reviewer.call("PUT", f"{path}/safeguards/{listed[at]['id']}", {"description": words})
    assert listed[at]["description"] == words
assert timed("listing", lambda: list(reviewer.items(f"{path}/safeguards"))) == listed

_, path = analyze_again(fault)
timed("copying corrections", lambda: reviewer.call("POST", f"{path}/safeguards/copies", {"from_analysis": 2}))
assert [each["description"] for each in reviewer.items(f"{path}/safeguards")] == [each["description"] for each in listed]

redraw(fault, "any_of", [monitor])
_, path = analyze_again(fault)
copied = timed("leaving all out", lambda: reviewer.call("POST", f"{path}/safeguards/copies", {"from_analysis": 2}))
assert copied == {"copied": 0, "left_out": [{"id": each["id"], "fault": fault, "reason": "fault_edited"} for each in listed]}
