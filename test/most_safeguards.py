#!/usr/bin/env python3
"""An analysis with 3,000 safeguards is signed in one request, with the longest statement.

They're copied in one request too, though they're on one fault and differ only in their last words.
"""
from served import analyze, analyze_again, draw, reviewer, timed

fault, monitor = draw("power"), draw("monitor")
_, path = analyze(fault)
ids = timed("attaching", lambda: [
    reviewer.add(f"{path}/safeguards", fault=fault, description=str(i).rjust(4000, "d"), fails_with=(None, monitor)[i % 2])["id"]
    for i in range(3000)
])

statement = "\N{FIRE}" * 4000  # Each is sent as 12 bytes.
for wrong in (ids[:-1], ids + [ids[-1] + 1]):
    refusal = reviewer.call("POST", f"{path}/signature", {"statement": statement, "safeguard_ids": wrong}, 409)
    assert refusal["code"] == "safeguards_differ", refusal
signed = timed("signing", lambda: reviewer.add(f"{path}/signature", statement=statement, safeguard_ids=ids[::-1]))
assert signed["status"] == "signed", signed

_, path = analyze_again(fault)
for count in (3000, 0):
    copied = timed("copying", lambda: reviewer.call("POST", f"{path}/safeguards/copies", {"from_analysis": 1}))
    assert copied == {"copied": count}, copied
