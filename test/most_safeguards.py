#!/usr/bin/env python3
"""An analysis with 3,000 safeguards is signed in one request, with the longest statement."""
from served import analyze, draw, reviewer, timed

fault = draw("power")
_, path = analyze(fault)
ids = timed("attaching", lambda: [reviewer.add(f"{path}/safeguards", fault=fault, description="d" * 4000)["id"] for _ in range(3000)])

statement = "\N{FIRE}" * 4000  # Each is sent as 12 bytes.
for wrong in (ids[:-1], ids + [ids[-1] + 1]):
    refusal = reviewer.call("POST", f"{path}/signature", {"statement": statement, "safeguard_ids": wrong}, 409)
    assert refusal["code"] == "safeguards_differ", refusal
signed = timed("signing", lambda: reviewer.add(f"{path}/signature", statement=statement, safeguard_ids=ids[::-1]))
assert signed["status"] == "signed", signed
