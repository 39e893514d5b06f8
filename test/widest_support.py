#!/usr/bin/env python3
"""200 safeguards share a support of 3,000 causes. One cause more, or one link too many, is refused."""
from served import MAX_CAUSES, MAX_LINKS, analyze, analyze_again, draw, redraw, reviewer, timed


def attach(path, fault, fails_with, status=201):
    body = {"fault": fault, "description": "A monitor", "fails_with": fails_with}
    return reviewer.call("POST", f"{path}/safeguards", body, status)


def copy_first(path, status=200):
    return reviewer.call("POST", f"{path}/safeguards/copies", {"from_analysis": 1}, status)


faults = [draw(f"fault{i:04}") for i in range(MAX_CAUSES - 1)]
guard, wide = draw("guard", "all_of", faults), draw("wide", "any_of", faults[:200])
_, path = analyze(wide)
safeguards = timed("attaching", lambda: [attach(path, fault, guard) for fault in faults[:200]])
assert not any(each["is_defeated"] for each in safeguards)
ids = [each["id"] for each in safeguards]
assert not timed("reading second faults", lambda: [f for i in ids for f in reviewer.items(f"{path}/safeguards/{i}/second-faults")])
support = timed("reading a support", lambda: list(reviewer.items(f"{path}/safeguards/{ids[0]}/causes")))
assert [cause["code"] for cause in support] == faults + [guard]

assert attach(path, faults[0], wide, 422)["code"] == "tree_too_large"
assert attach(path, faults[200], wide, 400)["field"] == "fault"
timed("signing", lambda: reviewer.add(f"{path}/signature", statement="Reviewed", safeguard_ids=ids))
assert attach(path, faults[0], wide, 409)["code"] == "not_open"

# A safeguard that's there already counts toward the limit, until it's removed.
_, path = analyze_again(wide)
in_the_way = attach(path, faults[0], wide)
assert copy_first(path, 422)["code"] == "tree_too_large"
assert list(reviewer.items(f"{path}/safeguards")) == [in_the_way]
assert [each["id"] for each in reviewer.call("GET", f"/analyses?cause={guard}")["items"]] == [1]
reviewer.call("DELETE", f"{path}/safeguards/{in_the_way['id']}", status=204)
assert timed("copying", lambda: copy_first(path)) == {"copied": 200, "left_out": []}

# Links count once too, however many supports have them.
_, path = analyze_again(wide)
branches = [draw(f"branch{i}", "any_of", faults[:2000]) for i in range(MAX_LINKS // 2000)]
assert all(attach(path, fault, branch)["is_defeated"] for fault in faults[:2] for branch in branches)
assert attach(path, faults[0], draw("one-link-more", "any_of", faults[:1]), 422)["code"] == "tree_too_large"

# Every other fault is a second fault, and they come in pages.
_, path = analyze_again(wide)
assert redraw(guard, "any_of", faults[1:]) == [1]
listed = f"{path}/safeguards/{attach(path, faults[0], guard)['id']}/second-faults"
assert [each["fault"] for each in timed("reading 2,998 second faults", lambda: list(reviewer.items(listed)))] == faults[1:]
