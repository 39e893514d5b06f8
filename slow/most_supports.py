#!/usr/bin/env python3
"""3,000 safeguards, on as many faults as a tree can have, are copied and signed in one request each.

Their supports all differ, and together are at both limits. They're one chain, as deep as can be.
This takes about two minutes, so the gate doesn't run it. After `stet build`, in an empty folder:

    PYTHONPATH=$PROJECT/test PROGRAM=$PROJECT/tmp/main PORT=8080 \\
        $PROJECT/kit/bin/with-database $PROJECT/slow/most_supports.py
"""
import concurrent.futures

from served import MAX_CAUSES, MAX_LINKS, analyze, analyze_again, draw, redraw, reviewer, timed

faults = [draw(f"fault{i:04}") for i in range(MAX_CAUSES - 1)]
links = [draw(f"link{i:04}") for i in range(MAX_CAUSES)]
event = draw("event", "any_of", faults)
_, first = analyze(event)

# The supports are small as they're attached, which is quicker, and are then chained together.
timed("attaching", lambda: [
    reviewer.add(f"{first}/safeguards", fault=fault, description="d" * 4000, fails_with=link)
    for fault, link in zip(faults + faults[:1], links)
])
spare_links = MAX_LINKS - (MAX_CAUSES - 1)
for at in range(MAX_CAUSES - 1):
    inputs = links[at + 1 : at + 2 + spare_links]
    spare_links -= len(inputs) - 1
    redraw(links[at], "all_of", inputs)
assert spare_links == 0

# Meanwhile an engineer keeps editing a cause that has nothing to do with it.
_, path = analyze_again(event)
unrelated = draw("unrelated")
with concurrent.futures.ThreadPoolExecutor() as pool:
    source = {"from_analysis": 1}
    copying = pool.submit(timed, "copying", lambda: reviewer.call("POST", f"{path}/safeguards/copies", source))
    while not copying.done():
        redraw(unrelated, "any_of", faults[:1])
        redraw(unrelated, "fault", [])
assert copying.result() == {"copied": 3000, "left_out": []}
assert timed("copying again", lambda: reviewer.call("POST", f"{path}/safeguards/copies", source)) == {"copied": 0, "left_out": []}

copies = list(reviewer.items(f"{path}/safeguards"))
assert [(each["fails_with"], each["is_defeated"]) for each in copies] == [(link, False) for link in links]
longest = {"description": "\N{FIRE}" * 4000}
corrected = timed("correcting", lambda: reviewer.call("PUT", f"{path}/safeguards/{copies[0]['id']}", longest))
deepest = f"{path}/safeguards/{corrected['id']}"
assert [cause["code"] for cause in timed("reading a support", lambda: list(reviewer.items(f"{deepest}/causes")))] == links
assert [each["fault"] for each in timed("reading second faults", lambda: list(reviewer.items(f"{deepest}/second-faults")))] == links[-1:]

timed("removing", lambda: reviewer.call("DELETE", deepest, status=204))
again = timed("attaching again", lambda: reviewer.add(f"{path}/safeguards", fault=faults[0], description="d", fails_with=links[0]))
ids = [each["id"] for each in copies[1:] + [again]]
timed("signing", lambda: reviewer.add(f"{path}/signature", statement="Reviewed", safeguard_ids=ids))
assert timed("editing", lambda: redraw(links[-1], "any_of", faults[:1])) == [2]
assert [each["code"] for each in reviewer.items(f"{path}/edits")] == links[-1:]
