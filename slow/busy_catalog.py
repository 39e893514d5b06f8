#!/usr/bin/env python3
"""2,999 safeguards, each with its own support, are copied again and again while other causes are written.

This takes about two minutes, so the gate doesn't run it. Run it as most_supports.py says.
"""
import concurrent.futures
import threading
import time
import uuid

from served import MAX_CAUSES, admin, analyze, draw, new_account, reviewer, timed

faults = [draw(f"f{i}") for i in range(MAX_CAUSES - 1)]
supports = [draw(f"g{i}") for i in range(MAX_CAUSES - 1)]
big, unrelated = draw("big", "any_of", faults), draw("unrelated")
analysis, path = analyze(big)
timed("attaching", lambda: [
    reviewer.add(f"{path}/safeguards", fault=fault, description="A monitor", fails_with=support)
    for fault, support in zip(faults, supports)
])


def clocked(work):
    start = time.monotonic()
    return work(), time.monotonic() - start


def copy_afresh():
    """Returns how long the copy took."""
    global analysis
    source, analysis = {"from_analysis": analysis["id"]}, reviewer.add(f"/trees/{big}/analyses")
    reply, seconds = clocked(lambda: reviewer.call("POST", f"/analyses/{analysis['id']}/safeguards/copies", source))
    assert reply == {"copied": len(faults), "left_out": []}, reply
    return seconds


def retitle(engineer):
    revision = engineer.call("GET", f"/causes/{unrelated}")["revision"]
    engineer.call("PUT", f"/causes/{unrelated}", {"revision": revision, "title": f"Take {revision}", "kind": "fault"})
    time.sleep(0.1)


def add(engineer):
    engineer.add("/causes", code=uuid.uuid4().hex, title="New", kind="fault")


def copy_beside(label, copies, writes):
    done = threading.Event()

    def repeat(write, engineer):
        seconds = [0]
        while not done.is_set():
            seconds.append(clocked(lambda: write(engineer))[1])
        return max(seconds)

    with concurrent.futures.ThreadPoolExecutor(len(writes) + 1) as pool:
        writers = [pool.submit(repeat, write, new_account(admin, name="Bo", role="engineer", team_id=1)) for write in writes]
        try:
            seconds = [copy_afresh() for _ in range(copies)]
        finally:
            done.set()
    print(f"copying {label}:", *(f"{each:.1f}" for each in seconds), "s", flush=True)
    for writer in writers:
        print(f"the slowest write: {writer.result():.2f} s", flush=True)


copy_beside("alone", 3, [])
copy_beside("beside ten edits a second", 16, [retitle])
copy_beside("beside four imports", 4, [add] * 4)
