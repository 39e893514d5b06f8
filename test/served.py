"""Starts the built program for a script, with an engineer and a reviewer, and stops it at the end."""
import atexit
import http.client
import json
import os
import subprocess
import time

MAX_CAUSES, MAX_LINKS = 3000, 20_000
ADMIN_TOKEN = "the admin token of this script"


class Client:
    def __init__(self, token):
        self.headers = {"authorization": f"Bearer {token}", "content-type": "application/json"}
        self.connection = http.client.HTTPConnection("127.0.0.1", int(os.environ["PORT"]), timeout=150)

    def call(self, method, path, body=None, status=200):
        self.connection.request(method, path, body and json.dumps(body), self.headers)
        reply = self.connection.getresponse()
        text = reply.read()
        assert reply.status == status, (method, path, reply.status, text[:300])
        return json.loads(text) if text else None

    def add(self, path, **body):
        return self.call("POST", path, body or None, 201)

    def items(self, path):
        after = ""
        while after is not None:
            page = self.call("GET", f"{path}?after={after}")
            yield from page["items"]
            after = page.get("next")


def code(name):
    """Codes are as long as they can be."""
    return name.ljust(64, "-")


def draw(name, kind="fault", inputs=()):
    return engineer.add("/causes", code=code(name), title="t" * 500, kind=kind, inputs=list(inputs))["code"]


def redraw(cause, kind, inputs):
    revision = engineer.call("GET", f"/causes/{cause}")["revision"]
    edit = {"revision": revision, "title": "t" * 500, "kind": kind, "inputs": list(inputs)}
    return engineer.call("PUT", f"/causes/{cause}", edit)["reopened"]


def timed(label, work):
    start = time.monotonic()
    result = work()
    print(f"{label}: {time.monotonic() - start:.1f} s", flush=True)
    return result


def analyze(event):
    engineer.add("/trees", event=event)
    return analyze_again(event)


def analyze_again(event):
    analysis = timed(f"analyzing {event.rstrip('-')}", lambda: reviewer.add(f"/trees/{event}/analyses"))
    return analysis, f"/analyses/{analysis['id']}"


def connect():
    for _ in range(600):
        try:
            admin = Client(ADMIN_TOKEN)
            admin.call("GET", "/teams")
            return admin
        except ConnectionError:
            time.sleep(0.1)
    raise SystemExit("the server didn't start")


def new_account(admin, **account):
    return Client(admin.add(f"/accounts/{admin.add('/accounts', **account)['id']}/token")["token"])


with open("server.log", "w") as log:
    server = subprocess.Popen([os.environ["PROGRAM"]], env={**os.environ, "ADMIN_TOKEN": ADMIN_TOKEN}, stderr=log)
atexit.register(lambda: (server.terminate(), server.wait()))

admin = connect()
engineer = new_account(admin, name="Ann", role="engineer", team_id=admin.add("/teams", name="Arm")["id"])
reviewer = new_account(admin, name="Rita", role="reviewer")
