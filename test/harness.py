"""What the scripts in this folder share. It has no #! line, so it isn't run as one of them."""
import json
import os
import subprocess
import time
import urllib.error
import urllib.request
from contextlib import contextmanager
from datetime import datetime, timedelta, timezone
from tempfile import TemporaryDirectory

MANAGER = "a-long-token-for-the-scripts"
EXPIRY = (datetime.now(timezone.utc) + timedelta(days=1)).isoformat()


class Server:
    """The built program, with its data in one folder from each start to the next."""

    def __init__(self, folder, log):
        self.env = dict(os.environ, MANAGER_TOKENS=f"mia:{MANAGER}", DATA=os.path.abspath(folder))
        self.log = log
        self.process = None

    def start(self):
        program = [os.environ["PROGRAM"]]
        self.process = subprocess.Popen(program, env=self.env, stdout=subprocess.PIPE, stderr=self.log)
        assert self.process.stdout.readline(), "the server didn't start"

    def kill(self):
        if self.process:
            self.process.kill()
            self.process.wait()

    def kill_and_restart(self):
        self.kill()
        self.start()

    def stop(self):
        """Asks it to stop, and returns its exit code."""
        self.process.terminate()
        return self.process.wait(timeout=30)


@contextmanager
def new_server():
    """Runs a server with no data. It can also decorate a function, which then gets its own."""
    with TemporaryDirectory(dir=".") as folder, open("server.log", "a") as log:
        server = Server(folder, log)
        try:
            server.start()
            yield server
        finally:
            server.kill()


def call(status, method, path, body=None, token=MANAGER, once=None, timeout=60):
    """Returns the reply's JSON, and fails unless it has this status. `once` is an idempotency key."""
    headers = {"authorization": f"Bearer {token}", "content-type": "application/json"}
    if once:
        headers["idempotency-key"] = once
    data = None if body is None else json.dumps(body).encode()
    request = urllib.request.Request(os.environ["URL"] + path, data, headers, method=method)
    try:
        reply = urllib.request.urlopen(request, timeout=timeout)
    except urllib.error.HTTPError as refusal:
        reply = refusal
    text = reply.read()
    assert reply.status == status, (path, reply.status, text[:300])
    return json.loads(text)


def timed(label, *args, **options):
    """Makes a `call`, and prints how long it took. Returns the reply and the seconds."""
    began = time.monotonic()
    reply = call(*args, **options)
    seconds = time.monotonic() - began
    print(f"{label}: {seconds:.2f} s", flush=True)
    return reply, seconds


def condition(field, op, values):
    return {"field": field, "op": op, "values": values}


def issue(holder, fields, scope, status=201):
    terms = {"holder": holder, "fields": fields, "scope": scope, "expires_at": EXPIRY}
    return call(status, "POST", "/keys", terms)


def change(fields, value, items):
    """Gives each of these fields the same value on these items."""
    return {field: {"value": value, "items": items} for field in fields}


def edit(*changes):
    return {"changes": {field: part for each in changes for field, part in each.items()}}
