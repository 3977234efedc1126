"""Starts the built program and calls it, for the scripts here and in slow/."""
import contextlib
import json
import os
import subprocess
import time
import urllib.error
import urllib.request
from collections import namedtuple

TOKEN = "the-admin-token-for-scripts"
PORT = int(os.environ["PORT"])
opener = urllib.request.build_opener(urllib.request.ProxyHandler({}))


class Refusal(Exception):
    """A reply that isn't a 2xx. Its `code` is None if it has none."""

    def __init__(self, request, status, body):
        super().__init__(f"{request}: {status} {body}")
        self.status, self.code = status, None
        with contextlib.suppress(json.JSONDecodeError):
            self.code = json.loads(body).get("code")


def call(method, path, body=None, token=TOKEN, server=0):
    """Returns the reply's JSON, or raises a Refusal."""
    request = urllib.request.Request(
        f"http://127.0.0.1:{PORT + server}{path}",
        method=method,
        data=None if body is None else json.dumps(body).encode(),
        headers={"Authorization": f"Bearer {token}", "Content-Type": "application/json"},
    )
    try:
        with opener.open(request, timeout=60) as reply:
            return json.loads(reply.read() or "null")
    except urllib.error.HTTPError as error:
        raise Refusal(f"{method} {path}", error.code, error.read()) from None


def is_accepted(method, path, body, *, or_conflict, token=TOKEN, server=0):
    """Whether the request succeeds. The only refusal that it may get is a 409 with that code."""
    try:
        call(method, path, body, token, server)
    except Refusal as refusal:
        if (refusal.status, refusal.code) != (409, or_conflict):
            raise
        return False
    return True


Patron = namedtuple("Patron", "card token")


def add_patron(**terms):
    """Adds an account with a token, and a card with that `cap` and perhaps a `hold_limit`."""
    card = call("POST", "/accounts", {"name": "patron", "role": "patron"})["id"]
    call("PUT", f"/cards/{card}", terms)
    return Patron(card, call("POST", f"/accounts/{card}/token", {})["token"])


def sql(statements):
    subprocess.run(["psql", "-Xq", os.environ["DATABASE_URL"], "-c", statements], check=True)


def wait_until_up(server):
    for _ in range(600):
        with contextlib.suppress(OSError, Refusal):
            return call("GET", "/branches", server=server)
        time.sleep(0.1)
    raise AssertionError("the server didn't start")


@contextlib.contextmanager
def servers(count):
    """Runs that many servers on the one database."""
    running = []
    try:
        for server in range(count):
            settings = {**os.environ, "PORT": str(PORT + server), "ADMIN_TOKEN": TOKEN}
            running.append(subprocess.Popen([os.environ["PROGRAM"]], env=settings))
        for server in range(count):
            wait_until_up(server)
        yield
    finally:
        for process in running:
            process.terminate()
        for process in running:
            process.wait()
