"""Starts the built program and calls it, for the scripts here and in slow/."""
import contextlib
import json
import os
import subprocess
import time
import urllib.error
import urllib.request

TOKEN = "the-admin-token-for-scripts"
PORT = int(os.environ["PORT"])
opener = urllib.request.build_opener(urllib.request.ProxyHandler({}))


def call(method, path, body=None, token=TOKEN, server=0):
    """Returns the reply's JSON, and raises unless its status is a 2xx."""
    request = urllib.request.Request(
        f"http://127.0.0.1:{PORT + server}{path}",
        method=method,
        data=None if body is None else json.dumps(body).encode(),
        headers={"Authorization": f"Bearer {token}", "Content-Type": "application/json"},
    )
    try:
        with opener.open(request, timeout=60) as reply:
            return json.loads(reply.read() or "null")
    except urllib.error.HTTPError as error:
        raise AssertionError(f"{method} {path}: {error.code} {error.read()}") from None


def sql(statements):
    subprocess.run(["psql", "-Xq", os.environ["DATABASE_URL"], "-c", statements], check=True)


def wait_until_up(server):
    for _ in range(600):
        with contextlib.suppress(OSError, AssertionError):
            return call("GET", "/branches", server=server)
        time.sleep(0.1)
    raise AssertionError("the server didn't start")


@contextlib.contextmanager
def servers(count):
    """Runs that many servers on the one database."""
    running = []
    try:
        for server in range(count):
            settings = {**os.environ, "PORT": str(PORT + server), "ADMIN_TOKEN": TOKEN}
            running.append(subprocess.Popen([os.environ["PROGRAM"]], env=settings))
        for server in range(count):
            wait_until_up(server)
        yield
    finally:
        for process in running:
            process.terminate()
        for process in running:
            process.wait()
