#!/usr/bin/env python3
"""Reads share the database with the desks, so none may cost far more than its plainest form."""
import os
import subprocess
import time
from urllib.parse import quote

from service import call, servers


def sql(statements):
    subprocess.run(["psql", "-Xq", os.environ["DATABASE_URL"], "-c", statements], check=True)


def cost(path):
    """The best of several tries, since other tests share the machine."""
    times = []
    for _ in range(7):
        started = time.monotonic()
        assert call("GET", path)["items"] == []
        times.append(time.monotonic() - started)
    return min(times)


def expect_about_as_cheap(what, took, plainest):
    print(f"{took * 1000:6.0f} ms, against {plainest * 1000:.0f} ms: {what}")
    assert took < 5 * plainest + 0.05, f"{what} took {took / plainest:.0f} times as long"


def check_searches():
    sql("insert into title (name) select 'title ' || n from generate_series(1, 100000) n")
    sql("analyze title")
    plainest = cost("/titles?search=z")

    # Characters of each width, those that mean something in a pattern, and near misses.
    for piece in ["Z", "É", "語", "🌀", "%", "_", "\\", "title 1", "t%"]:
        for length in [30, 1000]:
            path = "/titles?search=" + quote((piece * length)[:length])
            expect_about_as_cheap(f"a search of {length} characters of {piece!r}", cost(path), plainest)


with servers(1):
    check_searches()
