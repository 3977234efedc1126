#!/usr/bin/env python3
"""Reads share the database with the desks, so none may cost far more than its plainest form."""
import os
import subprocess
import time
from urllib.parse import quote

from service import call, servers


def sql(statements):
    subprocess.run(["psql", "-Xq", os.environ["DATABASE_URL"], "-c", statements], check=True)


def cost(path):
    """The best of several tries, since other tests share the machine."""
    times = []
    for _ in range(7):
        started = time.monotonic()
        assert call("GET", path)["items"] == []
        times.append(time.monotonic() - started)
    return min(times)


def expect_about_as_cheap(what, took, plainest):
    print(f"{took * 1000:6.0f} ms, against {plainest * 1000:.0f} ms: {what}")
    assert took < 5 * plainest + 0.05, f"{what} took {took / plainest:.0f} times as long"


def check_searches():
    sql("insert into title (name) select 'title ' || n from generate_series(1, 100000) n")
    sql("analyze title")
    plainest = cost("/titles?search=z")

    # Characters of each width, those that mean something in a pattern, and near misses.
    for piece in ["Z", "É", "語", "🌀", "%", "_", "\\", "title 1", "t%"]:
        for length in [30, 1000]:
            path = "/titles?search=" + quote((piece * length)[:length])
            expect_about_as_cheap(f"a search of {length} characters of {piece!r}", cost(path), plainest)


def check_pull_list():
    """Shelves one copy, and then 300 more, of a title whose 10,000 holds all have to wait."""
    branch = call("POST", "/branches", {"name": "Central"})["id"]
    title = call("POST", "/titles", {"name": "Emma"})["id"]
    sql(f"""
        with patrons as (
            insert into account (name, role) select 'patron', 'patron' from generate_series(1, 10000)
            returning id),
          cards as (insert into card (id, cap) select id, 0 from patrons returning id)
        insert into hold (card_id, title_id, pickup_branch_id)
          select id, {title}, {branch} from cards
        """)

    def cost_with(more):
        sql(f"""
            insert into copy (barcode, title_id, home_branch_id, is_local_only, status, branch_id)
              select gen_random_uuid(), {title}, {branch}, false, 'shelved', {branch}
              from generate_series(1, {more});
            analyze copy, card, hold
            """)
        return cost(f"/branches/{branch}/pull-list")

    plainest = cost_with(1)
    expect_about_as_cheap("a pull list that passes over 301 copies", cost_with(300), plainest)


with servers(1):
    check_searches()
    check_pull_list()
