#!/usr/bin/env python3
"""Reads share the database with the desks, so none may cost far more than its plainest form."""
import time
from urllib.parse import quote

from service import call, servers, sql


def cost(path, items=0):
    """The best of several tries, since other tests share the machine."""
    times = []
    for _ in range(7):
        started = time.monotonic()
        assert len(call("GET", path)["items"]) == items
        times.append(time.monotonic() - started)
    return min(times)


def expect_about_as_cheap(what, took, plainest):
    print(f"{took * 1000:6.0f} ms, against {plainest * 1000:.0f} ms: {what}")
    assert took < 5 * plainest + 0.05, f"{what} took {took / plainest:.0f} times as long"


def check_searches():
    sql("insert into title (name) select 'title ' || n from generate_series(1, 100000) n")
    sql("analyze title")
    plainest = cost("/titles?search=z")

    # Characters of each width, those that mean something in a pattern, and near misses.
    for piece in ["Z", "É", "語", "🌀", "%", "_", "\\", "title 1", "t%"]:
        for length in [30, 1000]:
            path = "/titles?search=" + quote((piece * length)[:length])
            expect_about_as_cheap(f"a search of {length} characters of {piece!r}", cost(path), plainest)


def check_reports(reason, cap=1, is_frozen=False, is_local_only=False):
    """Shelves one copy, and then 300 more, of a title whose 10,000 holds all have to wait."""
    branch, away = (call("POST", "/branches", {"name": f"{reason} {n}"})["id"] for n in range(2))
    title = call("POST", "/titles", {"name": "Emma"})["id"]
    pickup = away if is_local_only else branch
    sql(f"""
        with patrons as (
            insert into account (name, role) select 'patron', 'patron' from generate_series(1, 10000)
            returning id),
          cards as (insert into card (id, cap) select id, {cap} from patrons returning id)
        insert into hold (card_id, title_id, pickup_branch_id, is_frozen)
          select id, {title}, {pickup}, {is_frozen} from cards
        """)

    def costs_with(more):
        sql(f"""
            insert into copy (barcode, title_id, home_branch_id, is_local_only, status, branch_id)
              select gen_random_uuid(), {title}, {branch}, {is_local_only}, 'shelved', {branch}
              from generate_series(1, {more});
            analyze copy, card, hold
            """)
        return {
            "pull list": cost(f"/branches/{branch}/pull-list"),
            "demand": cost(f"/branches/{pickup}/demand", items=0 if is_frozen else 1),
        }

    plainest = costs_with(1)
    for report, took in costs_with(300).items():
        expect_about_as_cheap(f"the {report} for 301 copies, {reason}", took, plainest[report])


def check_pages(kind, status="shelved", is_local_only=False, copies_per_title=1):
    """A page costs what its own rows do, wherever it is in a list, and however long that grows."""
    branch = call("POST", "/branches", {"name": f"pages of {kind}"})["id"]

    def add_wanted_copies(count):
        sql(f"""
            with patrons as (
                insert into account (name, role)
                select 'patron', 'patron' from generate_series(1, {count})
                returning id),
              cards as (insert into card (id, cap) select id, 1 from patrons returning id),
              titles as (
                insert into title (name) select distinct id % {count // copies_per_title} from cards
                returning id, name),
              holds as (
                insert into hold (card_id, title_id, pickup_branch_id)
                select cards.id, titles.id, {branch}
                from cards join titles on name::bigint = cards.id % {count // copies_per_title})
            insert into copy (barcode, title_id, home_branch_id, is_local_only, status, branch_id)
              select gen_random_uuid(), id, {branch}, {is_local_only}, '{status}', {branch}
              from titles, generate_series(1, {copies_per_title});
            analyze title, copy, card, hold
            """)

    path = f"/branches/{branch}/pull-list?"
    add_wanted_copies(200)
    plainest = cost(path, items=100)
    add_wanted_copies(20000)
    after = ""
    for number in range(202):
        page = f"{path}after={after}"
        if number in [0, 100, 201]:
            expect_about_as_cheap(f"page {number + 1} of 202, {kind}", cost(page, items=100), plainest)
        after = call("GET", page).get("next")
    assert after is None


with servers(1):
    check_searches()
    check_reports("frozen", is_frozen=True)
    check_reports("local-only", is_local_only=True)
    check_reports("at the cap", cap=0)
    check_pages("shelved")
    check_pages("local-only", is_local_only=True)
    check_pages("ten copies a title", copies_per_title=10)
    check_pages("set aside", status="set_aside")
