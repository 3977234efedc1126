#!/usr/bin/env python3
"""A city's library: 100,000 titles, 400,000 copies, 100,000 cards and 150,000 waiting holds.

Each check needs only the seed, so they can run alone or in any order.
"""
import contextlib
import time
from datetime import datetime

from service import add_patron, call, servers, sql

# Title 1's line is 50,000 frozen holds. Its copies are "copy 0" to "copy 3", at branches 1 to 4.
SEED = """
insert into branch (name) select 'branch ' || n from generate_series(1, 20) n;
insert into title (name) select 'title ' || n from generate_series(1, 100000) n;
insert into copy (barcode, title_id, home_branch_id, is_local_only, status, branch_id)
  select 'copy ' || n, n / 4 + 1, n % 20 + 1, n % 7 = 6, 'shelved', n % 20 + 1
  from generate_series(0, 399999) n;
insert into account (name, role) select 'patron ' || n, 'patron' from generate_series(2, 100001) n;
insert into card (id, cap) select n, 5 from generate_series(2, 100001) n;
insert into hold (card_id, title_id, pickup_branch_id, is_frozen)
  select n + 1, 1, 2, true from generate_series(1, 50000) n;
insert into hold (card_id, title_id, pickup_branch_id)
  select n + 1, 50000 + n % 20011, n % 20 + 1 from generate_series(1, 100000) n;
analyze branch, title, copy, account, card, hold
"""


def timed(method, path, body=None, **caller):
    started = time.monotonic()
    reply = call(method, path, body, **caller)
    print(f"{(time.monotonic() - started) * 1000:6.0f} ms  {method} {path} {body or ''}")
    return reply


@contextlib.contextmanager
def last_in_longest_line(pickup):
    """Gives a new patron and the id of their hold on title 1. It's canceled after, if it's open."""
    patron = add_patron(cap=1_000_000)
    hold = timed("POST", "/holds", {"title_id": 1, "pickup_branch_id": pickup}, token=patron.token)
    assert hold["id"] > 150000
    yield patron, hold["id"]
    path = f"/holds/{hold['id']}"
    if call("GET", path)["status"] != "collected":
        call("DELETE", path, token=patron.token)


def check_reports():
    with last_in_longest_line(pickup=2) as (_, hold):
        pulls = timed("GET", "/branches/2/pull-list")
        assert pulls["items"][0]["barcode"] == "copy 1" and len(pulls["items"]) == 100
        assert pulls["items"][0]["hold_id"] == hold
        assert len(timed("GET", f"/branches/2/pull-list?after={pulls['next']}")["items"]) == 100
        ratios = [row["holds_per_copy"] for row in timed("GET", "/branches/2/demand")["items"]]
        assert len(ratios) == 100 and ratios == sorted(ratios, reverse=True)


def check_scans_past_frozen_holds():
    with last_in_longest_line(pickup=2) as (patron, hold):
        slip = timed("POST", "/check-ins", {"barcode": "copy 0", "branch_id": 2})
        assert (slip["action"], slip["hold"]["id"]) == ("set_aside", hold)
        assert timed("POST", "/check-ins", {"barcode": "copy 1", "branch_id": 2})["action"] == "reshelve"
        loan = timed("POST", "/check-outs", {"barcode": "copy 0", "branch_id": 2, "card_id": patron.card})
        assert loan["hold"]["status"] == "collected"
        assert len(timed("GET", "/holds?status=collected")["items"]) == 1


def check_scans_with_short_line():
    assert "hold" in timed("POST", "/check-ins", {"barcode": "copy 200000", "branch_id": 2})
    timed("POST", "/losses", {"barcode": "copy 200000"})


def check_searches():
    assert len(timed("GET", "/titles?search=100000")["items"]) == 1
    assert len(timed("GET", "/copies?title_id=100000")["items"]) == 4


def check_longest_texts():
    """Each of their characters has four bytes."""
    longest = "".join(chr(0x1F300 + n * 7 % 1000) for n in range(1000))
    assert call("POST", "/titles", {"name": longest})["name"] == longest
    assert call("POST", "/branches", {"name": longest[:200]})["name"] == longest[:200]
    copy = {"barcode": longest[:100], "title_id": 1, "home_branch_id": 1}
    assert call("POST", "/copies", copy)["barcode"] == longest[:100]


def check_change_of_pickup_in_transit():
    with last_in_longest_line(pickup=1) as (patron, hold):
        assert call("POST", "/check-ins", {"barcode": "copy 2", "branch_id": 3})["hold"]["id"] == hold
        moved = timed("PATCH", f"/holds/{hold}", {"pickup_branch_id": 4}, token=patron.token)
        assert moved["status"] == "in_transit"
        assert call("GET", "/branches/4/late-transits?days=0")["items"][0]["hold_id"] == hold


def check_reopening():
    """A branch with 10,000 ready holds, on titles that had none, is closed for three days."""
    sql("""
        insert into copy (barcode, title_id, home_branch_id, is_local_only, status, branch_id)
          select 'ready ' || n, n, 5, false, 'set_aside', 5 from generate_series(2, 10001) n;
        insert into hold (card_id, title_id, pickup_branch_id)
          select n, n, 5 from generate_series(2, 10001) n
        """)
    sql("""
        update hold set status = 'ready', copy_id = copy.id, collect_by = now() + interval '1 day'
          from copy where barcode = 'ready ' || hold.title_id and hold.title_id between 2 and 10001
        """)
    sql("analyze copy, hold")
    timed("PATCH", "/branches/5", {"is_pulling": False})
    sql("update branch set closed_at = closed_at - interval '3 days' where id = 5")
    timed("PATCH", "/branches/5", {"is_pulling": True})
    for title in [2, 10001]:
        [hold] = call("GET", f"/holds?title_id={title}")["items"]
        collect_by = datetime.fromisoformat(hold["collect_by"].replace("Z", "+00:00"))
        assert round((collect_by.timestamp() - time.time()) / 86400) == 4


def check_late_list():
    """100,000 copies were all sent at the same moment."""
    sql("""
        insert into copy (barcode, title_id, home_branch_id, is_local_only, status, branch_id)
          select 'sent ' || n, (n + 1) / 2, 3, false, 'in_transit', 3 from generate_series(1, 100000) n;
        analyze copy
        """)
    late = timed("GET", "/branches/3/late-transits?days=0")
    late = timed("GET", f"/branches/3/late-transits?days=0&after={late['next']}")
    assert [row["barcode"] for row in late["items"]] == [f"sent {n}" for n in range(101, 201)]
    assert timed("GET", "/branches/3/late-transits?days=365")["items"] == []


with servers(1):
    sql(SEED)
    check_reports()
    check_scans_past_frozen_holds()
    check_scans_with_short_line()
    check_searches()
    check_longest_texts()
    check_change_of_pickup_in_transit()
    check_reopening()
    check_late_list()
