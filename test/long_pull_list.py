#!/usr/bin/env python3
"""Reads a branch's whole pull list, among 500,000 copies and 200,000 waiting holds."""
import time

from service import call, servers, sql

SEED = """
insert into branch (name) select 'branch ' || n from generate_series(1, 20) n;
insert into title (name) select 'title ' || n from generate_series(1, 100000) n;
insert into copy (barcode, title_id, home_branch_id, is_local_only, status, branch_id)
  select 'copy ' || n, n / 5 + 1, n % 1009 % 20 + 1, n % 11 = 0,
    case when n % 3 = 0 then 'on_loan' else 'shelved' end, n % 1009 % 20 + 1
  from generate_series(0, 499999) n;
insert into account (name, role) select 'patron', 'patron' from generate_series(2, 50001);
insert into card (id, cap) select n, n % 10 from generate_series(2, 50001) n;
insert into hold (card_id, title_id, pickup_branch_id, is_frozen)
  select n / 4 + 2, n % 61001 * 7919 % 100000 + 1, n % 20 + 1, n % 13 = 0
  from generate_series(0, 199999) n;
analyze branch, title, copy, account, card, hold
"""


def expected_pulls():
    """Branch 1's list, worked out from the numbers in the seed."""
    pickups = {}
    for n in range(200000):
        if n % 13 != 0 and (n // 4 + 2) % 10 != 0:
            pickups.setdefault(n % 61001 * 7919 % 100000 + 1, set()).add(n % 20 + 1)
    for n in range(500000):
        title = n // 5 + 1
        is_shelved_here, is_local_only = n % 1009 % 20 == 0 and n % 3 != 0, n % 11 == 0
        if is_shelved_here and title in pickups and (1 in pickups[title] or not is_local_only):
            yield {
                "copy_id": n + 1, "barcode": f"copy {n}", "title_id": title,
                "title": f"title {title}", "status": "shelved",
            }


def timed(path):
    started = time.monotonic()
    return call("GET", path), time.monotonic() - started


with servers(1):
    sql(SEED)

    # Each page is followed by one of a plain list, so that a busy machine slows both alike.
    pulls, after, took, plain_took = [], "", 0, 0
    while after is not None:
        page, seconds = timed(f"/branches/1/pull-list?after={after}")
        pulls += page["items"]
        after = page.get("next")
        took += seconds
        plain_took += timed("/copies")[1]

    print(f"{len(pulls)} rows took {took:.2f} s, against {plain_took:.2f} s for a plain list")
    assert len(pulls) > 9000 and pulls == list(expected_pulls())
    assert took < 15 * plain_took, f"it took {took / plain_took:.0f} times as long as a plain list"
