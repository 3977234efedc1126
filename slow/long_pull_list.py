#!/usr/bin/env python3
"""Reads a branch's whole pull list and lends from its shelves, among 500,000 copies and 200,000 holds."""
import time
from collections import Counter, defaultdict, namedtuple
from statistics import median

from service import call, is_accepted, servers, sql

SEED = """
insert into branch (name) select 'branch ' || n from generate_series(1, 20) n;
insert into title (name) select 'title ' || n from generate_series(1, 100000) n;
insert into copy (barcode, title_id, home_branch_id, is_local_only, status, branch_id)
  select 'copy ' || n, n / 5 + 1, n % 1009 % 20 + 1, n % 11 = 0,
    case when n % 51 = 0 then 'set_aside' when n % 3 = 0 then 'on_loan' else 'shelved' end,
    n % 1009 % 20 + 1
  from generate_series(0, 499999) n;
insert into account (name, role) select 'patron', 'patron' from generate_series(2, 50001);
insert into card (id, cap) select n, n % 10 from generate_series(2, 50001) n;
insert into hold (card_id, title_id, pickup_branch_id, is_frozen)
  select n / 4 + 2, n % 61001 * 7919 % 100000 + 1, n % 20 + 1, n % 13 = 0
  from generate_series(0, 199999) n;
analyze branch, title, copy, account, card, hold
"""

Copy = namedtuple("Copy", "id branch is_local_only is_shelved")


def row_for(copy, title, **rest):
    return {
        "copy_id": copy.id, "barcode": f"copy {copy.id - 1}", "title_id": title,
        "title": f"title {title}", **rest,
    }


def expected_shelves():
    """Branch 1's list, and its spare copies of titles that have earmarks, from the seed's numbers."""
    shelves, earmarks, pulls, wanted = defaultdict(list), Counter(), [], set()
    for n in range(500000):
        copy, title = Copy(n + 1, n % 1009 % 20 + 1, n % 11 == 0, n % 3 != 0), n // 5 + 1
        if copy.is_shelved or n % 51 == 0:
            shelves[title].append(copy)
        if n % 51 == 0 and copy.branch == 1:
            pulls.append(row_for(copy, title, status="set_aside"))
    for n in range(200000):
        card, title, pickup = n // 4 + 2, n % 61001 * 7919 % 100000 + 1, n % 20 + 1
        choices = [copy for copy in shelves[title] if copy.branch == pickup or not copy.is_local_only]
        if n % 13 == 0 or card % 10 == 0 or not choices:
            continue
        best = min(choices, key=lambda copy: (
            copy.branch != pickup, not copy.is_local_only, copy.is_shelved, copy.id))
        shelves[title].remove(best)
        earmarks[card] += 1
        wanted.add(title)
        if best.branch == 1 and best.is_shelved and earmarks[card] <= card % 10:
            pulls.append(row_for(best, title, status="shelved", hold_id=n + 1))
    spares = [
        f"copy {copy.id - 1}"
        for title in wanted for copy in shelves[title] if copy.branch == 1 and copy.is_shelved
    ]
    return sorted(pulls, key=lambda row: row["copy_id"]), spares


def timed(path):
    started = time.monotonic()
    return call("GET", path), time.monotonic() - started


def check_loans(barcodes, is_spare):
    """A walk-in asks for each copy. This goes by the median, since other tests share the machine."""
    times = []
    for barcode in barcodes:
        scan = {"barcode": barcode, "branch_id": 1, "card_id": 1}
        started = time.monotonic()
        if is_spare:
            assert call("POST", "/check-outs", scan) == {}
        else:
            assert not is_accepted("POST", "/check-outs", scan, or_conflict="held_for_another"), barcode
        times.append(time.monotonic() - started)

    print(f"{'lending' if is_spare else 'refusing'} a copy took {median(times) * 1000:.0f} ms")
    assert median(times) < 0.1


with servers(1):
    sql(SEED)
    expected_pulls, spares = expected_shelves()

    # Each page is followed by one of a plain list, so that a busy machine slows both alike.
    pulls, after, took, plain_took = [], "", 0, 0
    while after is not None:
        page, seconds = timed(f"/branches/1/pull-list?after={after}")
        pulls += page["items"]
        after = page.get("next")
        took += seconds
        plain_took += timed("/copies")[1]

    print(f"{len(pulls)} rows took {took:.2f} s, against {plain_took:.2f} s for a plain list")
    assert len(pulls) > 5000 and pulls == expected_pulls
    assert took < 15 * plain_took, f"it took {took / plain_took:.0f} times as long as a plain list"

    call("PUT", "/cards/1", {"cap": 3})
    check_loans(spares[:100], is_spare=True)
    check_loans([row["barcode"] for row in pulls if "hold_id" in row][:100], is_spare=False)
