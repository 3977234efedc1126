#!/usr/bin/env python3
"""A city's library: 100,000 titles, 400,000 copies, 100,000 cards and 150,000 waiting holds."""
import time
from datetime import datetime

from service import call, servers, sql

# Title 1's line is 50,000 long, and all but its last hold are frozen.
SEED = """
insert into branch (name) select 'branch ' || n from generate_series(1, 20) n;
insert into title (name) select 'title ' || n from generate_series(1, 100000) n;
insert into copy (barcode, title_id, home_branch_id, is_local_only, status, branch_id)
  select 'copy ' || n, n / 4 + 1, n % 20 + 1, n % 7 = 6, 'shelved', n % 20 + 1
  from generate_series(0, 399999) n;
insert into account (name, role) select 'patron ' || n, 'patron' from generate_series(2, 100001) n;
insert into card (id, cap) select n, 5 from generate_series(2, 100001) n;
insert into hold (card_id, title_id, pickup_branch_id, is_frozen)
  select n + 1, 1, 2, n < 50000 from generate_series(1, 50000) n;
insert into hold (card_id, title_id, pickup_branch_id)
  select n + 1, 50000 + n % 20011, n % 20 + 1 from generate_series(1, 100000) n;
analyze branch, title, copy, account, card, hold
"""


def timed(method, path, body=None):
    started = time.monotonic()
    reply = call(method, path, body)
    print(f"{(time.monotonic() - started) * 1000:6.0f} ms  {method} {path} {body or ''}")
    return reply


with servers(1):
    sql(SEED)

    pulls = timed("GET", "/branches/2/pull-list")
    assert pulls["items"][0]["barcode"] == "copy 1" and len(pulls["items"]) == 100
    assert pulls["items"][0]["hold_id"] == 50000
    assert len(timed("GET", f"/branches/2/pull-list?after={pulls['next']}")["items"]) == 100
    ratios = [row["holds_per_copy"] for row in timed("GET", "/branches/2/demand")["items"]]
    assert len(ratios) == 100 and ratios == sorted(ratios, reverse=True)

    slip = timed("POST", "/check-ins", {"barcode": "copy 0", "branch_id": 2})
    assert (slip["action"], slip["hold"]["id"]) == ("set_aside", 50000)
    assert timed("POST", "/check-ins", {"barcode": "copy 1", "branch_id": 2})["action"] == "reshelve"
    assert "hold" in timed("POST", "/check-ins", {"barcode": "copy 200000", "branch_id": 2})
    loan = timed("POST", "/check-outs", {"barcode": "copy 0", "branch_id": 2, "card_id": 50001})
    assert loan["hold"]["status"] == "collected"
    timed("POST", "/losses", {"barcode": "copy 200000"})

    assert len(timed("GET", "/holds?status=collected")["items"]) == 1
    assert len(timed("GET", "/titles?search=100000")["items"]) == 1
    assert len(timed("GET", "/copies?title_id=100000")["items"]) == 4

    # The longest texts, in characters of four bytes, and a hold at the end of the longest line.
    longest = "".join(chr(0x1F300 + n * 7 % 1000) for n in range(1000))
    assert call("POST", "/titles", {"name": longest})["name"] == longest
    assert call("POST", "/branches", {"name": longest[:200]})["name"] == longest[:200]
    copy = {"barcode": longest[:100], "title_id": 1, "home_branch_id": 1}
    assert call("POST", "/copies", copy)["barcode"] == longest[:100]
    call("PUT", "/cards/1", {"cap": 1_000_000})
    assert timed("POST", "/holds", {"title_id": 1, "pickup_branch_id": 1})["id"] == 150001

    # A change of pickup while the copy is on its way, for that same hold.
    assert call("POST", "/check-ins", {"barcode": "copy 2", "branch_id": 3})["hold"]["id"] == 150001
    assert timed("PATCH", "/holds/150001", {"pickup_branch_id": 4})["status"] == "in_transit"
    assert call("GET", "/branches/4/late-transits?days=0")["items"][0]["hold_id"] == 150001

    # A branch with 10,000 ready holds is closed for three days.
    sql("""
        insert into copy (barcode, title_id, home_branch_id, is_local_only, status, branch_id)
          select 'ready ' || n, n, 5, false, 'set_aside', 5 from generate_series(2, 10001) n;
        insert into hold (card_id, title_id, pickup_branch_id)
          select n, n, 5 from generate_series(2, 10001) n
        """)
    sql("""
        update hold set status = 'ready', copy_id = copy.id, collect_by = now() + interval '1 day'
          from copy where barcode = 'ready ' || hold.title_id and hold.id > 150001
        """)
    sql("analyze copy, hold")
    timed("PATCH", "/branches/5", {"is_pulling": False})
    sql("update branch set closed_at = closed_at - interval '3 days' where id = 5")
    timed("PATCH", "/branches/5", {"is_pulling": True})
    for hold in [150002, 160001]:
        collect_by = datetime.fromisoformat(call("GET", f"/holds/{hold}")["collect_by"].replace("Z", "+00:00"))
        assert round((collect_by.timestamp() - time.time()) / 86400) == 4

    # 100,000 copies that were all sent at the same moment.
    sql("""
        insert into copy (barcode, title_id, home_branch_id, is_local_only, status, branch_id)
          select 'sent ' || n, n, 3, false, 'in_transit', 3 from generate_series(1, 100000) n;
        analyze copy
        """)
    late = timed("GET", "/branches/3/late-transits?days=0")
    late = timed("GET", f"/branches/3/late-transits?days=0&after={late['next']}")
    assert [row["barcode"] for row in late["items"]] == [f"sent {n}" for n in range(101, 201)]
    assert timed("GET", "/branches/3/late-transits?days=365")["items"] == []
