#!/usr/bin/env python3
"""Sixteen desks on two real servers check in and lend copies of a few titles that everyone wants."""
import random
import time
from collections import Counter
from concurrent.futures import ThreadPoolExecutor
from datetime import datetime

from service import add_patron, call, is_accepted, servers

BRANCHES, TITLES, COPIES_PER_TITLE, PATRONS, CAP = 3, 4, 30, 80, 2
rng = random.Random(1)


def place_hold(title, branch, patron):
    return call("POST", "/holds", {"title_id": title, "pickup_branch_id": branch}, patron.token)


def together(requests):
    """Sends each (path, body, token), to the two servers in turn."""
    def send(number):
        path, body, *token = requests[number]
        return call("POST", path, body, *token, server=number % 2)

    started = time.monotonic()
    with ThreadPoolExecutor(16) as pool:
        replies = list(pool.map(send, range(len(requests))))
    print(f"{len(requests)} of {requests[0][0]} took {time.monotonic() - started:.1f} s")
    return replies


def race_check_ins_for_long_lines(branches):
    """Every patron wants every title, and then all of the copies come back at once."""
    titles = [call("POST", "/titles", {"name": f"title {n}"})["id"] for n in range(TITLES)]
    copies = [
        call("POST", "/copies", {"barcode": f"{title}-{n}", "title_id": title, "home_branch_id": 1})
        for title in titles for n in range(COPIES_PER_TITLE)
    ]
    tokens = [add_patron(cap=CAP).token for _ in range(PATRONS)]
    placed = together([
        ("/holds", {"title_id": title, "pickup_branch_id": rng.choice(branches)}, token)
        for token in tokens for title in titles
    ])
    for title in titles:
        line = sorted((hold for hold in placed if hold["title_id"] == title), key=lambda hold: hold["id"])
        times = [datetime.fromisoformat(hold["placed_at"].replace("Z", "+00:00")) for hold in line]
        assert times == sorted(times), "a hold is behind one that was placed later"

    # Each copy is scanned twice at once, on different servers.
    rng.shuffle(copies)
    slips = together([
        ("/check-ins", {"barcode": copy["barcode"], "branch_id": 1})
        for copy in copies for _ in range(2)
    ])
    assert slips[0::2] == slips[1::2], "two scans of a copy got different answers"
    promised = {slip["hold"]["id"]: slip["hold"] for slip in slips}
    assert len(promised) == len(copies), "a hold was filled twice"

    holds = [call("GET", f"/holds/{hold['id']}") for hold in placed]
    assert {hold["id"]: hold for hold in holds if hold["status"] != "waiting"} == promised
    assigned = Counter(hold["card_id"] for hold in promised.values())
    assert max(assigned.values()) == CAP, "a card went over its cap"

    last_filled = {hold["title_id"]: id for id, hold in sorted(promised.items())}
    for hold in holds:
        if hold["status"] == "waiting" and hold["id"] < last_filled[hold["title_id"]]:
            assert assigned[hold["card_id"]] == CAP, f"hold {hold['id']} was wrongly passed over"


def race_to_hold_limit(limit, tries):
    """One card asks for that many titles at once, on both servers."""
    card, token = add_patron(cap=CAP, hold_limit=limit)
    wanted = [call("POST", "/titles", {"name": "wanted"})["id"] for _ in range(tries)]

    def is_placed(title):
        hold = {"title_id": title, "pickup_branch_id": 1}
        return is_accepted(
            "POST", "/holds", hold, or_conflict="too_many_holds", token=token, server=title % 2)

    with ThreadPoolExecutor(tries) as pool:
        assert sum(pool.map(is_placed, wanted)) == limit
    assert len(call("GET", f"/holds?card_id={card}")["items"]) == limit


def race_for_spare_copies(copies, holds):
    """A walk-in asks for each shelved copy at once, on both servers."""
    branch = call("POST", "/branches", {"name": f"{copies} copies"})["id"]
    title = call("POST", "/titles", {"name": "Dune"})["id"]
    barcodes = [f"{title}-{n}" for n in range(copies)]
    cards = [add_patron(cap=CAP).card for _ in barcodes]
    for barcode in barcodes:
        call("POST", "/copies", {"barcode": barcode, "title_id": title, "home_branch_id": branch})
    line = [place_hold(title, 1, add_patron(cap=CAP))["id"] for _ in range(holds)]

    def listed():
        rows = call("GET", f"/branches/{branch}/pull-list")["items"]
        return [(row["barcode"], row["hold_id"]) for row in rows]

    def is_lent(n):
        scan = {"barcode": barcodes[n], "branch_id": branch, "card_id": cards[n]}
        return is_accepted("POST", "/check-outs", scan, or_conflict="held_for_another", server=n % 2)

    assert listed() == list(zip(barcodes, line))
    with ThreadPoolExecutor(16) as pool:
        assert list(pool.map(is_lent, range(copies))) == [n >= holds for n in range(copies)]
    assert listed() == list(zip(barcodes, line))


def race_pickups_with_arrivals(count):
    """Each patron moves from branch 2 to 3 on one server, as the other scans their copy at 2."""
    title = call("POST", "/titles", {"name": "Emma"})["id"]
    sent = []
    for n in range(count):
        patron, barcode = add_patron(cap=CAP), f"{title}-{n}"
        place_hold(title, 2, patron)
        call("POST", "/copies", {"barcode": barcode, "title_id": title, "home_branch_id": 1})
        hold = call("POST", "/check-ins", {"barcode": barcode, "branch_id": 1})["hold"]
        sent.append((f"/holds/{hold['id']}", patron.token, barcode))

    def is_moved(path, token):
        return is_accepted("PATCH", path, {"pickup_branch_id": 3}, or_conflict="not_waiting", token=token)

    with ThreadPoolExecutor(16) as pool:
        races = [
            (
                path,
                pool.submit(is_moved, path, token),
                pool.submit(call, "POST", "/check-ins", {"barcode": barcode, "branch_id": 2}, server=1),
            )
            for path, token, barcode in sent
        ]

    copies = {copy["id"]: copy for copy in call("GET", f"/copies?title_id={title}")["items"]}
    for path, moved, scanned in races:
        slip, hold = scanned.result(), call("GET", path)
        copy = copies[hold["copy_id"]]
        assert (slip["action"], hold["status"], copy["status"]) == (
            ("send", "in_transit", "in_transit") if moved.result() else ("set_aside", "ready", "set_aside")
        )
        branch = 3 if moved.result() else 2
        assert slip["branch_id"] == hold["pickup_branch_id"] == copy["branch_id"] == branch
    print(f"{sum(moved.result() for _, moved, _ in races)} of {count} pickups moved in time")


def race_loans_with_fillings(count):
    """Each patron borrows a title on one server, as the other scans a second copy for their hold."""
    scans = []
    for _ in range(count):
        title = call("POST", "/titles", {"name": "Persuasion"})["id"]
        hold = place_hold(title, 1, add_patron(cap=CAP))
        lent, other = f"{title}-lent", f"{title}-other"
        for barcode in [lent, other]:
            call("POST", "/copies", {"barcode": barcode, "title_id": title, "home_branch_id": 1})
        scans.append(("/check-outs", {"barcode": lent, "branch_id": 1, "card_id": hold["card_id"]}))
        scans.append(("/check-ins", {"barcode": other, "branch_id": 1}))

    replies = together(scans)
    for loan, slip in zip(replies[0::2], replies[1::2]):
        [(field, hold)] = loan.items()
        assert (field, hold["status"], slip["action"]) in [
            ("hold", "collected", "reshelve"),
            ("canceled_hold", "canceled", "set_aside"),
        ]
        assert call("GET", f"/holds?card_id={hold['card_id']}")["items"] == [hold]
    print(f"{sum('canceled_hold' in reply for reply in replies)} of {count} holds were filled first")


with servers(2):
    branches = [call("POST", "/branches", {"name": f"branch {n}"})["id"] for n in range(BRANCHES)]
    race_check_ins_for_long_lines(branches)
    race_to_hold_limit(3, tries=8)
    race_to_hold_limit(50, tries=80)
    race_for_spare_copies(5, holds=2)
    race_for_spare_copies(80, holds=20)
    race_pickups_with_arrivals(100)
    race_loans_with_fillings(100)
