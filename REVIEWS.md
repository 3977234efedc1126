# Reviews

## 2027-01-07, at 30ab30c

**No bug was found.** This was tried on the built program, with two servers on one database:
- 36,000 random steps in 40 small libraries, with restarts, against a model that was written for this review. Every answer matched, and so did the pull lists, late lists and demand reports, in pages of 1, 2, 7 and 100.
- 24 callers at once on three titles, for 53,000 steps, with one server killed three times. There was no 5xx or deadlock, no hold was lost, and no card went over its cap. Then 600 holds on one title, 100 at a time, and 300 check-ins, 30 at a time, which filled just the first 300.
- 300 changes of pickup, each raced against its copy's arrival. All ended in one of the two ways that the ticket allows.
- Strangers, staff changing a patron's hold, replaced tokens, a changed `ADMIN_TOKEN`, repeated and shared idempotency keys, odd text, huge ids, and another list's `after`.
- 500,000 copies and about 200,000 holds, placed at random. A whole pull list took 1.3 s, or up to 2.5 s while ten desks were scanning, and 2,122 holds expired in 2 s. Before Postgres had analyzed the import, one page took 2.6 s.

### For the owner to decide
Each of these was seen, and could hurt a user. The first four follow from rules in NOTES.md.

1. **A patron can keep a copy from everyone, and no list shows it as late.** Ann changed her pickup between North and East before each of 30 arrivals, with each trip backdated to four days. Her week never started, the copy was never on a five-day late list, and Bob, who was next, kept waiting. This is the open question in NOTES.md. Should changes in transit be limited?
2. **Following the pull list can leave a patron with no copy, when there was one for each.** F1 is shelved at Central, and the local-only L2 at North. Ann holds the title for North, and then Bob for Central. Central lists F1 for Bob, and North lists L2 for Ann. If F1 is checked in first, it's sent to North for Ann, L2 stays on the shelf, and Bob has nothing until F1 comes back. The same happens if Ann borrows F1 at Central. Should an earlier hold that has its own earmark leave Bob's alone?
3. **A card with a cap of 1 can keep 50 titles on the shelf.** It held 50 titles with one copy each. One copy was listed, and a walk-in was refused all 50. So was the next patron in line for one of them. That lasted until the listed copy was checked in. Should an earmark that its card has no room for stop a loan?
4. **The late list can point staff to the wrong van.** A copy was sent from East to North, and its patron then chose Central. When it was late, only Central's list had it, as sent from East. No list or copy showed that it had left for North, where it's likely to be. Should the row say where it was sent?
5. **A refused write isn't remembered under its `Idempotency-Key`,** though README.md says that a repeat gets its first reply. A check-out got 409 `held_for_another`, that hold was canceled, and the same request with the same key then lent the copy. The server library means to do this, and its manual says that it also forgets a key after a day. If that's wanted, README.md should say so.
6. **The whole demand report is slow to read in a large library.** One branch's 8,200 rows took 8 to 11 s, though the first page took under 0.5 s. No limit was asked for.

### What's called proved
The claims hold what README.md says of the functions that decide, but it could be read as saying more. It now says that:
- A hold expires, and changes pickup, without going through the proved functions.
- Whoever is first in line may borrow a copy that's earmarked for someone else.
- The database checks only the earmarks of holds ahead of the borrower's. With three holds and a copy earmarked for each, the server refused the second card the third's copy, but the same loan committed when it was written in SQL.
