# Reviews

## 2027-01-07, at 30ab30c

**No bug was found.** This was tried on the built program, with two servers on one database:
- 36,000 random steps in 40 small libraries, with restarts, against a model that was written for this review. Every answer matched, and so did the pull lists, late lists and demand reports, in pages of 1, 2, 7 and 100.
- 24 callers at once on three titles, for 53,000 steps, with one server killed three times. There was no 5xx or deadlock, no hold was lost, and no card went over its cap. Then 600 holds on one title, 100 at a time, and 300 check-ins, 30 at a time, which filled just the first 300.
- 300 changes of pickup, each raced against its copy's arrival. All ended in one of the two ways that the ticket allows.
- Strangers, staff changing a patron's hold, replaced tokens, a changed `ADMIN_TOKEN`, repeated and shared idempotency keys, odd text, huge ids, and another list's `after`.
- 500,000 copies and about 200,000 holds, placed at random. A whole pull list took 1.3 s, or up to 2.5 s while ten desks were scanning, and 2,122 holds expired in 2 s. Before Postgres had analyzed the import, one page took 2.6 s.

### For the owner to decide
Each of these was seen, and could hurt a user. The first four follow from rules in NOTES.md.

1. **A patron can keep a copy from everyone, and no list shows it as late.** Ann changed her pickup between North and East before each of 30 arrivals, with each trip backdated to four days. Her week never started, the copy was never on a five-day late list, and Bob, who was next, kept waiting. This is the open question in NOTES.md. Should changes in transit be limited?
2. **Following the pull list can leave a patron with no copy, when there was one for each.** F1 is shelved at Central, and the local-only L2 at North. Ann holds the title for North, and then Bob for Central. Central lists F1 for Bob, and North lists L2 for Ann. If F1 is checked in first, it's sent to North for Ann, L2 stays on the shelf, and Bob has nothing until F1 comes back. The same happens if Ann borrows F1 at Central. Should an earlier hold that has its own earmark leave Bob's alone?
3. **A card with a cap of 1 can keep 50 titles on the shelf.** It held 50 titles with one copy each. One copy was listed, and a walk-in was refused all 50. So was the next patron in line for one of them. That lasted until the listed copy was checked in. Should an earmark that its card has no room for stop a loan?
4. **The late list can point staff to the wrong van.** A copy was sent from East to North, and its patron then chose Central. When it was late, only Central's list had it, as sent from East. No list or copy showed that it had left for North, where it's likely to be. Should the row say where it was sent?
5. **A refused write isn't remembered under its `Idempotency-Key`,** though README.md says that a repeat gets its first reply. A check-out got 409 `held_for_another`, that hold was canceled, and the same request with the same key then lent the copy. The server library means to do this, and its manual says that it also forgets a key after a day. If that's wanted, README.md should say so.
6. **The whole demand report is slow to read in a large library.** One branch's 8,200 rows took 8 to 11 s, though the first page took under 0.5 s. No limit was asked for.

### What's called proved
The claims hold what README.md says of the functions that decide, but it could be read as saying more. It now says that:
- A hold expires, and changes pickup, without going through the proved functions.
- Whoever is first in line may borrow a copy that's earmarked for someone else.
- The database checks only the earmarks of holds ahead of the borrower's. With three holds and a copy earmarked for each, the server refused the second card the third's copy, but the same loan committed when it was written in SQL.

## 2027-01-07, again, at 6a4b073

**No wrong answer, lost data or panic was found,** but a stated time limit is missed in some libraries (7, below). This looked where the first review didn't, on the built program:
- 10,800 random steps in 24 middle-sized libraries, against a new model. They had up to 3,000 copies and 4,000 holds, with long lines, cards with dozens of holds, and most holds frozen or most caps at 0. Every answer matched, and so did the pull lists and demand reports.
- In eight of those, the database's connections were cut about 900 times, 357 of them just after a commit. Each write was repeated under its `Idempotency-Key` until it got an answer, and none was lost or done twice. Holds that fell due in an outage of 8 s expired within about 2 s of its end.
- A hold whose row was locked, among 20 that were due. The other 19 expired, and it did once it was free.
- Servers killed as they started on a new database, and a `pg_dump` restored to another. Both then worked.
- Misspelled, repeated and null fields, odd queries, and searches in several alphabets.
- A library with 4,000,000 ended holds, and check-ins that pass over 50,000 holds while 20 desks scan. Those took at most 1 s.

### For the owner to decide
Each of these was seen. The numbers go on from the first review's.

7. **A large branch's pull list takes three times the limit in NOTES.md.** The library had 20 branches, 500,000 copies, 200,000 holds, five copies a title and four holds a card, which is all that the limit asks. One branch had a quarter of the copies and pickups, and its whole list of 41,500 rows took 9.5 s. With three equal branches, each list took 11 s. With 20 equal ones it took 2.1 s. No page took over 0.1 s, and you've accepted such times for other libraries, so this isn't counted as a bug. Is the limit only for a branch with about a twentieth of the library? If so, NOTES.md and README.md should say that.
8. **Changing `ADMIN_TOKEN` needn't shut out whoever had it,** though README.md says that it does. Its holder added an `admin` account and issued it a token. On a server with a new `ADMIN_TOKEN`, the old one got 401, but that account still added a branch. Should README.md say to replace the other accounts' tokens too?
9. **A patron can lose their place because their branch is closed.** A copy was set aside at East, and then East's `is_pulling` was set to false. The patron got 409 `not_waiting` both for freezing the hold and for moving it to Central, and it expired at its deadline. No route lets staff extend a deadline. Should the week run while a branch is closed?
10. **Staff can be asked for two copies when one patron is waiting, and send both by van.** E1, whose home is East, was set aside at North for Ann, who canceled. Bob was next, for North. North listed E1, and Central listed its shelved E2 for Bob. E2 was checked in first and sent to North, and E1 was then sent to East. Should a set-aside copy with no hold count when copies are earmarked?
11. **A patron who has borrowed a title can still tie up another copy of it.** Ann's hold was ready with F1, and she borrowed F2 from the shelf. Her hold stayed ready, and Bob, who was next, was refused F1. Likewise a card at its cap borrowed a title that it was waiting for, and once it had room, a second copy was set aside for it. NOTES.md has this rule. Should any loan of a title end the borrower's hold on it?
12. **Check-ins of much-wanted titles are far slower than README.md's 1,050 a second.** Sixteen desks that never paused, on titles with lines of about 1,000, made about 60 check-ins and 30 check-outs a second, and some waited 2 s. With the 4,000,000 ended holds, one title's line at 15,000, and patrons and reports busy too, eleven desks made 10 check-ins a second, and two got 503 after 14 s. Twenty desks that each scanned once a second waited at most 0.14 s, so this matters only for a sorting machine or a batch.
