# Notes

## Open questions about the spec
- **Does a frozen hold count as waiting in the demand report?** Here it doesn't, since it can't take a copy. A hold whose card is at its cap does count.
- **Does a copy on loan count toward a card's cap?** Here it doesn't. A copy is assigned from the check-in that gives it to a hold until it's collected, or the hold ends.
- **Does a hold take a copy that's already on a shelf?** Here it does once staff fetch the copy and check it in. Each branch has a pull list of those copies, and they aren't lent to anyone else in the meantime.
- **May a patron learn how many holds others have placed?** Here they can, since all holds take their ids from one counter. An id doesn't say whose those holds are, or on what.
- **Should a card's waiting holds be limited?** Here the cap counts only assigned copies. So one card with a cap of 1 can hold any number of titles, and all of their shelved copies are on pull lists and refused to walk-ins until it's assigned one. The alternative is a second limit, on open holds.
- **Should a copy in transit have a deadline?** Here it has none, so its hold waits, and counts toward the cap, until staff scan the copy or report it lost. The alternative is to list overdue ones for staff, or to put the hold back in line.
- **Should the first administrator be given tokens?** Here account 1 can be, like any other. That doesn't end `ADMIN_TOKEN`, and changing `ADMIN_TOKEN` doesn't end the issued token, so shutting that account out takes both. The alternative is to refuse to issue it one.

## Rules that must always hold
1. Nobody gets a copy ahead of me if I asked first and could have had it.
2. If I'm passed over, I keep my place in line.
3. My hold is never given two copies, and my copy is never given to anyone else, however many desks check in at once.
4. A local-only copy is never sent or lent anywhere but at its home branch.
5. I'm given nothing while my hold is frozen or my card is at its cap.
6. No other patron can see or change my holds.
7. A copy that nobody collects goes back into circulation.
8. A token that has been replaced changes nothing, even in a request that had already begun.

## Other rules
- A card has at most one open hold on a title. A hold that's placed again goes to the back of the line.
- A hold's `placed_at` is when it got its place, so a title's line is in order of those times.
- Only its patron changes or cancels a hold. It can be frozen or given another pickup branch only while it's waiting.
- A hold is accepted even if no copy can serve its pickup branch yet.
- A patron may make 300 changes to holds in 10 minutes on each server, and then gets 429. Ended holds are kept.
- Once a copy is assigned, it stays with that hold, even if an earlier hold is unfrozen or the card's cap is lowered. If it's checked in at the wrong branch, it's sent on.
- Desk staff aren't tied to a branch. Each scan says where it's made.
- A patron whose hold would get a copy may take it at any branch that can lend it, which fulfils the hold. Borrowing any other copy leaves their hold as it is.
- Loans have no due dates or borrowers here. A check-out only records that the copy has left.
- A set-aside copy that turns up at another branch is sent back, and its week starts again when it arrives.
- A pull list has every shelved copy that could fill a hold, so one hold may list several. The others drop off once one is checked in.
