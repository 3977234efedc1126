# Notes

## Rules that must always hold
1. Nobody gets a copy ahead of me if I asked first and could have had it, unless it was lent from the shelf and another is earmarked for me. That holds however many desks lend at once.
2. I keep my place in line if I'm passed over or change my pickup branch.
3. My hold is never given two copies, and my copy is never given to anyone else, however many desks check in at once.
4. A local-only copy is never sent or lent anywhere but at its home branch.
5. I'm given nothing while my hold is frozen or my card is at its cap.
6. A copy is only set aside for me at my current pickup branch, even if it's scanned just as I change that.
7. I have seven whole days in which my branch is open to collect my copy, however often it closes. If I don't, it goes back into circulation.
8. My hold has an earmark whenever it's eligible for an available copy that no earlier hold has earmarked.
9. The pull lists never ask for two copies for my hold, or for more than my card has room for.
10. A loan leaves me no open hold on that title, even if another desk is filling it just then.
11. No new hold takes my card over its hold limit, however many I place at once.
12. A loan or a change to my hold that's refused changes nothing.
13. Every copy in transit shows on exactly one branch's late list once it's late, until it's scanned or reported lost.
14. No other patron can see or change my holds.
15. A token that has been replaced changes nothing, even in a request that had already begun. Only the current `ADMIN_TOKEN` signs in the first administrator.

## Other rules

### Holds and cards
- A card has at most one open hold on a title. A hold that's placed again goes to the back of the line.
- A hold is accepted even if no copy can serve its pickup branch yet.
- A hold's `placed_at` is when it got its place, so a title's line is in order of those times.
- Hold ids come from one counter, so they show how many holds others have placed, though not whose or on what.
- Staff can't change or cancel someone else's hold, except by a loan to that patron.
- A patron may make 300 changes to holds in 10 minutes on each server, and then gets 429. Ended holds are kept.
- A cap counts a copy from the check-in that assigns it until it's collected or its hold ends. Loans don't count.
- A card that's above its hold limit keeps its holds, and they're served as usual.
- A new hold gets `too_many_holds` only if no other refusal applies. For a change, `not_waiting` comes before `unknown_branch`, and that before `local_only`.

### Check-ins and loans
- Desk staff aren't tied to a branch. Each scan says where it's made.
- A copy is assigned only when it's checked in, and then to the earliest eligible hold, whatever it was earmarked for. That can leave a later hold with no earmark.
- An assigned copy stays with its hold, even if an earlier hold is unfrozen or the card's cap is lowered. It follows each change of pickup, however many there are, and is in transit until it's checked in at the new branch, even if that branch sent it.
- An assigned copy that's checked in at the wrong branch is sent on. If it had been set aside, its week starts again when it arrives.
- A patron whose hold would get a copy may borrow it at any branch that can lend it, which collects the hold. So does borrowing any shelved copy that their waiting hold is eligible for. Whether they may borrow a copy is decided before any hold of theirs is canceled.
- Loans have no due dates or borrowers here. A check-out only records that the copy has left.

### Closed branches
- A hold that's ready at a closed branch stays ready and keeps its `collect_by`, even if that's past, or was already due at the closing. On reopening, it has as long left as at the closing, or seven days if its copy was set aside since.

### Earmarks and pull lists
- A copy is available if its branch is open, and it's either shelved and not skipped, or set aside for a hold that has ended. A copy in transit isn't, even if its hold has ended.
- A second skip starts the 72 hours again.
- Holds earmark in order of their place in line. Ties between copies go first to a set-aside one, and then to the lower `copy_id`.
- Earmarks don't count toward a cap, and patrons don't see them.
- A card's room is its cap less its assigned copies, and only that many of its earmarks are listed, earliest hold first. The rest keep their copies, unlisted, and still stop a loan of them.
- A set-aside copy whose hold has ended is listed with no `hold_id`, even if its branch is closed. An earmark on it uses the card's room like any other, but it's never spare: it's checked in for, or lent to, the earliest eligible hold.

### Reports
- A frozen hold doesn't count as demand. A hold whose card is at its cap does.
- Each check-in that answers `send` starts a copy's time in transit again.
- A change of pickup moves a copy to the new branch's late list, with the same `sent_at`, `sent_from_branch_id` and `sent_to_branch_id`.

### Databases from older builds
- A branch that was closed before closings were recorded counts as closed from that upgrade.
- A copy that was in transit before sendings were recorded counts from that upgrade, and has no `sent_from_branch_id`. One that was sent before destinations were recorded has no `sent_to_branch_id`.
