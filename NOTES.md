# Notes

## Open questions about the spec
- Should a copy that's still in transit when its hold ends count for earmarks, as a set-aside one does? It doesn't, so a shelved copy can be fetched for the next patron while that one is on its way to the same branch.

## Rules that must always hold
1. Nobody gets a copy ahead of me if I asked first and could have had it, unless it was lent from the shelf and another is earmarked for me. That holds however many desks lend at once.
2. If I'm passed over, I keep my place in line.
3. My hold is never given two copies, and my copy is never given to anyone else, however many desks check in at once.
4. A local-only copy is never sent or lent anywhere but at its home branch.
5. I'm given nothing while my hold is frozen or my card is at its cap.
6. No other patron can see or change my holds.
7. I have seven whole days in which my branch is open to collect my copy, however often it closes. If I don't, it goes back into circulation.
8. A token that has been replaced changes nothing, even in a request that had already begun.
9. Every copy in transit shows on exactly one branch's late list once it's late, until it's scanned or reported lost.
10. No new hold takes my card over its hold limit, however many I place at once.
11. Nothing but the current `ADMIN_TOKEN` signs in the first administrator.
12. My hold has an earmark whenever it's eligible for an available copy that no earlier hold has earmarked.
13. The pull lists never ask for two copies for my hold, or for more than my card has room for.
14. Changing my pickup branch never costs me my place in line.
15. A copy is only set aside for me at my current pickup branch, even if it's scanned just as I change that.
16. A refused change leaves my hold and its copy as they were.
17. A loan leaves me no open hold on that title, even if another desk is filling it just then. A refused loan changes nothing.

## Other rules
- A card has at most one open hold on a title. A hold that's placed again goes to the back of the line.
- A hold's `placed_at` is when it got its place, so a title's line is in order of those times.
- Only its patron changes or cancels a hold, unless a loan to them ends it. It can be frozen or unfrozen only while it's waiting, and given another pickup branch while it's waiting or in transit.
- A hold in transit takes its copy with it to the new pickup branch, whatever its card's cap and whoever else is waiting. It stays in transit until the copy is checked in there, even if that branch sent it.
- There's no limit on changes of pickup in transit, even though a patron who makes one before each arrival keeps the copy traveling.
- A local-only copy can't follow its hold (rule 4), so that change gets 409 `local_only`, and the hold keeps its copy. `not_waiting` comes before `unknown_branch`, and that before `local_only`.
- A hold is accepted even if no copy can serve its pickup branch yet.
- A patron may make 300 changes to holds in 10 minutes on each server, and then gets 429. Ended holds are kept.
- Once a copy is assigned, it stays with that hold, even if an earlier hold is unfrozen or the card's cap is lowered. If it's checked in at the wrong branch, it's sent on.
- Desk staff aren't tied to a branch. Each scan says where it's made.
- A patron whose hold would get a copy may take it at any branch that can lend it, which fulfils the hold. So does borrowing any shelved copy that their waiting hold is eligible for. Borrowing any other copy of the title cancels their hold, even if it's frozen. Whether they may borrow it is decided before that.
- Loans have no due dates or borrowers here. A check-out only records that the copy has left.
- A set-aside copy that turns up at another branch is sent back, and its week starts again when it arrives.
- A branch is closed while it isn't pulling. A hold that's ready there keeps its `collect_by`, even once that's past. On reopening, it has as long left as at the closing, or seven days if its copy was set aside since.
- A hold that was already due at the closing, but hadn't yet been expired, stays ready until the branch reopens.
- A branch that was closed before closings were recorded counts as closed from that upgrade.
- A copy is available if its branch is pulling, and it's either shelved and not skipped, or set aside for a hold that has ended. A skip lasts 72 hours from the latest one, or until the copy is checked in, lent or reported lost.
- A title's waiting holds, earliest first, each earmark one available copy that they're eligible for: a local-only one at the pickup branch, or else another there, or else any. Ties go first to a set-aside copy, and then to the lower `copy_id`.
- Earmarks follow from how things stand now. They don't count toward a cap, and patrons don't see them.
- A pull list has a shelved copy only if it's earmarked. A card's room is its cap less its assigned copies, and only that many of its earmarks are listed, earliest hold first. The rest keep their copies, unlisted, and still stop a loan of them.
- A whole pull list takes under three seconds in a library of 500,000 copies and 200,000 holds, with about five copies a title and a few holds a card, at a branch with about a twentieth of the library. Other libraries and larger branches may take longer.
- A set-aside copy whose hold has ended is always listed, with no `hold_id`, even if its branch isn't pulling. An earmark on it uses the card's room like any other, but never makes it spare: it's checked in for, or lent to, the earliest eligible hold.
- A shelved copy is assigned to a hold only when it's checked in, and then to the earliest eligible hold, whatever it was earmarked for. That's so even if it leaves a later hold with no earmark.
- A shelved copy is always lent to the earliest eligible hold's card. Anyone else may have it unless it's earmarked for another card's hold. For that decision, the scanned copy counts as available.
- A frozen hold doesn't count as demand. A hold whose card is at its cap does.
- A cap counts a copy from the check-in that assigns it until it's collected or its hold ends. Loans don't count.
- Hold ids come from one counter, so they show how many holds others have placed, though not whose or on what.
- `too_many_holds` is given only if no other refusal applies. A card that's above its limit keeps its holds, and they're served as usual.
- Each check-in that answers `send` starts a copy's time in transit again. Being late changes nothing by itself.
- A change of pickup moves a copy to the new branch's late list, with the same `sent_at`, `sent_from_branch_id` and `sent_to_branch_id`.
- A copy that was in transit before sendings were recorded counts from that upgrade, and has no `sent_from_branch_id`. One that was sent before destinations were recorded has no `sent_to_branch_id`.
