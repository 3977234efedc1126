// What staff do with one copy. Each request is one serializable transaction, so
// two desks that choose the same hold, or a card's last free place, can't both commit. Each saves
// the copy before its hold, so that two of them can't deadlock.
import error
import json { Json }
import server/db { Tx }
import server/http { Staff }
import server/row_ids { Id }
import server/verbs { Verbs }
import ./access { Bearer, Branches, Desk }
import ./catalog { Barcode, CopyStatus, Item }
import ./holds { Hold, HoldStatus }
import ./lines
import ./queue { Action }
import ./shelves

pub fn add_routes(edit router: http.Router<Bearer>) {
  router.change("POST /check-ins", check_in)
  router.change("POST /check-outs", check_out)
  router.change("POST /losses", report_loss)
  router.change("POST /skips", skip_copy)
}

// ## Checking in

data CheckIn is Json { barcode: Barcode, branch_id: Id<Branches> }

// What to do with the copy, the branch at which it ends up, and the hold that it's for, if any.
data Slip is Json { action: Action, branch_id: Id<Branches>, hold: Hold? }

// Staff check a copy in whenever it reaches them: from a patron, a van or a shelf. Doing so twice
// is harmless.
fn check_in(desk: Desk, edit tx: Tx, scan: CheckIn) -> Slip {
  claim before lines.hold_for(_, _, item) {
    any catalog.find_copy(_, _, barcode) returned found {
      barcode == scan.barcode and found == item
    }
  }

  // The slip is for the hold that was found for the scanned copy, and for none only if none was.
  claim if succeeds {
    any lines.hold_for(_, _, item) returned found {
      match found {
        some(hold) => result.hold is some(filled)
          and holds.is_same_request(filled, hold)
          and filled.copy_id == some(item.id)
          and result.branch_id == hold.pickup_branch_id
        none => result.hold is none and result.branch_id == item.home_branch_id
      }
    }
  }

  // Staff are told to set a copy aside just when its patron is told to come.
  claim if succeeds {
    (result.action == :set_aside) == (result.hold?.status == some(:ready))
  }

  claim if succeeds {
    (result.action == :send) == (result.branch_id != scan.branch_id)
  }

  // A copy that a patron is waiting for never goes back on the open shelves, and its hold is shown
  // as ready just if the copy has reached them.
  claim if succeeds and result.hold is some(hold) {
    result.action != :reshelve
      and hold.status
        == if hold.pickup_branch_id == scan.branch_id { HoldStatus.ready } else { :in_transit }
  }

  staff = desk.staff
  item = catalog.find_copy(edit tx, staff, scan.barcode)
  catalog.check_branch_exists(edit tx, scan.branch_id)
  found = lines.hold_for(edit tx, staff, item)
  route = queue.route(item, scan.branch_id, found?.pickup_branch_id)

  // Unlike `save`, this writes even if nothing has changed, so the database checks every check-in.
  // It keeps the time and the two branches only if the copy is sent.
  tx.must_change("""
    update {access.copies_for_staff(staff)}
    set status = {status_after(route.action)}, branch_id = {route.branch_id},
      sent_at = now(), sent_from_branch_id = {scan.branch_id},
      sent_to_branch_id = {route.branch_id}, skipped_until = null
    where id = {item.id}
    """)

  hold = found else return Slip { action: route.action, branch_id: route.branch_id, hold: none }
  filled = hold.filled(item.id, scan.branch_id, Clock.now())
  tx.save(access.holds_for_staff(staff), hold, filled)
  Slip { action: route.action, branch_id: route.branch_id, hold: filled }
}

table status_after(action: Action) -> CopyStatus {
  :set_aside => :set_aside
  :send      => :in_transit
  :reshelve  => :shelved
}

// ## Checking out

data CheckOut is Json { barcode: Barcode, branch_id: Id<Branches>, card_id: Int }

// The borrower's hold on the title, if they had an open one. The loan either fulfilled it, or
// canceled it.
data Loan is Json { hold: Hold?, canceled_hold: Hold? = none }

fn check_out(desk: Desk, edit tx: Tx, scan: CheckOut) -> Loan {
  claim before hold_for_loan(_, _, item, card_id) {
    card_id == scan.card_id and any catalog.find_copy(_, _, barcode) returned found {
      barcode == scan.barcode and found == item
    }
  }

  // Nobody borrows a copy that's due to another card. If a check-in would give it to one, it's lent
  // only from the shelf, and only if it's spare.
  claim if succeeds {
    any catalog.find_copy(_, _, barcode) returned item {
      barcode == scan.barcode and any lines.hold_for(_, _, asked) returned first {
        asked == item
          and if first is some(hold) and hold.card_id != scan.card_id {
            item.status == :shelved and was_found_spare(item, scan.card_id)
          }
      }
    }
  }

  // The borrower takes nobody else's copy, and their own hold is collected if it was due this one.
  claim if succeeds {
    any hold_for_loan(_, _, item, _) returned found {
      item.status != :on_loan
        and (not item.is_local_only or scan.branch_id == item.home_branch_id)
        and match found {
          some(hold) => hold.card_id == scan.card_id
            and result.hold is some(collected)
            and holds.is_same_request(collected, hold)
            and collected.status == :collected
            and collected.copy_id == some(item.id)
          none => result.hold is none
        }
    }
  }

  // A loan that collects no hold cancels the one that the borrower has open on the title.
  claim if succeeds and result.hold is none {
    any hold_for_loan(_, _, item, _) returned _ {
      any lines.open_hold(_, _, card_id, title_id) returned found {
        card_id == scan.card_id and title_id == item.title_id and match found {
          some(hold) => result.canceled_hold is some(canceled)
            and holds.is_same_request(canceled, hold)
            and canceled.status == :canceled
          none => result.canceled_hold is none
        }
      }
    }
  }

  claim if succeeds { result.hold is none or result.canceled_hold is none }

  staff = desk.staff
  item = catalog.find_copy(edit tx, staff, scan.barcode)
  catalog.check_branch_exists(edit tx, scan.branch_id)
  if tx.one<Int>("select id from {access.cards_for_staff(staff)} where id = {scan.card_id}")
      is none {
    fail error.new(404, "There's no such card.", code: "unknown_card")
  }

  found = hold_for_loan(edit tx, staff, item, scan.card_id)
  if queue.refusal_to_lend(item, scan.branch_id, scan.card_id, found?.card_id) is some(refusal) {
    fail error.conflict(refusal.message, code: "{refusal}")
  }

  lent = Item { ..item, status: :on_loan, branch_id: scan.branch_id }
  tx.save(access.copies_for_staff(staff), item, lent)

  hold = found else return Loan {
    hold: none,
    canceled_hold: cancel_open_hold(edit tx, staff, scan.card_id, item),
  }

  collected = Hold { ..hold.ended(:collected), copy_id: item.id }
  tx.save(access.holds_for_staff(staff), hold, collected)
  Loan { hold: collected }
}

// A patron who has borrowed a title needs no other copy of it. One that was assigned to them goes
// to the next in line when it's next checked in.
fn cancel_open_hold(edit tx: Tx, staff: Staff<Bearer>, card_id: Int, lent: Item) -> Hold? {
  hold = try lines.open_hold(edit tx, staff, card_id, lent.title_id)
  canceled = hold.ended(:canceled)
  tx.save(access.holds_for_staff(staff), hold, canceled)
  canceled
}

// Whether the title's earmarks were worked out, counting this copy as available, and none of them
// has it for another card.
spec fn was_found_spare(item: Item, card_id: Int) -> Bool {
  any shelves.find_earmarks(_, _, title_ids, scanned) returned earmarks {
    title_ids.has(item.title_id) and scanned == some(item.id) and every earmark in earmarks {
      if earmark.copy_id == item.id { earmark.hold.card_id == card_id }
    }
  }
}

// The hold that a loan to this card would collect, or another card's that stands in its way. It's
// the one that a check-in would find, unless that's another card's and the copy is shelved and
// spare.
fn hold_for_loan(edit tx: Tx, staff: Staff<Bearer>, item: Item, card_id: Int) -> Hold? {
  claim if succeeds {
    any lines.hold_for(_, _, asked) returned first {
      is_anothers = first is some(hold) and hold.card_id != card_id
      asked == item
        and (result == first
          or (is_anothers and item.status == :shelved and was_found_spare(item, card_id)))
    }
  }

  // The hold that's first in line doesn't stand in the way of a spare copy.
  claim if succeeds {
    not was_found_spare(item, card_id)
      or any lines.own_eligible_hold(_, _, asked, borrower) returned own {
        asked == item and borrower == card_id and result == own
      }
  }

  first = try lines.hold_for(edit tx, staff, item)
  if first.card_id == card_id or item.status != :shelved { return first }

  earmarks = shelves.find_earmarks(edit tx, staff, [item.title_id], scanned: item.id)
  if earmarks.any(earmark => earmark.copy_id == item.id and earmark.hold.card_id != card_id) {
    return first
  }

  lines.own_eligible_hold(edit tx, staff, item, card_id)
}

// ## Losing a copy

data Loss is Json { barcode: Barcode }

// Without this, a hold would wait forever for a copy that fell off the van. It goes back to its
// place in line. If the copy turns up, a check-in puts it back in service.
fn report_loss(desk: Desk, edit tx: Tx, loss: Loss) {
  staff = desk.staff
  item = catalog.find_copy(edit tx, staff, loss.barcode)
  tx.save(access.copies_for_staff(staff), item, Item { ..item, status: :lost })
  if lines.assigned_hold(edit tx, staff, item) is some(hold) {
    tx.save(access.holds_for_staff(staff), hold, hold.back_in_line())
  }
}

// ## Skipping a copy

data Skip is Json { barcode: Barcode }

const skip_time = 72h

// Has holds earmark other copies while this one can't be found. A check-in ends the skip. So in
// effect do a loan and a loss, since only a check-in shelves the copy again.
fn skip_copy(desk: Desk, edit tx: Tx, skip: Skip) {
  item = catalog.find_copy(edit tx, desk.staff, skip.barcode)
  if item.status != :shelved {
    fail error.conflict("Only a shelved copy can be skipped.", code: "not_shelved")
  }

  tx.must_change("""
    update {access.copies_for_staff(desk.staff)} set skipped_until = now() + {skip_time}
    where id = {item.id}
    """)
}
