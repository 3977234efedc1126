// What staff do with one copy, apart from lending it, which is in loans.stet. Each request is one
// serializable transaction, so two desks that choose the same hold, or a card's last place under
// its cap, can't both commit. Each saves the copy before its hold, so that two of them can't
// deadlock.
import error
import json { Json }
import server/db { Tx }
import server/http
import server/row_ids { Id }
import server/verbs { Verbs }
import ./access { Bearer, Branches, Desk }
import ./catalog { Barcode, CopyStatus, Item }
import ./holds { Hold, HoldStatus }
import ./lines
import ./queue { Action }

pub fn add_routes(edit router: http.Router<Bearer>) {
  router.change("POST /check-ins", check_in)
  router.change("POST /losses", report_loss)
  router.change("POST /skips", skip_copy)
}

// ## Checking in

data CheckIn is Json { barcode: Barcode, branch_id: Id<Branches> }

// What to do with the copy, the branch at which it ends up, and the hold that it's for, if any.
data Slip is Json { action: Action, branch_id: Id<Branches>, hold: Hold? }

// Staff check a copy in whenever it reaches them: from a patron, a van or a shelf. Doing so twice
// is harmless.
fn check_in(desk: Desk, edit tx: Tx, scan: CheckIn) -> Slip {
  claim before lines.hold_for(_, _, item) {
    any catalog.find_copy(_, _, barcode) returned found {
      barcode == scan.barcode and found == item
    }
  }

  // The slip is for the hold that was found for the scanned copy, and for none only if none was.
  claim if succeeds {
    any lines.hold_for(_, _, item) returned found {
      match found {
        some(hold) => result.hold is some(filled)
          and holds.is_same_request(filled, hold)
          and filled.copy_id == some(item.id)
          and result.branch_id == hold.pickup_branch_id
        none => result.hold is none and result.branch_id == item.home_branch_id
      }
    }
  }

  // Staff are told to set a copy aside just when its patron is told to come.
  claim if succeeds {
    (result.action == :set_aside) == (result.hold?.status == some(:ready))
  }

  claim if succeeds {
    (result.action == :send) == (result.branch_id != scan.branch_id)
  }

  // A copy that a patron is waiting for never goes back on the open shelves, and its hold is shown
  // as ready just if the copy has reached them.
  claim if succeeds and result.hold is some(hold) {
    result.action != :reshelve
      and hold.status
        == if hold.pickup_branch_id == scan.branch_id { HoldStatus.ready } else { :in_transit }
  }

  staff = desk.staff
  item = catalog.find_copy(edit tx, staff, scan.barcode)
  catalog.check_branch_exists(edit tx, scan.branch_id)
  found = lines.hold_for(edit tx, staff, item)
  route = queue.route(item, scan.branch_id, found?.pickup_branch_id)

  // Unlike `save`, this writes even if nothing has changed, so the database checks every check-in.
  // It keeps the time and the two branches only if the copy is sent.
  tx.must_change("""
    update {access.copies_for_staff(staff)}
    set status = {status_after(route.action)}, branch_id = {route.branch_id},
      sent_at = now(), sent_from_branch_id = {scan.branch_id},
      sent_to_branch_id = {route.branch_id}, skipped_until = null
    where id = {item.id}
    """)

  hold = found else return Slip { action: route.action, branch_id: route.branch_id, hold: none }
  filled = hold.filled(item.id, scan.branch_id, Clock.now())
  tx.save(access.holds_for_staff(staff), hold, filled)
  Slip { action: route.action, branch_id: route.branch_id, hold: filled }
}

table status_after(action: Action) -> CopyStatus {
  :set_aside => :set_aside
  :send      => :in_transit
  :reshelve  => :shelved
}

// ## Losing a copy

data Loss is Json { barcode: Barcode }

// Without this, a hold would wait forever for a copy that fell off the van. It goes back to its
// place in line. If the copy turns up, a check-in puts it back in service.
fn report_loss(desk: Desk, edit tx: Tx, loss: Loss) {
  staff = desk.staff
  item = catalog.find_copy(edit tx, staff, loss.barcode)
  tx.save(access.copies_for_staff(staff), item, Item { ..item, status: :lost })
  if lines.assigned_hold(edit tx, staff, item) is some(hold) {
    tx.save(access.holds_for_staff(staff), hold, hold.back_in_line())
  }
}

// ## Skipping a copy

data Skip is Json { barcode: Barcode }

const skip_time = 72h

// Has holds earmark other copies while this one can't be found. A check-in ends the skip. So in
// effect do a loan and a loss, since only a check-in shelves the copy again.
fn skip_copy(desk: Desk, edit tx: Tx, skip: Skip) {
  item = catalog.find_copy(edit tx, desk.staff, skip.barcode)
  if item.status != :shelved {
    fail error.conflict("Only a shelved copy can be skipped.", code: "not_shelved")
  }

  tx.must_change("""
    update {access.copies_for_staff(desk.staff)} set skipped_until = now() + {skip_time}
    where id = {item.id}
    """)
}
