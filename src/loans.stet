// Lending a copy. As in desk.stet, a request is one serializable transaction, and saves the copy
// before its hold.
import error
import json { Json }
import server/db { Tx }
import server/http { Staff }
import server/row_ids { Id }
import server/verbs { Verbs }
import ./access { Bearer, Branches, Desk }
import ./catalog { Barcode, Item }
import ./holds { Hold }
import ./lines
import ./queue
import ./shelves

pub fn add_routes(edit router: http.Router<Bearer>) { router.change("POST /check-outs", check_out) }

data CheckOut is Json { barcode: Barcode, branch_id: Id<Branches>, card_id: Int }

// ## Deciding

// Each hold here is the borrower's. One that the loan can't collect is canceled, since they need no
// other copy of the title. If it had a copy, that goes to the next in line at its next check-in.
type Outcome = refused(Refusal) | collects(Hold) | cancels(Hold) | touches_no_hold

table Refusal      | message: error.Sentence {
  already_on_loan  | "That copy is on loan. Check it in first."
  local_only       | "That copy is only lent at its home branch."
  held_for_another | "Someone else's hold comes first. Check the copy in."
}

fn decide(edit tx: Tx, staff: Staff<Bearer>, item: Item, scan: CheckOut) -> Outcome {
  spec is_out = item.status == :on_loan
  spec is_away = item.is_local_only and scan.branch_id != item.home_branch_id

  // Nobody takes a copy that's out, or away from the home that it's tied to.
  claim if succeeds and (is_out or is_away) { result is :refused(_) }

  // Nobody is refused for a reason that isn't true. So a patron can always collect their own copy,
  // and a walk-in can have one that's spare, or that no hold wants.
  claim if succeeds and result is :refused(refusal) {
    match refusal {
      :already_on_loan => is_out
      :local_only => is_away
      :held_for_another => not was_found_spare(item, scan.card_id)
        and any lines.hold_for(_, _, asked) returned first {
          asked == item and first is some(hold) and hold.card_id != scan.card_id
        }
    }
  }

  // A loan collects the hold that a check-in would find, unless that's another card's. Then the
  // copy is shelved and spare, and the loan collects the borrower's own hold if that's eligible for
  // it.
  claim if succeeds and result is not :refused(_) {
    any lines.hold_for(_, _, asked) returned first {
      asked == item
        and if first is some(hold) and hold.card_id != scan.card_id {
          item.status == :shelved
            and was_found_spare(item, scan.card_id)
            and any lines.own_eligible_hold(_, _, wanted, borrower) returned own {
              wanted == item and borrower == scan.card_id and collected_by(result) == own
            }
        } else {
          collected_by(result) == first
        }
    }
  }

  if item.status == :on_loan { return :refused(:already_on_loan) }
  if not queue.can_serve(item, scan.branch_id) { return :refused(:local_only) }

  card_id = scan.card_id
  if lines.hold_for(edit tx, staff, item) is some(first) {
    if first.card_id == card_id { return :collects(first) }
    if not is_spare(edit tx, staff, item, card_id) { return :refused(:held_for_another) }
    if lines.own_eligible_hold(edit tx, staff, item, card_id) is some(own) { return :collects(own) }
  }

  match lines.open_hold(edit tx, staff, card_id, item.title_id) {
    some(open) => :cancels(open)
    none => :touches_no_hold
  }
}

// Whether the copy is shelved, and isn't earmarked for any card but this one.
fn is_spare(edit tx: Tx, staff: Staff<Bearer>, item: Item, card_id: Int) -> Bool {
  if item.status != :shelved { return false }
  earmarks = shelves.find_earmarks(edit tx, staff, [item.title_id], scanned: item.id)
  not earmarks.any(earmark => earmark.copy_id == item.id and earmark.hold.card_id != card_id)
}

// Whether the title's earmarks were worked out, counting this copy as available, and none of them
// has it for another card.
spec fn was_found_spare(item: Item, card_id: Int) -> Bool {
  any shelves.find_earmarks(_, _, title_ids, scanned) returned earmarks {
    title_ids.has(item.title_id) and scanned == some(item.id) and every earmark in earmarks {
      if earmark.copy_id == item.id { earmark.hold.card_id == card_id }
    }
  }
}

spec fn collected_by(outcome: Outcome) -> Hold? {
  if outcome is :collects(hold) { hold } else { none }
}

// ## Saving

// The borrower's hold on the title, if they had an open one. The loan either collected it, or
// canceled it.
data Loan is Json { hold: Hold? = none, canceled_hold: Hold? = none }

fn check_out(desk: Desk, edit tx: Tx, scan: CheckOut) -> Loan {
  claim before decide(_, _, item, asked) {
    asked == scan and any catalog.find_copy(_, _, barcode) returned found {
      barcode == scan.barcode and found == item
    }
  }

  // Nobody borrows a copy that's due to another card. If a check-in would give it to one, it's lent
  // only from the shelf, and only if it's spare.
  claim if succeeds {
    any catalog.find_copy(_, _, barcode) returned item {
      barcode == scan.barcode and any lines.hold_for(_, _, asked) returned first {
        asked == item
          and if first is some(hold) and hold.card_id != scan.card_id {
            item.status == :shelved and was_found_spare(item, scan.card_id)
          }
      }
    }
  }

  // The borrower takes nobody else's copy, and their own hold is collected if it was due this one.
  claim if succeeds {
    any decide(_, _, item, _) returned outcome {
      item.status != :on_loan
        and (not item.is_local_only or scan.branch_id == item.home_branch_id)
        and match outcome {
          :refused(_) => false
          :collects(hold) => hold.card_id == scan.card_id
            and result.hold is some(collected)
            and holds.is_same_request(collected, hold)
            and collected.status == :collected
            and collected.copy_id == some(item.id)
          :cancels(_) | :touches_no_hold => result.hold is none
        }
    }
  }

  // A loan that collects no hold cancels the one that the borrower has open on the title.
  claim if succeeds and result.hold is none {
    any decide(_, _, item, _) returned _ {
      any lines.open_hold(_, _, card_id, title_id) returned found {
        card_id == scan.card_id and title_id == item.title_id and match found {
          some(hold) => result.canceled_hold is some(canceled)
            and holds.is_same_request(canceled, hold)
            and canceled.status == :canceled
          none => result.canceled_hold is none
        }
      }
    }
  }

  claim if succeeds { result.hold is none or result.canceled_hold is none }

  staff = desk.staff
  item = catalog.find_copy(edit tx, staff, scan.barcode)
  catalog.check_branch_exists(edit tx, scan.branch_id)
  if tx.one<Int>("select id from {access.cards_for_staff(staff)} where id = {scan.card_id}")
      is none {
    fail error.new(404, "There's no such card.", code: "unknown_card")
  }

  match decide(edit tx, staff, item, scan) {
    :refused(refusal) => fail error.conflict(refusal.message, code: "{refusal}")
    :collects(hold) => {
      lend(edit tx, staff, item, scan.branch_id)
      collected = Hold { ..hold.ended(:collected), copy_id: item.id }
      tx.save(access.holds_for_staff(staff), hold, collected)
      Loan { hold: collected }
    }
    :cancels(hold) => {
      lend(edit tx, staff, item, scan.branch_id)
      canceled = hold.ended(:canceled)
      tx.save(access.holds_for_staff(staff), hold, canceled)
      Loan { canceled_hold: canceled }
    }
    :touches_no_hold => {
      lend(edit tx, staff, item, scan.branch_id)
      Loan {}
    }
  }
}

fn lend(edit tx: Tx, staff: Staff<Bearer>, item: Item, here: Id<Branches>) {
  tx.save(access.copies_for_staff(staff), item, Item { ..item, status: :on_loan, branch_id: here })
}
