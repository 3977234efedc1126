// What patrons do with their own holds. A hold's id is its place in line, so that never changes.
import error
import json { Json }
import sql { Row }
import server/db { Page, Tx }
import server/http { Created, MaybeStaff }
import server/owned
import server/row
import server/row_ids { Id }
import server/verbs { Verbs }
import ./access { Bearer, Branches, Copies, Patron, Titles }
import ./catalog { Item }
import ./queue

pub fn add_routes(edit router: http.Router<Bearer>) {
  router.read("GET /holds", list_holds)
  router.read("GET /holds/:id", show_hold)
  router.change("POST /holds", place_hold)
  router.change("PATCH /holds/:id", change_hold)
  router.change("DELETE /holds/:id", cancel_hold)
}

// The last three are final.
pub type HoldStatus = waiting | in_transit | ready | collected | canceled | expired
pub HoldStatus is Json
pub HoldStatus is Row

// For statements, the statuses of a hold that has a copy assigned, and of one that hasn't ended.
// They're SQL and not values, so that Postgres can match them to its partial indexes.
pub const assigned_statuses: Sql = "'in_transit', 'ready'"
pub const open_statuses: Sql = "'waiting', 'in_transit', 'ready'"

pub data Hold is Json, Row {
  id: Int,
  card_id: Int,
  title_id: Id<Titles>,
  pickup_branch_id: Id<Branches>,
  status: HoldStatus,
  is_frozen: Bool,
  copy_id: Id<Copies>?,
  placed_at: Moment,
  collect_by: Moment?,
}

data HoldFilter is http.Query {
  card_id: Int? = none,
  title_id: Id<Titles>? = none,
  status: HoldStatus? = none,
}

fn list_holds(
  user: MaybeStaff<Bearer>,
  filter: HoldFilter,
  paging: owned.Wanted<100>,
) -> Page<Hold> {
  var holds = access.visible_holds(user)
  if filter.card_id is some(card_id) { holds = holds.where("card_id = {card_id}") }
  if filter.title_id is some(title_id) { holds = holds.where("title_id = {title_id}") }
  if filter.status is some(status) { holds = holds.where("status = {status}") }
  db.page<Hold>(holds, "id", paging.page())
}

// Someone else's hold gets 404, here and below, as if it didn't exist.
fn show_hold(user: MaybeStaff<Bearer>, id: Int) -> Hold {
  error.found(db.find<Hold>(access.visible_holds(user), id))
}

data NewHold is Json { title_id: Id<Titles>, pickup_branch_id: Id<Branches> }
data OpenHolds is Row { total: Int, on_title: Int }

fn place_hold(patron: Patron, edit tx: Tx, new: NewHold) -> Created<Hold> {
  hold_limit = tx.one<Int>("select hold_limit from {access.own_card(patron)}")
    else fail error.conflict("This account has no card.", code: "no_card")

  catalog.check_branch_exists(edit tx, new.pickup_branch_id)
  catalog.check_title_exists(edit tx, new.title_id)

  // A title that the card already holds is refused for that reason, below.
  open = row.required(tx.one<OpenHolds>("""
    select count(*) as total, count(*) filter (where title_id = {new.title_id}) as on_title
    from {access.own_holds(patron)} where status in ({open_statuses})
    """))
  if open.total >= hold_limit and open.on_title == 0 {
    fail error.conflict("Your card has as many holds as it may.", code: "too_many_holds")
  }

  // A title's holds take turns to get their ids and commit. Otherwise a check-in could see a later
  // hold while an earlier one was still being saved.
  tx.execute("select pg_advisory_xact_lock({new.title_id})")
  placed = tx.execute_one<Hold>("""
    insert into {access.own_holds(patron)} (title_id, pickup_branch_id)
    values ({new.title_id}, {new.pickup_branch_id})
    on conflict (card_id, title_id) where status in ({open_statuses}) do nothing
    returning *
    """)
  Created(placed else fail error.conflict("You have a hold on that title.", code: "already_held"))
}

data HoldChanges { is_frozen: Bool? = none, pickup_branch_id: Id<Branches>? = none }
HoldChanges is Json { null_is_none = false }

fn change_hold(patron: Patron, edit tx: Tx, id: Int, changes: HoldChanges) -> Hold {
  holds = access.own_holds(patron)
  hold = error.found(tx.find<Hold>(holds, id))
  is_only_pickup = changes.pickup_branch_id is not none and changes.is_frozen is none
  if not (hold.status == :waiting or (hold.status == :in_transit and is_only_pickup)) {
    fail error.conflict("Only a waiting hold can be changed in that way.", code: "not_waiting")
  }

  if changes.pickup_branch_id is some(branch_id) { catalog.check_branch_exists(edit tx, branch_id) }
  changed = Hold {
    ..hold,
    is_frozen: changes.is_frozen else hold.is_frozen,
    pickup_branch_id: changes.pickup_branch_id else hold.pickup_branch_id,
  }

  // The copy is saved before its hold, as at the desks, so that the two can't deadlock.
  if hold.status == :in_transit { redirect_copy(edit tx, patron, changed) }
  tx.save(holds, hold, changed)
  changed
}

// Has the hold's copy go to its pickup branch. The record of its sending stays as it is.
fn redirect_copy(edit tx: Tx, patron: Patron, hold: Hold) {
  copies = access.copies_on_their_way(patron)
  item = row.required(tx.one<Item>("select * from {copies} where id = {hold.copy_id}"))
  if not queue.can_serve(item, hold.pickup_branch_id) {
    fail error.conflict("Your copy can only be picked up at its home branch.", code: "local_only")
  }

  tx.save(copies, item, Item { ..item, branch_id: hold.pickup_branch_id })
}

// A copy that was assigned to the hold goes to the next in line when it's next checked in.
fn cancel_hold(patron: Patron, edit tx: Tx, id: Int) {
  holds = access.own_holds(patron)
  hold = error.found(tx.find<Hold>(holds, id))
  match hold.status {
    :waiting | :in_transit | :ready => tx.save(holds, hold, hold.ended(:canceled))
    :canceled => {}
    :collected | :expired => fail error.conflict("That hold has ended.", code: "hold_ended")
  }
}

// ## How a hold moves on

// Whether two holds have the same place in line, patron, title and pickup branch.
pub spec fn is_same_request(a: Hold, b: Hold) -> Bool {
  a.id == b.id
    and a.placed_at == b.placed_at
    and a.card_id == b.card_id
    and a.title_id == b.title_id
    and a.pickup_branch_id == b.pickup_branch_id
}

// How long a copy stays set aside at an open branch. `time_closing` in database.stet has it too.
const pickup_window = 168h

// The hold once its copy has been checked in at `here`.
pub fn Hold.filled(self, copy_id: Id<Copies>, here: Id<Branches>, now: Moment) -> Hold {
  claim is_same_request(result, self) and result.is_frozen == @is_frozen
  claim result.copy_id == some(copy_id)

  // A patron is only told to come if the copy is there, and only then does their time run.
  claim result.status == if here == @pickup_branch_id { HoldStatus.ready } else { :in_transit }
  claim (result.collect_by is not none) == (result.status == :ready)

  // They get seven whole days from when it's set aside, and no more.
  claim if result.status == :ready and @collect_by is none { result.collect_by == now + 24h * 7 }

  // Scanning a copy again doesn't move its deadline.
  claim if result.status == :ready and @collect_by is not none { result.collect_by == @collect_by }

  if here != @pickup_branch_id {
    return Hold { ..self, status: :in_transit, copy_id, collect_by: none }
  }

  Hold { ..self, status: :ready, copy_id, collect_by: @collect_by else (now + pickup_window) }
}

pub fn Hold.ended(self, status: HoldStatus) -> Hold {
  proved require status is :collected | :canceled | :expired
  claim is_same_request(result, self) and result.copy_id == @copy_id
  claim result.status == status and not result.is_frozen

  // With no deadline, it can't go on to expire.
  claim result.collect_by is none

  Hold { ..self, status, is_frozen: false, collect_by: none }
}

// The hold once its copy has been lost.
pub fn Hold.back_in_line(self) -> Hold {
  claim is_same_request(result, self) and result.is_frozen == @is_frozen
  claim result.status == :waiting and result.copy_id is none

  // Its next copy doesn't get what was left of this one's week.
  claim result.collect_by is none

  Hold { ..self, status: :waiting, copy_id: none, collect_by: none }
}
