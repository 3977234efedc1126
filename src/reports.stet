// The demand report and the late list, for the staff of a branch.
import json { Json }
import sql { Row }
import server/db { Page, Tx }
import server/http { Staff }
import server/owned
import server/row_ids { Id }
import server/verbs { Verbs }
import ./access { Bearer, Branches, Copies, Titles }
import ./catalog
import ./holds { assigned_statuses }

pub fn add_routes(edit router: http.Router<Bearer>) {
  router.query("GET /branches/:id/demand", demand)
  router.query("GET /branches/:id/late-transits", late_transits)
}

// ## Demand

data Demand is Row {
  title_id: Id<Titles>,
  title: Text,
  waiting_holds: Int,    // Those to be picked up at the branch, apart from frozen ones.
  copies: Int,           // Those that can serve the branch, wherever they are now, unless lost.
  holds_per_copy: F64?,  // None if there are no such copies.
}

Demand is Json { writes_null = true }

// Titles with the most waiting holds per copy come first, and before them those that no copy can
// serve. Ties go to the longer line, and then to the newer title.
fn demand(
  staff: Staff<Bearer>,
  edit tx: Tx,
  id: Id<Branches>,
  paging: owned.Wanted<100>,
) -> Page<Demand> {
  catalog.check_branch_exists(edit tx, id)
  titles: sql.Rows<Demand> = """
    select line.title_id, title.name as title, line.waiting_holds, supply.copies,
      line.waiting_holds::float8 / nullif(supply.copies, 0) as holds_per_copy
    from (
        select hold.title_id, count(*) as waiting_holds from {access.holds_for_staff(staff)}
        where hold.pickup_branch_id = {id} and hold.status = 'waiting' and not hold.is_frozen
        group by hold.title_id) line
      join {access.titles()} on title.id = line.title_id
      cross join lateral (
        select count(*) as copies from {access.copies_for_staff(staff)}
        where copy.title_id = line.title_id and copy.status <> 'lost'
          and (not copy.is_local_only or copy.home_branch_id = {id})) supply
    """
  tx.page<Demand>(titles, "holds_per_copy desc, waiting_holds desc, title_id desc", paging.page())
}

// ## Late transits

data Transit is Json, Row {
  copy_id: Id<Copies>,
  barcode: Text,
  title_id: Id<Titles>,
  title: Text,
  sent_at: Moment,
  sent_from_branch_id: Id<Branches>?,  // None if it was sent before that was recorded.
  sent_to_branch_id: Id<Branches>?,    // Likewise. It's another branch if the pickup has changed.
  hold_id: Int?,
}

type Days = Int where 0 <= it <= 365
data Lateness is http.Query { days: Days = 5 }

// The copies that have been on their way to the branch for at least that long, oldest first. The
// database's clock also timed their sending, so the servers' clocks needn't agree.
fn late_transits(
  staff: Staff<Bearer>,
  edit tx: Tx,
  id: Id<Branches>,
  lateness: Lateness,
  paging: owned.Wanted<100>,
) -> Page<Transit> {
  catalog.check_branch_exists(edit tx, id)
  transits: sql.Rows<Transit> = """
    select copy.id as copy_id, copy.barcode, copy.title_id, title.name as title, copy.sent_at,
      copy.sent_from_branch_id, copy.sent_to_branch_id, (
        select hold.id from {access.holds_for_staff(staff)}
        where hold.copy_id = copy.id and hold.status in ({assigned_statuses})) as hold_id
    from {access.copies_for_staff(staff)} join {access.titles()} on title.id = copy.title_id
    where copy.branch_id = {id} and copy.status = 'in_transit'
      and copy.sent_at <= now() - {lateness.days} * interval '24 hours'
    """
  tx.page<Transit>(transits, "sent_at, copy_id", paging.page())
}
