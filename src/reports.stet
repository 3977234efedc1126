// Lists for the staff of a branch.
import json { Json }
import sql { Row }
import server/db { Page, Tx }
import server/http { Staff }
import server/owned
import server/row_ids { Id }
import server/verbs { Verbs }
import ./access { Bearer, Branches, Copies, Titles }
import ./catalog { CopyStatus }

pub fn add_routes(edit router: http.Router<Bearer>) {
  router.query("GET /branches/:id/pull-list", pull_list)
  router.query("GET /branches/:id/demand", demand)
}

// ## The pull list

data Pull is Json, Row {
  copy_id: Id<Copies>,
  barcode: Text,
  title_id: Id<Titles>,
  title: Text,
  status: CopyStatus,  // Which shelf it's on.
}

// The copies to fetch and check in: those set aside for a hold that has since ended, and those on
// the open shelves that a hold could have now. The test of a hold has to agree with
// `queue.earliest_eligible`, which decides at the check-in.
fn pull_list(
  staff: Staff<Bearer>,
  edit tx: Tx,
  id: Id<Branches>,
  paging: owned.Wanted<100>,
) -> Page<Pull> {
  catalog.check_branch_exists(edit tx, id)
  (holds, cards) = (access.holds_for_staff(staff), access.cards_for_staff(staff))
  copies = access.copies_for_staff(staff)

  // Shelved copies that are alike are grouped, so that a long line is read once for all of them. A
  // local-only copy that's at this branch has it as its home.
  pulls: sql.Rows<Pull> = """
    select pull.copy_id, pull.barcode, pull.title_id, title.name as title, pull.status
    from (
        select copy.id as copy_id, copy.barcode, copy.title_id, copy.status from {copies}
        where copy.branch_id = {id} and copy.status = 'set_aside' and not exists (
          select 1 from {holds}
          where hold.copy_id = copy.id and hold.status in ('in_transit', 'ready'))
        union all
        select unnest(alike.ids), unnest(alike.barcodes), alike.title_id, 'shelved'
        from (
          select copy.title_id, copy.is_local_only,
            array_agg(copy.id) as ids, array_agg(copy.barcode) as barcodes
          from {copies} where copy.branch_id = {id} and copy.status = 'shelved'
          group by copy.title_id, copy.is_local_only) alike
        where exists (
          select 1 from {holds} join {cards} on card.id = hold.card_id
          where hold.title_id = alike.title_id and hold.status = 'waiting' and not hold.is_frozen
            and (not alike.is_local_only or hold.pickup_branch_id = {id})
            and card.cap > (
              select count(*) from {holds} other
              where other.card_id = hold.card_id and other.status in ('in_transit', 'ready')))) pull
      join {access.titles()} on title.id = pull.title_id
    """
  tx.page<Pull>(pulls, "copy_id", paging.page())
}

// ## Demand

data Demand is Row {
  title_id: Id<Titles>,
  title: Text,
  waiting_holds: Int,    // Those to be picked up at the branch, apart from frozen ones.
  copies: Int,           // Those that can serve the branch, wherever they are now, unless lost.
  holds_per_copy: F64?,  // None if there are no such copies.
}

Demand is Json { writes_null = true }

// Titles with the most waiting holds per copy come first, and before them those that no copy can
// serve. Ties go to the longer line, and then to the newer title.
fn demand(
  staff: Staff<Bearer>,
  edit tx: Tx,
  id: Id<Branches>,
  paging: owned.Wanted<100>,
) -> Page<Demand> {
  catalog.check_branch_exists(edit tx, id)
  titles: sql.Rows<Demand> = """
    select line.title_id, title.name as title, line.waiting_holds, supply.copies,
      line.waiting_holds::float8 / nullif(supply.copies, 0) as holds_per_copy
    from (
        select hold.title_id, count(*) as waiting_holds from {access.holds_for_staff(staff)}
        where hold.pickup_branch_id = {id} and hold.status = 'waiting' and not hold.is_frozen
        group by hold.title_id) line
      join {access.titles()} on title.id = line.title_id
      cross join lateral (
        select count(*) as copies from {access.copies_for_staff(staff)}
        where copy.title_id = line.title_id and copy.status <> 'lost'
          and (not copy.is_local_only or copy.home_branch_id = {id})) supply
    """
  tx.page<Demand>(titles, "holds_per_copy desc, waiting_holds desc, title_id desc", paging.page())
}
