// Lists for the staff of a branch.
import json { Json }
import sql { Row }
import server/db { Page, PageRequest, Tx }
import server/http { Staff }
import server/owned
import server/row_ids { Id }
import server/verbs { Verbs }
import ./access { Bearer, Branches, Copies, Titles }
import ./catalog { CopyStatus }

pub fn add_routes(edit router: http.Router<Bearer>) {
  router.query("GET /branches/:id/pull-list", pull_list)
  router.query("GET /branches/:id/demand", demand)
  router.query("GET /branches/:id/late-transits", late_transits)
}

// ## The pull list

data Pull is Json, Row {
  copy_id: Id<Copies>,
  barcode: Text,
  title_id: Id<Titles>,
  title: Text,
  status: CopyStatus,  // Which shelf it's on.
}

// The copies to fetch and check in: those set aside for a hold that has since ended, and those on
// the open shelves that a hold could have now.
fn pull_list(
  staff: Staff<Bearer>,
  edit tx: Tx,
  id: Id<Branches>,
  paging: owned.Wanted<100>,
) -> Page<Pull> {
  catalog.check_branch_exists(edit tx, id)
  copy_ids = find_pulls(edit tx, staff, id, paging.page())
  pulls: sql.Rows<Pull> = """
    select copy.id as copy_id, copy.barcode, copy.title_id, title.name as title, copy.status
    from {access.copies_for_staff(staff)} join {access.titles()} on title.id = copy.title_id
    where copy.id = any({copy_ids})
    """
  tx.page<Pull>(pulls, "copy_id", paging.page())
}

// Most pages need one read. A branch with little to pull takes longer strides.
const copies_in_first_read = 130
const max_copies_per_read = 1000

// Goes along the shelves from where the page starts, until it has more copies than the page holds.
// It reads a title's line once, however many copies that has. A single statement can be relied on
// to do either of those, but not both.
fn find_pulls(
  edit tx: Tx,
  staff: Staff<Bearer>,
  branch_id: Id<Branches>,
  page: PageRequest,
) -> List<Id<Copies>> {
  var pulls = List<Id<Copies>>(), asked = Set<Id<Titles>>(), wants = Map<Id<Titles>, Want>()
  var stretch = PageRequest { after: page.after, limit: copies_in_first_read }
  loop {
    shelf = tx.page<FreeCopy>(free_copies(staff, branch_id), "copy_id", stretch)
    shelved = shelf.items.filter(item => item.status == :shelved)
    new_titles = Set.of(shelved.map(item => item.title_id)).difference(asked)
    for want in find_wants(edit tx, staff, branch_id, new_titles.keys()) {
      wants[want.title_id] = want
    }

    asked.add_all(new_titles)
    for item in shelf.items {
      // A local-only copy that's at this branch has it as its home.
      is_wanted =
        wants.get(item.title_id) is some(want) and (want.is_here or not item.is_local_only)
      if item.status == :set_aside or is_wanted { pulls.push(item.copy_id) }
    }

    if pulls.size > page.limit or shelf.next is none { return pulls }
    stretch = PageRequest { after: shelf.next, limit: min(2 * stretch.limit, max_copies_per_read) }
  }
}

data FreeCopy is Row {
  copy_id: Id<Copies>,
  title_id: Id<Titles>,
  is_local_only: Bool,
  status: CopyStatus,
}

// A branch's copies that are set aside for no hold, or are shelved while their title has a line.
//
// Here and below, `between` and the order keep Postgres on the index of lines. With `=`, if one
// title has most of the holds, it may read all of those for each of the other titles.
fn free_copies(staff: Staff<Bearer>, branch_id: Id<Branches>) -> sql.Rows<FreeCopy> {
  holds = access.holds_for_staff(staff)
  """
    select copy.id as copy_id, copy.title_id, copy.is_local_only, copy.status
    from {access.copies_for_staff(staff)}
    where copy.branch_id = {branch_id} and (
      copy.status = 'set_aside' and (
        select hold.id from {holds}
        where hold.copy_id = copy.id and hold.status in ('in_transit', 'ready')) is null
      or copy.status = 'shelved' and (
        select hold.id from {holds}
        where hold.title_id between copy.title_id and copy.title_id and hold.status = 'waiting'
        order by hold.title_id, hold.id limit 1) is not null)
    """
}

// A title that an eligible hold is waiting for, and whether any such is picked up at this branch.
data Want is Row { title_id: Id<Titles>, is_here: Bool }

data EligibleHold is Row { id: Int, title_id: Id<Titles>, pickup_branch_id: Id<Branches> }

// The test of a hold has to agree with `queue.earliest_eligible`, which decides at the check-in.
fn find_wants(
  edit tx: Tx,
  staff: Staff<Bearer>,
  branch_id: Id<Branches>,
  title_ids: [Id<Titles>],
) -> List<Want> {
  (holds, cards) = (access.holds_for_staff(staff), access.cards_for_staff(staff))
  eligible: sql.Rows<EligibleHold> = """
    select hold.id, hold.title_id, hold.pickup_branch_id
    from {holds} join {cards} on card.id = hold.card_id
    where hold.status = 'waiting' and not hold.is_frozen and card.cap > 0 and card.cap > (
      select count(*) from {holds} other
      where other.card_id = hold.card_id and other.status in ('in_transit', 'ready'))
    """
  tx.all<Want>("""
    select asked.title_id, (
        select here.id from {eligible} here
        where here.title_id between asked.title_id and asked.title_id
          and here.id >= earliest.id and here.pickup_branch_id = {branch_id}
        order by here.title_id, here.id limit 1) is not null as is_here
    from unnest({title_ids}::bigint[]) asked (title_id)
      cross join lateral (
        select line.id from {eligible} line
        where line.title_id between asked.title_id and asked.title_id
        order by line.title_id, line.id limit 1) earliest
    """)
}

// ## Demand

data Demand is Row {
  title_id: Id<Titles>,
  title: Text,
  waiting_holds: Int,    // Those to be picked up at the branch, apart from frozen ones.
  copies: Int,           // Those that can serve the branch, wherever they are now, unless lost.
  holds_per_copy: F64?,  // None if there are no such copies.
}

Demand is Json { writes_null = true }

// Titles with the most waiting holds per copy come first, and before them those that no copy can
// serve. Ties go to the longer line, and then to the newer title.
fn demand(
  staff: Staff<Bearer>,
  edit tx: Tx,
  id: Id<Branches>,
  paging: owned.Wanted<100>,
) -> Page<Demand> {
  catalog.check_branch_exists(edit tx, id)
  titles: sql.Rows<Demand> = """
    select line.title_id, title.name as title, line.waiting_holds, supply.copies,
      line.waiting_holds::float8 / nullif(supply.copies, 0) as holds_per_copy
    from (
        select hold.title_id, count(*) as waiting_holds from {access.holds_for_staff(staff)}
        where hold.pickup_branch_id = {id} and hold.status = 'waiting' and not hold.is_frozen
        group by hold.title_id) line
      join {access.titles()} on title.id = line.title_id
      cross join lateral (
        select count(*) as copies from {access.copies_for_staff(staff)}
        where copy.title_id = line.title_id and copy.status <> 'lost'
          and (not copy.is_local_only or copy.home_branch_id = {id})) supply
    """
  tx.page<Demand>(titles, "holds_per_copy desc, waiting_holds desc, title_id desc", paging.page())
}

// ## Late transits

data Transit is Json, Row {
  copy_id: Id<Copies>,
  barcode: Text,
  title_id: Id<Titles>,
  title: Text,
  sent_at: Moment,
  sent_from_branch_id: Id<Branches>?,  // None if it was sent before that was recorded.
  hold_id: Int?,
}

type Days = Int where 0 <= it <= 365
data Lateness is http.Query { days: Days = 5 }

// The copies that have been on their way to the branch for at least that long, oldest first. The
// database's clock also timed their sending, so the servers' clocks needn't agree.
fn late_transits(
  staff: Staff<Bearer>,
  edit tx: Tx,
  id: Id<Branches>,
  lateness: Lateness,
  paging: owned.Wanted<100>,
) -> Page<Transit> {
  catalog.check_branch_exists(edit tx, id)
  transits: sql.Rows<Transit> = """
    select copy.id as copy_id, copy.barcode, copy.title_id, title.name as title, copy.sent_at,
      copy.sent_from_branch_id, (
        select hold.id from {access.holds_for_staff(staff)}
        where hold.copy_id = copy.id and hold.status in ('in_transit', 'ready')) as hold_id
    from {access.copies_for_staff(staff)} join {access.titles()} on title.id = copy.title_id
    where copy.branch_id = {id} and copy.status = 'in_transit'
      and copy.sent_at <= now() - {lateness.days} * interval '24 hours'
    """
  tx.page<Transit>(transits, "sent_at, copy_id", paging.page())
}
