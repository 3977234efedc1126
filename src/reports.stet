// Lists for the staff of a branch.
import json { Json }
import sql { Row }
import server/db { Page, PageRequest, Tx }
import server/http { Staff }
import server/owned
import server/row_ids { Id }
import server/verbs { Verbs }
import ./access { Bearer, Branches, Copies, Titles }
import ./catalog { CopyStatus }
import ./holds { assigned_statuses }
import ./shelves { Survey }

pub fn add_routes(edit router: http.Router<Bearer>) {
  router.query("GET /branches/:id/pull-list", pull_list)
  router.query("GET /branches/:id/demand", demand)
  router.query("GET /branches/:id/late-transits", late_transits)
}

// ## The pull list

data Pull is Json, Row {
  copy_id: Id<Copies>,
  barcode: Text,
  title_id: Id<Titles>,
  title: Text,
  status: CopyStatus,  // Which shelf it's on.
  hold_id: Int?,       // The hold that a shelved copy is earmarked for.
}

// The copies to fetch and check in: those set aside for a hold that has since ended, and those on
// the open shelves that are earmarked for a hold that its card has room for.
fn pull_list(
  staff: Staff<Bearer>,
  edit tx: Tx,
  id: Id<Branches>,
  paging: owned.Wanted<100>,
) -> Page<Pull> {
  catalog.check_branch_exists(edit tx, id)
  found = find_pulls(edit tx, staff, id, paging.page())
  pulls: sql.Rows<Pull> = """
    select copy.id as copy_id, copy.barcode, copy.title_id, title.name as title, copy.status,
      ({found.values()}::bigint[])[array_position({found.keys()}::bigint[], copy.id)] as hold_id
    from {access.copies_for_staff(staff)} join {access.titles()} on title.id = copy.title_id
    where copy.id = any({found.keys()})
    """
  tx.page<Pull>(pulls, "copy_id", paging.page())
}

// A branch with little to pull takes longer strides.
const copies_in_first_read = 130
const max_copies_per_read = 1000
const spare_pulls = 15

// Goes along the shelves from where the page starts, until it has more copies than the page holds.
// It reads a title's line once, however many copies that has. A single statement can be relied on
// to do either of those, but not both. Each copy comes with the hold that has earmarked it, if any.
fn find_pulls(
  edit tx: Tx,
  staff: Staff<Bearer>,
  branch_id: Id<Branches>,
  page: PageRequest,
) -> Map<Id<Copies>, Int?> {
  var pulls = Map<Id<Copies>, Int?>(), survey = Survey.new(), seen = 0
  var stretch = PageRequest { after: page.after, limit: copies_in_first_read }
  loop {
    shelf = tx.page<FreeCopy>(free_copies(staff, branch_id), "copy_id", stretch)
    shelved = shelf.items.filter(item => item.status == :shelved)
    survey.add_titles(edit tx, staff, shelved.map(item => item.title_id))
    hold_ids = survey.listed(edit tx, staff, shelved.map(item => item.copy_id))
    for item in shelf.items {
      hold_id = hold_ids.get(item.copy_id)
      if item.status == :set_aside or hold_id is not none { pulls[item.copy_id] = hold_id }
    }

    if pulls.size > page.limit or shelf.next is none { return pulls }

    // Each copy's earmark takes work, so read little more than should fill the page at this rate.
    seen += shelf.items.size
    enough = (page.limit + spare_pulls - pulls.size) * seen / (pulls.size + 1)
    limit = min(enough, min(2 * stretch.limit, max_copies_per_read))
    stretch = PageRequest { after: shelf.next, limit }
  }
}

data FreeCopy is Row { copy_id: Id<Copies>, title_id: Id<Titles>, status: CopyStatus }

// A branch's copies that are set aside for no hold, or are shelved while it's pulling and their
// title has a line. `shelves.fronts_of_lines` says why this has `between`.
fn free_copies(staff: Staff<Bearer>, branch_id: Id<Branches>) -> sql.Rows<FreeCopy> {
  holds = access.holds_for_staff(staff)
  """
    select copy.id as copy_id, copy.title_id, copy.status
    from {access.copies_for_staff(staff)}
    where copy.branch_id = {branch_id} and (
      copy.status = 'set_aside' and (
        select hold.id from {holds}
        where hold.copy_id = copy.id and hold.status in ({assigned_statuses})) is null
      or copy.status = 'shelved' and (
        select branch.is_pulling from {access.branches()} where branch.id = {branch_id}) and (
        select hold.id from {holds}
        where hold.title_id between copy.title_id and copy.title_id and hold.status = 'waiting'
        order by hold.title_id, hold.id limit 1) is not null)
    """
}

// ## Demand

data Demand is Row {
  title_id: Id<Titles>,
  title: Text,
  waiting_holds: Int,    // Those to be picked up at the branch, apart from frozen ones.
  copies: Int,           // Those that can serve the branch, wherever they are now, unless lost.
  holds_per_copy: F64?,  // None if there are no such copies.
}

Demand is Json { writes_null = true }

// Titles with the most waiting holds per copy come first, and before them those that no copy can
// serve. Ties go to the longer line, and then to the newer title.
fn demand(
  staff: Staff<Bearer>,
  edit tx: Tx,
  id: Id<Branches>,
  paging: owned.Wanted<100>,
) -> Page<Demand> {
  catalog.check_branch_exists(edit tx, id)
  titles: sql.Rows<Demand> = """
    select line.title_id, title.name as title, line.waiting_holds, supply.copies,
      line.waiting_holds::float8 / nullif(supply.copies, 0) as holds_per_copy
    from (
        select hold.title_id, count(*) as waiting_holds from {access.holds_for_staff(staff)}
        where hold.pickup_branch_id = {id} and hold.status = 'waiting' and not hold.is_frozen
        group by hold.title_id) line
      join {access.titles()} on title.id = line.title_id
      cross join lateral (
        select count(*) as copies from {access.copies_for_staff(staff)}
        where copy.title_id = line.title_id and copy.status <> 'lost'
          and (not copy.is_local_only or copy.home_branch_id = {id})) supply
    """
  tx.page<Demand>(titles, "holds_per_copy desc, waiting_holds desc, title_id desc", paging.page())
}

// ## Late transits

data Transit is Json, Row {
  copy_id: Id<Copies>,
  barcode: Text,
  title_id: Id<Titles>,
  title: Text,
  sent_at: Moment,
  sent_from_branch_id: Id<Branches>?,  // None if it was sent before that was recorded.
  sent_to_branch_id: Id<Branches>?,    // Likewise. It's another branch if the pickup has changed.
  hold_id: Int?,
}

type Days = Int where 0 <= it <= 365
data Lateness is http.Query { days: Days = 5 }

// The copies that have been on their way to the branch for at least that long, oldest first. The
// database's clock also timed their sending, so the servers' clocks needn't agree.
fn late_transits(
  staff: Staff<Bearer>,
  edit tx: Tx,
  id: Id<Branches>,
  lateness: Lateness,
  paging: owned.Wanted<100>,
) -> Page<Transit> {
  catalog.check_branch_exists(edit tx, id)
  transits: sql.Rows<Transit> = """
    select copy.id as copy_id, copy.barcode, copy.title_id, title.name as title, copy.sent_at,
      copy.sent_from_branch_id, copy.sent_to_branch_id, (
        select hold.id from {access.holds_for_staff(staff)}
        where hold.copy_id = copy.id and hold.status in ({assigned_statuses})) as hold_id
    from {access.copies_for_staff(staff)} join {access.titles()} on title.id = copy.title_id
    where copy.branch_id = {id} and copy.status = 'in_transit'
      and copy.sent_at <= now() - {lateness.days} * interval '24 hours'
    """
  tx.page<Transit>(transits, "sent_at, copy_id", paging.page())
}
