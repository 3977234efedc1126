// Works out earmarks from the tables as they are now. None is stored, so none can be stale, and a
// check-in has none to keep up.
import sql { Row }
import server/db { Tx }
import server/http { Staff }
import server/row_ids { Id }
import ./access { Bearer, Branches, Copies, Titles }
import ./catalog { CopyStatus }
import ./earmarks { AvailableCopy }
import ./holds { assigned_statuses }
import ./queue { Candidate }

pub data Earmark { copy_id: Id<Copies>, hold: Candidate }

// A shelved copy that's being `scanned` counts as available.
pub fn find_earmarks(
  edit tx: Tx,
  staff: Staff<Bearer>,
  title_ids: [Id<Titles>],
  scanned: Id<Copies>? = none,
) -> List<Earmark> {
  if title_ids.is_empty() { return [] }

  // Postgres guesses that every copy's hold is looked up, and that each limit on a line is large.
  // It would take 0.4 s to compile what runs in 5 ms.
  _ = tx.one<Text>("select set_config('jit', 'off', true)")
  available = tx.all<CopyOfTitle>(
    "select * from {available_copies(staff, scanned)} item where item.title_id = any({title_ids})"
  )
  by_title = available.group_by(row => row.title_id)
  var found = List<Earmark>()
  for title_id, rows in fronts_of_lines(edit tx, staff, available).group_by(row => row.title_id) {
    line = rows.map(row => row.hold).sorted_by(hold => hold.id)

    // A set-aside copy wins a tie, since staff have to fetch it anyway.
    in_order = by_title[title_id].sorted_by(row => (row.status != :set_aside, row.item.id))
    copies = in_order.map(row => row.item)
    for place, chosen in earmarks.choose(line, copies) {
      if chosen is some(at) {
        found.push(Earmark { copy_id: copies[at].id, hold: line[place] })
      }
    }
  }

  found
}

pub data CopyOfTitle is Row { title_id: Id<Titles>, status: CopyStatus, item: AvailableCopy }

// The copies at open branches that are shelved and not skipped, or left over.
pub fn available_copies(staff: Staff<Bearer>, scanned: Id<Copies>?) -> sql.Rows<CopyOfTitle> {
  copies = access.copies_for_staff(staff).where("""
    (copy.status = 'shelved'
        and (copy.id = {scanned} or copy.skipped_until is null or copy.skipped_until <= now())
      or ({is_left_over(staff)}))
    and (copy.id = {scanned} or copy.branch_id not in (
      select branch.id from {access.branches()} where not branch.is_pulling))
    """)
  "select copy.title_id, copy.status, copy.id, copy.branch_id, copy.is_local_only from {copies}"
}

// A copy is left over if it's still set aside, for a hold that has ended.
//
// This looks up the one copy's hold. With `not exists`, Postgres may first read every assigned hold
// in the library into a hash table.
pub fn is_left_over(staff: Staff<Bearer>) -> sql.Where<Copies> {
  """
    copy.status = 'set_aside' and (
      select hold.id from {access.holds_for_staff(staff)}
      where hold.copy_id = copy.id and hold.status in ({assigned_statuses})) is null
    """
}

data HoldInLine is Row { title_id: Id<Titles>, hold: Candidate }

// The only holds that can earmark any of these copies, however long the lines are. Leaving out
// those that are frozen or at their cap, they're a title's first holds, one for each of its copies,
// and its first at each branch, one for each of its local-only copies there.
//
// `between` and the order keep Postgres on the index of lines. With `=`, if one title has most of
// the holds, it may read all of those for each of the other titles.
fn fronts_of_lines(
  edit tx: Tx,
  staff: Staff<Bearer>,
  available: [CopyOfTitle],
) -> List<HoldInLine> {
  if available.is_empty() { return [] }
  var copies = Map<Id<Titles>, Int>(), local_copies = Map<(Id<Titles>, Id<Branches>), Int>()
  for row in available {
    copies.increment(row.title_id)
    if row.item.is_local_only { local_copies.increment((row.title_id, row.item.branch_id)) }
  }

  // `limit 1` keeps Postgres from merging the subquery into the join, where it would count a card's
  // copies once to test them and again to return them. `card.cap > 0` changes no answer, but saves
  // that count for a card that can have nothing.
  (holds, cards) = (access.holds_for_staff(staff), access.cards_for_staff(staff))
  active: sql.Rows<HoldInLine> = """
    select hold.title_id, hold.id, hold.card_id, hold.pickup_branch_id, hold.is_frozen,
      standing.assigned, standing.cap
    from {holds} cross join lateral (
      select card.cap, (
        select count(*) from {holds} other
        where other.card_id = card.id and other.status in ({assigned_statuses})) as assigned
      from {cards} where card.id = hold.card_id and card.cap > 0 limit 1) standing
    where hold.status = 'waiting' and not hold.is_frozen and standing.assigned < standing.cap
    """

  homes = local_copies.keys()
  tx.all<HoldInLine>("""
    select front.*
    from unnest({copies.keys()}::bigint[], {copies.values()}::bigint[]) asked (title_id, copies)
      cross join lateral (
        select * from {active} line
        where line.title_id between asked.title_id and asked.title_id
        order by line.title_id, line.id limit asked.copies) front
    union
    select front.*
    from unnest({homes.map(home => home.0)}::bigint[], {homes.map(home => home.1)}::bigint[],
        {local_copies.values()}::bigint[]) home (title_id, branch_id, copies)
      cross join lateral (
        select * from {active} line
        where line.title_id between home.title_id and home.title_id
          and line.pickup_branch_id = home.branch_id
        order by line.title_id, line.id limit home.copies) front
    """)
}
