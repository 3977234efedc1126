// Works out earmarks from the tables as they are now. None is stored, so none can be stale, and a
// check-in has none to keep up.
import sql { Row }
import server/db { Tx }
import server/http { Staff }
import server/row_ids { Id }
import ./access { Bearer, Branches, Copies, Titles }
import ./catalog { CopyStatus }
import ./earmarks { ShelvedCopy }
import ./holds { assigned_statuses }
import ./queue { Candidate }

// ## A title's earmarks

pub data Earmark { copy_id: Id<Copies>, hold: Candidate }

// A shelved copy that's being `scanned` counts as available.
pub fn find_earmarks(
  edit tx: Tx,
  staff: Staff<Bearer>,
  title_ids: [Id<Titles>],
  scanned: Id<Copies>? = none,
) -> List<Earmark> {
  if title_ids.is_empty() { return [] }

  // Postgres guesses that every copy's hold is looked up, and that each limit on a line is large.
  // It would take 0.4 s to compile what runs in 5 ms.
  _ = tx.one<Text>("select set_config('jit', 'off', true)")
  available = tx.all<AvailableCopy>(
    "select * from {available_copies(staff, scanned)} item where item.title_id = any({title_ids})"
  )
  by_title = available.group_by(row => row.title_id)
  var found = List<Earmark>()
  for title_id, rows in fronts_of_lines(edit tx, staff, available).group_by(row => row.title_id) {
    line = rows.map(row => row.hold).sorted_by(hold => hold.id)

    // A set-aside copy wins a tie, since staff have to fetch it anyway.
    in_order = by_title[title_id].sorted_by(row => (row.status != :set_aside, row.item.id))
    copies = in_order.map(row => row.item)
    for place, chosen in earmarks.choose(line, copies) {
      if chosen is some(at) {
        found.push(Earmark { copy_id: copies[at].id, hold: line[place] })
      }
    }
  }

  found
}

data AvailableCopy is Row { title_id: Id<Titles>, status: CopyStatus, item: ShelvedCopy }

// The copies at open branches that are shelved and not skipped, or set aside for no hold.
fn available_copies(staff: Staff<Bearer>, scanned: Id<Copies>?) -> sql.Rows<AvailableCopy> {
  """
    select copy.title_id, copy.status, copy.id, copy.branch_id, copy.is_local_only
    from {access.copies_for_staff(staff)}
    where (
        copy.status = 'shelved'
          and (copy.id = {scanned} or copy.skipped_until is null or copy.skipped_until <= now())
        or copy.status = 'set_aside' and (
          select hold.id from {access.holds_for_staff(staff)}
          where hold.copy_id = copy.id and hold.status in ({assigned_statuses})) is null)
      and (copy.id = {scanned} or copy.branch_id not in (
        select branch.id from {access.branches()} where not branch.is_pulling))
    """
}

data HoldInLine is Row { title_id: Id<Titles>, hold: Candidate }

// The only holds that can earmark any of these copies, however long the lines are. Leaving out
// those that are frozen or at their cap, they're a title's first holds, one for each of its copies,
// and its first at each branch, one for each of its local-only copies there.
//
// `between` and the order keep Postgres on the index of lines. With `=`, if one title has most of
// the holds, it may read all of those for each of the other titles.
fn fronts_of_lines(
  edit tx: Tx,
  staff: Staff<Bearer>,
  available: [AvailableCopy],
) -> List<HoldInLine> {
  if available.is_empty() { return [] }
  var copies = Map<Id<Titles>, Int>(), local_copies = Map<(Id<Titles>, Id<Branches>), Int>()
  for row in available {
    copies.increment(row.title_id)
    if row.item.is_local_only { local_copies.increment((row.title_id, row.item.branch_id)) }
  }

  (holds, cards) = (access.holds_for_staff(staff), access.cards_for_staff(staff))
  active: sql.Rows<HoldInLine> = """
    select hold.title_id, hold.id, hold.card_id, hold.pickup_branch_id, hold.is_frozen,
      standing.assigned, standing.cap
    from {holds} cross join lateral (
      select card.cap, (
        select count(*) from {holds} other
        where other.card_id = card.id and other.status in ({assigned_statuses})) as assigned
      from {cards} where card.id = hold.card_id and card.cap > 0 limit 1) standing
    where hold.status = 'waiting' and not hold.is_frozen and standing.assigned < standing.cap
    """

  homes = local_copies.keys()
  tx.all<HoldInLine>("""
    select front.*
    from unnest({copies.keys()}::bigint[], {copies.values()}::bigint[]) asked (title_id, copies)
      cross join lateral (
        select * from {active} line
        where line.title_id between asked.title_id and asked.title_id
        order by line.title_id, line.id limit asked.copies) front
    union
    select front.*
    from unnest({homes.map(home => home.0)}::bigint[], {homes.map(home => home.1)}::bigint[],
        {local_copies.values()}::bigint[]) home (title_id, branch_id, copies)
      cross join lateral (
        select * from {active} line
        where line.title_id between home.title_id and home.title_id
          and line.pickup_branch_id = home.branch_id
        order by line.title_id, line.id limit home.copies) front
    """)
}

// ## The earmarks that are listed

// The titles that have been read so far in one transaction, and all of their earmarks. `hold_ids`
// also has other titles' holds that are known to have one.
pub type Survey { titles: Set<Id<Titles>>, holders: Map<Id<Copies>, Candidate>, hold_ids: Set<Int> }

pub fn Survey.new() -> Survey { Survey { titles: Set(), holders: Map(), hold_ids: Set() } }

pub fn Survey.add_titles(edit self, edit tx: Tx, staff: Staff<Bearer>, title_ids: [Id<Titles>]) {
  new_titles = Set.of(title_ids).difference(@titles)
  for earmark in find_earmarks(edit tx, staff, new_titles.keys()) {
    @holders[earmark.copy_id] = earmark.hold
    @hold_ids.add(earmark.hold.id)
  }

  @titles.add_all(new_titles)
}

// Of these copies, whose titles have been added, those that are earmarked for a hold that its card
// has room for. Each comes with that hold's id.
pub fn Survey.listed(
  edit self,
  edit tx: Tx,
  staff: Staff<Bearer>,
  copy_ids: [Id<Copies>],
) -> Map<Id<Copies>, Int> {
  found = copy_ids.filter_map(copy_id => Earmark { copy_id, hold: try @holders.get(copy_id) })
  cards = earlier_holds(edit tx, staff, found.map(earmark => earmark.hold))

  // A card's earlier holds are on other titles, and its first few usually settle the matter.
  var stride = 1
  loop {
    var in_doubt = List<CardHold>()
    for _, card in cards { in_doubt.append(@holds_in_doubt(card, stride)) }
    if in_doubt.is_empty() { break }
    plentiful = titles_with_enough_copies(edit tx, staff, in_doubt)
    var scarce = List<Id<Titles>>()
    for hold in in_doubt {
      if plentiful.has(hold.title_id) { @hold_ids.add(hold.id) } else { scarce.push(hold.title_id) }
    }

    @add_titles(edit tx, staff, scarce)
    stride *= 2
  }

  var last_with_room = Map<Int, Int>()
  for card_id, card in cards {
    if @contenders(card).get(card.room - 1) is some(hold) { last_with_room[card_id] = hold.id }
  }

  var listed = Map<Id<Copies>, Int>()
  for Earmark { copy_id, hold } in found {
    if last_with_room.get(hold.card_id) is some(last) and hold.id > last { continue }
    listed[copy_id] = hold.id
  }

  listed
}

// The card's holds that have an earmark, or may turn out to.
fn Survey.contenders(self, card: CardHolds) -> List<CardHold> {
  card.holds.filter(hold => @hold_ids.has(hold.id) or not @titles.has(hold.title_id))
}

fn Survey.is_settled(self, hold: CardHold) -> Bool {
  @hold_ids.has(hold.id) or @titles.has(hold.title_id)
}

// The holds to look into next to learn where the card's room runs out. There are none once that's
// known, or if it can't run out.
fn Survey.holds_in_doubt(self, card: CardHolds, stride: Int) -> List<CardHold> {
  holds = @contenders(card)
  if holds.size < card.room or holds[..card.room].all(hold => @is_settled(hold)) { return [] }
  holds.first_items(card.room * stride).filter(hold => not @is_settled(hold))
}

// Counting further back in a line saves little over working out its earmarks.
const max_holds_counted = 50

// Titles on which each of these active holds must have an earmark, since more available copies can
// travel than there are holds ahead of it. That takes no look at anyone's card, or at most copies.
fn titles_with_enough_copies(
  edit tx: Tx,
  staff: Staff<Bearer>,
  holds: [CardHold],
) -> Set<Id<Titles>> {
  latest = Map.of(holds.sorted_by(hold => hold.id), hold => (hold.title_id, hold.id))
  Set.of(tx.all<Id<Titles>>("""
    select latest.title_id
    from unnest({latest.keys()}::bigint[], {latest.values()}::bigint[]) latest (title_id, id)
      cross join lateral (
        select count(*) as holds from (
          select 1 from {access.holds_for_staff(staff)}
          where hold.title_id >= latest.title_id and hold.status = 'waiting'
            and (hold.title_id, hold.id) < (latest.title_id, latest.id)
          order by hold.title_id, hold.id limit {max_holds_counted}) front) ahead
      cross join lateral (
        select 1 from {available_copies(staff, none)} item
        where item.title_id between latest.title_id and latest.title_id and not item.is_local_only
          and ahead.holds < {max_holds_counted}
        order by item.title_id, item.id offset ahead.holds limit 1) spare
    """))
}

data CardHold is Row { id: Int, card_id: Int, title_id: Id<Titles> }
data CardHolds { room: Int, holds: List<CardHold> = [] }

// For each card that has any of these holds, its unfrozen waiting holds from before the latest of
// them, earliest first.
fn earlier_holds(edit tx: Tx, staff: Staff<Bearer>, holds: [Candidate]) -> Map<Int, CardHolds> {
  var cards = Map<Int, CardHolds>(), latest = Map<Int, Int>()
  if holds.is_empty() { return cards }
  for hold in holds.sorted_by(hold => hold.id) {
    cards[hold.card_id] = CardHolds { room: hold.cap - hold.assigned }
    latest[hold.card_id] = hold.id
  }

  rows = tx.all<CardHold>("""
    select earlier.*
    from unnest({latest.keys()}::bigint[], {latest.values()}::bigint[]) latest (card_id, id)
      cross join lateral (
        select hold.id, hold.card_id, hold.title_id from {access.holds_for_staff(staff)}
        where hold.card_id = latest.card_id and hold.id < latest.id
          and hold.status = 'waiting' and not hold.is_frozen
        offset 0) earlier
    order by earlier.id
    """)
  for hold in rows { cards[hold.card_id].holds.push(hold) }
  cards
}
