// The copies that a branch's staff are to fetch and check in. Earmarks come from shelves.stet.
import json { Json }
import sql { Row }
import server/db { Page, PageRequest, Tx }
import server/http { Staff }
import server/owned
import server/row_ids { Id }
import server/verbs { Verbs }
import ./access { Bearer, Branches, Copies, Titles }
import ./catalog { CopyStatus }
import ./queue { Candidate }
import ./shelves { Earmark }

pub fn add_routes(edit router: http.Router<Bearer>) {
  router.query("GET /branches/:id/pull-list", pull_list)
}

// ## Going along the shelves

data Pull is Json, Row {
  copy_id: Id<Copies>,
  barcode: Text,
  title_id: Id<Titles>,
  title: Text,
  status: CopyStatus,  // Which shelf it's on.
  hold_id: Int?,       // The hold that a shelved copy is earmarked for.
}

// Lists the copies that are left over from holds that have ended, and those on the open shelves
// that are earmarked for a hold that its card has room for.
fn pull_list(
  staff: Staff<Bearer>,
  edit tx: Tx,
  id: Id<Branches>,
  paging: owned.Wanted<100>,
) -> Page<Pull> {
  catalog.check_branch_exists(edit tx, id)
  found = find_pulls(edit tx, staff, id, paging.page())
  pulls: sql.Rows<Pull> = """
    select copy.id as copy_id, copy.barcode, copy.title_id, title.name as title, copy.status,
      ({found.values()}::bigint[])[array_position({found.keys()}::bigint[], copy.id)] as hold_id
    from {access.copies_for_staff(staff)} join {access.titles()} on title.id = copy.title_id
    where copy.id = any({found.keys()})
    """
  tx.page<Pull>(pulls, "copy_id", paging.page())
}

// A branch with little to pull takes longer strides.
const copies_in_first_read = 130
const max_copies_per_read = 1000

// A read aims this far past the end of the page, so that it seldom falls just short.
const extra_pulls = 15

// Goes along the shelves from where the page starts, until it has more copies than the page holds.
// It reads a title's line once, however many copies that has. A single statement can be relied on
// to do either of those, but not both. Each copy comes with the hold that has earmarked it, if any.
fn find_pulls(
  edit tx: Tx,
  staff: Staff<Bearer>,
  branch_id: Id<Branches>,
  page: PageRequest,
) -> Map<Id<Copies>, Int?> {
  var pulls = Map<Id<Copies>, Int?>(), survey = Survey {}, seen = 0
  var stretch = PageRequest { after: page.after, limit: copies_in_first_read }
  loop {
    shelf = tx.page<PossiblePull>(possible_pulls(staff, branch_id), "copy_id", stretch)
    shelved = shelf.items.filter(item => item.status == :shelved)
    hold_ids = survey.listed(edit tx, staff, shelved)
    for item in shelf.items {
      hold_id = hold_ids.get(item.copy_id)
      if item.status == :set_aside or hold_id is not none { pulls[item.copy_id] = hold_id }
    }

    if pulls.size > page.limit or shelf.next is none { return pulls }

    // Each copy's earmark takes work, so read little more than should fill the page at this rate.
    seen += shelf.items.size
    enough = (page.limit + extra_pulls - pulls.size) * seen / (pulls.size + 1)
    limit = min(enough, min(2 * stretch.limit, max_copies_per_read))
    stretch = PageRequest { after: shelf.next, limit }
  }
}

data PossiblePull is Row { copy_id: Id<Copies>, title_id: Id<Titles>, status: CopyStatus }

// A branch's copies that are left over, or are shelved while it's pulling and their title has a
// line. `shelves.fronts_of_lines` says why this has `between`.
fn possible_pulls(staff: Staff<Bearer>, branch_id: Id<Branches>) -> sql.Rows<PossiblePull> {
  copies = access.copies_for_staff(staff).where("""
    copy.branch_id = {branch_id} and (
      ({shelves.is_left_over(staff)})
      or copy.status = 'shelved' and (
        select branch.is_pulling from {access.branches()} where branch.id = {branch_id}) and (
        select hold.id from {access.holds_for_staff(staff)}
        where hold.title_id between copy.title_id and copy.title_id and hold.status = 'waiting'
        order by hold.title_id, hold.id limit 1) is not null)
    """)
  "select copy.id as copy_id, copy.title_id, copy.status from {copies}"
}

// ## Which earmarks a card has room for
//
// A card's room is its cap less its assigned copies, and goes to its earliest earmarks, at
// whichever branches. So an earmark is listed unless that many of the card's earlier holds have one
// too. Those holds are on other titles, and working out all of their earmarks would be slow. A
// Survey learns just enough:
//
// 1. It reads the card's earlier holds. If they're fewer than its room, that can't run out.
// 2. Otherwise it takes the first few, and counts their titles' copies and the holds ahead of them.
//    That's cheap, and often shows that a hold must have an earmark.
// 3. Where it doesn't, it works out all of that title's earmarks.
// 4. It repeats steps 2 and 3, going twice as far each time, until it knows which hold takes the
//    last of the room, or too few are left to fill it.

// What one transaction has learned so far.
type Survey {
  titles: Set<Id<Titles>> = Set(),              // Those whose earmarks have all been worked out.
  holders: Map<Id<Copies>, Candidate> = Map(),  // The hold for each earmarked copy of those titles.
  holds_with_earmarks: Set<Int> = Set(),        // Those holds, and the ones that counting found.
}

// Of these shelved copies, those that are earmarked for a hold that its card has room for. Each
// comes with that hold's id.
fn Survey.listed(
  edit self,
  edit tx: Tx,
  staff: Staff<Bearer>,
  shelved: [PossiblePull],
) -> Map<Id<Copies>, Int> {
  @add_titles(edit tx, staff, shelved.map(item => item.title_id))
  found = shelved.filter_map(item => Earmark {
    copy_id: item.copy_id,
    hold: try @holders.get(item.copy_id),
  })

  last_with_room = @last_holds_with_room(edit tx, staff, found.map(earmark => earmark.hold))
  var listed = Map<Id<Copies>, Int>()
  for Earmark { copy_id, hold } in found {
    if last_with_room.get(hold.card_id) is some(last) and hold.id > last { continue }
    listed[copy_id] = hold.id
  }

  listed
}

// Takes the four steps above. For each card whose room runs out before the latest of these holds,
// returns the id of the hold that takes the last of it.
fn Survey.last_holds_with_room(
  edit self,
  edit tx: Tx,
  staff: Staff<Bearer>,
  holds: [Candidate],
) -> Map<Int, Int> {
  cards = earlier_holds(edit tx, staff, holds)
  var stride = 1
  loop {
    var in_doubt = List<CardHold>()
    for _, card in cards { in_doubt.append(@holds_in_doubt(card, stride)) }
    if in_doubt.is_empty() { break }
    @settle(edit tx, staff, in_doubt)
    stride *= 2
  }

  var last_with_room = Map<Int, Int>()
  for card_id, card in cards {
    if @contenders(card).get(card.room - 1) is some(hold) { last_with_room[card_id] = hold.id }
  }

  last_with_room
}

// The holds to look into next to learn where the card's room runs out. There are none once that's
// known, or if it can't run out.
fn Survey.holds_in_doubt(self, card: CardHolds, stride: Int) -> List<CardHold> {
  holds = @contenders(card)
  if holds.size < card.room or holds[..card.room].all(hold => @is_settled(hold)) { return [] }
  holds.first_items(card.room * stride).filter(hold => not @is_settled(hold))
}

// The card's holds that have an earmark, or may turn out to.
fn Survey.contenders(self, card: CardHolds) -> List<CardHold> {
  card.holds.filter(hold => @holds_with_earmarks.has(hold.id) or not @titles.has(hold.title_id))
}

fn Survey.is_settled(self, hold: CardHold) -> Bool {
  @holds_with_earmarks.has(hold.id) or @titles.has(hold.title_id)
}

// Learns whether each of these holds has an earmark.
fn Survey.settle(edit self, edit tx: Tx, staff: Staff<Bearer>, holds: [CardHold]) {
  plentiful = titles_with_enough_copies(edit tx, staff, holds)
  var scarce = List<Id<Titles>>()
  for hold in holds {
    if plentiful.has(hold.title_id) {
      @holds_with_earmarks.add(hold.id)
    } else {
      scarce.push(hold.title_id)
    }
  }

  @add_titles(edit tx, staff, scarce)
}

fn Survey.add_titles(edit self, edit tx: Tx, staff: Staff<Bearer>, title_ids: [Id<Titles>]) {
  new_titles = Set.of(title_ids).difference(@titles)
  for earmark in shelves.find_earmarks(edit tx, staff, new_titles.keys()) {
    @holders[earmark.copy_id] = earmark.hold
    @holds_with_earmarks.add(earmark.hold.id)
  }

  @titles.add_all(new_titles)
}

// Counting further back in a line saves little over working out its earmarks.
const max_holds_counted = 50

// Titles on which each of these active holds must have an earmark, since more available copies can
// travel than there are holds ahead of it. That takes no look at anyone's card, or at most copies.
fn titles_with_enough_copies(
  edit tx: Tx,
  staff: Staff<Bearer>,
  holds: [CardHold],
) -> Set<Id<Titles>> {
  latest = Map.of(holds.sorted_by(hold => hold.id), hold => (hold.title_id, hold.id))
  Set.of(tx.all<Id<Titles>>("""
    select latest.title_id
    from unnest({latest.keys()}::bigint[], {latest.values()}::bigint[]) latest (title_id, id)
      cross join lateral (
        select count(*) as holds from (
          select 1 from {access.holds_for_staff(staff)}
          where hold.title_id >= latest.title_id and hold.status = 'waiting'
            and (hold.title_id, hold.id) < (latest.title_id, latest.id)
          order by hold.title_id, hold.id limit {max_holds_counted}) front) ahead
      cross join lateral (
        select 1 from {shelves.available_copies(staff, none)} item
        where item.title_id between latest.title_id and latest.title_id and not item.is_local_only
          and ahead.holds < {max_holds_counted}
        order by item.title_id, item.id offset ahead.holds limit 1) enough
    """))
}

data CardHold is Row { id: Int, card_id: Int, title_id: Id<Titles> }
data CardHolds { room: Int, holds: List<CardHold> = [] }

// For each card that has any of these holds, its unfrozen waiting holds from before the latest of
// them, earliest first.
//
// `offset 0` keeps Postgres from merging the subquery into a join, for which it might read every
// waiting hold in the library. This way it always looks up each card's own.
fn earlier_holds(edit tx: Tx, staff: Staff<Bearer>, holds: [Candidate]) -> Map<Int, CardHolds> {
  var cards = Map<Int, CardHolds>(), latest = Map<Int, Int>()
  if holds.is_empty() { return cards }
  for hold in holds.sorted_by(hold => hold.id) {
    cards[hold.card_id] = CardHolds { room: hold.cap - hold.assigned }
    latest[hold.card_id] = hold.id
  }

  rows = tx.all<CardHold>("""
    select earlier.*
    from unnest({latest.keys()}::bigint[], {latest.values()}::bigint[]) latest (card_id, id)
      cross join lateral (
        select hold.id, hold.card_id, hold.title_id from {access.holds_for_staff(staff)}
        where hold.card_id = latest.card_id and hold.id < latest.id
          and hold.status = 'waiting' and not hold.is_frozen
        offset 0) earlier
    order by earlier.id
    """)
  for hold in rows { cards[hold.card_id].holds.push(hold) }
  cards
}
