// Searches a title's line for the hold that a copy goes to. queue.stet decides among those that are
// read here.
import sql
import server/db { Tx }
import server/http { Staff }
import server/row
import server/row_ids { Id }
import ./access { Bearer, Titles }
import ./catalog { Item }
import ./holds { Hold, assigned_statuses, open_statuses }
import ./queue { Candidate }

// The hold that the copy is already assigned to, or else the one that should get it.
pub fn hold_for(edit tx: Tx, staff: Staff<Bearer>, item: Item) -> Hold? {
  assigned_hold(edit tx, staff, item) else next_in_line(edit tx, staff, item)
}

pub fn assigned_hold(edit tx: Tx, staff: Staff<Bearer>, item: Item) -> Hold? {
  tx.one<Hold>("""
    select * from {access.holds_for_staff(staff)}
    where copy_id = {item.id} and status in ({assigned_statuses})
    """)
}

pub fn open_hold(edit tx: Tx, staff: Staff<Bearer>, card_id: Int, title_id: Id<Titles>) -> Hold? {
  tx.one<Hold>("""
    select * from {access.holds_for_staff(staff)}
    where card_id = {card_id} and title_id = {title_id}
      and status in ({open_statuses})
    """)
}

// The card's waiting hold, if that's eligible for the copy, wherever it is in line.
pub fn own_eligible_hold(edit tx: Tx, staff: Staff<Bearer>, item: Item, card_id: Int) -> Hold? {
  claim if succeeds and result is some(hold) { hold.card_id == card_id }

  own = tx.all<Candidate>(
    "select * from {waiting_holds(staff, item)} line where line.card_id = {card_id}"
  )
  hold = try earliest_eligible_hold(edit tx, staff, item, own)
  if hold.card_id != card_id { panic("the statement asks for just this card's holds") }
  hold
}

// A line may be thousands long, and the hold that's wanted is usually near its front.
const holds_per_read = 100

fn next_in_line(edit tx: Tx, staff: Staff<Bearer>, item: Item) -> Hold? {
  var after = 0
  loop {
    line = tx.all<Candidate>("""
      select * from {waiting_holds(staff, item)} line
      where line.id > {after} order by line.id limit {holds_per_read}
      """)
    if earliest_eligible_hold(edit tx, staff, item, line) is some(hold) { return hold }
    if line.size < holds_per_read { return none }
    after = line[line.size - 1].id
  }
}

fn earliest_eligible_hold(
  edit tx: Tx,
  staff: Staff<Bearer>,
  item: Item,
  line: [Candidate],
) -> Hold? {
  chosen = try queue.earliest_eligible(item, line)
  row.required(tx.find<Hold>(access.holds_for_staff(staff), chosen.id))
}

fn waiting_holds(staff: Staff<Bearer>, item: Item) -> sql.Rows<Candidate> {
  (all_holds, cards) = (access.holds_for_staff(staff), access.cards_for_staff(staff))
  """
    select hold.id, hold.card_id, hold.pickup_branch_id, hold.is_frozen, card.cap,
      (select count(*) from {all_holds} other
        where other.card_id = hold.card_id and other.status in ({assigned_statuses})) as assigned
    from {all_holds} join {cards} on card.id = hold.card_id
    where hold.title_id = {item.title_id} and hold.status = 'waiting'
    """
}
