// Who gets a copy, and where it goes. These functions only decide, and touch no table.
import json { Json }
import sql { Row }
import server/row_ids { Id }
import ./access { Branches }
import ./catalog { Item }

// ## Who gets a copy

// A hold that has no copy yet, with its card's standing. A lower id is an earlier hold.
pub data Candidate is Row {
  id: Int,
  card_id: Int,
  pickup_branch_id: Id<Branches>,
  is_frozen: Bool,
  assigned: Int,  // How many copies are on their way to this card, or set aside for it.
  cap: Int,
}

// The spec's three reasons to pass a hold over.
spec fn must_wait(hold: Candidate, item: Item) -> Bool {
  hold.is_frozen
    or hold.assigned >= hold.cap
    or (item.is_local_only and hold.pickup_branch_id != item.home_branch_id)
}

pub fn can_serve(item: Item, branch_id: Id<Branches>) -> Bool {
  not item.is_local_only or branch_id == item.home_branch_id
}

pub fn earliest_eligible(item: Item, line: [Candidate]) -> Candidate? {
  // Nobody gets the copy only if everybody must wait.
  claim (result is none) == every hold in line { must_wait(hold, item) }
  claim if result is some(chosen) { line.has(chosen) and not must_wait(chosen, item) }

  // Nobody jumps the line, in whatever order it's given.
  claim if result is some(chosen) {
    every hold in line {
      if hold.id < chosen.id { must_wait(hold, item) }
    }
  }

  // One more copy doesn't take the card over its cap.
  claim if result is some(chosen) { chosen.assigned + 1 <= chosen.cap }

  eligible = line.filter(hold => {
    not hold.is_frozen and hold.assigned < hold.cap and can_serve(item, hold.pickup_branch_id)
  })

  eligible.min_by(hold => hold.id)
}

// ## Where it goes

pub type Action = set_aside | send | reshelve
pub Action is Json

// What staff are to do with a copy, and the branch at which it then ends up.
pub data Route { action: Action, branch_id: Id<Branches> }

// `pickup` is the pickup branch of the hold that gets the copy, if one does.
pub fn route(item: Item, here: Id<Branches>, pickup: Id<Branches>?) -> Route {
  claim (result.action == :set_aside) == (pickup == some(here))
  claim (result.action == :reshelve) == (pickup is none and here == item.home_branch_id)
  claim if pickup is some(wanted_at) { result.branch_id == wanted_at }
  claim if pickup is none { result.branch_id == item.home_branch_id }

  // Staff never send a copy to the branch that it's at, or keep one that belongs elsewhere.
  claim (result.action == :send) == (result.branch_id != here)

  branch_id = pickup else item.home_branch_id
  if branch_id != here { return Route { action: :send, branch_id } }
  Route { action: if pickup is none { :reshelve } else { :set_aside }, branch_id }
}

// Wherever a local-only copy is handed in, and whoever is waiting, it ends up at home.
pub proof fn local_copy_stays_home(item: Item, here: Id<Branches>, line: [Candidate]) {
  require item.is_local_only
  claim route(item, here, earliest_eligible(item, line)?.pickup_branch_id).branch_id
    == item.home_branch_id
}
