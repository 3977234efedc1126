import ./access { Copies, Titles }

const central = Id<Branches>(1)
const north = Id<Branches>(2)

fn central_copy(is_local_only: Bool) -> Item {
  Item {
    id: Id<Copies>(1),
    barcode: "E1",
    title_id: Id<Titles>(1),
    home_branch_id: central,
    is_local_only,
    status: :on_loan,
    branch_id: central,
  }
}

fn hold(id: Int, pickup_branch_id: Id<Branches>) -> Candidate {
  Candidate { id, card_id: id, pickup_branch_id, is_frozen: false, assigned: 0, cap: 1 }
}

test "the earliest hold gets the copy, even from an unsorted line" {
  line = [hold(7, central), hold(3, north), hold(5, central)]
  expect earliest_eligible(central_copy(false), line)?.id == 3
  expect earliest_eligible(central_copy(true), line)?.id == 5
  expect earliest_eligible(central_copy(false), []) is none
}

test "a frozen hold is passed over, and so is a card at or over its cap" {
  line = [
    Candidate { ..hold(1, central), is_frozen: true },
    Candidate { ..hold(2, central), assigned: 1 },
    Candidate { ..hold(3, central), assigned: 2 },
    Candidate { ..hold(4, central), cap: 0 },
    Candidate { ..hold(5, central), assigned: 1, cap: 2 },
  ]
  expect earliest_eligible(central_copy(false), line)?.id == 5
  expect earliest_eligible(central_copy(false), line[..4]) is none
}

test "a copy goes to its hold's branch, or else home" {
  item = central_copy(false)
  expect route(item, north, north) == Route { action: :set_aside, branch_id: north }
  expect route(item, central, north) == Route { action: :send, branch_id: north }
  expect route(item, north, none) == Route { action: :send, branch_id: central }
  expect route(item, central, none) == Route { action: :reshelve, branch_id: central }
}
