const central = 1
const north = 2
const east = 3

fn hold_at(branch: Int) -> Candidate {
  pickup_branch_id = Id<Branches>(branch)
  Candidate { id: 1, card_id: 1, pickup_branch_id, is_frozen: false, assigned: 0, cap: 1 }
}

fn copy_at(branch: Int, is_local_only: Bool = false) -> AvailableCopy {
  AvailableCopy { id: Id<Copies>(1), branch_id: Id<Branches>(branch), is_local_only }
}

test "a hold prefers a local-only copy at its branch, then another there, then the first other" {
  copies = [
    copy_at(east, is_local_only: true),
    copy_at(east),
    copy_at(central),
    copy_at(north),
    copy_at(north, is_local_only: true),
    copy_at(north),
  ]
  expect choose(List.filled(6, hold_at(north)), copies) == [4, 3, 5, 1, 2, none]
}

test "an earlier hold takes a copy from a later hold's own branch, unless that's local-only" {
  line = [hold_at(east), hold_at(north)]
  expect choose(line, [copy_at(north), copy_at(central)]) == [0, 1]
  expect choose(line, [copy_at(north, is_local_only: true)]) == [none, 0]
  expect choose(line, []) == [none, none]
}

test "a hold that must wait earmarks nothing" {
  line = [
    Candidate { ..hold_at(north), is_frozen: true },
    Candidate { ..hold_at(north), assigned: 1 },
    Candidate { ..hold_at(north), assigned: 2 },
    hold_at(central),
  ]
  expect choose(line, [copy_at(north), copy_at(north)]) == [none, none, none, 0]
}
