// Which copy each hold earmarks, as `choose` decides it and as the server's lists and loans show
// it.
import sql
import tasks
import server/scenarios { move_clock }
import ./database
import ./scene {
  add_person, admin, cancel_ahead_of_bob, central, emma, make_copy, make_emmas, make_patron, north,
  refusal, set_cap, set_pulling, south, with_library, with_upgraded_server,
}

with scenarios

// ## Choosing

fn hold_at(branch: Int) -> Candidate {
  pickup_branch_id = Id<Branches>(branch)
  Candidate { id: 1, card_id: 1, pickup_branch_id, is_frozen: false, assigned: 0, cap: 1 }
}

fn copy_at(branch: Int, is_local_only: Bool = false) -> AvailableCopy {
  AvailableCopy { id: Id<Copies>(1), branch_id: Id<Branches>(branch), is_local_only }
}

test "a hold prefers a local-only copy at its branch, then another there, then the first other" {
  copies = [
    copy_at(south, is_local_only: true),
    copy_at(south),
    copy_at(central),
    copy_at(north),
    copy_at(north, is_local_only: true),
    copy_at(north),
  ]
  expect choose(List.filled(6, hold_at(north)), copies) == [4, 3, 5, 1, 2, none]
}

test "an earlier hold takes a copy from a later hold's own branch, unless that's local-only" {
  line = [hold_at(south), hold_at(north)]
  expect choose(line, [copy_at(north), copy_at(central)]) == [0, 1]
  expect choose(line, [copy_at(north, is_local_only: true)]) == [none, 0]
  expect choose(line, []) == [none, none]
}

test "a hold that must wait earmarks nothing" {
  line = [
    Candidate { ..hold_at(north), is_frozen: true },
    Candidate { ..hold_at(north), assigned: 1 },
    Candidate { ..hold_at(north), assigned: 2 },
    hold_at(central),
  ]
  expect choose(line, [copy_at(north), copy_at(north)]) == [none, none, none, 0]
}

// ## Which copies are earmarked

test "a shelved copy is on its branch's pull list while it's earmarked" {
  with_library(dee => {
    make_copy("E1", emma, central)
    make_copy("L1", emma, central, is_local_only: true)
    make_copy("E2", emma, north)
    expect dee.all_pulls() == ""

    ann = make_patron("ann")
    hold = ann.place(emma, north)
    expect dee.all_pulls() == "North: E2 for hold {hold}"
    ann.set_frozen(hold, true)
    expect dee.all_pulls() == ""
    ann.set_frozen(hold, false)
    set_cap(ann, 0)
    expect dee.all_pulls() == ""
    set_cap(ann, 2)

    expect dee.check_in("E2", north) == "set_aside at North for hold {hold}"
    expect dee.pull_list(central) == [] and dee.pull_list(north) == []
  })
}

test "each hold lists one copy, and a local-only one if it can" {
  with_library(dee => {
    make_emmas(2)
    make_copy("L3", emma, north, is_local_only: true)
    ann = make_patron("ann")
    hold = ann.place(emma, north)
    for name in ["bob", "cy"] { _ = make_patron(name).place(emma, south) }
    expect dee.all_pulls() == "Central: E1 for hold 2; North: E2 for hold 3, L3 for hold 1"
    expect dee.client.get("/branches/{central}/pull-list").json_at("items")
      == `[{"copy_id":1,"barcode":"E1","title_id":1,"title":"Emma","status":"shelved","hold_id":2}]`

    ann.set_frozen(hold, true)
    expect dee.all_pulls() == "Central: E1 for hold 2; North: E2 for hold 3"
    expect dee.check_out("L3", north, make_patron("walk-in").id).body == `{}`
  })
}

test "a hold earmarks a local-only copy from however far back in line" {
  with_library(dee => {
    make_emmas(1)
    for barcode in ["L2", "L3"] { make_copy(barcode, emma, north, is_local_only: true) }
    make_copy("L4", emma, central, is_local_only: true)
    for at, pickup in [south, south, south, south, south, north, north, north, north, central] {
      _ = make_patron("patron {at}", cap: if at == 5 { 0 } else { 1 }).place(emma, pickup)
    }

    expect dee.all_pulls()
      == "Central: E1 for hold 1, L4 for hold 10; North: L2 for hold 7, L3 for hold 8"
  })
}

test "a branch that isn't pulling has no earmarks, but still lists what's left set aside" {
  with_library(dee => {
    make_emmas(3)
    ann = make_patron("ann")
    hold = ann.place(emma, north)
    expect set_pulling(north, false).status() == 200
    expect dee.all_pulls() == "Central: E1 for hold {hold}"
    expect dee.client.get("/branches/{north}/demand").int_at("items.0.copies") == 3
    expect dee.check_in("E2", north) == "set_aside at North for hold {hold}"
    expect ann.client.delete("/holds/{hold}").status() == 204
    expect dee.all_pulls() == "North: E2"
  })
}

test "a copy in transit isn't earmarked, even once its hold has ended" {
  with_library(dee => {
    make_emmas(1)
    make_copy("E2", emma, south)
    (ann, bob) = (make_patron("ann", cap: 3), make_patron("bob", cap: 3))
    anns = ann.place(emma, north)
    expect dee.check_in("E2", south) == "send to North for hold {anns}"
    bobs = bob.place(emma, north)
    expect ann.client.delete("/holds/{anns}").status() == 204
    expect dee.all_pulls() == "Central: E1 for hold {bobs}"
    expect refusal(dee.check_out("E1", central, ann.id)) == "409 held_for_another"
    expect dee.check_in("E2", north) == "set_aside at North for hold {bobs}"
    expect dee.all_pulls() == ""
  })
}

test "a check-in gives a copy to the earliest hold, whatever it was earmarked for" {
  with_library(dee => {
    make_emmas(3)
    _ = (make_patron("ann").place(emma, north), make_patron("bob").place(emma, central))
    expect dee.all_pulls() == "Central: E1 for hold 2; North: E2 for hold 1"
    expect dee.check_in("E1", central) == "send to North for hold 1"
    expect dee.all_pulls() == "North: E2 for hold 2"
  })
}

test "a check-in for the earliest hold can leave a later one with no earmark" {
  with_library(dee => {
    make_emmas(1)
    make_copy("L2", emma, north, is_local_only: true)
    (ann, bob) = (make_patron("ann", cap: 3), make_patron("bob", cap: 3))
    (anns, bobs) = (ann.place(emma, north), bob.place(emma, central))
    expect dee.all_pulls() == "Central: E1 for hold {bobs}; North: L2 for hold {anns}"
    expect dee.check_in("E1", central) == "send to North for hold {anns}"
    expect dee.all_pulls() == "" and bob.status_of(bobs) == "waiting"
  })
}

// ## Copies that are left over

test "no shelved copy is fetched for a hold that a set-aside one will fill" {
  with_library(dee => {
    _ = cancel_ahead_of_bob(dee)
    expect dee.all_pulls() == "North: E2"
    walk_in = make_patron("walk-in")
    expect refusal(dee.check_out("E2", north, walk_in.id)) == "409 held_for_another"
    expect dee.check_out("E1", central, walk_in.id).body == `{}`
    expect dee.check_in("E2", north) == "set_aside at North for hold 2"
  })
}

test "a set-aside copy isn't earmarked while its branch is closed" {
  with_library(dee => {
    _ = cancel_ahead_of_bob(dee)
    expect set_pulling(north, false).status() == 200
    expect dee.all_pulls() == "Central: E1 for hold 2; North: E2"
    expect refusal(dee.check_out("E1", central, make_patron("walk-in").id))
      == "409 held_for_another"
  })
}

test "a hold prefers a copy at its own branch to a set-aside one, which wins a tie" {
  with_library(dee => {
    bob = cancel_ahead_of_bob(dee)
    expect bob.move_pickup(2, central).status() == 200
    expect dee.all_pulls() == "Central: E1 for hold 2; North: E2"
    expect bob.move_pickup(2, south).status() == 200
    expect dee.all_pulls() == "North: E2"
  })
}

// ## Lending spare copies

test "a copy from the shelf isn't lent while another's hold has earmarked it" {
  with_library(dee => {
    for barcode in ["E1", "E2"] { make_copy(barcode, emma, central) }
    (ann, bo) = (make_patron("ann"), make_patron("bo"))
    first = ann.place(emma, north)
    expect refusal(dee.check_out("E1", central, bo.id)) == "409 held_for_another"
    ann.set_frozen(first, true)
    expect dee.check_out("E1", central, bo.id).body == `{}`
    ann.set_frozen(first, false)
    expect dee.check_out("E2", central, ann.id).int_at("hold.id") == first
    expect ann.status_of(first) == "collected"
  })
}

test "a walk-in borrows a spare copy, and the hold gets the one at its own branch" {
  with_library(dee => {
    make_emmas(3)
    (ann, walk_in) = (make_patron("ann"), make_patron("walk-in"))
    hold = ann.place(emma, north)
    expect dee.all_pulls() == "North: E2 for hold {hold}"
    expect refusal(dee.check_out("E2", north, walk_in.id)) == "409 held_for_another"
    expect dee.check_out("E1", central, walk_in.id).body == `{}`
    expect ann.status_of(hold) == "waiting" and not ann.client.get("/holds").contains("copy_id")
    expect dee.check_in("E2", north) == "set_aside at North for hold {hold}"
    expect dee.all_pulls() == ""
  })
}

test "a loan from the shelf collects the borrower's hold, whichever copy that earmarked" {
  (hold, here, left) = each((2, central, 1), (2, south, 1), (1, central, 2))
  with_library(dee => {
    make_emmas(3)
    (ann, bob) = (make_patron("ann"), make_patron("bob"))
    _ = (ann.place(emma, north), bob.place(emma, central))
    expect refusal(dee.check_out("E2", north, bob.id)) == "409 held_for_another"
    loan = dee.check_out("E{here}", here, if hold == 1 { ann.id } else { bob.id })
    expect loan.int_at("hold.id") == hold and dee.status_of(hold) == "collected"
    expect dee.all_pulls() == "North: E2 for hold {left}"
  })
}

test "a spare copy doesn't collect a hold that isn't eligible for it" {
  reason = each("frozen", "at its cap", "local-only")
  with_library(dee => {
    for barcode in ["L1", "L2"] { make_copy(barcode, emma, central, is_local_only: true) }
    _ = make_patron("ann").place(emma, central)
    bob = make_patron("bob", cap: if reason == "at its cap" { 0 } else { 1 })
    hold = bob.place(emma, if reason == "local-only" { north } else { central })
    bob.set_frozen(hold, reason == "frozen")
    expect refusal(dee.check_out("L2", north, bob.id)) == "409 local_only"
    expect bob.status_of(hold) == "waiting"
    loan = dee.check_out("L2", central, bob.id)
    expect loan.body == `{"canceled_hold":` + bob.client.get("/holds/{hold}").body + `}`
    expect bob.status_of(hold) == "canceled"
  })
}

test "a copy that isn't shelved is never spare" {
  status = each("in_transit", "set_aside", "lost")
  with_library(dee => {
    make_emmas(2)
    bob = make_patron("bob")
    hold = bob.place(emma, if status == "set_aside" { central } else { south })
    _ = dee.check_in("E1", central)
    expect bob.client.delete("/holds/{hold}").status() == 204
    if status == "lost" { expect dee.report_loss("E1").status() == 204 }
    expect admin().get("/copies").text_at("items.0.status") == status

    _ = make_patron("ann").place(emma, north)
    expect refusal(dee.check_out("E1", central, bob.id)) == "409 held_for_another"
  })
}

test "a branch that isn't pulling doesn't lend a copy that a hold would prefer" {
  with_library(dee => {
    make_emmas(3)
    (hold, walk_in) = (make_patron("ann").place(emma, north), make_patron("walk-in"))
    expect set_pulling(north, false).status() == 200
    expect dee.all_pulls() == "Central: E1 for hold {hold}"
    for here in [central, north] {
      expect refusal(dee.check_out("E{here}", here, walk_in.id)) == "409 held_for_another"
    }

    expect dee.check_out("E3", south, walk_in.id).body == `{}`
    expect set_pulling(north, true).status() == 200
    expect dee.all_pulls() == "North: E2 for hold {hold}"
  })
}

const five_copies_and_two_holds: Sql = """
  insert into branch (name) values ('Central'), ('North'), ('South');
  insert into title (name) values ('Dune');
  insert into copy (barcode, title_id, home_branch_id, is_local_only, status, branch_id)
  select 'D' || n, 1, 1, false, 'shelved', 1 from generate_series(1, 5) n;
  insert into account (name, role) values ('Ann', 'patron'), ('Bob', 'patron');
  insert into card (id, cap) values (2, 3), (3, 3);
  insert into hold (card_id, title_id, pickup_branch_id) values (2, 1, 2), (3, 1, 2)
  """

test "after the upgrade, simultaneous walk-ins get just the spare copies" {
  with_upgraded_server(database.before_earmarks, five_copies_and_two_holds, () => {
    dee = add_person("dee", :desk)
    for at in 0..3 {
      expect admin().get("/branches").json_at("items.{at}.is_pulling") == "true"
    }

    listed = "Central: D1 for hold 1, D2 for hold 2"
    expect dee.all_pulls() == listed

    cards = List.filled_by(5, i => make_patron("walk-in {i}").id)
    statuses = simulate(
      only: [],
      () => tasks.map_index(5, i => dee.check_out("D{i + 1}", central, cards[i]).status()),
    )
    expect statuses == [409, 409, 200, 200, 200] and dee.all_pulls() == listed
  })
}

// ## Skipping a copy

test "a skipped copy isn't earmarked for 72 hours, but still fills a hold if it's checked in" {
  with_library(dee => {
    make_emmas(2)
    (ann, walk_in) = (make_patron("ann"), make_patron("walk-in"))
    _ = ann.place(emma, north)
    expect dee.skip("E2").status() == 204
    expect dee.all_pulls() == "Central: E1 for hold 1"
    expect admin().get("/copies").text_at("items.1.status") == "shelved"
    move_clock(71h)
    expect dee.all_pulls() == "Central: E1 for hold 1"
    move_clock(1h)
    expect dee.all_pulls() == "North: E2 for hold 1"

    for barcode in ["E1", "E2"] { expect dee.skip(barcode).status() == 204 }
    expect dee.all_pulls() == ""
    for here in [central, north] {
      expect refusal(dee.check_out("E{here}", here, walk_in.id)) == "409 held_for_another"
    }

    expect dee.check_in("E2", north) == "set_aside at North for hold 1"
    expect refusal(dee.skip("E2")) == "409 not_shelved"
    expect refusal(dee.skip("X")) == "404 unknown_barcode"
    expect ann.skip("E1").status() == 403
  })
}

test "a second skip starts the 72 hours again" {
  with_library(dee => {
    make_emmas(1)
    _ = make_patron("ann").place(emma, north)
    for _ in 0..2 {
      expect dee.skip("E1").status() == 204
      move_clock(71h)
      expect dee.all_pulls() == ""
    }

    move_clock(1h)
    expect dee.all_pulls() == "Central: E1 for hold 1"
  })
}

test "a skip doesn't outlast a check-in, a loan or a loss" {
  event = each("check-in", "loan", "loss")
  with_library(dee => {
    make_emmas(1)
    ann = make_patron("ann")
    expect dee.skip("E1").status() == 204
    if event == "loan" { expect dee.check_out("E1", central, ann.id).status() == 200 }
    if event == "loss" { expect dee.report_loss("E1").status() == 204 }
    expect dee.check_in("E1", central) == "reshelve at Central"
    _ = ann.place(emma, north)
    expect dee.all_pulls() == "Central: E1 for hold 1"
  })
}
