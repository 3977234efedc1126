import sql
import tasks
import server/scenarios { move_clock }
import ./scene {
  admin, central, emma, make_copy, make_patron, make_title, north, refusal, set_cap, south,
  make_emmas, set_pulling, set_terms, add_person, with_upgraded_server, with_library,
}
import ./database

with scenarios

// ## Checking in

test "a copy that nobody wants is reshelved at home, or sent there" {
  with_library(dee => {
    make_copy("E1", emma, central)
    expect dee.check_in("E1", north) == "send to Central"
    expect admin().get("/copies").text_at("items.0.status") == "in_transit"
    expect dee.check_in("E1", central) == "reshelve at Central"
    expect admin().get("/copies").text_at("items.0.status") == "shelved"
  })
}

test "a copy travels to the earliest hold, past a later one at the same desk" {
  with_library(dee => {
    make_copy("E1", emma, central)
    (ann, bo) = (make_patron("ann"), make_patron("bo"))
    (first, second) = (ann.place(emma, north), bo.place(emma, central))
    expect dee.check_in("E1", central) == "send to North for hold {first}"
    expect ann.status_of(first) == "in_transit"
    expect dee.check_in("E1", south) == "send to North for hold {first}"
    for _ in 0..2 {
      expect dee.check_in("E1", north) == "set_aside at North for hold {first}"
    }

    expect ann.status_of(first) == "ready" and bo.status_of(second) == "waiting"
    expect refusal(ann.client.patch("/holds/{first}", `{"is_frozen":true}`)) == "409 not_waiting"
  })
}

test "a local-only copy serves only its home, and whoever it passes gets the next copy" {
  with_library(dee => {
    make_copy("L1", emma, central, is_local_only: true)
    make_copy("E1", emma, central)
    away = make_patron("ann").place(emma, north)
    expect dee.check_in("L1", north) == "send to Central"
    (at_home, _) = (make_patron("bo").place(emma, central), make_patron("cy").place(emma, north))
    expect dee.check_in("L1", central) == "set_aside at Central for hold {at_home}"
    expect dee.check_in("E1", central) == "send to North for hold {away}"
  })
}

test "a frozen hold is passed over, keeps its place, and takes no copy back" {
  with_library(dee => {
    for barcode in ["E1", "E2"] { make_copy(barcode, emma, central) }
    patrons = ["ann", "bo", "cy"].map(name => make_patron(name))
    line = patrons.map(patron => patron.place(emma, north))
    patrons[0].set_frozen(line[0], true)
    expect dee.check_in("E1", central) == "send to North for hold {line[1]}"
    patrons[0].set_frozen(line[0], false)
    expect dee.check_in("E1", north) == "set_aside at North for hold {line[1]}"
    expect dee.check_in("E2", north) == "set_aside at North for hold {line[0]}"
  })
}

test "a card at its cap is passed over, and keeps its place" {
  with_library(dee => {
    (dune, ann) = (make_title("Dune"), make_patron("ann", cap: 1))
    make_copy("D1", dune, central)
    for barcode in ["E1", "E2"] { make_copy(barcode, emma, central) }
    (on_dune, on_emma) = (ann.place(dune, north), ann.place(emma, central))
    (second, _) = (make_patron("bo").place(emma, central), make_patron("cy").place(emma, central))
    expect dee.check_in("D1", central) == "send to North for hold {on_dune}"
    expect dee.check_in("E1", central) == "set_aside at Central for hold {second}"

    // A lower cap doesn't stop a copy that's on its way.
    set_cap(ann, 0)
    expect dee.check_in("D1", north) == "set_aside at North for hold {on_dune}"
    set_cap(ann, 2)
    expect dee.check_in("E2", central) == "set_aside at Central for hold {on_emma}"
  })
}

test "a canceled hold's copy goes to the next in line" {
  with_library(dee => {
    make_copy("E1", emma, central)
    ann = make_patron("ann")
    (first, second) = (ann.place(emma, north), make_patron("bo").place(emma, south))
    expect dee.check_in("E1", central) == "send to North for hold {first}"
    expect ann.client.delete("/holds/{first}").status() == 204
    expect dee.check_in("E1", north) == "send to South for hold {second}"
  })
}

test "a check-in needs staff, a known barcode and a known branch" {
  with_library(dee => {
    make_copy("E1", emma, central)
    expect make_patron("ann").try_check_in("E1", central).status() == 403
    expect refusal(dee.try_check_in("E2", central)) == "404 unknown_barcode"
    expect refusal(dee.try_check_in("E1", 99)) == "404 unknown_branch"
  })
}

test "the search goes on past each read of the line" {
  with_library(dee => {
    // Holds 100, 101 and 201 are at the ends of reads, and everyone else's card must wait.
    for number in 1..=201 {
      cap = if number is 100 | 101 | 201 { 1 } else { 0 }
      _ = make_patron("patron {number}", cap).place(emma, central)
    }

    for id in [100, 101, 201] {
      make_copy("E{id}", emma, central)
      expect dee.check_in("E{id}", central) == "set_aside at Central for hold {id}"
    }

    make_copy("spare", emma, central)
    expect dee.check_in("spare", central) == "reshelve at Central"
  })
}

// ## Checking out

test "only its patron collects a copy, which makes room on their card" {
  with_library(dee => {
    (dune, ann, bo) = (make_title("Dune"), make_patron("ann", cap: 1), make_patron("bo"))
    make_copy("E1", emma, central)
    make_copy("D1", dune, central)
    (on_emma, on_dune) = (ann.place(emma, central), ann.place(dune, central))
    expect dee.check_in("E1", central) == "set_aside at Central for hold {on_emma}"
    expect dee.check_in("D1", central) == "reshelve at Central"

    expect refusal(dee.check_out("E1", central, bo.id)) == "409 held_for_another"
    expect dee.check_out("E1", central, ann.id).text_at("hold.status") == "collected"
    expect refusal(dee.check_out("E1", central, ann.id)) == "409 already_on_loan"
    expect refusal(ann.client.delete("/holds/{on_emma}")) == "409 hold_ended"

    expect dee.check_in("D1", central) == "set_aside at Central for hold {on_dune}"
    expect dee.check_in("E1", central) == "reshelve at Central"
  })
}

test "a copy from the shelf isn't lent while another's hold has earmarked it" {
  with_library(dee => {
    for barcode in ["E1", "E2"] { make_copy(barcode, emma, central) }
    (ann, bo) = (make_patron("ann"), make_patron("bo"))
    first = ann.place(emma, north)
    expect refusal(dee.check_out("E1", central, bo.id)) == "409 held_for_another"
    ann.set_frozen(first, true)
    expect dee.check_out("E1", central, bo.id).body == `{}`
    ann.set_frozen(first, false)
    expect dee.check_out("E2", central, ann.id).int_at("hold.id") == first
    expect ann.status_of(first) == "collected"
  })
}

test "a walk-in borrows a spare copy, and the hold gets the one at its own branch" {
  with_library(dee => {
    make_emmas(3)
    (ann, walk_in) = (make_patron("ann"), make_patron("walk-in"))
    hold = ann.place(emma, north)
    expect dee.all_pulls() == "North: E2 for hold {hold}"
    expect refusal(dee.check_out("E2", north, walk_in.id)) == "409 held_for_another"
    expect dee.check_out("E1", central, walk_in.id).body == `{}`
    expect ann.status_of(hold) == "waiting" and not ann.client.get("/holds").contains("copy_id")
    expect dee.check_in("E2", north) == "set_aside at North for hold {hold}"
    expect dee.all_pulls() == ""
  })
}

test "a loan from the shelf collects the borrower's hold, whichever copy that earmarked" {
  (hold, here, left) = each((2, central, 1), (2, south, 1), (1, central, 2))
  with_library(dee => {
    make_emmas(3)
    (ann, bob) = (make_patron("ann"), make_patron("bob"))
    _ = (ann.place(emma, north), bob.place(emma, central))
    expect refusal(dee.check_out("E2", north, bob.id)) == "409 held_for_another"
    loan = dee.check_out("E{here}", here, if hold == 1 { ann.id } else { bob.id })
    expect loan.int_at("hold.id") == hold and dee.status_of(hold) == "collected"
    expect dee.all_pulls() == "North: E2 for hold {left}"
  })
}

test "a spare copy doesn't collect a hold that isn't eligible for it" {
  reason = each("frozen", "at its cap", "local-only")
  with_library(dee => {
    for barcode in ["L1", "L2"] { make_copy(barcode, emma, central, is_local_only: true) }
    _ = make_patron("ann").place(emma, central)
    bob = make_patron("bob", cap: if reason == "at its cap" { 0 } else { 1 })
    hold = bob.place(emma, if reason == "local-only" { north } else { central })
    bob.set_frozen(hold, reason == "frozen")
    expect refusal(dee.check_out("L2", north, bob.id)) == "409 local_only"
    expect bob.status_of(hold) == "waiting"
    loan = dee.check_out("L2", central, bob.id)
    expect loan.body == `{"canceled_hold":` + bob.client.get("/holds/{hold}").body + `}`
    expect bob.status_of(hold) == "canceled"
  })
}

test "a copy that isn't shelved is never spare" {
  status = each("in_transit", "set_aside", "lost")
  with_library(dee => {
    make_emmas(2)
    bob = make_patron("bob")
    hold = bob.place(emma, if status == "set_aside" { central } else { south })
    _ = dee.check_in("E1", central)
    expect bob.client.delete("/holds/{hold}").status() == 204
    if status == "lost" { expect dee.report_loss("E1").status() == 204 }
    expect admin().get("/copies").text_at("items.0.status") == status

    _ = make_patron("ann").place(emma, north)
    expect refusal(dee.check_out("E1", central, bob.id)) == "409 held_for_another"
  })
}

test "a branch that isn't pulling doesn't lend a copy that a hold would prefer" {
  with_library(dee => {
    make_emmas(3)
    (hold, walk_in) = (make_patron("ann").place(emma, north), make_patron("walk-in"))
    expect set_pulling(north, false).status() == 200
    expect dee.all_pulls() == "Central: E1 for hold {hold}"
    for here in [central, north] {
      expect refusal(dee.check_out("E{here}", here, walk_in.id)) == "409 held_for_another"
    }

    expect dee.check_out("E3", south, walk_in.id).body == `{}`
    expect set_pulling(north, true).status() == 200
    expect dee.all_pulls() == "North: E2 for hold {hold}"
  })
}

test "a check-out needs staff and a card, and lends a local-only copy only at home" {
  with_library(dee => {
    make_copy("L1", emma, central, is_local_only: true)
    ann = make_patron("ann")
    expect ann.check_out("L1", central, ann.id).status() == 403
    expect refusal(dee.check_out("L1", central, dee.id)) == "404 unknown_card"
    expect refusal(dee.check_out("L1", 99, ann.id)) == "404 unknown_branch"
    expect refusal(dee.check_out("L1", north, ann.id)) == "409 local_only"
    expect dee.check_out("L1", central, ann.id).status() == 200
  })
}

test "a refused loan runs again under the same key, and one that was made doesn't" {
  with_library(dee => {
    make_emmas(1)
    (ann, bob) = (make_patron("ann", cap: 3), make_patron("bob", cap: 3))
    (hold, with_key) = (ann.place(emma, north), dee.with_key("once"))
    expect refusal(with_key.check_out("E1", central, bob.id)) == "409 held_for_another"
    expect ann.client.delete("/holds/{hold}").status() == 204
    for _ in 0..2 {
      loan = with_key.check_out("E1", central, bob.id)
      expect loan.status() == 200 and loan.body == `{}`
    }

    expect refusal(dee.check_out("E1", central, bob.id)) == "409 already_on_loan"
  })
}

// ## A loan that doesn't collect the borrower's hold

test "a patron who borrows another copy gives up the one that's set aside for them" {
  with_library(dee => {
    for barcode in ["E1", "E2", "E3"] { make_copy(barcode, emma, central) }
    (ann, bob) = (make_patron("ann", cap: 3), make_patron("bob", cap: 3))
    anns = ann.place(emma, central)
    expect dee.check_in("E1", central) == "set_aside at Central for hold {anns}"
    bobs = bob.place(emma, central)
    expect dee.all_pulls() == "Central: E2 for hold {bobs}"
    expect refusal(dee.check_out("E2", central, ann.id)) == "409 held_for_another"
    expect ann.status_of(anns) == "ready"

    loan = dee.check_out("E3", central, ann.id)
    canceled = ann.client.get("/holds/{anns}")
    expect canceled.text_at("status") == "canceled" and not canceled.contains("collect_by")
    expect loan.body == `{"canceled_hold":` + canceled.body + `}`
    expect dee.all_pulls() == "Central: E1"
    expect dee.client.get("/branches/{central}/pull-list").text_at("items.0.status") == "set_aside"

    collection = dee.check_out("E1", central, bob.id)
    expect collection.int_at("hold.id") == bobs and collection.text_at("hold.status") == "collected"
    expect not collection.contains("canceled_hold")
  })
}

test "a loan cancels the borrower's hold on that title, and no other, if it can't collect it" {
  reason = each("frozen", "at its cap", "local-only", "in transit")
  with_library(dee => {
    make_copy("E1", emma, central, is_local_only: reason == "local-only")
    ann = make_patron("ann", cap: if reason == "at its cap" { 0 } else { 3 })
    (on_emma, on_dune) = (ann.place(emma, north), ann.place(make_title("Dune"), north))
    ann.set_frozen(on_emma, reason == "frozen")
    if reason == "in transit" {
      make_copy("E2", emma, south)
      expect dee.check_in("E2", south) == "send to North for hold {on_emma}"
    }

    loan = dee.check_out("E1", central, ann.id)
    expect ann.status_of(on_emma) == "canceled" and ann.status_of(on_dune) == "waiting"
    expect loan.body == `{"canceled_hold":` + ann.client.get("/holds/{on_emma}").body + `}`
    expect loan.json_at("canceled_hold.is_frozen") == "false"
    if reason == "in transit" { expect dee.check_in("E2", north) == "send to South" }
  })
}

test "a hold that a loan cancels makes room under its card's cap and hold limit" {
  with_library(dee => {
    (ann, dune, ulysses) = (make_patron("ann"), make_title("Dune"), make_title("Ulysses"))
    set_terms(ann, cap: 1, hold_limit: 2)
    for barcode in ["E1", "E2"] { make_copy(barcode, emma, central) }
    make_copy("D1", dune, central)
    (on_emma, on_dune) = (ann.place(emma, central), ann.place(dune, central))
    expect dee.check_in("E1", central) == "set_aside at Central for hold {on_emma}"
    expect dee.all_pulls() == ""
    expect refusal(ann.try_place(ulysses, central)) == "409 too_many_holds"

    expect dee.check_out("E2", central, ann.id).int_at("canceled_hold.id") == on_emma
    expect ann.status_of(on_emma) == "canceled"
    expect dee.all_pulls() == "Central: E1, D1 for hold {on_dune}"
    expect ann.try_place(ulysses, central).status() == 201
  })
}

// ## Losing a copy

test "a hold whose copy is lost keeps its place, and a copy that turns up serves again" {
  with_library(dee => {
    for barcode in ["E1", "E2"] { make_copy(barcode, emma, central) }
    ann = make_patron("ann", cap: 1)
    (first, second) = (ann.place(emma, north), make_patron("bo").place(emma, north))
    expect dee.check_in("E1", north) == "set_aside at North for hold {first}"
    expect ann.report_loss("E1").status() == 403
    expect refusal(dee.report_loss("E3")) == "404 unknown_barcode"

    expect dee.report_loss("E1").status() == 204
    expect ann.status_of(first) == "waiting"
    expect admin().get("/copies").text_at("items.0.status") == "lost"
    expect dee.check_in("E2", central) == "send to North for hold {first}"
    expect dee.check_in("E1", south) == "send to North for hold {second}"
  })
}

// ## Skipping a copy

test "a skipped copy isn't earmarked for 72 hours, but still fills a hold if it's checked in" {
  with_library(dee => {
    make_emmas(2)
    (ann, walk_in) = (make_patron("ann"), make_patron("walk-in"))
    _ = ann.place(emma, north)
    expect dee.skip("E2").status() == 204
    expect dee.all_pulls() == "Central: E1 for hold 1"
    expect admin().get("/copies").text_at("items.1.status") == "shelved"
    move_clock(71h)
    expect dee.all_pulls() == "Central: E1 for hold 1"
    move_clock(1h)
    expect dee.all_pulls() == "North: E2 for hold 1"

    for barcode in ["E1", "E2"] { expect dee.skip(barcode).status() == 204 }
    expect dee.all_pulls() == ""
    for here in [central, north] {
      expect refusal(dee.check_out("E{here}", here, walk_in.id)) == "409 held_for_another"
    }

    expect dee.check_in("E2", north) == "set_aside at North for hold 1"
    expect refusal(dee.skip("E2")) == "409 not_shelved"
    expect refusal(dee.skip("X")) == "404 unknown_barcode"
    expect ann.skip("E1").status() == 403
  })
}

test "a second skip starts the 72 hours again" {
  with_library(dee => {
    make_emmas(1)
    _ = make_patron("ann").place(emma, north)
    for _ in 0..2 {
      expect dee.skip("E1").status() == 204
      move_clock(71h)
      expect dee.all_pulls() == ""
    }

    move_clock(1h)
    expect dee.all_pulls() == "Central: E1 for hold 1"
  })
}

test "a skip doesn't outlast a check-in, a loan or a loss" {
  event = each("check-in", "loan", "loss")
  with_library(dee => {
    make_emmas(1)
    ann = make_patron("ann")
    expect dee.skip("E1").status() == 204
    if event == "loan" { expect dee.check_out("E1", central, ann.id).status() == 200 }
    if event == "loss" { expect dee.report_loss("E1").status() == 204 }
    expect dee.check_in("E1", central) == "reshelve at Central"
    _ = ann.place(emma, north)
    expect dee.all_pulls() == "Central: E1 for hold 1"
  })
}

// ## Several desks at once

fn check_in_together(dee: scene.Person, barcodes: [Str]) -> List<Text> {
  simulate(only: [], () => tasks.map_index(barcodes.size, i => dee.check_in(barcodes[i], central)))
    .sorted()
}

test "simultaneous check-ins fill each hold once, and in order" {
  with_library(dee => {
    for barcode in ["E1", "E2", "E3"] { make_copy(barcode, emma, central) }
    for name in ["ann", "bo"] { _ = make_patron(name).place(emma, north) }
    expect check_in_together(dee, ["E1", "E2", "E3"])
      == ["reshelve at Central", "send to North for hold 1", "send to North for hold 2"]
  })
}

test "a copy that's scanned twice at once fills one hold" {
  with_library(dee => {
    make_copy("E1", emma, central)
    for name in ["ann", "bo"] { _ = make_patron(name).place(emma, north) }
    expect check_in_together(dee, ["E1", "E1"]).all(slip => slip == "send to North for hold 1")
  })
}

test "simultaneous check-ins of two titles don't take a card over its cap" {
  with_library(dee => {
    (dune, ann) = (make_title("Dune"), make_patron("ann", cap: 1))
    for title in [emma, dune] {
      make_copy("C{title}", title, central)
      _ = ann.place(title, north)
    }

    slips = check_in_together(dee, ["C1", "C2"])
    expect slips[0] == "reshelve at Central" and slips[1].starts_with("send to North")
  })
}

test "a freeze and a check-in at once come one after the other" {
  with_library(dee => {
    make_copy("E1", emma, central)
    ann = make_patron("ann")
    (first, second) = (ann.place(emma, north), make_patron("bo").place(emma, north))
    (freeze, slip) = simulate(
      only: [],
      () => tasks.all(
        () => ann.client.patch("/holds/{first}", `{"is_frozen":true}`).status(),
        () => dee.check_in("E1", central),
      ),
    )
    expect (freeze == 200 and slip == "send to North for hold {second}")
      or (freeze == 409 and slip == "send to North for hold {first}")
  })
}

const five_copies_and_two_holds: Sql = """
  insert into branch (name) values ('Central'), ('North'), ('South');
  insert into title (name) values ('Dune');
  insert into copy (barcode, title_id, home_branch_id, is_local_only, status, branch_id)
  select 'D' || n, 1, 1, false, 'shelved', 1 from generate_series(1, 5) n;
  insert into account (name, role) values ('Ann', 'patron'), ('Bob', 'patron');
  insert into card (id, cap) values (2, 3), (3, 3);
  insert into hold (card_id, title_id, pickup_branch_id) values (2, 1, 2), (3, 1, 2)
  """

test "after the upgrade, simultaneous walk-ins get just the spare copies" {
  with_upgraded_server(database.before_earmarks, five_copies_and_two_holds, () => {
    dee = add_person("dee", :desk)
    for at in 0..3 {
      expect admin().get("/branches").json_at("items.{at}.is_pulling") == "true"
    }

    listed = "Central: D1 for hold 1, D2 for hold 2"
    expect dee.all_pulls() == listed

    cards = List.filled_by(5, i => make_patron("walk-in {i}").id)
    statuses = simulate(
      only: [],
      () => tasks.map_index(5, i => dee.check_out("D{i + 1}", central, cards[i]).status()),
    )
    expect statuses == [409, 409, 200, 200, 200] and dee.all_pulls() == listed
  })
}

test "whatever fails during a check-in, scanning again fills just the first hold" {
  set_time_limit(5m)
  with_library(dee => {
    make_copy("E1", emma, central)
    for name in ["ann", "bo"] { _ = make_patron(name).place(emma, north) }
    _ = simulate(() => dee.try_check_in("E1", central))
    expect dee.check_in("E1", central) == "send to North for hold 1"
    expect admin().get("/holds?status=waiting").int_at("items.size") == 1
    expect admin().get("/copies").text_at("items.0.status") == "in_transit"
  })
}
