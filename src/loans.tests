// Loans of spare copies are in earmarks.tests.
import server/scenarios
import ./scene {
  central, emma, make_copy, make_emmas, make_patron, make_title, north, refusal, set_terms, south,
  with_library,
}

with scenarios

test "only its patron collects a copy, which makes room on their card" {
  with_library(dee => {
    (dune, ann, bo) = (make_title("Dune"), make_patron("ann", cap: 1), make_patron("bo"))
    make_copy("E1", emma, central)
    make_copy("D1", dune, central)
    (on_emma, on_dune) = (ann.place(emma, central), ann.place(dune, central))
    expect dee.check_in("E1", central) == "set_aside at Central for hold {on_emma}"
    expect dee.check_in("D1", central) == "reshelve at Central"

    expect refusal(dee.check_out("E1", central, bo.id)) == "409 held_for_another"
    expect dee.check_out("E1", central, ann.id).text_at("hold.status") == "collected"
    expect refusal(dee.check_out("E1", central, ann.id)) == "409 already_on_loan"
    expect refusal(ann.client.delete("/holds/{on_emma}")) == "409 hold_ended"

    expect dee.check_in("D1", central) == "set_aside at Central for hold {on_dune}"
    expect dee.check_in("E1", central) == "reshelve at Central"
  })
}

test "a check-out needs staff and a card, and lends a local-only copy only at home" {
  with_library(dee => {
    make_copy("L1", emma, central, is_local_only: true)
    ann = make_patron("ann")
    expect ann.check_out("L1", central, ann.id).status() == 403
    expect refusal(dee.check_out("L1", central, dee.id)) == "404 unknown_card"
    expect refusal(dee.check_out("L1", 99, ann.id)) == "404 unknown_branch"
    expect refusal(dee.check_out("L1", north, ann.id)) == "409 local_only"
    expect dee.check_out("L1", central, ann.id).status() == 200
  })
}

test "a refused loan runs again under the same key, and one that was made doesn't" {
  with_library(dee => {
    make_emmas(1)
    (ann, bob) = (make_patron("ann", cap: 3), make_patron("bob", cap: 3))
    (hold, with_key) = (ann.place(emma, north), dee.with_key("once"))
    expect refusal(with_key.check_out("E1", central, bob.id)) == "409 held_for_another"
    expect ann.client.delete("/holds/{hold}").status() == 204
    for _ in 0..2 {
      loan = with_key.check_out("E1", central, bob.id)
      expect loan.status() == 200 and loan.body == `{}`
    }

    expect refusal(dee.check_out("E1", central, bob.id)) == "409 already_on_loan"
  })
}

// ## A loan that doesn't collect the borrower's hold

test "a patron who borrows another copy gives up the one that's set aside for them" {
  with_library(dee => {
    for barcode in ["E1", "E2", "E3"] { make_copy(barcode, emma, central) }
    (ann, bob) = (make_patron("ann", cap: 3), make_patron("bob", cap: 3))
    anns = ann.place(emma, central)
    expect dee.check_in("E1", central) == "set_aside at Central for hold {anns}"
    bobs = bob.place(emma, central)
    expect dee.all_pulls() == "Central: E2 for hold {bobs}"
    expect refusal(dee.check_out("E2", central, ann.id)) == "409 held_for_another"
    expect ann.status_of(anns) == "ready"

    loan = dee.check_out("E3", central, ann.id)
    canceled = ann.client.get("/holds/{anns}")
    expect canceled.text_at("status") == "canceled" and not canceled.contains("collect_by")
    expect loan.body == `{"canceled_hold":` + canceled.body + `}`
    expect dee.all_pulls() == "Central: E1"
    expect dee.client.get("/branches/{central}/pull-list").text_at("items.0.status") == "set_aside"

    collection = dee.check_out("E1", central, bob.id)
    expect collection.int_at("hold.id") == bobs and collection.text_at("hold.status") == "collected"
    expect not collection.contains("canceled_hold")
  })
}

test "a loan cancels the borrower's hold on that title, and no other, if it can't collect it" {
  reason = each("frozen", "at its cap", "local-only", "in transit")
  with_library(dee => {
    make_copy("E1", emma, central, is_local_only: reason == "local-only")
    ann = make_patron("ann", cap: if reason == "at its cap" { 0 } else { 3 })
    (on_emma, on_dune) = (ann.place(emma, north), ann.place(make_title("Dune"), north))
    ann.set_frozen(on_emma, reason == "frozen")
    if reason == "in transit" {
      make_copy("E2", emma, south)
      expect dee.check_in("E2", south) == "send to North for hold {on_emma}"
    }

    loan = dee.check_out("E1", central, ann.id)
    expect ann.status_of(on_emma) == "canceled" and ann.status_of(on_dune) == "waiting"
    expect loan.body == `{"canceled_hold":` + ann.client.get("/holds/{on_emma}").body + `}`
    expect loan.json_at("canceled_hold.is_frozen") == "false"
    if reason == "in transit" { expect dee.check_in("E2", north) == "send to South" }
  })
}

test "a hold that a loan cancels makes room under its card's cap and hold limit" {
  with_library(dee => {
    (ann, dune, ulysses) = (make_patron("ann"), make_title("Dune"), make_title("Ulysses"))
    set_terms(ann, cap: 1, hold_limit: 2)
    for barcode in ["E1", "E2"] { make_copy(barcode, emma, central) }
    make_copy("D1", dune, central)
    (on_emma, on_dune) = (ann.place(emma, central), ann.place(dune, central))
    expect dee.check_in("E1", central) == "set_aside at Central for hold {on_emma}"
    expect dee.all_pulls() == ""
    expect refusal(ann.try_place(ulysses, central)) == "409 too_many_holds"

    expect dee.check_out("E2", central, ann.id).int_at("canceled_hold.id") == on_emma
    expect ann.status_of(on_emma) == "canceled"
    expect dee.all_pulls() == "Central: E1, D1 for hold {on_dune}"
    expect ann.try_place(ulysses, central).status() == 201
  })
}
