import tasks
import server/scenarios
import ./scene {
  Person, admin, central, emma, make_copy, make_patron, make_title, north, refusal, set_cap, south,
  with_library,
}

with scenarios

// ## Checking in

test "a copy that nobody wants is reshelved at home, or sent there" {
  with_library(dee => {
    make_copy("E1", emma, central)
    expect dee.check_in("E1", north) == "send to Central"
    expect admin().get("/copies").text_at("items.0.status") == "in_transit"
    expect dee.check_in("E1", central) == "reshelve at Central"
    expect admin().get("/copies").text_at("items.0.status") == "shelved"
  })
}

test "a copy travels to the earliest hold, past a later one at the same desk" {
  with_library(dee => {
    make_copy("E1", emma, central)
    (ann, bo) = (make_patron("ann"), make_patron("bo"))
    (first, second) = (ann.place(emma, north), bo.place(emma, central))
    expect dee.check_in("E1", central) == "send to North for hold {first}"
    expect ann.status_of(first) == "in_transit"
    expect dee.check_in("E1", south) == "send to North for hold {first}"
    for _ in 0..2 {
      expect dee.check_in("E1", north) == "set_aside at North for hold {first}"
    }

    expect ann.status_of(first) == "ready" and bo.status_of(second) == "waiting"
    expect refusal(ann.client.patch("/holds/{first}", `{"is_frozen":true}`)) == "409 not_waiting"
  })
}

test "a local-only copy serves only its home, and whoever it passes gets the next copy" {
  with_library(dee => {
    make_copy("L1", emma, central, is_local_only: true)
    make_copy("E1", emma, central)
    away = make_patron("ann").place(emma, north)
    expect dee.check_in("L1", north) == "send to Central"
    (at_home, _) = (make_patron("bo").place(emma, central), make_patron("cy").place(emma, north))
    expect dee.check_in("L1", central) == "set_aside at Central for hold {at_home}"
    expect dee.check_in("E1", central) == "send to North for hold {away}"
  })
}

test "a frozen hold is passed over, keeps its place, and takes no copy back" {
  with_library(dee => {
    for barcode in ["E1", "E2"] { make_copy(barcode, emma, central) }
    patrons = ["ann", "bo", "cy"].map(name => make_patron(name))
    line = patrons.map(patron => patron.place(emma, north))
    patrons[0].set_frozen(line[0], true)
    expect dee.check_in("E1", central) == "send to North for hold {line[1]}"
    patrons[0].set_frozen(line[0], false)
    expect dee.check_in("E1", north) == "set_aside at North for hold {line[1]}"
    expect dee.check_in("E2", north) == "set_aside at North for hold {line[0]}"
  })
}

test "a card at its cap is passed over, and keeps its place" {
  with_library(dee => {
    (dune, ann) = (make_title("Dune"), make_patron("ann", cap: 1))
    make_copy("D1", dune, central)
    for barcode in ["E1", "E2"] { make_copy(barcode, emma, central) }
    (on_dune, on_emma) = (ann.place(dune, north), ann.place(emma, central))
    (second, _) = (make_patron("bo").place(emma, central), make_patron("cy").place(emma, central))
    expect dee.check_in("D1", central) == "send to North for hold {on_dune}"
    expect dee.check_in("E1", central) == "set_aside at Central for hold {second}"

    // A lower cap doesn't stop a copy that's on its way.
    set_cap(ann, 0)
    expect dee.check_in("D1", north) == "set_aside at North for hold {on_dune}"
    set_cap(ann, 2)
    expect dee.check_in("E2", central) == "set_aside at Central for hold {on_emma}"
  })
}

test "a canceled hold's copy goes to the next in line" {
  with_library(dee => {
    make_copy("E1", emma, central)
    ann = make_patron("ann")
    (first, second) = (ann.place(emma, north), make_patron("bo").place(emma, south))
    expect dee.check_in("E1", central) == "send to North for hold {first}"
    expect ann.client.delete("/holds/{first}").status() == 204
    expect dee.check_in("E1", north) == "send to South for hold {second}"
  })
}

test "a check-in needs staff, a known barcode and a known branch" {
  with_library(dee => {
    make_copy("E1", emma, central)
    expect make_patron("ann").try_check_in("E1", central).status() == 403
    expect refusal(dee.try_check_in("E2", central)) == "404 unknown_barcode"
    expect refusal(dee.try_check_in("E1", 99)) == "404 unknown_branch"
  })
}

test "the search goes on past each read of the line" {
  with_library(dee => {
    // Holds 100, 101 and 201 are at the ends of reads, and everyone else's card must wait.
    for number in 1..=201 {
      cap = if number is 100 | 101 | 201 { 1 } else { 0 }
      _ = make_patron("patron {number}", cap).place(emma, central)
    }

    for id in [100, 101, 201] {
      make_copy("E{id}", emma, central)
      expect dee.check_in("E{id}", central) == "set_aside at Central for hold {id}"
    }

    make_copy("spare", emma, central)
    expect dee.check_in("spare", central) == "reshelve at Central"
  })
}

// ## Losing a copy

test "a hold whose copy is lost keeps its place, and a copy that turns up serves again" {
  with_library(dee => {
    for barcode in ["E1", "E2"] { make_copy(barcode, emma, central) }
    ann = make_patron("ann", cap: 1)
    (first, second) = (ann.place(emma, north), make_patron("bo").place(emma, north))
    expect dee.check_in("E1", north) == "set_aside at North for hold {first}"
    expect ann.report_loss("E1").status() == 403
    expect refusal(dee.report_loss("E3")) == "404 unknown_barcode"

    expect dee.report_loss("E1").status() == 204
    expect ann.status_of(first) == "waiting"
    expect admin().get("/copies").text_at("items.0.status") == "lost"
    expect dee.check_in("E2", central) == "send to North for hold {first}"
    expect dee.check_in("E1", south) == "send to North for hold {second}"
  })
}

// ## Several desks at once

fn check_in_together(dee: Person, barcodes: [Str]) -> List<Text> {
  simulate(only: [], () => tasks.map_index(barcodes.size, i => dee.check_in(barcodes[i], central)))
    .sorted()
}

test "simultaneous check-ins fill each hold once, and in order" {
  with_library(dee => {
    for barcode in ["E1", "E2", "E3"] { make_copy(barcode, emma, central) }
    for name in ["ann", "bo"] { _ = make_patron(name).place(emma, north) }
    expect check_in_together(dee, ["E1", "E2", "E3"])
      == ["reshelve at Central", "send to North for hold 1", "send to North for hold 2"]
  })
}

test "a copy that's scanned twice at once fills one hold" {
  with_library(dee => {
    make_copy("E1", emma, central)
    for name in ["ann", "bo"] { _ = make_patron(name).place(emma, north) }
    expect check_in_together(dee, ["E1", "E1"]).all(slip => slip == "send to North for hold 1")
  })
}

test "simultaneous check-ins of two titles don't take a card over its cap" {
  with_library(dee => {
    (dune, ann) = (make_title("Dune"), make_patron("ann", cap: 1))
    for title in [emma, dune] {
      make_copy("C{title}", title, central)
      _ = ann.place(title, north)
    }

    slips = check_in_together(dee, ["C1", "C2"])
    expect slips[0] == "reshelve at Central" and slips[1].starts_with("send to North")
  })
}

test "a freeze and a check-in at once come one after the other" {
  with_library(dee => {
    make_copy("E1", emma, central)
    ann = make_patron("ann")
    (first, second) = (ann.place(emma, north), make_patron("bo").place(emma, north))
    (freeze, slip) = simulate(
      only: [],
      () => tasks.all(
        () => ann.client.patch("/holds/{first}", `{"is_frozen":true}`).status(),
        () => dee.check_in("E1", central),
      ),
    )
    expect (freeze == 200 and slip == "send to North for hold {second}")
      or (freeze == 409 and slip == "send to North for hold {first}")
  })
}

test "whatever fails during a check-in, scanning again fills just the first hold" {
  set_time_limit(5m)
  with_library(dee => {
    make_copy("E1", emma, central)
    for name in ["ann", "bo"] { _ = make_patron(name).place(emma, north) }
    _ = simulate(() => dee.try_check_in("E1", central))
    expect dee.check_in("E1", central) == "send to North for hold 1"
    expect admin().get("/holds?status=waiting").int_at("items.size") == 1
    expect admin().get("/copies").text_at("items.0.status") == "in_transit"
  })
}
