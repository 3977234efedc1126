import server/db { Db }
import server/scenarios { day, move_clock }
import server/test_db
import ./scene {
  Person, admin, central, emma, first_admin, make_copy, make_emmas, make_patron, make_title, north,
  refusal, set_cap, set_pulling, south, with_library, with_upgraded_server,
}
import ./database

with scenarios

test "a shelved copy is on its branch's pull list while it's earmarked" {
  with_library(dee => {
    make_copy("E1", emma, central)
    make_copy("L1", emma, central, is_local_only: true)
    make_copy("E2", emma, north)
    expect dee.all_pulls() == ""

    ann = make_patron("ann")
    hold = ann.place(emma, north)
    expect dee.all_pulls() == "North: E2 for hold {hold}"
    ann.set_frozen(hold, true)
    expect dee.all_pulls() == ""
    ann.set_frozen(hold, false)
    set_cap(ann, 0)
    expect dee.all_pulls() == ""
    set_cap(ann, 2)

    expect dee.check_in("E2", north) == "set_aside at North for hold {hold}"
    expect dee.pull_list(central) == [] and dee.pull_list(north) == []
  })
}

test "each hold lists one copy, and a local-only one if it can" {
  with_library(dee => {
    make_emmas(2)
    make_copy("L3", emma, north, is_local_only: true)
    ann = make_patron("ann")
    hold = ann.place(emma, north)
    for name in ["bob", "cy"] { _ = make_patron(name).place(emma, south) }
    expect dee.all_pulls() == "Central: E1 for hold 2; North: E2 for hold 3, L3 for hold 1"
    expect dee.client.get("/branches/{central}/pull-list").json_at("items")
      == `[{"copy_id":1,"barcode":"E1","title_id":1,"title":"Emma","status":"shelved","hold_id":2}]`

    ann.set_frozen(hold, true)
    expect dee.all_pulls() == "Central: E1 for hold 2; North: E2 for hold 3"
    expect dee.check_out("L3", north, make_patron("walk-in").id).body == `{}`
  })
}

test "a hold earmarks a local-only copy from however far back in line" {
  with_library(dee => {
    make_emmas(1)
    for barcode in ["L2", "L3"] { make_copy(barcode, emma, north, is_local_only: true) }
    make_copy("L4", emma, central, is_local_only: true)
    for at, pickup in [south, south, south, south, south, north, north, north, north, central] {
      _ = make_patron("patron {at}", cap: if at == 5 { 0 } else { 1 }).place(emma, pickup)
    }

    expect dee.all_pulls()
      == "Central: E1 for hold 1, L4 for hold 10; North: L2 for hold 7, L3 for hold 8"
  })
}

test "a check-in gives a copy to the earliest hold, whatever it was earmarked for" {
  with_library(dee => {
    make_emmas(3)
    _ = (make_patron("ann").place(emma, north), make_patron("bob").place(emma, central))
    expect dee.all_pulls() == "Central: E1 for hold 2; North: E2 for hold 1"
    expect dee.check_in("E1", central) == "send to North for hold 1"
    expect dee.all_pulls() == "North: E2 for hold 2"
  })
}

test "a check-in for the earliest hold can leave a later one with no earmark" {
  with_library(dee => {
    make_emmas(1)
    make_copy("L2", emma, north, is_local_only: true)
    (ann, bob) = (make_patron("ann", cap: 3), make_patron("bob", cap: 3))
    (anns, bobs) = (ann.place(emma, north), bob.place(emma, central))
    expect dee.all_pulls() == "Central: E1 for hold {bobs}; North: L2 for hold {anns}"
    expect dee.check_in("E1", central) == "send to North for hold {anns}"
    expect dee.all_pulls() == "" and bob.status_of(bobs) == "waiting"
  })
}

test "a copy in transit isn't earmarked, even once its hold has ended" {
  with_library(dee => {
    make_emmas(1)
    make_copy("E2", emma, south)
    (ann, bob) = (make_patron("ann", cap: 3), make_patron("bob", cap: 3))
    anns = ann.place(emma, north)
    expect dee.check_in("E2", south) == "send to North for hold {anns}"
    bobs = bob.place(emma, north)
    expect ann.client.delete("/holds/{anns}").status() == 204
    expect dee.all_pulls() == "Central: E1 for hold {bobs}"
    expect refusal(dee.check_out("E1", central, ann.id)) == "409 held_for_another"
    expect dee.check_in("E2", north) == "set_aside at North for hold {bobs}"
    expect dee.all_pulls() == ""
  })
}

test "an earmark that its card has no room for is kept, but isn't listed" {
  with_library(dee => {
    [a, b, c] = ["A", "B", "C"].map(name => {
      title = make_title(name)
      make_copy("{name}1", title, central)
      title
    }) else panic("there are three")

    (ann, bob, cy) = (make_patron("ann", cap: 1), make_patron("bob"), make_patron("cy"))
    _ = bob.place(a, central)
    for title in [a, b, c] { _ = ann.place(title, central) }
    _ = cy.place(c, central)
    expect dee.all_pulls() == "Central: A1 for hold 1, B1 for hold 3"
    walk_in = make_patron("walk-in")
    expect refusal(dee.check_out("C1", central, walk_in.id)) == "409 held_for_another"

    expect dee.check_in("B1", central) == "set_aside at Central for hold 3"
    expect dee.all_pulls() == "Central: A1 for hold 1, C1 for hold 5"
  })
}

test "a card's room goes to its earliest earmarks, at whichever branches" {
  with_library(dee => {
    // Most of Ann's holds have no copy, and the later ones have the lower copy ids.
    ann = make_patron("ann", cap: 3)
    titles = List.filled_by(20, _ => make_title("wanted"))
    for title in titles { _ = ann.place(title, north) }
    for (hold, branch) in [(20, central), (18, south), (17, north), (9, south), (2, north)] {
      make_copy("C{hold}", titles[hold - 1], branch)
    }

    expect dee.all_pulls() == "North: C17 for hold 17, C2 for hold 2; South: C9 for hold 9"
    expect dee.check_in("C18", south) == "send to North for hold 18"
    expect dee.all_pulls() == "North: C2 for hold 2; South: C9 for hold 9"
    for hold in [2, 9] { ann.set_frozen(hold, true) }
    expect dee.all_pulls() == "Central: C20 for hold 20; North: C17 for hold 17"
  })
}

// Central has no Emma, so its list learns of these earmarks by counting, where that's enough.
test "an earlier hold uses up its card's room only if a copy is left for it" {
  (ahead, last_copy) = (each(0, 2, 51), each("spare", "local-only", "skipped", "not pulling"))
  with_library(dee => {
    for number in 0..ahead {
      make_copy("E{number}", emma, north)
      _ = make_patron("patron {number}").place(emma, north)
    }

    make_copy("last", emma, south, is_local_only: last_copy == "local-only")
    if last_copy == "skipped" { expect dee.skip("last").status() == 204 }
    expect set_pulling(south, last_copy != "not pulling").status() == 200
    (dune, ann) = (make_title("Dune"), make_patron("ann", cap: 1))
    make_copy("D1", dune, central)
    (_, on_dune) = (ann.place(emma, north), ann.place(dune, north))
    anns_rows: List<Text> = if last_copy == "spare" { [] } else { ["D1 for hold {on_dune}"] }
    expect dee.pull_list(central) == anns_rows

    // Bob is behind her, so he has no Emma either way.
    bob = make_patron("bob", cap: 1)
    make_copy("D2", dune, central)
    (_, bobs) = (bob.place(emma, north), bob.place(dune, north))
    expect dee.pull_list(central) == anns_rows + ["D2 for hold {bobs}"]
  })
}

test "a copy that's set aside for a hold that has ended is on the pull list until it's checked in" {
  with_library(dee => {
    make_copy("E1", emma, central)
    ann = make_patron("ann")
    hold = ann.place(emma, north)
    expect dee.check_in("E1", north) == "set_aside at North for hold {hold}"
    expect ann.client.delete("/holds/{hold}").status() == 204
    expect dee.client.get("/branches/{north}/pull-list").json_at("items")
      == `[{"copy_id":1,"barcode":"E1","title_id":1,"title":"Emma","status":"set_aside"}]`
    expect dee.check_in("E1", north) == "send to Central"
    expect dee.pull_list(north) == [] and dee.pull_list(central) == []
  })
}

// Leaves E1 shelved at Central, and E2 set aside at North for a hold that has ended. Returns Bob,
// whose hold 2 is next, and is for North too.
fn cancel_ahead_of_bob(dee: Person) -> Person {
  make_copy("E1", emma, central)
  make_copy("E2", emma, south)
  (ann, bob) = (make_patron("ann", cap: 3), make_patron("bob", cap: 3))
  _ = ann.place(emma, north)
  expect dee.check_in("E2", north) == "set_aside at North for hold 1"
  _ = bob.place(emma, north)
  expect dee.all_pulls() == "Central: E1 for hold 2"
  expect ann.client.delete("/holds/1").status() == 204
  bob
}

test "no shelved copy is fetched for a hold that a set-aside one will fill" {
  with_library(dee => {
    _ = cancel_ahead_of_bob(dee)
    expect dee.all_pulls() == "North: E2"
    walk_in = make_patron("walk-in")
    expect refusal(dee.check_out("E2", north, walk_in.id)) == "409 held_for_another"
    expect dee.check_out("E1", central, walk_in.id).body == `{}`
    expect dee.check_in("E2", north) == "set_aside at North for hold 2"
  })
}

test "a set-aside copy isn't earmarked while its branch is closed" {
  with_library(dee => {
    _ = cancel_ahead_of_bob(dee)
    expect set_pulling(north, false).status() == 200
    expect dee.all_pulls() == "Central: E1 for hold 2; North: E2"
    expect refusal(dee.check_out("E1", central, make_patron("walk-in").id))
      == "409 held_for_another"
  })
}

test "a hold prefers a copy at its own branch to a set-aside one, which wins a tie" {
  with_library(dee => {
    bob = cancel_ahead_of_bob(dee)
    expect bob.move_pickup(2, central).status() == 200
    expect dee.all_pulls() == "Central: E1 for hold 2; North: E2"
    expect bob.move_pickup(2, south).status() == 200
    expect dee.all_pulls() == "North: E2"
  })
}

test "an earmark on a set-aside copy uses up its card's room" {
  with_library(dee => {
    (bob, dune) = (cancel_ahead_of_bob(dee), make_title("Dune"))
    make_copy("D1", dune, central)
    set_cap(bob, 1)
    on_dune = bob.place(dune, central)
    expect dee.all_pulls() == "North: E2"

    // Central's list now has no Emma to look at, and learns of the earmark by counting.
    expect dee.report_loss("E1").status() == 204
    expect dee.all_pulls() == "North: E2"
    set_cap(bob, 2)
    expect dee.all_pulls() == "Central: D1 for hold {on_dune}; North: E2"
  })
}

test "a branch that isn't pulling has no earmarks, but still lists what's left set aside" {
  with_library(dee => {
    make_emmas(3)
    ann = make_patron("ann")
    hold = ann.place(emma, north)
    expect set_pulling(north, false).status() == 200
    expect dee.all_pulls() == "Central: E1 for hold {hold}"
    expect dee.client.get("/branches/{north}/demand").int_at("items.0.copies") == 3
    expect dee.check_in("E2", north) == "set_aside at North for hold {hold}"
    expect ann.client.delete("/holds/{hold}").status() == 204
    expect dee.all_pulls() == "North: E2"
  })
}

test "a pull list has each copy of a title once, in order, across pages" {
  with_library(dee => {
    (dune, ann) = (make_title("Dune"), make_patron("ann"))
    barcodes = ["E1", "D1", "L1", "E2", "D2", "E3"]
    for barcode in barcodes {
      make_copy(
        barcode,
        if barcode.starts_with("D") { dune } else { emma },
        central,
        barcode == "L1",
      )
    }

    hold = ann.place(emma, central)
    expect dee.check_in("E2", central) == "set_aside at Central for hold {hold}"
    expect ann.client.delete("/holds/{hold}").status() == 204
    for patron in [ann, make_patron("bo"), make_patron("cy"), make_patron("di")] {
      for title in [emma, dune] { _ = patron.place(title, central) }
    }

    var after = ""
    for at, barcode in barcodes {
      page = dee.client.get("/branches/{central}/pull-list?limit=1&after={after}")
      expect page.int_at("items.0.copy_id") == at + 1 and page.text_at("items.0.barcode") == barcode
      expect page.text_at("items.0.status") == if barcode == "E2" { "set_aside" } else { "shelved" }
      if barcode != "E3" {
        after = page.text_at("next")
      } else {
        expect not page.contains(`"next"`)
      }
    }
  })
}

test "a pull list finds its copies among many that nobody can have" {
  with_library(dee => {
    // The rest are local-only. These are on either side of where a read of the shelves ends.
    wanted: List<Int> = [1, 130, 131, 390, 391, 2500]
    for id in wanted { _ = make_patron("patron {id}").place(emma, north) }
    with db.Pool = db.new_pool(), Db = test_db.of_scene() {
      _ = db.execute("""
        insert into copy (barcode, title_id, home_branch_id, is_local_only, status, branch_id)
        select n, 1, 1, n <> all({wanted}), 'shelved', 1 from generate_series(1, 3000) n
        """)
    }

    for limit in [1, 2, 4, 100] {
      var after = ""
      for ids in wanted.chunks(limit) {
        page = dee.client.get("/branches/{central}/pull-list?limit={limit}&after={after}")
        expect List.filled_by(page.int_at("items.size"), i => page.int_at("items.{i}.copy_id"))
          == ids
        if ids.has(2500) {
          expect not page.contains(`"next"`)
        } else {
          after = page.text_at("next")
        }
      }
    }
  })
}

test "demand counts a branch's active holds, and the copies that can serve it" {
  with_library(dee => {
    make_copy("E1", emma, south)
    make_copy("L1", emma, north, is_local_only: true)
    make_copy("L2", emma, central, is_local_only: true)
    make_copy("gone", emma, north)
    expect dee.report_loss("gone").status() == 204

    patrons = List.filled_by(5, i => make_patron("patron {i}"))
    line = patrons.map(patron => patron.place(emma, north))
    _ = make_patron("elsewhere").place(emma, south)
    expect dee.check_in("E1", south) == "send to North for hold {line[0]}"
    patrons[1].set_frozen(line[1], true)
    set_cap(patrons[2], 0)

    expect dee.client.get("/branches/{north}/demand").json_at("items")
      == `[{"title_id":1,"title":"Emma","waiting_holds":3,"copies":2,"holds_per_copy":1.5}]`
    expect dee.client.get("/branches/{south}/demand").int_at("items.0.copies") == 1
    expect dee.client.get("/branches/{central}/demand").int_at("items.size") == 0
  })
}

test "demand ranks titles by holds per copy, across pages" {
  with_library(dee => {
    patrons = List.filled_by(4, i => make_patron("patron {i}"))
    for (name, holds, copies) in [
      ("third", 1, 3),
      ("none 2", 2, 0),
      ("two of 4", 4, 2),
      ("three", 3, 1),
      ("none 1", 1, 0),
      ("two of 2", 2, 1),
      ("newer third", 1, 3),
    ] {
      title = make_title(name)
      for i in 0..holds { _ = patrons[i].place(title, north) }
      for i in 0..copies { make_copy("{name} {i}", title, central) }
    }

    var after = ""
    for name in ["none 2", "none 1", "three", "two of 4", "two of 2", "newer third", "third"] {
      page = dee.client.get("/branches/{north}/demand?limit=1&after={after}")
      expect page.text_at("items.0.title") == name
      expect (page.json_at("items.0.holds_per_copy") == "null") == name.starts_with("none")
      if name != "third" { after = page.text_at("next") }
    }
  })
}

test "a report needs staff and a known branch" {
  with_library(dee => {
    ann = make_patron("ann")
    for report in ["pull-list", "demand", "late-transits"] {
      expect ann.client.get("/branches/{central}/{report}").status() == 403
      expect refusal(dee.client.get("/branches/99/{report}")) == "404 unknown_branch"
    }
  })
}

// ## Late transits

test "a copy is on its destination's late list after five days, until it's reported lost" {
  with_library(dee => {
    for barcode in ["E1", "E2"] { make_copy(barcode, emma, central) }
    ann = make_patron("ann")
    (hold, _) = (ann.place(emma, north), make_patron("bob").place(emma, north))
    move_clock(2h)
    expect dee.check_in("E1", central) == "send to North for hold {hold}"
    page = dee.late_page(north, "days=0")
    sent_at = page.text_at("items.0.sent_at")
    expect sent_at.starts_with("2027-03-01T11:00")
    expect page.json_at("items").replace(sent_at, "T")
      == `[{"copy_id":1,"barcode":"E1","title_id":1,"title":"Emma","sent_at":"T",`
        + `"sent_from_branch_id":1,"sent_to_branch_id":2,"hold_id":1}]`

    move_clock(119h)
    expect dee.late_list(north) == [] and dee.late_list(central, "days=0") == []
    move_clock(1h)
    expect dee.late_page(north).json_at("items") == page.json_at("items")
    expect ann.status_of(hold) == "in_transit" and dee.late_list(central, "days=0") == []

    expect dee.report_loss("E1").status() == 204
    expect dee.late_list(north, "days=0") == []
    expect dee.check_in("E2", north) == "set_aside at North for hold {hold}"
  })
}

test "a late list has copies with no hold, in order of their latest sending" {
  with_library(dee => {
    for barcode in ["E1", "E2"] { make_copy(barcode, emma, central) }
    expect dee.check_in("E2", north) == "send to Central"
    move_clock(1h)
    expect dee.check_in("E1", north) == "send to Central"
    move_clock(day * 6)
    expect dee.late_list(central) == ["E2", "E1"]
    page = dee.late_page(central)
    for at in 0..2 {
      expect page.int_at("items.{at}.sent_from_branch_id") == north
    }

    expect not page.contains("hold_id")
    after = dee.late_page(central, "limit=1").text_at("next")
    expect dee.late_list(central, "after={after}") == ["E1"]

    expect dee.check_in("E2", north) == "send to Central"
    expect dee.late_list(central) == ["E1"] and dee.late_list(central, "days=0") == ["E1", "E2"]
    expect dee.check_in("E1", central) == "reshelve at Central"
    expect dee.late_list(central) == [] and dee.late_list(central, "days=0") == ["E2"]
    expect dee.check_in("E2", south) == "send to Central"
    expect dee.late_page(central, "days=0").int_at("items.0.sent_from_branch_id") == south
  })
}

test "a copy stays on the late list when its hold is canceled" {
  with_library(dee => {
    make_copy("E1", emma, central)
    ann = make_patron("ann")
    hold = ann.place(emma, north)
    expect dee.check_in("E1", central) == "send to North for hold {hold}"
    sent_at = dee.late_page(north, "days=0").text_at("items.0.sent_at")
    move_clock(1h)
    expect ann.client.delete("/holds/{hold}").status() == 204
    page = dee.late_page(north, "days=0")
    expect page.text_at("items.0.sent_at") == sent_at and not page.contains("hold_id")
  })
}

test "a late list takes a whole number of days, from 0 to 365" {
  with_library(dee => {
    expect dee.late_list(north, "days=365") == []
    for days in ["-1", "366", "x", "1.5", ""] {
      expect dee.late_page(north, "days={days}").status() == 400
    }
  })
}

const copies_on_their_way: Sql = """
  insert into branch (name) values ('Central');
  insert into title (name) values ('Emma');
  insert into copy (barcode, title_id, home_branch_id, is_local_only, status, branch_id)
  values ('E2', 1, 1, false, 'in_transit', 1), ('E1', 1, 1, false, 'in_transit', 1)
  """

test "a late list counts copies that were already in transit from the upgrade" {
  with_upgraded_server(database.before_hold_limits, copies_on_their_way, () => {
    move_clock(1h)
    path = "/branches/{central}/late-transits?days=0&limit=1"
    first = admin().get(path)
    second = admin().get("{path}&after={first.text_at("next")}")
    for at, page in [first, second] {
      expect page.int_at("items.0.copy_id") == at + 1
      expect page.text_at("items.0.sent_at").starts_with("2027-03-01T09:00")
      expect not page.contains("sent_from_branch_id")
    }
  })
}

const copy_sent_to_north: Sql = """
  insert into branch (name) values ('Central'), ('North');
  insert into title (name) values ('Emma');
  insert into copy
    (barcode, title_id, home_branch_id, is_local_only, status, branch_id, sent_from_branch_id)
  values ('E2', 1, 2, false, 'in_transit', 2, 1)
  """

test "a late list doesn't say where a copy was sent to before the upgrade" {
  with_upgraded_server(database.before_closings, copy_sent_to_north, () => {
    staff = first_admin()
    page = staff.late_page(north, "days=0")
    expect page.int_at("items.0.sent_from_branch_id") == central
    expect not page.contains("sent_to_branch_id")
    expect staff.check_in("E2", central) == "send to North"
    expect staff.late_page(north, "days=0").int_at("items.0.sent_to_branch_id") == north
  })
}
