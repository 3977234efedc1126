// Which copies are earmarked is in earmarks.tests.
import server/db { Db }
import server/scenarios
import server/test_db
import ./scene {
  cancel_ahead_of_bob, central, emma, make_copy, make_patron, make_title, north, refusal, set_cap,
  set_pulling, south, with_library,
}

with scenarios

test "a copy that's set aside for a hold that has ended is on the pull list until it's checked in" {
  with_library(dee => {
    make_copy("E1", emma, central)
    ann = make_patron("ann")
    hold = ann.place(emma, north)
    expect dee.check_in("E1", north) == "set_aside at North for hold {hold}"
    expect ann.client.delete("/holds/{hold}").status() == 204
    expect dee.client.get("/branches/{north}/pull-list").json_at("items")
      == `[{"copy_id":1,"barcode":"E1","title_id":1,"title":"Emma","status":"set_aside"}]`
    expect dee.check_in("E1", north) == "send to Central"
    expect dee.pull_list(north) == [] and dee.pull_list(central) == []
  })
}

// ## A card's room

test "an earmark that its card has no room for is kept, but isn't listed" {
  with_library(dee => {
    [a, b, c] = ["A", "B", "C"].map(name => {
      title = make_title(name)
      make_copy("{name}1", title, central)
      title
    }) else panic("there are three")

    (ann, bob, cy) = (make_patron("ann", cap: 1), make_patron("bob"), make_patron("cy"))
    _ = bob.place(a, central)
    for title in [a, b, c] { _ = ann.place(title, central) }
    _ = cy.place(c, central)
    expect dee.all_pulls() == "Central: A1 for hold 1, B1 for hold 3"
    walk_in = make_patron("walk-in")
    expect refusal(dee.check_out("C1", central, walk_in.id)) == "409 held_for_another"

    expect dee.check_in("B1", central) == "set_aside at Central for hold 3"
    expect dee.all_pulls() == "Central: A1 for hold 1, C1 for hold 5"
  })
}

test "a card's room goes to its earliest earmarks, at whichever branches" {
  with_library(dee => {
    // Most of Ann's holds have no copy, and the later ones have the lower copy ids.
    ann = make_patron("ann", cap: 3)
    titles = List.filled_by(20, _ => make_title("wanted"))
    for title in titles { _ = ann.place(title, north) }
    for (hold, branch) in [(20, central), (18, south), (17, north), (9, south), (2, north)] {
      make_copy("C{hold}", titles[hold - 1], branch)
    }

    expect dee.all_pulls() == "North: C17 for hold 17, C2 for hold 2; South: C9 for hold 9"
    expect dee.check_in("C18", south) == "send to North for hold 18"
    expect dee.all_pulls() == "North: C2 for hold 2; South: C9 for hold 9"
    for hold in [2, 9] { ann.set_frozen(hold, true) }
    expect dee.all_pulls() == "Central: C20 for hold 20; North: C17 for hold 17"
  })
}

// Central has no Emma, so its list learns of these earmarks by counting, where that's enough.
test "an earlier hold uses up its card's room only if a copy is left for it" {
  (ahead, last_copy) = (each(0, 2, 51), each("spare", "local-only", "skipped", "not pulling"))
  with_library(dee => {
    for number in 0..ahead {
      make_copy("E{number}", emma, north)
      _ = make_patron("patron {number}").place(emma, north)
    }

    make_copy("last", emma, south, is_local_only: last_copy == "local-only")
    if last_copy == "skipped" { expect dee.skip("last").status() == 204 }
    expect set_pulling(south, last_copy != "not pulling").status() == 200
    (dune, ann) = (make_title("Dune"), make_patron("ann", cap: 1))
    make_copy("D1", dune, central)
    (_, on_dune) = (ann.place(emma, north), ann.place(dune, north))
    anns_rows: List<Text> = if last_copy == "spare" { [] } else { ["D1 for hold {on_dune}"] }
    expect dee.pull_list(central) == anns_rows

    // Bob is behind her, so he has no Emma either way.
    bob = make_patron("bob", cap: 1)
    make_copy("D2", dune, central)
    (_, bobs) = (bob.place(emma, north), bob.place(dune, north))
    expect dee.pull_list(central) == anns_rows + ["D2 for hold {bobs}"]
  })
}

test "an earmark on a set-aside copy uses up its card's room" {
  with_library(dee => {
    (bob, dune) = (cancel_ahead_of_bob(dee), make_title("Dune"))
    make_copy("D1", dune, central)
    set_cap(bob, 1)
    on_dune = bob.place(dune, central)
    expect dee.all_pulls() == "North: E2"

    // Central's list now has no Emma to look at, and learns of the earmark by counting.
    expect dee.report_loss("E1").status() == 204
    expect dee.all_pulls() == "North: E2"
    set_cap(bob, 2)
    expect dee.all_pulls() == "Central: D1 for hold {on_dune}; North: E2"
  })
}

// ## Pages

test "a pull list has each copy of a title once, in order, across pages" {
  with_library(dee => {
    (dune, ann) = (make_title("Dune"), make_patron("ann"))
    barcodes = ["E1", "D1", "L1", "E2", "D2", "E3"]
    for barcode in barcodes {
      make_copy(
        barcode,
        if barcode.starts_with("D") { dune } else { emma },
        central,
        barcode == "L1",
      )
    }

    hold = ann.place(emma, central)
    expect dee.check_in("E2", central) == "set_aside at Central for hold {hold}"
    expect ann.client.delete("/holds/{hold}").status() == 204
    for patron in [ann, make_patron("bo"), make_patron("cy"), make_patron("di")] {
      for title in [emma, dune] { _ = patron.place(title, central) }
    }

    var after = ""
    for at, barcode in barcodes {
      page = dee.client.get("/branches/{central}/pull-list?limit=1&after={after}")
      expect page.int_at("items.0.copy_id") == at + 1 and page.text_at("items.0.barcode") == barcode
      expect page.text_at("items.0.status") == if barcode == "E2" { "set_aside" } else { "shelved" }
      if barcode != "E3" {
        after = page.text_at("next")
      } else {
        expect not page.contains(`"next"`)
      }
    }
  })
}

test "a pull list finds its copies among many that nobody can have" {
  with_library(dee => {
    // The rest are local-only. These are on either side of where a read of the shelves ends.
    wanted: List<Int> = [1, 130, 131, 390, 391, 2500]
    for id in wanted { _ = make_patron("patron {id}").place(emma, north) }
    with db.Pool = db.new_pool(), Db = test_db.of_scene() {
      _ = db.execute("""
        insert into copy (barcode, title_id, home_branch_id, is_local_only, status, branch_id)
        select n, 1, 1, n <> all({wanted}), 'shelved', 1 from generate_series(1, 3000) n
        """)
    }

    for limit in [1, 2, 4, 100] {
      var after = ""
      for ids in wanted.chunks(limit) {
        page = dee.client.get("/branches/{central}/pull-list?limit={limit}&after={after}")
        expect List.filled_by(page.int_at("items.size"), i => page.int_at("items.{i}.copy_id"))
          == ids
        if ids.has(2500) {
          expect not page.contains(`"next"`)
        } else {
          after = page.text_at("next")
        }
      }
    }
  })
}
