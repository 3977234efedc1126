import server/scenarios { day, move_clock }
import ./scene {
  admin, central, emma, first_admin, make_copy, make_patron, make_title, north, refusal,
  send_to_ann, set_cap, south, with_library, with_upgraded_server,
}
import ./database

with scenarios

test "a report needs staff and a known branch" {
  with_library(dee => {
    ann = make_patron("ann")
    for report in ["pull-list", "demand", "late-transits"] {
      expect ann.client.get("/branches/{central}/{report}").status() == 403
      expect refusal(dee.client.get("/branches/99/{report}")) == "404 unknown_branch"
    }
  })
}

// ## Demand

test "demand counts a branch's active holds, and the copies that can serve it" {
  with_library(dee => {
    make_copy("E1", emma, south)
    make_copy("L1", emma, north, is_local_only: true)
    make_copy("L2", emma, central, is_local_only: true)
    make_copy("gone", emma, north)
    expect dee.report_loss("gone").status() == 204

    patrons = List.filled_by(5, i => make_patron("patron {i}"))
    line = patrons.map(patron => patron.place(emma, north))
    _ = make_patron("elsewhere").place(emma, south)
    expect dee.check_in("E1", south) == "send to North for hold {line[0]}"
    patrons[1].set_frozen(line[1], true)
    set_cap(patrons[2], 0)

    expect dee.client.get("/branches/{north}/demand").json_at("items")
      == `[{"title_id":1,"title":"Emma","waiting_holds":3,"copies":2,"holds_per_copy":1.5}]`
    expect dee.client.get("/branches/{south}/demand").int_at("items.0.copies") == 1
    expect dee.client.get("/branches/{central}/demand").int_at("items.size") == 0
  })
}

test "demand ranks titles by holds per copy, across pages" {
  with_library(dee => {
    patrons = List.filled_by(4, i => make_patron("patron {i}"))
    for (name, holds, copies) in [
      ("third", 1, 3),
      ("none 2", 2, 0),
      ("two of 4", 4, 2),
      ("three", 3, 1),
      ("none 1", 1, 0),
      ("two of 2", 2, 1),
      ("newer third", 1, 3),
    ] {
      title = make_title(name)
      for i in 0..holds { _ = patrons[i].place(title, north) }
      for i in 0..copies { make_copy("{name} {i}", title, central) }
    }

    var after = ""
    for name in ["none 2", "none 1", "three", "two of 4", "two of 2", "newer third", "third"] {
      page = dee.client.get("/branches/{north}/demand?limit=1&after={after}")
      expect page.text_at("items.0.title") == name
      expect (page.json_at("items.0.holds_per_copy") == "null") == name.starts_with("none")
      if name != "third" { after = page.text_at("next") }
    }
  })
}

// ## Late transits

test "a copy is on its destination's late list after five days, until it's reported lost" {
  with_library(dee => {
    for barcode in ["E1", "E2"] { make_copy(barcode, emma, central) }
    ann = make_patron("ann")
    (hold, _) = (ann.place(emma, north), make_patron("bob").place(emma, north))
    move_clock(2h)
    expect dee.check_in("E1", central) == "send to North for hold {hold}"
    page = dee.late_page(north, "days=0")
    sent_at = page.text_at("items.0.sent_at")
    expect sent_at.starts_with("2027-03-01T11:00")
    expect page.json_at("items").replace(sent_at, "T")
      == `[{"copy_id":1,"barcode":"E1","title_id":1,"title":"Emma","sent_at":"T",`
        + `"sent_from_branch_id":1,"sent_to_branch_id":2,"hold_id":1}]`

    move_clock(119h)
    expect dee.late_list(north) == [] and dee.late_list(central, "days=0") == []
    move_clock(1h)
    expect dee.late_page(north).json_at("items") == page.json_at("items")
    expect ann.status_of(hold) == "in_transit" and dee.late_list(central, "days=0") == []

    expect dee.report_loss("E1").status() == 204
    expect dee.late_list(north, "days=0") == []
    expect dee.check_in("E2", north) == "set_aside at North for hold {hold}"
  })
}

test "a late list has copies with no hold, in order of their latest sending" {
  with_library(dee => {
    for barcode in ["E1", "E2"] { make_copy(barcode, emma, central) }
    expect dee.check_in("E2", north) == "send to Central"
    move_clock(1h)
    expect dee.check_in("E1", north) == "send to Central"
    move_clock(day * 6)
    expect dee.late_list(central) == ["E2", "E1"]
    page = dee.late_page(central)
    for at in 0..2 {
      expect page.int_at("items.{at}.sent_from_branch_id") == north
    }

    expect not page.contains("hold_id")
    after = dee.late_page(central, "limit=1").text_at("next")
    expect dee.late_list(central, "after={after}") == ["E1"]

    expect dee.check_in("E2", north) == "send to Central"
    expect dee.late_list(central) == ["E1"] and dee.late_list(central, "days=0") == ["E1", "E2"]
    expect dee.check_in("E1", central) == "reshelve at Central"
    expect dee.late_list(central) == [] and dee.late_list(central, "days=0") == ["E2"]
    expect dee.check_in("E2", south) == "send to Central"
    expect dee.late_page(central, "days=0").int_at("items.0.sent_from_branch_id") == south
  })
}

test "a copy stays on the late list when its hold is canceled" {
  with_library(dee => {
    make_copy("E1", emma, central)
    ann = make_patron("ann")
    hold = ann.place(emma, north)
    expect dee.check_in("E1", central) == "send to North for hold {hold}"
    sent_at = dee.late_page(north, "days=0").text_at("items.0.sent_at")
    move_clock(1h)
    expect ann.client.delete("/holds/{hold}").status() == 204
    page = dee.late_page(north, "days=0")
    expect page.text_at("items.0.sent_at") == sent_at and not page.contains("hold_id")
  })
}

test "a late copy moves to the new branch's late list, and is just as late" {
  with_library(dee => {
    (ann, hold) = send_to_ann(dee)
    move_clock(day * 6)
    late = dee.late_page(north)
    expect late.text_at("items.0.barcode") == "E1" and late.int_at("items.0.hold_id") == hold
    expect late.int_at("items.0.sent_from_branch_id") == central
    for _ in 0..2 {
      expect ann.move_pickup(hold, south).status() == 200
      expect dee.late_list(north) == []
      expect dee.late_page(south).json_at("items") == late.json_at("items")
    }
  })
}

test "a late list shows which branch a copy left for, whichever its hold has since chosen" {
  with_library(dee => {
    make_copy("E1", emma, south)
    ann = make_patron("ann", cap: 3)
    hold = ann.place(emma, north)
    expect dee.check_in("E1", south) == "send to North for hold {hold}"
    expect ann.move_pickup(hold, central).status() == 200
    move_clock(day * 6)
    late = dee.late_page(central)
    expect late.text_at("items.0.barcode") == "E1"
    expect late.int_at("items.0.sent_from_branch_id") == south
    expect late.int_at("items.0.sent_to_branch_id") == north

    expect dee.check_in("E1", north) == "send to Central for hold {hold}"
    resent = dee.late_page(central, "days=0")
    expect resent.int_at("items.0.sent_from_branch_id") == north
    expect resent.int_at("items.0.sent_to_branch_id") == central
  })
}

test "a late list takes a whole number of days, from 0 to 365" {
  with_library(dee => {
    expect dee.late_list(north, "days=365") == []
    for days in ["-1", "366", "x", "1.5", ""] {
      expect dee.late_page(north, "days={days}").status() == 400
    }
  })
}

const copies_on_their_way: Sql = """
  insert into branch (name) values ('Central');
  insert into title (name) values ('Emma');
  insert into copy (barcode, title_id, home_branch_id, is_local_only, status, branch_id)
  values ('E2', 1, 1, false, 'in_transit', 1), ('E1', 1, 1, false, 'in_transit', 1)
  """

test "a late list counts copies that were already in transit from the upgrade" {
  with_upgraded_server(database.before_hold_limits, copies_on_their_way, () => {
    move_clock(1h)
    path = "/branches/{central}/late-transits?days=0&limit=1"
    first = admin().get(path)
    second = admin().get("{path}&after={first.text_at("next")}")
    for at, page in [first, second] {
      expect page.int_at("items.0.copy_id") == at + 1
      expect page.text_at("items.0.sent_at").starts_with("2027-03-01T09:00")
      expect not page.contains("sent_from_branch_id")
    }
  })
}

const copy_sent_to_north: Sql = """
  insert into branch (name) values ('Central'), ('North');
  insert into title (name) values ('Emma');
  insert into copy
    (barcode, title_id, home_branch_id, is_local_only, status, branch_id, sent_from_branch_id)
  values ('E2', 1, 2, false, 'in_transit', 2, 1)
  """

test "a late list doesn't say where a copy was sent to before the upgrade" {
  with_upgraded_server(database.before_closings, copy_sent_to_north, () => {
    staff = first_admin()
    page = staff.late_page(north, "days=0")
    expect page.int_at("items.0.sent_from_branch_id") == central
    expect not page.contains("sent_to_branch_id")
    expect staff.check_in("E2", central) == "send to North"
    expect staff.late_page(north, "days=0").int_at("items.0.sent_to_branch_id") == north
  })
}
