// Changing a hold's pickup branch while its copy is on the way.
import tasks
import server/scenarios { day, move_clock }
import ./scene {
  Person, all_rows, central, emma, expiry_lag, make_copy, make_patron, make_title, north, pass,
  refusal, set_cap, south, with_library,
}

with scenarios

// Has E1, whose home is Central, sent from there to North for Ann. Returns her and her hold's id.
fn send_to_ann(dee: Person) -> (Person, Int) {
  make_copy("E1", emma, central)
  ann = make_patron("ann", cap: 3)
  hold = ann.place(emma, north)
  expect dee.check_in("E1", central) == "send to North for hold {hold}"
  (ann, hold)
}

test "a copy on its way follows its hold to a new pickup branch" {
  with_library(dee => {
    (ann, hold) = send_to_ann(dee)
    before = ann.client.get("/holds/{hold}")
    moved = ann.move_pickup(hold, south)
    expect moved.status() == 200 and moved.text_at("status") == "in_transit"
    expect moved.body == before.body.replace(`"pickup_branch_id":2`, `"pickup_branch_id":3`)
    expect not moved.contains("collect_by") and ann.client.get("/holds/{hold}").body == moved.body
    copies = dee.client.get("/copies")
    expect copies.text_at("items.0.status") == "in_transit"
    expect copies.int_at("items.0.branch_id") == south

    expect dee.check_in("E1", north) == "send to South for hold {hold}"
    move_clock(day * 2)
    expect dee.check_in("E1", south) == "set_aside at South for hold {hold}"
    expect ann.status_of(hold) == "ready"
    expect ann.client.get("/holds/{hold}").text_at("collect_by").starts_with("2027-03-10T09:00")
  })
}

test "a hold that moves to the branch that sent its copy is in transit until that's scanned" {
  with_library(dee => {
    (ann, hold) = send_to_ann(dee)
    expect ann.move_pickup(hold, central).text_at("status") == "in_transit"
    expect ann.status_of(hold) == "in_transit" and dee.all_pulls() == ""
    expect dee.check_in("E1", central) == "set_aside at Central for hold {hold}"
  })
}

test "a late copy moves to the new branch's late list, and is just as late" {
  with_library(dee => {
    (ann, hold) = send_to_ann(dee)
    move_clock(day * 6)
    late = dee.late_page(north)
    expect late.text_at("items.0.barcode") == "E1" and late.int_at("items.0.hold_id") == hold
    expect late.int_at("items.0.sent_from_branch_id") == central
    for _ in 0..2 {
      expect ann.move_pickup(hold, south).status() == 200
      expect dee.late_list(north) == []
      expect dee.late_page(south).json_at("items") == late.json_at("items")
    }
  })
}

test "a late list shows which branch a copy left for, whichever its hold has since chosen" {
  with_library(dee => {
    make_copy("E1", emma, south)
    ann = make_patron("ann", cap: 3)
    hold = ann.place(emma, north)
    expect dee.check_in("E1", south) == "send to North for hold {hold}"
    expect ann.move_pickup(hold, central).status() == 200
    move_clock(day * 6)
    late = dee.late_page(central)
    expect late.text_at("items.0.barcode") == "E1"
    expect late.int_at("items.0.sent_from_branch_id") == south
    expect late.int_at("items.0.sent_to_branch_id") == north

    expect dee.check_in("E1", north) == "send to Central for hold {hold}"
    resent = dee.late_page(central, "days=0")
    expect resent.int_at("items.0.sent_from_branch_id") == north
    expect resent.int_at("items.0.sent_to_branch_id") == central
  })
}

test "a refused change leaves a hold in transit and its copy as they were" {
  with_library(dee => {
    (ann, hold) = send_to_ann(dee)
    bob = make_patron("bob")
    before = all_rows()
    for body in [
      `{"is_frozen":true}`,
      `{"is_frozen":false,"pickup_branch_id":3}`,
      `{"is_frozen":false,"pickup_branch_id":9}`,
      `{}`,
    ] {
      expect refusal(ann.client.patch("/holds/{hold}", body)) == "409 not_waiting"
    }

    expect refusal(ann.move_pickup(hold, 9)) == "404 unknown_branch"
    for other in [bob, dee] { expect other.move_pickup(hold, south).status() == 404 }
    expect all_rows() == before
  })
}

test "a hold that's ready or has ended can't move, even to where it is" {
  status = each("ready", "collected", "canceled", "expired")
  with_library(dee => {
    (ann, hold) = send_to_ann(dee)
    if status == "canceled" {
      expect ann.client.delete("/holds/{hold}").status() == 204
    } else {
      expect dee.check_in("E1", north) == "set_aside at North for hold {hold}"
    }

    if status == "collected" { expect dee.check_out("E1", north, ann.id).status() == 200 }
    if status == "expired" { pass(day * 7 + expiry_lag) }
    expect ann.status_of(hold) == status
    before = all_rows()
    for branch in [south, north] {
      expect refusal(ann.move_pickup(hold, branch)) == "409 not_waiting"
    }

    expect all_rows() == before
  })
}

test "a hold keeps its copy as it moves, past an earlier hold and over a lowered cap" {
  with_library(dee => {
    bob = make_patron("bob", cap: 3)
    earlier = bob.place(emma, north)
    bob.set_frozen(earlier, true)
    (ann, hold) = send_to_ann(dee)
    bob.set_frozen(earlier, false)
    set_cap(ann, 0)
    expect ann.move_pickup(hold, south).status() == 200
    expect dee.check_in("E1", north) == "send to South for hold {hold}"
    expect bob.status_of(earlier) == "waiting"
  })
}

test "a hold that has moved keeps its place and its new branch if the copy is lost" {
  with_library(dee => {
    (ann, hold) = send_to_ann(dee)
    _ = make_patron("bob", cap: 3).place(emma, central)
    expect ann.move_pickup(hold, south).status() == 200
    expect dee.report_loss("E1").status() == 204
    expect ann.status_of(hold) == "waiting"
    expect ann.client.get("/holds/{hold}").int_at("pickup_branch_id") == south
    make_copy("E2", emma, central)
    expect dee.check_in("E2", central) == "send to South for hold {hold}"
  })
}

test "a hold can't take a local-only copy away from its home, and keeps it" {
  with_library(dee => {
    make_copy("L1", emma, central, is_local_only: true)
    ann = make_patron("ann")
    hold = ann.place(emma, central)
    expect dee.check_in("L1", north) == "send to Central for hold {hold}"
    before = all_rows()
    for away in [north, south] {
      expect refusal(ann.move_pickup(hold, away)) == "409 local_only"
    }

    expect refusal(ann.move_pickup(hold, 9)) == "404 unknown_branch"
    expect ann.move_pickup(hold, central).status() == 200
    expect all_rows() == before
    expect dee.check_in("L1", central) == "set_aside at Central for hold {hold}"
  })
}

test "a change of pickup moves no other copy, even one that's on its way to the same card" {
  with_library(dee => {
    (dune, bob) = (make_title("Dune"), make_patron("bob"))
    (ann, _) = send_to_ann(dee)
    hold = ann.place(dune, north)
    _ = bob.place(dune, north)
    for barcode in ["D1", "D2"] {
      make_copy(barcode, dune, central)
      _ = dee.check_in(barcode, central)
    }

    expect ann.move_pickup(hold, south).status() == 200
    expect dee.late_list(north, "days=0") == ["E1", "D2"]
    expect dee.late_list(south, "days=0") == ["D1"]
  })
}

test "a copy that's scanned just as its hold moves is set aside only at the current pickup branch" {
  with_library(dee => {
    (ann, hold) = send_to_ann(dee)
    (moved, slip) = simulate(
      only: [],
      () => tasks.all(() => ann.move_pickup(hold, south), () => dee.check_in("E1", north)),
    )
    now = ann.client.get("/holds/{hold}")
    if moved.status() == 200 {
      expect slip == "send to South for hold {hold}"
      expect now.text_at("status") == "in_transit" and now.int_at("pickup_branch_id") == south
    } else {
      expect refusal(moved) == "409 not_waiting" and slip == "set_aside at North for hold {hold}"
      expect now.text_at("status") == "ready" and now.int_at("pickup_branch_id") == north
    }

    expect dee.client.get("/copies").int_at("items.0.branch_id") == now.int_at("pickup_branch_id")
  })
}
