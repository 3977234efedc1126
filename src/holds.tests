import tasks
import server/scenarios { day, move_clock }
import server/test_db
import ./scene {
  add_person, admin, all_rows, central, emma, expiry_lag, make_copy, make_patron, make_title, north,
  pass, refusal, send_to_ann, set_cap, south, with_library,
}

with scenarios

test "staff see every hold, and a patron sees and changes only their own" {
  with_library(dee => {
    (dune, ann, bo) = (make_title("Dune"), make_patron("ann"), make_patron("bo"))
    path = "/holds/{ann.place(emma, central)}"
    _ = ann.place(dune, central)

    expect ann.client.get(path).text_at("status") == "waiting"
    expect dee.client.get(path).int_at("card_id") == ann.id
    expect dee.client.get("/holds?card_id={ann.id}").int_at("items.size") == 2
    expect dee.client.get("/holds?card_id={bo.id}").int_at("items.size") == 0
    expect dee.client.get("/holds?title_id={dune}").int_at("items.size") == 1

    expect bo.client.get("/holds?card_id={ann.id}").int_at("items.size") == 0
    expect bo.client.get(path).status() == 404
    for other in [bo, dee] {
      expect other.client.patch(path, `{"is_frozen":true}`).status() == 404
      expect other.client.delete(path).status() == 404
    }
  })
}

test "a hold needs a card, a title and a branch" {
  with_library(_ => {
    ann = make_patron("ann")
    expect refusal(add_person("bo", :patron).try_place(emma, central)) == "409 no_card"
    expect refusal(ann.try_place(99, central)) == "404 unknown_title"
    expect refusal(ann.try_place(emma, 99)) == "404 unknown_branch"
  })
}

test "a card has one open hold on a title, even if it asks twice at once" {
  with_library(_ => {
    ann = make_patron("ann")
    statuses = tasks.map_index(2, _ => ann.try_place(emma, central).status())
    expect statuses.sorted() == [201, 409]
    expect refusal(ann.try_place(emma, central)) == "409 already_held"
  })
}

test "a hold that's placed twice under one key is placed once, and gets the same reply" {
  with_library(_ => {
    ann = make_patron("ann", cap: 3)
    first = ann.with_key("once").try_place(emma, central)
    second = ann.with_key("once").try_place(emma, central)
    expect first.status() == 201 and second.status() == 201 and second.body == first.body
    expect ann.client.get("/holds").int_at("items.size") == 1
  })
}

test "of two holds that are placed at once, the one that's first in line has the earlier time" {
  with_library(_ => {
    patrons = ["ann", "bo"].map(name => make_patron(name))
    _ = simulate(only: [], () => tasks.map_index(2, i => patrons[i].place(emma, central)))
    by_time = test_db.rows("select id from hold order by placed_at, id")
    expect by_time == test_db.rows("select id from hold order by id")
  })
}

test "freezing a hold and moving its pickup leave each other alone" {
  with_library(_ => {
    ann = make_patron("ann")
    path = "/holds/{ann.place(emma, central)}"
    expect ann.client.patch(path, `{"is_frozen":true}`).int_at("pickup_branch_id") == central
    expect ann.client.patch(path, `{"pickup_branch_id":2}`).json_at("is_frozen") == "true"
    expect ann.client.patch(path, `{"is_frozen":false}`).status() == 200
    hold = ann.client.get(path)
    expect hold.int_at("pickup_branch_id") == north and hold.json_at("is_frozen") == "false"
    expect refusal(ann.client.patch(path, `{"pickup_branch_id":99}`)) == "404 unknown_branch"
    expect ann.client.patch(path, `{"status":"ready"}`).status() == 400
  })
}

test "a canceled hold stays canceled, and a new one goes to the back of the line" {
  with_library(_ => {
    ann = make_patron("ann")
    (first, others) = (ann.place(emma, central), make_patron("bo").place(emma, central))
    for _ in 0..2 { expect ann.client.delete("/holds/{first}").status() == 204 }
    expect refusal(ann.client.patch("/holds/{first}", `{"is_frozen":false}`)) == "409 not_waiting"
    expect ann.place(emma, central) > others
    expect admin().get("/holds?status=canceled").int_at("items.size") == 1
  })
}

test "a patron who makes too many changes is slowed down, and others aren't" {
  with_library(_ => {
    ann = make_patron("ann")
    for _ in 0..300 {
      expect ann.client.patch("/holds/1", "not JSON").status() == 400
    }

    expect ann.try_place(emma, central).status() == 429
    expect make_patron("bo").try_place(emma, central).status() == 201
  })
}

// ## Changing the pickup branch while the copy is on its way

test "a copy on its way follows its hold to a new pickup branch" {
  with_library(dee => {
    (ann, hold) = send_to_ann(dee)
    before = ann.client.get("/holds/{hold}")
    moved = ann.move_pickup(hold, south)
    expect moved.status() == 200 and moved.text_at("status") == "in_transit"
    expect moved.body == before.body.replace(`"pickup_branch_id":2`, `"pickup_branch_id":3`)
    expect not moved.contains("collect_by") and ann.client.get("/holds/{hold}").body == moved.body
    copies = dee.client.get("/copies")
    expect copies.text_at("items.0.status") == "in_transit"
    expect copies.int_at("items.0.branch_id") == south

    expect dee.check_in("E1", north) == "send to South for hold {hold}"
    move_clock(day * 2)
    expect dee.check_in("E1", south) == "set_aside at South for hold {hold}"
    expect ann.status_of(hold) == "ready"
    expect ann.client.get("/holds/{hold}").text_at("collect_by").starts_with("2027-03-10T09:00")
  })
}

test "a hold that moves to the branch that sent its copy is in transit until that's scanned" {
  with_library(dee => {
    (ann, hold) = send_to_ann(dee)
    expect ann.move_pickup(hold, central).text_at("status") == "in_transit"
    expect ann.status_of(hold) == "in_transit" and dee.all_pulls() == ""
    expect dee.check_in("E1", central) == "set_aside at Central for hold {hold}"
  })
}

test "a refused change leaves a hold in transit and its copy as they were" {
  with_library(dee => {
    (ann, hold) = send_to_ann(dee)
    bob = make_patron("bob")
    before = all_rows()
    for body in [
      `{"is_frozen":true}`,
      `{"is_frozen":false,"pickup_branch_id":3}`,
      `{"is_frozen":false,"pickup_branch_id":9}`,
      `{}`,
    ] {
      expect refusal(ann.client.patch("/holds/{hold}", body)) == "409 not_waiting"
    }

    expect refusal(ann.move_pickup(hold, 9)) == "404 unknown_branch"
    for other in [bob, dee] { expect other.move_pickup(hold, south).status() == 404 }
    expect all_rows() == before
  })
}

test "a hold that's ready or has ended can't move, even to where it is" {
  status = each("ready", "collected", "canceled", "expired")
  with_library(dee => {
    (ann, hold) = send_to_ann(dee)
    if status == "canceled" {
      expect ann.client.delete("/holds/{hold}").status() == 204
    } else {
      expect dee.check_in("E1", north) == "set_aside at North for hold {hold}"
    }

    if status == "collected" { expect dee.check_out("E1", north, ann.id).status() == 200 }
    if status == "expired" { pass(day * 7 + expiry_lag) }
    expect ann.status_of(hold) == status
    before = all_rows()
    for branch in [south, north] {
      expect refusal(ann.move_pickup(hold, branch)) == "409 not_waiting"
    }

    expect all_rows() == before
  })
}

test "a hold keeps its copy as it moves, past an earlier hold and over a lowered cap" {
  with_library(dee => {
    bob = make_patron("bob", cap: 3)
    earlier = bob.place(emma, north)
    bob.set_frozen(earlier, true)
    (ann, hold) = send_to_ann(dee)
    bob.set_frozen(earlier, false)
    set_cap(ann, 0)
    expect ann.move_pickup(hold, south).status() == 200
    expect dee.check_in("E1", north) == "send to South for hold {hold}"
    expect bob.status_of(earlier) == "waiting"
  })
}

test "a hold that has moved keeps its place and its new branch if the copy is lost" {
  with_library(dee => {
    (ann, hold) = send_to_ann(dee)
    _ = make_patron("bob", cap: 3).place(emma, central)
    expect ann.move_pickup(hold, south).status() == 200
    expect dee.report_loss("E1").status() == 204
    expect ann.status_of(hold) == "waiting"
    expect ann.client.get("/holds/{hold}").int_at("pickup_branch_id") == south
    make_copy("E2", emma, central)
    expect dee.check_in("E2", central) == "send to South for hold {hold}"
  })
}

test "a hold can't take a local-only copy away from its home, and keeps it" {
  with_library(dee => {
    make_copy("L1", emma, central, is_local_only: true)
    ann = make_patron("ann")
    hold = ann.place(emma, central)
    expect dee.check_in("L1", north) == "send to Central for hold {hold}"
    before = all_rows()
    for away in [north, south] {
      expect refusal(ann.move_pickup(hold, away)) == "409 local_only"
    }

    expect refusal(ann.move_pickup(hold, 9)) == "404 unknown_branch"
    expect ann.move_pickup(hold, central).status() == 200
    expect all_rows() == before
    expect dee.check_in("L1", central) == "set_aside at Central for hold {hold}"
  })
}

test "a change of pickup moves no other copy, even one that's on its way to the same card" {
  with_library(dee => {
    (dune, bob) = (make_title("Dune"), make_patron("bob"))
    (ann, _) = send_to_ann(dee)
    hold = ann.place(dune, north)
    _ = bob.place(dune, north)
    for barcode in ["D1", "D2"] {
      make_copy(barcode, dune, central)
      _ = dee.check_in(barcode, central)
    }

    expect ann.move_pickup(hold, south).status() == 200
    expect dee.late_list(north, "days=0") == ["E1", "D2"]
    expect dee.late_list(south, "days=0") == ["D1"]
  })
}

test "a copy that's scanned just as its hold moves is set aside only at the current pickup branch" {
  with_library(dee => {
    (ann, hold) = send_to_ann(dee)
    (moved, slip) = simulate(
      only: [],
      () => tasks.all(() => ann.move_pickup(hold, south), () => dee.check_in("E1", north)),
    )
    now = ann.client.get("/holds/{hold}")
    if moved.status() == 200 {
      expect slip == "send to South for hold {hold}"
      expect now.text_at("status") == "in_transit" and now.int_at("pickup_branch_id") == south
    } else {
      expect refusal(moved) == "409 not_waiting" and slip == "set_aside at North for hold {hold}"
      expect now.text_at("status") == "ready" and now.int_at("pickup_branch_id") == north
    }

    expect dee.client.get("/copies").int_at("items.0.branch_id") == now.int_at("pickup_branch_id")
  })
}
