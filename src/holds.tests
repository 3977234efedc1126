import tasks
import server/scenarios
import server/test_db
import ./scene { add_person, admin, make_branch, make_patron, make_title, refusal, with_server }

with scenarios

test "staff see every hold, and a patron sees and changes only their own" {
  with_server(() => {
    (central, emma, dune) = (make_branch("Central"), make_title("Emma"), make_title("Dune"))
    (ann, bo, dee) = (make_patron("ann"), make_patron("bo"), add_person("dee", :desk))
    path = "/holds/{ann.place(emma, central)}"
    _ = ann.place(dune, central)

    expect ann.client.get(path).text_at("status") == "waiting"
    expect dee.client.get(path).int_at("card_id") == ann.id
    expect dee.client.get("/holds?card_id={ann.id}").int_at("items.size") == 2
    expect dee.client.get("/holds?card_id={bo.id}").int_at("items.size") == 0
    expect dee.client.get("/holds?title_id={dune}").int_at("items.size") == 1

    expect bo.client.get("/holds?card_id={ann.id}").int_at("items.size") == 0
    expect bo.client.get(path).status() == 404
    for other in [bo, dee] {
      expect other.client.patch(path, `{"is_frozen":true}`).status() == 404
      expect other.client.delete(path).status() == 404
    }
  })
}

test "a hold needs a card, a title and a branch" {
  with_server(() => {
    (central, emma, ann) = (make_branch("Central"), make_title("Emma"), make_patron("ann"))
    expect refusal(add_person("bo", :patron).try_place(emma, central)) == "409 no_card"
    expect refusal(ann.try_place(99, central)) == "404 unknown_title"
    expect refusal(ann.try_place(emma, 99)) == "404 unknown_branch"
  })
}

test "a card has one open hold on a title, even if it asks twice at once" {
  with_server(() => {
    (central, emma, ann) = (make_branch("Central"), make_title("Emma"), make_patron("ann"))
    statuses = tasks.map_index(2, _ => ann.try_place(emma, central).status())
    expect statuses.sorted() == [201, 409]
    expect refusal(ann.try_place(emma, central)) == "409 already_held"
  })
}

test "a hold that's placed twice under one key is placed once, and gets the same reply" {
  with_server(() => {
    (central, emma) = (make_branch("Central"), make_title("Emma"))
    ann = make_patron("ann", cap: 3)
    first = ann.with_key("once").try_place(emma, central)
    second = ann.with_key("once").try_place(emma, central)
    expect first.status() == 201 and second.status() == 201 and second.body == first.body
    expect ann.client.get("/holds").int_at("items.size") == 1
  })
}

test "of two holds that are placed at once, the one that's first in line has the earlier time" {
  with_server(() => {
    (central, emma) = (make_branch("Central"), make_title("Emma"))
    patrons = ["ann", "bo"].map(name => make_patron(name))
    _ = simulate(only: [], () => tasks.map_index(2, i => patrons[i].place(emma, central)))
    by_time = test_db.rows("select id from hold order by placed_at, id")
    expect by_time == test_db.rows("select id from hold order by id")
  })
}

test "freezing a hold and moving its pickup leave each other alone" {
  with_server(() => {
    (central, north, ann) = (make_branch("Central"), make_branch("North"), make_patron("ann"))
    path = "/holds/{ann.place(make_title("Emma"), central)}"
    expect ann.client.patch(path, `{"is_frozen":true}`).int_at("pickup_branch_id") == central
    expect ann.client.patch(path, `{"pickup_branch_id":2}`).json_at("is_frozen") == "true"
    expect ann.client.patch(path, `{"is_frozen":false}`).status() == 200
    hold = ann.client.get(path)
    expect hold.int_at("pickup_branch_id") == north and hold.json_at("is_frozen") == "false"
    expect refusal(ann.client.patch(path, `{"pickup_branch_id":99}`)) == "404 unknown_branch"
    expect ann.client.patch(path, `{"status":"ready"}`).status() == 400
  })
}

test "a canceled hold stays canceled, and a new one goes to the back of the line" {
  with_server(() => {
    (central, emma, ann) = (make_branch("Central"), make_title("Emma"), make_patron("ann"))
    (first, others) = (ann.place(emma, central), make_patron("bo").place(emma, central))
    for _ in 0..2 { expect ann.client.delete("/holds/{first}").status() == 204 }
    expect refusal(ann.client.patch("/holds/{first}", `{"is_frozen":false}`)) == "409 not_waiting"
    expect ann.place(emma, central) > others
    expect admin().get("/holds?status=canceled").int_at("items.size") == 1
  })
}

test "a patron who makes too many changes is slowed down, and others aren't" {
  with_server(() => {
    (central, emma, ann) = (make_branch("Central"), make_title("Emma"), make_patron("ann"))
    for _ in 0..300 {
      expect ann.client.patch("/holds/1", "not JSON").status() == 400
    }

    expect ann.try_place(emma, central).status() == 429
    expect make_patron("bo").try_place(emma, central).status() == 201
  })
}
