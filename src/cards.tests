import tasks
import server/scenarios
import ./overlap { Pause }
import ./scene {
  add_person, admin, central, emma, make_copy, make_patron, make_title, north, refusal, set_cap,
  set_terms, with_library, with_server, with_upgraded_server,
}
import ./database

with scenarios

test "only an administrator issues a card or changes its cap" {
  with_server(() => {
    (ann, dee) = (add_person("ann", :patron), add_person("dee", :desk))
    path = "/cards/{ann.id}"
    expect ann.client.get(path).status() == 404
    for person in [ann, dee] { expect person.client.put(path, `{"cap":9}`).status() == 403 }
    for cap in [2, 0] {
      set_cap(ann, cap)
      expect ann.client.get(path).int_at("cap") == cap
    }

    expect admin().put(path, `{"cap":-1}`).status() == 400
    expect admin().put("/cards/99", `{"cap":1}`).status() == 404
  })
}

test "staff see every card, and a patron only their own" {
  with_server(() => {
    (ann, bo) = (make_patron("ann", cap: 3), make_patron("bo"))
    expect add_person("dee", :desk).client.get("/cards/{ann.id}").int_at("cap") == 3
    expect bo.client.get("/cards/{ann.id}").status() == 404
  })
}

// ## The hold limit

test "a hold limit counts holds that are waiting, frozen, in transit or ready, and no others" {
  with_library(dee => {
    (ann, dune, ulysses) = (make_patron("ann"), make_title("Dune"), make_title("Ulysses"))
    set_terms(ann, cap: 1, hold_limit: 2)
    make_copy("E1", emma, central)
    (first, second) = (ann.place(emma, north), ann.place(dune, north))
    expect refusal(ann.try_place(ulysses, north)) == "409 too_many_holds"
    ann.set_frozen(second, true)
    for here in [central, north] {
      expect dee.try_check_in("E1", here).int_at("hold.id") == first
      expect refusal(ann.try_place(ulysses, north)) == "409 too_many_holds"
    }

    // Every other refusal comes first.
    expect refusal(ann.try_place(emma, north)) == "409 already_held"
    expect refusal(ann.try_place(99, north)) == "404 unknown_title"
    expect refusal(ann.try_place(ulysses, 99)) == "404 unknown_branch"

    expect dee.check_out("E1", north, ann.id).status() == 200
    expect ann.try_place(ulysses, north).status() == 201
    expect refusal(ann.try_place(emma, north)) == "409 too_many_holds"
    expect ann.client.delete("/holds/{second}").status() == 204
    expect ann.try_place(emma, north).status() == 201
  })
}

test "a hold limit is 50 until it's given, and lowering it ends no hold" {
  with_library(dee => {
    ann = add_person("ann", :patron)
    path = "/cards/{ann.id}"
    expect admin().put(path, `{"cap":3}`).int_at("hold_limit") == 50
    titles = [emma, make_title("Dune"), make_title("Ulysses")]
    line = titles.map(title => ann.place(title, central))
    bo = make_patron("bo")
    for title in titles { _ = bo.place(title, central) }

    set_terms(ann, cap: 3, hold_limit: 1)
    set_cap(ann, 4)
    card = ann.client.get(path)
    expect card.int_at("cap") == 4 and card.int_at("hold_limit") == 1
    for at, title in titles {
      make_copy("{title}", title, central)
      expect dee.check_in("{title}", central) == "set_aside at Central for hold {line[at]}"
    }

    expect refusal(ann.try_place(make_title("Kim"), central)) == "409 too_many_holds"
    for limit in ["-1", "1000001", "null"] {
      expect admin().put(path, `{"cap":4,"hold_limit":` + limit + `}`).status() == 400
    }

    for limit in [0, 1_000_000] {
      set_terms(add_person("cy", :patron), cap: 4, hold_limit: limit)
    }
  })
}

test "holds that are placed at once stop at the hold limit" {
  with_library(_ => {
    (ann, titles) = (make_patron("ann"), List.filled_by(8, i => make_title("title {i}")))
    set_terms(ann, cap: 1, hold_limit: 3)
    replies = tasks.map_index(8, i => ann.try_place(titles[i], central))
    refused = replies.filter(reply => reply.status() != 201).map(reply => refusal(reply))
    expect refused.size == 5 and refused.all(why => why == "409 too_many_holds")
    expect ann.client.get("/holds").int_at("items.size") == 3
  })
}

test "two holds that overlap can't both have the last place under a hold limit" {
  pause = each(Pause.all)
  with_library(_ => {
    (ann, dune) = (make_patron("ann"), make_title("Dune"))
    set_terms(ann, cap: 1, hold_limit: 1)
    (a, b) = overlap.run(
      pause,
      () => ann.try_place(emma, central).status(),
      () => ann.try_place(dune, central).status(),
    )
    expect [a, b].sorted() == [201, 409]
  })
}

const card_with_60_holds: Sql = """
  insert into branch (name) values ('Central');
  insert into title (name) select n from generate_series(1, 61) n;
  insert into card (id, cap) values (1, 1);
  insert into hold (card_id, title_id, pickup_branch_id) select 1, n, 1 from generate_series(1, 60) n
  """

test "an upgrade gives a card a hold limit of 50, and leaves it all of its holds" {
  with_upgraded_server(database.before_hold_limits, card_with_60_holds, () => {
    expect admin().get("/cards/1").int_at("hold_limit") == 50
    expect admin().get("/holds?status=waiting").int_at("items.size") == 60
    expect admin().patch("/holds/60", `{"is_frozen":true}`).status() == 200
    expect refusal(admin().post("/holds", `{"title_id":61,"pickup_branch_id":1}`))
      == "409 too_many_holds"
  })
}
