import server/scenarios
import ./scene { add_person, admin, make_patron, set_cap, with_server }

with scenarios

test "only an administrator issues a card or changes its cap" {
  with_server(() => {
    (ann, dee) = (add_person("ann", :patron), add_person("dee", :desk))
    path = "/cards/{ann.id}"
    expect ann.client.get(path).status() == 404
    for person in [ann, dee] { expect person.client.put(path, `{"cap":9}`).status() == 403 }
    for cap in [2, 0] {
      set_cap(ann, cap)
      expect ann.client.get(path).int_at("cap") == cap
    }

    expect admin().put(path, `{"cap":-1}`).status() == 400
    expect admin().put("/cards/99", `{"cap":1}`).status() == 404
  })
}

test "staff see every card, and a patron only their own" {
  with_server(() => {
    (ann, bo) = (make_patron("ann", cap: 3), make_patron("bo"))
    expect add_person("dee", :desk).client.get("/cards/{ann.id}").int_at("cap") == 3
    expect bo.client.get("/cards/{ann.id}").status() == 404
  })
}
