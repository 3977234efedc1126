import json
import server/scenarios { anonymous }
import ./scene { make_branch, add_person, make_title, admin, refusal, set_pulling, with_server }

with scenarios

fn new_copy(barcode: Str, title_id: Int, home_branch_id: Int) -> Text {
  json.object()
    .put("barcode", barcode)
    .put("title_id", title_id)
    .put("home_branch_id", home_branch_id)
    .finish()
}

test "anyone who is signed in reads the branches and searches the titles" {
  with_server(() => {
    ann = add_person("ann", :patron).client
    _ = make_branch("Central")
    for name in ["Emma", "Dune Messiah", "100% Wolf"] { _ = make_title(name) }
    expect ann.get("/branches").json_at("items") == `[{"id":1,"name":"Central","is_pulling":true}]`
    expect ann.get("/titles").int_at("items.size") == 3
    expect ann.get("/titles?search=dune").json_at("items") == `[{"id":2,"name":"Dune Messiah"}]`
    expect ann.get("/titles?search=%25").json_at("items") == `[{"id":3,"name":"100% Wolf"}]`
    expect anonymous().get("/titles").status() == 401
    expect ann.get("/copies").status() == 403
  })
}

test "a search finds its text anywhere in a title, in either case, and has no wildcards" {
  with_server(() => {
    for name in ["Émile", "a_b", "axb", `a\b`] { _ = make_title(name) }
    for (search, id) in [("éMI", 1), ("LE", 1), ("_", 2), ("A_B", 2), (`\`, 4)] {
      found = admin().get("/titles?search={search.percent_encode()}")
      expect found.int_at("items.size") == 1 and found.int_at("items.0.id") == id
    }
  })
}

test "only administrators add to the catalog" {
  with_server(() => {
    (central, emma) = (make_branch("Central"), make_title("Emma"))
    for person in [add_person("ann", :patron), add_person("dee", :desk)] {
      expect person.client.post("/branches", `{"name":"North"}`).status() == 403
      expect person.client.post("/titles", `{"name":"Dune"}`).status() == 403
      expect person.client.post("/copies", new_copy("E1", emma, central)).status() == 403
    }
  })
}

test "only an administrator says whether a branch is pulling, and can change nothing else" {
  with_server(() => {
    central = make_branch("Central")
    closed = `{"id":1,"name":"Central","is_pulling":false}`
    for _ in 0..2 { expect set_pulling(central, false).body == closed }

    dee = add_person("dee", :desk)
    expect dee.client.patch("/branches/1", `{"is_pulling":true}`).status() == 403
    for body in [
      `{}`,
      `{"is_pulling":null}`,
      `{"is_pulling":1}`,
      `{"is_pulling":true,"name":"X"}`,
    ] {
      expect admin().patch("/branches/1", body).status() == 400
    }

    expect refusal(set_pulling(9, true)) == "404 unknown_branch"
    expect dee.client.get("/branches").json_at("items.0") == closed
  })
}

test "a new copy starts on its home shelf" {
  with_server(() => {
    (central, emma, dune) = (make_branch("Central"), make_title("Emma"), make_title("Dune"))
    expect admin().post("/copies", new_copy("E1", emma, central)).status() == 201
    expect admin().post("/copies", new_copy("D1", dune, central)).status() == 201
    listed = admin().get("/copies?title_id={dune}")
    expect listed.int_at("items.size") == 1 and listed.text_at("items.0.barcode") == "D1"
    expect listed.text_at("items.0.status") == "shelved"
    expect listed.int_at("items.0.branch_id") == central
  })
}

test "a name or a barcode that's taken, unfit or refers to nothing is refused" {
  with_server(() => {
    (central, emma) = (make_branch("Central"), make_title("Emma"))
    expect admin().post("/copies", new_copy("E1", emma, central)).status() == 201
    expect refusal(admin().post("/copies", new_copy("E1", emma, central))) == "409 barcode_taken"
    expect refusal(admin().post("/copies", new_copy("E2", 99, central))) == "404 unknown_title"
    expect refusal(admin().post("/copies", new_copy("E2", emma, 99))) == "404 unknown_branch"
    expect refusal(admin().post("/branches", `{"name":"Central"}`)) == "409 name_taken"
    expect admin().post("/copies", new_copy("", emma, central)).status() == 400
    expect admin().post("/titles", `{"name":"a\u0000b"}`).status() == 400
  })
}
