import server/access_test { Customer }
import server/scenarios
import server/test_db
import ./scene { add_person, admin, make_branch, make_copy, make_patron, make_title, with_server }

with scenarios

fn set_up_patron(name: Str) -> Customer {
  (patron, clerk) = (make_patron(name), add_person("desk", :desk))
  branch = make_branch("branch {patron.id}")
  titles = List.filled_by(3, _ => make_title("Emma"))
  barcode = "copy {patron.id}"
  make_copy(barcode, titles[0], branch)

  line = titles.map(title => patron.place(title, branch))
  patron.set_frozen(line[1], true)
  expect clerk.try_check_in(barcode, branch).int_at("hold.id") == line[0]
  make_copy("spare {patron.id}", make_title("Dune"), branch)
  expect clerk.check_out("spare {patron.id}", branch, patron.id).status() == 200
  expect clerk.report_loss("spare {patron.id}").status() == 204
  _ = patron.client.get("/cards/{patron.id}")
  _ = patron.client.get("/holds?after={patron.client.get("/holds?limit=1").text_at("next")}")

  Customer {
    people: [patron.client],
    staff: [admin(), clerk.client],
    staff_only: [
      "/accounts/*", "PUT /cards/:id", "POST /branches", "POST /titles", "/copies", "/check-ins",
      "/check-outs", "/losses", "/branches/:id/*",
    ],
    never_changes: [
      ([patron.client], "select * from card"),
      ([patron.client], "select * from copy"),
      ([patron.client, clerk.client], "select id, name, role, token_hash::text from account"),
    ],
  }
}

// This finds each route by itself, including any that's added later.
test "each route keeps patrons apart" {
  set_time_limit(5m)
  access_test.run(with_server, set_up_patron, read_rows: test_db.rows, [
    :shared("GET /branches"),
    :shared("GET /titles"),
    :shared_input("POST /holds", "title_id"),
    :shared_input("POST /holds", "pickup_branch_id"),
    :shared_input("PATCH /holds/:id", "pickup_branch_id"),
  ])
}
