import server/access_test { Customer }
import server/db { Schema }
import server/request_search
import server/scenarios { anonymous, run_command }
import server/test_db
import server/two_worlds
import ./scene {
  add_person, admin, make_branch, make_copy, make_patron, make_title, set_pulling, with_server,
}

with scenarios

test "a stranger can ask whether the server is up, but can't list the branches" {
  with_server(() => {
    expect anonymous().get("/healthz").status() == 200
    expect anonymous().get("/branches").status() == 401
  })
}

test "the server doesn't start without an ADMIN_TOKEN of 16 bytes" {
  setting = each("", "ADMIN_TOKEN={"x".repeat(15)}")
  test_db.run(main, database.Migrations.steps, autostart: false, () => {
    ended = run_command(setting)
    expect ended.exit_code == 2 and ended.stderr.contains("ADMIN_TOKEN")
  })
}

fn set_up_patron(name: Str) -> Customer {
  (patron, clerk) = (make_patron(name), add_person("desk", :desk))
  branch = make_branch("branch {patron.id}")
  expect set_pulling(branch, true).status() == 200
  titles = List.filled_by(4, _ => make_title("Emma"))
  barcode = "copy {patron.id}"
  make_copy(barcode, titles[0], branch)

  line = titles.map(title => patron.place(title, branch))
  patron.set_frozen(line[1], true)
  expect clerk.try_check_in(barcode, branch).int_at("hold.id") == line[0]
  other_branch = make_branch("other branch {patron.id}")
  make_copy("sent {patron.id}", titles[3], other_branch)
  expect clerk.try_check_in("sent {patron.id}", other_branch).text_at("action") == "send"
  expect patron.move_pickup(line[3], other_branch).status() == 200
  make_copy("spare {patron.id}", make_title("Dune"), branch)
  expect clerk.skip("spare {patron.id}").status() == 204
  expect clerk.check_out("spare {patron.id}", branch, patron.id).status() == 200
  expect clerk.report_loss("spare {patron.id}").status() == 204
  _ = patron.client.get("/cards/{patron.id}")
  _ = patron.client.get("/holds?after={patron.client.get("/holds?limit=1").text_at("next")}")

  Customer {
    people: [patron.client],
    staff: [admin(), clerk.client],
    staff_only: [
      "/accounts/*",
      "PUT /cards/:id",
      "POST /branches",
      "POST /titles",
      "/copies",
      "/check-ins",
      "/check-outs",
      "/losses",
      "/skips",
      "PATCH /branches/:id",
      "/branches/:id/*",
    ],
    never_changes: [
      ([patron.client], "select * from card"),
      // All that a patron changes of a copy is where their own is going.
      ([patron.client], "select * from copy where barcode <> 'sent ' || {patron.id}"),
      ([patron.client], "select (to_jsonb(copy) - 'branch_id')::text from copy"),
      ([patron.client, clerk.client], "select * from branch"),
      ([patron.client, clerk.client], "select id, name, role, token_hash::text from account"),
    ],
  }
}

// This finds each route by itself, including any that's added later.
test "each route keeps patrons apart" {
  set_time_limit(5m)
  access_test.run(with_server, set_up_patron, read_rows: test_db.rows, [
    :shared("GET /branches"),
    :shared("GET /titles"),
    :shared_input("POST /holds", "title_id"),
    :shared_input("POST /holds", "pickup_branch_id"),
    :shared_input("PATCH /holds/:id", "pickup_branch_id"),
  ])
}

// The database answers a broken rule with a 500, so this also looks for an honest request that one
// of its rules refuses.
test "no request breaks a rule or gets a 500" (seed: request_search.Seed) {
  set_time_limit(5m)
  request_search.run(with_server, seed, set_up_patron)
}

// Ids come from one counter, so a new hold's id shows how many others there have been.
test "a patron can't tell that another has a hold, except by the id of a new one" {
  set_time_limit(5m)
  two_worlds.run(with_server, except: ["POST /holds"], worlds => {
    (branch, emma) = (make_branch("Central"), make_title("Emma"))
    (ann, bo) = (make_patron("ann"), make_patron("bo"))
    _ = bo.place(emma, branch)
    _ = worlds.secretly(ann.client, [bo.client, anonymous()], () => ann.try_place(emma, branch))
    worlds.also_get(["/holds?limit=1", "/holds?card_id={ann.id}"])
  })
}

test "placing a hold doesn't tell a patron which title another wants" {
  set_time_limit(5m)
  two_worlds.run(with_server, worlds => {
    (branch, emma, dune) = (make_branch("Central"), make_title("Emma"), make_title("Dune"))
    (ann, bo) = (make_patron("ann"), make_patron("bo"))
    _ = worlds.secretly_either(
      ann.client,
      [bo.client, anonymous()],
      () => ann.try_place(emma, branch),
      () => ann.try_place(dune, branch),
    )
    _ = bo.try_place(emma, branch)
  })
}
