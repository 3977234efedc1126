// Helpers for the tests that run the real server, beside an empty database and on a simulated
// network and clock.
import json
import sql
import time
import server/db { Schema }
import server/scenarios { Reply, TestClient, as_user, move_clock, wait }
import server/test_db
import ./access { Role }
import ./database
import ./main

const admin_token: Str = "the admin's token for tests"

pub fn with_server(scene: fn()) {
  test_db.run(main.main, database.Migrations.steps, settings: ["ADMIN_TOKEN={admin_token}"], scene)
}

// Starts the server on rows that were left by an older build, which had only those migrations.
pub fn with_upgraded_server(old_steps: [db.Step], old_rows: Sql, scene: fn()) {
  test_db.run(
    main.main,
    old_steps,
    settings: ["ADMIN_TOKEN={admin_token}"],
    inserts: [old_rows],
    scene,
  )
}

// How long the expiry job may take to notice a deadline.
pub const expiry_lag = 3s

// Passes just that much time, and lets the expiry job catch up in the last of it.
pub fn pass(span: Duration) {
  move_clock(span - expiry_lag)
  wait(expiry_lag)
}

pub fn all_rows() -> List<List<Text?>> {
  test_db.rows("""
    select account::text from account union all select card::text from card
    union all select branch::text from branch union all select title::text from title
    union all select copy::text from copy union all select hold::text from hold
    order by 1
    """)
}

pub fn with_token(name: Str, token: Str) -> TestClient {
  as_user(name).with_header("authorization", "Bearer {token}")
}

pub fn admin() -> TestClient { with_token("admin", admin_token) }

pub data Person { id: Int, client: TestClient }

pub fn first_admin() -> Person { Person { id: 1, client: admin() } }

// The same person, whose requests all have one Idempotency-Key.
pub fn Person.with_key(self, key: Str) -> Person {
  Person { id: @id, client: @client.with_header("idempotency-key", key) }
}

pub fn add_person(name: Str, role: Role) -> Person {
  body = json.object().put("name", name).put("role", role).finish()
  id = admin().post("/accounts", body).int_at("id")
  token = admin().post("/accounts/{id}/token", "").text_at("token")
  Person { id, client: with_token(name, token) }
}

// A reply's status and error code, as in "409 name_taken".
pub fn refusal(reply: Reply) -> Text { "{reply.status()} {reply.text_at("code")}" }

pub fn make_branch(name: Str) -> Int {
  admin().post("/branches", json.object().put("name", name).finish()).int_at("id")
}

pub fn set_pulling(branch_id: Int, is_pulling: Bool) -> Reply {
  admin().patch("/branches/{branch_id}", json.object().put("is_pulling", is_pulling).finish())
}

pub fn make_title(name: Str) -> Int {
  admin().post("/titles", json.object().put("name", name).finish()).int_at("id")
}

pub fn set_cap(patron: Person, cap: Int) {
  expect admin().put("/cards/{patron.id}", json.object().put("cap", cap).finish()).status() == 200
}

pub fn set_terms(patron: Person, cap: Int, hold_limit: Int) {
  body = json.object().put("cap", cap).put("hold_limit", hold_limit).finish()
  expect admin().put("/cards/{patron.id}", body).int_at("hold_limit") == hold_limit
}

pub fn make_patron(name: Str, cap: Int = 5) -> Person {
  patron = add_person(name, :patron)
  set_cap(patron, cap)
  patron
}

pub fn Person.try_place(self, title_id: Int, pickup_branch_id: Int) -> Reply {
  body = json.object().put("title_id", title_id).put("pickup_branch_id", pickup_branch_id)
  @client.post("/holds", body.finish())
}

// Places a hold, and returns its id.
pub fn Person.place(self, title_id: Int, pickup_branch_id: Int) -> Int {
  @try_place(title_id, pickup_branch_id).int_at("id")
}

pub fn Person.status_of(self, hold_id: Int) -> Text {
  @client.get("/holds/{hold_id}").text_at("status")
}

// How long it is until the hold's `collect_by`, to the nearest minute.
pub fn Person.time_left(self, hold_id: Int) -> Duration {
  text = @client.get("/holds/{hold_id}").text_at("collect_by")
  collect_by = time.parse(text) else panic("collect_by is a time")
  1m * (collect_by - Clock.now() + 30s).seconds().floor_div(60)
}

pub fn Person.set_frozen(self, hold_id: Int, is_frozen: Bool) {
  body = json.object().put("is_frozen", is_frozen).finish()
  expect @client.patch("/holds/{hold_id}", body).status() == 200
}

pub fn Person.move_pickup(self, hold_id: Int, branch_id: Int) -> Reply {
  @client.patch("/holds/{hold_id}", json.object().put("pickup_branch_id", branch_id).finish())
}

// The ids of the branches and the title that `with_library` adds.
pub const central = 1
pub const north = 2
pub const south = 3
pub const emma = 1
pub const branch_names: List<Text> = ["Central", "North", "South"]

// Runs a scene with three branches and a title, and gives it someone who works at the desks.
pub fn with_library(scene: fn(Person)) {
  with_server(() => {
    for name in branch_names { _ = make_branch(name) }
    _ = make_title("Emma")
    scene(add_person("dee", :desk))
  })
}

pub fn make_copy(barcode: Str, title_id: Int, home_branch_id: Int, is_local_only: Bool = false) {
  body = json.object()
    .put("barcode", barcode)
    .put("title_id", title_id)
    .put("home_branch_id", home_branch_id)
    .put("is_local_only", is_local_only)
  expect admin().post("/copies", body.finish()).status() == 201
}

// Shelves E1 at Central, E2 at North and so on.
pub fn make_emmas(count: Int) {
  for branch_id in 1..=count { make_copy("E{branch_id}", emma, branch_id) }
}

pub fn Person.try_check_in(self, barcode: Str, branch_id: Int) -> Reply {
  body = json.object().put("barcode", barcode).put("branch_id", branch_id)
  @client.post("/check-ins", body.finish())
}

// Checks a copy in, and returns the answer in words, as in "send to North for hold 2".
pub fn Person.check_in(self, barcode: Str, branch_id: Int) -> Text {
  slip = @try_check_in(barcode, branch_id)
  action = slip.text_at("action")
  branch = branch_names[slip.int_at("branch_id") - 1]
  words = if action == "send" { "send to {branch}" } else { "{action} at {branch}" }
  if slip.contains(`"hold":`) { "{words} for hold {slip.int_at("hold.id")}" } else { words }
}

pub fn Person.check_out(self, barcode: Str, branch_id: Int, card_id: Int) -> Reply {
  body = json.object().put("barcode", barcode).put("branch_id", branch_id).put("card_id", card_id)
  @client.post("/check-outs", body.finish())
}

pub fn Person.report_loss(self, barcode: Str) -> Reply {
  @client.post("/losses", json.object().put("barcode", barcode).finish())
}

pub fn Person.skip(self, barcode: Str) -> Reply {
  @client.post("/skips", json.object().put("barcode", barcode).finish())
}

fn barcodes(page: Reply) -> List<Text> {
  List.filled_by(page.int_at("items.size"), i => page.text_at("items.{i}.barcode"))
}

// A branch's pull list in words, as in "E1 for hold 2", or just "E1" if it shows no hold.
pub fn Person.pull_list(self, branch_id: Int) -> List<Text> {
  page = json.parse(@client.get("/branches/{branch_id}/pull-list").body)
  page.at("items").items().map(row => {
    barcode = row.at("barcode").text()
    if row.at("hold_id").opt_int() is some(id) { "{barcode} for hold {id}" } else { "{barcode}" }
  })
}

// Every pull list that isn't empty, as in "Central: E1 for hold 2; North: E2 for hold 1".
pub fn Person.all_pulls(self) -> Text {
  var lists = List<Text>()
  for at, name in branch_names {
    rows = @pull_list(at + 1)
    if not rows.is_empty() { lists.push("{name}: {rows.join(", ")}") }
  }

  lists.join("; ")
}

pub fn Person.late_page(self, branch_id: Int, query: Str = "") -> Reply {
  @client.get("/branches/{branch_id}/late-transits?{query}")
}

pub fn Person.late_list(self, branch_id: Int, query: Str = "") -> List<Text> {
  barcodes(@late_page(branch_id, query))
}

// ## Beginnings that several files share

// Leaves E1 shelved at Central, and E2 set aside at North for a hold that has ended. Returns Bob,
// whose hold 2 is next, and is for North too.
pub fn cancel_ahead_of_bob(dee: Person) -> Person {
  make_copy("E1", emma, central)
  make_copy("E2", emma, south)
  (ann, bob) = (make_patron("ann", cap: 3), make_patron("bob", cap: 3))
  _ = ann.place(emma, north)
  expect dee.check_in("E2", north) == "set_aside at North for hold 1"
  _ = bob.place(emma, north)
  expect dee.all_pulls() == "Central: E1 for hold 2"
  expect ann.client.delete("/holds/1").status() == 204
  bob
}

// Has E1, whose home is Central, sent from there to North for Ann. Returns her and her hold's id.
pub fn send_to_ann(dee: Person) -> (Person, Int) {
  make_copy("E1", emma, central)
  ann = make_patron("ann", cap: 3)
  hold = ann.place(emma, north)
  expect dee.check_in("E1", central) == "send to North for hold {hold}"
  (ann, hold)
}
