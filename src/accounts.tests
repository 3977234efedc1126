import tasks
import server/scenarios { TestClient, anonymous, kill, start, wait }
import ./access { Role }
import ./overlap
import ./scene {
  add_person, admin, all_rows, central, emma, make_copy, make_title, refusal, set_cap, with_library,
  with_server, with_token, with_upgraded_server,
}
import ./database

with scenarios

test "an administrator adds an account, and a stranger can't" {
  with_server(() => {
    body = `{"name":"ann","role":"patron"}`
    expect anonymous().post("/accounts", body).status() == 401
    expect with_token("eve", "a guess at the admin's token").post("/accounts", body).status() == 401
    expect admin().post("/accounts", body).int_at("id") == 2
    expect admin().post("/accounts", `{"name":"ann","role":"mayor"}`).status() == 400
  })
}

test "only administrators add accounts and hand out tokens" {
  with_server(() => {
    body = `{"name":"eve","role":"admin"}`
    for person in [add_person("ann", :patron), add_person("dee", :desk)] {
      expect person.client.post("/accounts", body).status() == 403
      expect person.client.post("/accounts/1/token", "").status() == 403
    }

    expect add_person("ada", :admin).client.post("/accounts", body).status() == 201
    expect admin().post("/accounts/99/token", "").status() == 404
  })
}

test "staff list the accounts, and patrons don't" {
  with_server(() => {
    (ann, dee) = (add_person("ann", :patron), add_person("dee", :desk))
    expect dee.client.get("/accounts").json_at("items.1") == `{"id":2,"name":"ann","role":"patron"}`
    expect ann.client.get("/accounts").status() == 403
  })
}

test "a new token ends the last one" {
  with_server(() => {
    dee = add_person("dee", :desk)
    token = admin().post("/accounts/{dee.id}/token", "").text_at("token")
    expect dee.client.get("/accounts").status() == 401
    expect with_token("dee", token).get("/accounts").status() == 200
  })
}

test "a token that's issued twice under one key is new each time, and only the second signs in" {
  with_server(() => {
    (bob, with_key) = (add_person("bob", :patron), admin().with_header("idempotency-key", "once"))
    first = with_key.post("/accounts/{bob.id}/token", "").text_at("token")
    second = with_key.post("/accounts/{bob.id}/token", "").text_at("token")
    expect first != second
    expect with_token("bob", first).get("/holds").status() == 401
    expect with_token("bob", second).get("/holds").status() == 200
  })
}

test "the first administrator is issued no token, and is shut out by changing ADMIN_TOKEN" {
  with_server(() => {
    ada = add_person("ada", :admin)
    for client in [admin(), ada.client] {
      expect refusal(client.post("/accounts/1/token", "")) == "409 uses_admin_token"
    }

    kill()
    start(["ADMIN_TOKEN=the successor's admin token"])
    expect admin().get("/accounts").status() == 401
    expect with_token("successor", "the successor's admin token").get("/accounts").status() == 200
    expect ada.client.get("/accounts").status() == 200
  })
}

// Takes README.md's steps to shut out whoever had ADMIN_TOKEN, and returns the new administrator.
fn shut_out_last_admin() -> TestClient {
  kill()
  start(["ADMIN_TOKEN=the successor's admin token"])
  successor = with_token("successor", "the successor's admin token")
  var after = ""
  loop {
    page = successor.get("/accounts?limit=3&after={after}")
    for at in 0..page.int_at("items.size") {
      id = page.int_at("items.{at}.id")
      if id != 1 {
        expect successor.post("/accounts/{id}/token", "").status() == 201
      }
    }

    if not page.contains(`"next"`) { return successor }
    after = page.text_at("next")
  }
}

test "README.md's steps shut out someone who had ADMIN_TOKEN and added an administrator" {
  with_server(() => {
    accomplice = add_person("mal", :admin)
    successor = shut_out_last_admin()
    for client in [admin(), accomplice.client] { expect client.get("/accounts").status() == 401 }
    expect successor.get("/accounts").status() == 200
  })
}

// The ways in which an administrator can get another token. Accounts 2 to 4 are other people's.
type HonestAccount = Int where 2 <= it <= 4
type Foothold = add_account(Role) | take_over(HonestAccount)
type Footholds = List<Foothold> where it.size <= 6

test "README.md's steps end every token that someone got by having ADMIN_TOKEN" (
  footholds: Footholds,
) {
  set_time_limit(5m)
  with_server(() => {
    for role in Role.all { _ = add_person("honest", role) }
    var stolen: List<TestClient> = [admin()]
    for at, foothold in footholds {
      stolen.push(match foothold {
        :add_account(role) => add_person("mal {at}", role).client
        :take_over(id) => {
          with_token("mal {at}", admin().post("/accounts/{id}/token", "").text_at("token"))
        }
      })
    }

    _ = shut_out_last_admin()
    for client in stolen { expect client.get("/branches").status() == 401 }
  })
}

// Each account's token is its id, 64 times over.
const issued_tokens: Sql = """
  insert into account (name, role) values ('ada', 'admin'), ('dee', 'desk');
  update account set token_hash = sha256(repeat(id::text, 64)::bytea)
  """

test "an upgrade ends the token that the first administrator was issued, and no other" {
  with_upgraded_server(database.before_hold_limits, issued_tokens, () => {
    [first, ada, dee] = ["1", "2", "3"].map(id => with_token(id, id.repeat(64))) else panic("three")
    expect first.get("/accounts").status() == 401
    expect first.post("/accounts", `{"name":"mal","role":"admin"}`).status() == 401
    for client in [admin(), ada] {
      expect client.get("/accounts").status() == 200
      expect refusal(client.post("/accounts/1/token", "")) == "409 uses_admin_token"
    }

    expect dee.post("/accounts/1/token", "").status() == 403
  })
}

test "an administrator who is being shut out can't issue themselves another token" {
  with_server(() => {
    eve = add_person("eve", :admin)
    path = "/accounts/{eve.id}/token"

    // She has signed in, and holds back the end of her request until her token has been replaced.
    (hers, replacement) = tasks.all(
      () => eve.client.with_slow_body(1s).post(path, `{}`),
      () => {
        wait(300ms)
        admin().post(path, "").text_at("token")
      },
    )
    expect hers.status() == 401
    expect with_token("successor", replacement).get("/accounts").status() == 200
  })
}

test "a token that's replaced between its check and its write can't issue another" {
  with_server(() => {
    eve = add_person("eve", :admin)
    path = "/accounts/{eve.id}/token"
    (hers, replacement) = overlap.run(
      :before_its_first_write,
      () => eve.client.post(path, ""),
      () => admin().post(path, "").text_at("token"),
    )
    expect hers.status() == 401
    expect with_token("successor", replacement).get("/accounts").status() == 200
  })
}

// A request for each route that writes, with the least role that may send it. Its sender has
// account 3 and hold 1.
const writes: List<(Role, Text, Text, Text)> = [
  (:patron, "POST", "/holds", `{"title_id":2,"pickup_branch_id":1}`),
  (:patron, "PATCH", "/holds/1", `{"is_frozen":true}`),
  (:patron, "DELETE", "/holds/1", `{}`),
  (:desk, "POST", "/check-ins", `{"barcode":"E1","branch_id":1}`),
  (:desk, "POST", "/check-outs", `{"barcode":"E1","branch_id":1,"card_id":3}`),
  (:desk, "POST", "/losses", `{"barcode":"E1"}`),
  (:desk, "POST", "/skips", `{"barcode":"E1"}`),
  (:admin, "POST", "/branches", `{"name":"East"}`),
  (:admin, "PATCH", "/branches/1", `{"is_pulling":false}`),
  (:admin, "POST", "/titles", `{"name":"Ulysses"}`),
  (:admin, "POST", "/copies", `{"barcode":"E2","title_id":1,"home_branch_id":1}`),
  (:admin, "POST", "/accounts", `{"name":"mal","role":"admin"}`),
  (:admin, "POST", "/accounts/2/token", `{}`),
  (:admin, "PUT", "/cards/3", `{"cap":9}`),
]

test "a write saves nothing once its token has been replaced, and otherwise does however slow it is" {
  ((role, method, path, body), is_replaced) = (each(writes), each(true, false))
  with_library(_ => {
    eve = add_person("eve", role)
    set_cap(eve, 5)
    make_copy("E1", emma, central)
    _ = (make_title("Dune"), eve.place(emma, central))

    (reply, before) = tasks.all(
      () => eve.client.with_slow_body(1s).call(method, path, body),
      () => {
        wait(300ms)
        if is_replaced {
          expect admin().post("/accounts/{eve.id}/token", "").status() == 201
        }

        all_rows()
      },
    )
    expect if is_replaced { reply.status() == 401 } else { reply.status() < 300 }
    expect (all_rows() == before) == is_replaced
  })
}
