import tasks
import server/scenarios { anonymous, wait }
import ./scene { add_person, admin, with_server, with_token }

with scenarios

test "an administrator adds an account, and a stranger can't" {
  with_server(() => {
    body = `{"name":"ann","role":"patron"}`
    expect anonymous().post("/accounts", body).status() == 401
    expect with_token("eve", "a guess at the admin's token").post("/accounts", body).status() == 401
    expect admin().post("/accounts", body).int_at("id") == 2
    expect admin().post("/accounts", `{"name":"ann","role":"mayor"}`).status() == 400
  })
}

test "only administrators add accounts and hand out tokens" {
  with_server(() => {
    body = `{"name":"eve","role":"admin"}`
    for person in [add_person("ann", :patron), add_person("dee", :desk)] {
      expect person.client.post("/accounts", body).status() == 403
      expect person.client.post("/accounts/1/token", "").status() == 403
    }

    expect add_person("ada", :admin).client.post("/accounts", body).status() == 201
    expect admin().post("/accounts/99/token", "").status() == 404
  })
}

test "staff list the accounts, and patrons don't" {
  with_server(() => {
    (ann, dee) = (add_person("ann", :patron), add_person("dee", :desk))
    expect dee.client.get("/accounts").json_at("items.1") == `{"id":2,"name":"ann","role":"patron"}`
    expect ann.client.get("/accounts").status() == 403
  })
}

test "a new token ends the last one" {
  with_server(() => {
    dee = add_person("dee", :desk)
    token = admin().post("/accounts/{dee.id}/token", "").text_at("token")
    expect dee.client.get("/accounts").status() == 401
    expect with_token("dee", token).get("/accounts").status() == 200
  })
}

test "an administrator who is being shut out can't issue themselves another token" {
  with_server(() => {
    eve = add_person("eve", :admin)
    path = "/accounts/{eve.id}/token"

    // She has signed in, and holds back the end of her request until her token has been replaced.
    (hers, replacement) = tasks.all(
      () => eve.client.with_slow_body(1s).post(path, `{}`),
      () => {
        wait(300ms)
        admin().post(path, "").text_at("token")
      },
    )
    expect hers.status() == 401
    expect with_token("successor", replacement).get("/accounts").status() == 200
  })
}
