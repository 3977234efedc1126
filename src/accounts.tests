import server/scenarios { anonymous }
import ./scene { admin, with_server, with_token }

with scenarios

test "an administrator adds an account, and a stranger can't" {
  with_server(() => {
    body = `{"name":"ann","role":"patron"}`
    expect anonymous().post("/accounts", body).status() == 401
    expect with_token("eve", "a guess at the admin's token").post("/accounts", body).status() == 401
    expect admin().post("/accounts", body).int_at("id") == 2
    expect admin().post("/accounts", `{"name":"ann","role":"mayor"}`).status() == 400
  })
}
