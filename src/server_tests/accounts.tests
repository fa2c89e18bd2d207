// Accounts and their tokens.
import keys
import server/scenarios { anonymous }
import /src/main { with_server }
import ./helpers/scene { add_account, admin, with_token }

with scenarios
with Keys, keys.KeyChecks = scene.test_keys()

test "only analysts hand out tokens, and a new token ends the last one" {
  with_server(() => {
    ann = add_account("ann", "volunteer")
    expect anonymous().post("/accounts/2/token", "").status() == 401
    expect ann.post("/accounts/2/token", "").status() == 403
    expect admin().post("/accounts/2/token", "").status() == 201
    expect ann.post("/accounts/2/token", "").status() == 401
  })
}

test "a token for the first account ends its last one, and works beside ADMIN_TOKEN" {
  with_server(() => {
    first = with_token("first", admin().post("/accounts/1/token", "").text_at("token"))
    second = with_token("second", admin().post("/accounts/1/token", "").text_at("token"))
    new_account = `{"name":"ann","role":"volunteer"}`
    expect first.post("/accounts", new_account).status() == 401
    expect second.post("/accounts", new_account).status() == 201
    expect admin().post("/accounts", new_account).status() == 201
  })
}
