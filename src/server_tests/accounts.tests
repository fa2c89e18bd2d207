// Accounts and their tokens.
import keys
import server/scenarios { anonymous }
import /src/main { with_server }
import ./helpers/scene { add_account, admin }

with scenarios
with Keys, keys.KeyChecks = scene.test_keys()

test "only analysts hand out tokens, and a new token ends the last one" {
  with_server(() => {
    ann = add_account("ann", "volunteer")
    expect anonymous().post("/accounts/2/token", "").status() == 401
    expect ann.post("/accounts/2/token", "").status() == 403
    expect admin().post("/accounts/2/token", "").status() == 201
    expect ann.post("/accounts/2/token", "").status() == 401
  })
}
