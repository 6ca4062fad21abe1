import keys
import server/scenarios { anonymous }
import ./scene { make_clerk, manager, with_server }

with scenarios
with Keys, keys.KeyChecks = scene.keys_for_server()

test "only a manager hands out tokens, and a new token ends the last one" {
  with_server(() => {
    ann = make_clerk("ann")
    expect ann.get("/ports").status() == 200 and anonymous().get("/ports").status() == 401
    expect ann.post("/accounts/2/token", "").status() == 403
    expect manager().post("/accounts/2/token", "").status() == 201
    expect ann.get("/ports").status() == 401
  })
}
