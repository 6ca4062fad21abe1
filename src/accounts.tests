import keys
import server/scenarios { anonymous }
import ./scene { make_clerk, make_places, manager, with_server, with_token }

with scenarios
with Keys, keys.KeyChecks = scene.keys_for_server()

test "only a manager hands out tokens, and a new token ends the last one" {
  with_server(() => {
    make_places()
    ann = make_clerk("ann", "EAST")
    expect ann.get("/ports").status() == 200 and anonymous().get("/ports").status() == 401
    expect ann.post("/accounts/2/token", "").status() == 403
    expect manager().post("/accounts/2/token", "").status() == 201
    expect ann.get("/ports").status() == 401
  })
}

test "nobody gets a second token for the account that ADMIN_TOKEN opens" {
  with_server(() => {
    expect manager().post("/accounts", `{"name":"deputy","role":"manager"}`).int_at("id") == 2
    deputy = with_token("deputy", manager().post("/accounts/2/token", "").text_at("token"))
    expect deputy.post("/accounts/1/token", "").status() == 409
    expect manager().get("/leases").status() == 200
  })
}

test "a clerk works at one known depot, and a manager at none" {
  with_server(() => {
    make_places()
    for body in [
      `{"name":"ann","role":"clerk"}`,
      `{"name":"ann","role":"clerk","depot":"NOWHERE"}`,
      `{"name":"ann","role":"manager","depot":"EAST"}`,
    ] {
      expect manager().post("/accounts", body).status() == 400
    }

    _ = make_clerk("ann", "EAST")
    expect manager().get("/accounts").json_at("items.1")
      == `{"id":2,"name":"ann","role":"clerk","depot":"EAST"}`
  })
}
