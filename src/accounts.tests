import keys
import server/scenarios { anonymous, start }
import ./scene { admin_token, created, make_clerk, make_places, manager, with_server, with_token }

with scenarios
with Keys, keys.KeyChecks = scene.keys_for_server()

test "only a manager hands out tokens, and a new token ends the last one" {
  with_server(() => {
    make_places()
    ann = make_clerk("ann", "EAST")
    expect ann.get("/ports").status() == 200 and anonymous().get("/ports").status() == 401
    expect ann.post("/accounts/2/token", "").status() == 403
    expect manager().post("/accounts/2/token", "").status() == 201
    expect ann.get("/ports").status() == 401
  })
}

test "a request for a token that's repeated with its key gets a new one, which ends the first" {
  with_server(() => {
    make_places()
    _ = make_clerk("ann", "EAST")
    client = manager().with_header("idempotency-key", "k")
    first = created(client.post("/accounts/2/token", "")).text_at("token")
    second = created(client.post("/accounts/2/token", "")).text_at("token")
    expect with_token("ann", first).get("/ports").status() == 401
    expect with_token("ann", second).get("/ports").status() == 200
  })
}

test "nobody gets a second token for the account that ADMIN_TOKEN opens" {
  with_server(() => {
    expect manager().post("/accounts", `{"name":"deputy","role":"manager"}`).int_at("id") == 2
    deputy = with_token("deputy", manager().post("/accounts/2/token", "").text_at("token"))
    expect deputy.post("/accounts/1/token", "").status() == 409
    expect manager().get("/leases").status() == 200
  })
}

// Account 1 is the first manager, 2 is a deputy and 3 is a clerk.
type AccountId = Int where 1 <= it <= 3
type TokenStep = replace(caller: AccountId, account: AccountId) | change_setting

test "of all the tokens that an account has had, only the latest works" (steps: [TokenStep; 8]) {
  with_server(() => {
    make_places()
    _ = manager().post("/accounts", `{"name":"deputy","role":"manager"}`)
    _ = manager().post("/accounts", `{"name":"ann","role":"clerk","depot":"EAST"}`)
    var latest = Map<Int, Text>(), ended = List<Text>()
    latest[1] = admin_token
    for id in 2..=3 {
      latest[id] = manager().post("/accounts/{id}/token", "").text_at("token")
    }

    for at, step in steps {
      match step {
        :change_setting => {
          ended.push(replace(edit latest[1], "the admin's token after step {at}"))
          Keys.put("ADMIN_TOKEN", latest[1].bytes)
          start([])
        }
        :replace(caller, account) => {
          reply = with_token("caller", latest[caller]).post("/accounts/{account}/token", "")
          if caller != 3 and account != 1 { expect reply.status() == 201 }
          if reply.status() == 201 {
            ended.push(replace(edit latest[account], reply.text_at("token")))
          }
        }
      }

      for _, token in latest {
        expect with_token("holder", token).get("/ports").status() == 200
      }

      for token in ended {
        expect with_token("holder", token).get("/ports").status() == 401
      }
    }
  })
}

test "a clerk works at one known depot, and a manager at none" {
  with_server(() => {
    make_places()
    for body in [
      `{"name":"ann","role":"clerk"}`,
      `{"name":"ann","role":"clerk","depot":"NOWHERE"}`,
      `{"name":"ann","role":"manager","depot":"EAST"}`,
    ] {
      expect manager().post("/accounts", body).status() == 400
    }

    _ = make_clerk("ann", "EAST")
    expect manager().get("/accounts").json_at("items.1")
      == `{"id":2,"name":"ann","role":"clerk","depot":"EAST"}`
  })
}
