// Tests that find each route by themselves, including any that's added later.
import json
import keys
import server/access_test { Customer }
import server/request_search
import server/scenarios
import server/test_db
import ./scene {
  created, empty, happen, laden, make_booking, make_clerk, make_depot, make_empty, make_lessor,
  make_order, make_port, make_quota, manager, post_acceptance, post_lease, post_order, with_server,
}

with scenarios
with Keys, keys.KeyChecks = scene.keys_for_server()

// Sets up a depot whose port, lessor, lease and booking share its code, with a box in each state.
// Its port has a second depot, where its clerk has no business.
fn set_up_depot(name: Str) -> Customer {
  code = name.upper_ascii()
  first = if name == access_test.names[0] { 10 } else { 20 }
  make_port(code)
  make_depot(code, code)
  make_lessor(code)
  _ = created(post_lease(code, code, 1.00, 30))
  make_quota(code, 4, 10.00, code)
  make_booking(code, code, 2)

  for serial in first..first + 6 { make_empty(serial, code, code) }
  happen(code, first, "collected", json.object().put("booking", code).finish())
  happen(code, first, "arrived", laden)
  happen(code, first + 1, "damaged", `{"repair_cost":20}`)
  happen(code, first + 1, "repaired")
  happen(code, first, "emptied")
  happen(code, first, "left")
  expect post_acceptance(manager(), code, make_order(first + 2), "2027-03-01").status() == 200
  expect manager().post("/returns/{make_order(first + 3)}/cancel", "").status() == 200

  neighbor = "{code}-2"
  make_depot(neighbor, code)
  make_booking(neighbor, neighbor, 1)
  for serial in first + 6..first + 8 { make_empty(serial, code, neighbor) }
  _ = created(post_order([first + 3, first + 6]))
  _ = created(manager().post("/accounts", `{"name":"deputy","role":"manager"}`))
  for path in ["/plan", "/quotas/2027-03", "/ports/{code}/stock"] { _ = manager().get(path) }

  clerk = make_clerk(name, code)
  Customer {
    people: [manager(), clerk],
    refused: [
      (clerk, "POST PUT PATCH DELETE /* except /depots/:depot/*"),
      (clerk, "GET /accounts /leases /plan /quotas/* /ports/:port/stock /containers/:number/rent"),
    ],
    never_changes: [
      ([clerk], "select * from container where depot <> {code} order by id"),
      ([clerk], "select * from movement where depot <> {code} order by id"),
      ([clerk], "select * from booking where depot <> {code} order by code"),
      ([clerk], "select * from hand_back where depot <> {code} order by id"),
    ],
  }
}

test "a clerk changes only their own depot, and is refused by the managers' routes" {
  set_time_limit(10m)
  access_test.run(with_server, set_up_depot, [:shared("/*")], read_rows: test_db.rows)
}

test "no run of requests panics, or breaks one of the database's rules" (
  seed: request_search.Seed,
) {
  set_time_limit(10m)
  request_search.run(with_server, seed, set_up_depot, requests: 400)
}
