// Tests that find each route by themselves, including any that's added later.
import json
import keys
import server/access_test { Customer }
import server/request_search
import server/scenarios
import server/test_db
import server/two_worlds
import ./terms { Usd }
import ./scene {
  box_number, cancel_expected, cancel_order, created, damage, happen, laden, make_booking,
  make_clerk, make_depot, make_empty, make_expected, make_lessor, make_order, make_port, make_quota,
  manager, post_acceptance, post_event, post_expected, post_hire, post_lease, post_order, put_quota,
  with_server,
}

with scenarios
with Keys, keys.KeyChecks = scene.keys_for_server()

// Sets up a depot whose port, lessor, lease and booking share its code, with a box in each state.
// Its port has a second depot, where its clerk has no business.
fn set_up_depot(name: Str) -> Customer {
  code = name.upper_ascii()
  first = if name == access_test.names[0] { 10 } else { 20 }
  make_port(code)
  make_depot(code, code)
  make_lessor(code)
  _ = created(post_lease(code, code, 1.00, 30))
  make_quota(code, 4, 10.00, code)
  make_booking(code, code, 2)

  for serial in first..first + 6 { make_empty(serial, code, code) }
  happen(code, first, "collected", json.object().put("booking", code).finish())
  happen(code, first, "arrived", laden)
  damage(first + 1, 20.00, code)
  happen(code, first + 1, "repaired")
  happen(code, first, "emptied")
  happen(code, first, "left")
  expect post_acceptance(manager(), code, make_order(first + 2), "2027-03-01").status() == 200
  returned = "/containers/{box_number(first + 2)}"
  ended = manager().get(returned).int_at("id")
  _ = created(post_hire(first + 2, code, "2027-03-01"))
  for part in ["rent", "movements"] { _ = manager().get("{returned}/{part}?hire={ended}") }
  cancel_order(make_order(first + 3))

  neighbor = "{code}-2"
  make_depot(neighbor, code)
  make_booking(neighbor, neighbor, 1)
  for serial in first + 6..first + 8 { make_empty(serial, code, neighbor) }
  _ = created(post_order([first + 3, first + 6]))
  for serial in first + 8..first + 10 { _ = created(post_hire(serial, code)) }
  make_expected(neighbor, [first + 8], "2027-03-09")
  make_expected(code, [first, first + 9], "2027-03-09")
  expect cancel_expected(manager(), code, first).status() == 200
  make_expected(code, [first], "2027-03-10")
  _ = manager().get("/containers?expected_at={code}")
  _ = created(manager().post("/accounts", `{"name":"deputy","role":"manager"}`))
  for path in ["/plan", "/quotas/2027-03", "/ports/{code}/stock"] { _ = manager().get(path) }

  clerk = make_clerk(name, code)
  Customer {
    people: [manager(), clerk],
    refused: [
      (clerk, "POST PUT PATCH DELETE /* except /depots/:depot/*"),
      (clerk, "GET /accounts /leases /plan /quotas/* /ports/:port/stock /containers/:number/rent"),
    ],
    never_changes: [
      ([clerk], "select * from container where depot <> {code} order by id"),
      ([clerk], "select * from movement where depot <> {code} order by id"),
      ([clerk], "select * from booking where depot <> {code} order by code"),
      ([clerk], "select * from hand_back where depot <> {code} order by id"),
    ],
  }
}

test "a clerk changes only their own depot, and is refused by the managers' routes" {
  set_time_limit(10m)
  access_test.run(with_server, set_up_depot, [:shared("/*")], read_rows: test_db.rows)
}

test "no run of requests panics, or breaks one of the database's rules" (
  seed: request_search.Seed,
) {
  set_time_limit(10m)
  request_search.run(with_server, seed, set_up_depot, requests: 400)
}

// A clerk is refused by these before their handlers run, as the access test shows.
const managers_writes: [Str] = [
  "POST /accounts",
  "POST /accounts/:id/token",
  "POST /ports",
  "POST /depots",
  "POST /lessors",
  "POST /leases",
  "POST /containers",
  "PATCH /containers/:number",
  "POST /bookings",
  "PATCH /bookings/:code",
  "PUT /quotas/:month/:port/:lessor",
  "POST /returns",
  "POST /returns/:id/cancel",
]

fn agree_on(daily_rent: Usd, return_fee: Usd) -> scenarios.Reply {
  _ = created(post_lease("L1", "ACME", daily_rent))
  put_quota("ACME", 3, return_fee)
}

test "a clerk can't tell what the line pays in rent or in return fees" {
  set_time_limit(10m)
  two_worlds.run(with_server, worlds => {
    make_port("NLRTM")
    make_depot("EAST", "NLRTM")
    make_lessor("ACME")
    clerk = make_clerk("ann", "EAST")

    // A return saves money in one world, and loses it in the other.
    _ = worlds.secretly_either(
      owner: manager(),
      outsiders: [clerk],
      () => agree_on(2.50, 10.00),
      () => agree_on(0.75, 400.00),
    )

    for serial in 1..=3 { make_empty(serial, "L1", "EAST") }
    make_booking("B1", "EAST", 1)
    (first, second) = (make_order(1), make_order(2))
    expect post_acceptance(clerk, "EAST", first, "2027-03-01").status() == 200
    expect post_acceptance(clerk, "EAST", second, "2027-03-02").status() == 400
    expect post_event(clerk, "EAST", 2, "left").status() == 409
    expect post_event(clerk, "EAST", 3, "collected", `{"booking":"B1"}`).status() == 200
    expect post_expected(clerk, "EAST", [3], "2027-03-09").status() == 200
    happen("EAST", 3, "arrived", laden)
    expect cancel_expected(clerk, "EAST", 3).status() == 200
    expect post_event(clerk, "EAST", 3, "emptied").status() == 200

    ended = clerk.get("/containers/BOXU0000001").int_at("id")
    _ = created(post_hire(1, "L1", "2027-03-01"))
    expect clerk.get("/containers/BOXU0000001/movements?hire={ended}").status() == 200
  }, except: managers_writes)
}
