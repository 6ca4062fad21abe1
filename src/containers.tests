import keys
import server/scenarios
import ./scene {
  created, empty, events, happen, make_clerk, make_empty, make_line, make_order, make_quota,
  manager, pass_days, post_acceptance, post_hire, post_lease, refusal, set_scene, with_server,
}

with scenarios
with Keys, keys.KeyChecks = scene.keys_for_server()

test "a box is hired once, on a known lease, from a day that has come" {
  with_server(() => {
    make_line()
    expect post_hire(1, "CHEAP").text_at("lessor") == "ACME"
    expect refusal(post_hire(1, "DEAR")) == "409 on_hire"
    expect post_hire(2, "UNKNOWN").text_at("field") == "lease"
    expect post_hire(2, "DEAR", "2027-03-02").text_at("field") == "hired_on"
    expect post_hire(12_345_678, "DEAR").text_at("field") == "number"
    _ = created(post_hire(2, "DEAR", "2027-03-01"))

    expect manager().get("/containers").int_at("items.size") == 2
    expect manager().get("/containers?lessor=BOLT").text_at("items.0.number") == "BOXU0000002"
    expect manager().get("/containers/BOXU0000003").status() == 404
  })
}

test "rent grows each day, and only managers see it" {
  with_server(() => {
    make_line()
    _ = created(post_hire(1, "DEAR", "2027-02-19"))
    expect manager().get("/containers/BOXU0000001/rent").body
      == `{"as_of":"2027-03-01","daily_rent":2.50,"days":10,"rent":25.00,"minimum_days_left":20}`
    pass_days(2)
    expect manager().get("/containers/BOXU0000001/rent").json_at("rent") == "30.00"
    expect make_clerk("ann", "EAST").get("/containers/BOXU0000001/rent").status() == 403
  })
}

test "a hire can be corrected, until the box is ordered back" {
  with_server(() => {
    make_line()
    make_empty(1, "CHEAP", "EAST")
    path = "/containers/BOXU0000001"
    expect manager().patch(path, `{"lease":"DEAR"}`).text_at("lessor") == "BOLT"
    expect manager().patch(path, `{"hired_on":"2027-01-30"}`).text_at("depot") == "EAST"
    expect manager().get("{path}/rent").json_at("rent") == "75.00"
    expect manager().patch(path, `{"hired_on":"2027-03-02"}`).text_at("field") == "hired_on"

    make_quota("BOLT", 1)
    _ = make_order(1)
    expect refusal(manager().patch(path, `{"lease":"CHEAP"}`)) == "409 ordered_back"
  })
}

// ## Earlier hires

const rent_path: Str = "/containers/BOXU0000002/rent"
const movements_path: Str = "/containers/BOXU0000002/movements"

// Box 2 goes back after 100 days at $1, and is hired again that day at $5. Returns its hires' ids.
fn hire_twice() -> (Int, Int) {
  set_scene("2027-01-08", empties: 1, quota: 1)
  make_empty(2, "CHEAP", "EAST", "2026-09-30")
  expect post_acceptance(manager(), "EAST", make_order(2), "2027-01-08").status() == 200
  _ = created(post_lease("FIVE", "ACME", 5.00))
  _ = created(post_hire(2, "FIVE", "2027-01-08"))
  hires = manager().get("/containers?number=BOXU0000002")
  (hires.int_at("items.0.id"), hires.int_at("items.1.id"))
}

test "each of a box's hires has its own rent and movements, and the latest is the default" {
  with_server(() => {
    (first, second) = hire_twice()
    expect manager().get("{rent_path}?hire={first}").body
      == `{"as_of":"2027-01-08","daily_rent":1.00,"days":100,"rent":100.00,"minimum_days_left":0,`
        + `"stopped_on":"2027-01-08"}`
    expect events(manager().get("{movements_path}?hire={first}")) == "arrived accepted"
    for query in ["?hire={second}", "?"] {
      expect manager().get("{rent_path}{query}").body
        == `{"as_of":"2027-01-08","daily_rent":5.00,"days":0,"rent":0.00,"minimum_days_left":0}`
      expect events(manager().get("{movements_path}{query}")) == ""
    }

    // The new hire goes on, and the first one's pages end where they did.
    happen("WEST", 2, "arrived", empty)
    pass_days(2)
    expect manager().get(rent_path).json_at("rent") == "10.00"
    expect manager().get("{rent_path}?hire={first}").json_at("rent") == "100.00"
    page = manager().get("{movements_path}?hire={first}&limit=1")
    rest = manager().get("{movements_path}?hire={first}&after={page.text_at("next")}")
    expect events(page) == "arrived" and events(rest) == "accepted"
  })
}

test "?hire= takes only that box's own hires, and shows a clerk no rent" {
  with_server(() => {
    (first, _) = hire_twice()
    anothers = manager().get("/containers/BOXU0000001").int_at("id")
    for path in [rent_path, movements_path] {
      for unknown in ["{anothers}", "999", "0", "-1", "99999999999999999999"] {
        expect manager().get("{path}?hire={unknown}").status() == 404
      }

      for malformed in ["first", "", "-", "2.5", "2x", "%202"] {
        reply = manager().get("{path}?hire={malformed}")
        expect reply.status() == 400 and reply.text_at("field") == "hire"
      }
    }

    ann = make_clerk("ann", "EAST")
    expect events(ann.get("{movements_path}?hire={first}")) == "arrived accepted"
    expect ann.get("{rent_path}?hire={first}").status() == 403
  })
}
