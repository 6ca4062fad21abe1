import keys
import server/scenarios { Reply, anonymous, served_routes }
import server/test_db
import ./scene {
  created, damage, events, happen, laden, make_away, make_booking, make_clerk, make_expected,
  manager, post_event, post_order, proposed, refusal, set_scene, with_server,
}

with scenarios
with Keys, keys.KeyChecks = scene.keys_for_server()

// Returns the name that the request was refused for.
fn unknown_name(reply: Reply) -> Text {
  expect refusal(reply) == "400 unknown_name"
  reply.text_at("field")
}

test "a write that takes nothing refuses a body, and changes nothing" {
  with_server(() => {
    set_scene("2027-01-09", empties: 1)
    make_away([2])
    happen("EAST", 2, "arrived", laden)
    make_booking("B", "EAST", 1, "2027-01-20")
    ann = make_clerk("ann", "EAST")

    expect unknown_name(post_event(ann, "EAST", 2, "emptied", `{"repair_cost":900}`))
      == "repair_cost"
    expect ann.get("/containers/BOXU0000002").json_at("is_laden") == "true"
    expect ann.get("/containers/BOXU0000002/movements").int_at("items.size") == 1

    expect unknown_name(post_event(ann, "EAST", 1, "left", `{"booking":"B"}`)) == "booking"
    expect post_event(ann, "EAST", 1, "left", "junk").status() == 400
    expect ann.get("/containers/BOXU0000001").text_at("depot") == "EAST"

    expect post_event(ann, "EAST", 2, "emptied", `{}`).status() == 200
    expect post_event(ann, "EAST", 1, "left").status() == 200

    expect unknown_name(manager().post("/accounts/2/token", `{"expires_on":"2027-02-01"}`))
      == "expires_on"
    expect ann.get("/ports").status() == 200
  })
}

test "a query name that the route doesn't take is refused, and changes nothing" {
  with_server(() => {
    set_scene("2027-01-09", empties: 1)
    for (path, name) in [
      ("/plan?count-expected=false", "count-expected"),
      ("/plan?horizon=30", "horizon"),
      ("/containers/BOXU0000001/rent?hire_id=1", "hire_id"),
      ("/returns?port=", "port"),
    ] {
      expect unknown_name(manager().get(path)) == name
      expect anonymous().get(path).status() == 401
    }

    order = manager().post("/returns?dry_run=true", `{"containers":["BOXU0000001"]}`)
    expect unknown_name(order) == "dry_run"
    expect manager().get("/containers/BOXU0000001").json_at("is_set_aside") == "false"

    expect manager().get("/containers?depot=EAST&limit=1").status() == 200
    expect anonymous().get("/healthz?probe=1").status() == 200
  })
}

test "an unknown query name is refused ahead of another depot's clerk" {
  with_server(() => {
    set_scene("2027-01-09", empties: 1)
    (bo, path) = (make_clerk("bo", "WEST"), "/depots/EAST/containers/BOXU0000001/left")
    expect unknown_name(bo.post("{path}?x=1", "")) == "x"
    expect bo.post(path, "").status() == 403
    expect events(bo.get("/containers/BOXU0000001/movements")) == "arrived"
  })
}

test "a known query name may be empty, but can't be sent twice" {
  with_server(() => {
    set_scene("2027-01-09", empties: 1)
    expect proposed("?port=") == [1]
    expect manager().get("/plan?port=").body == manager().get("/plan").body
    for path in [
      "/plan?horizon_days=30&horizon_days=90",
      "/ports?limit=1&limit=1",
      "/containers?depot=EAST&depot=WEST",
    ] {
      expect manager().get(path).status() == 400
    }
  })
}

// ## Every route, including any that's added later

// Account 2 is a clerk and return 2 is open. Box 1 is laden, damaged and expected, so each write
// that takes nothing would succeed.
fn make_a_row_for_each_path() {
  set_scene("2027-01-09", empties: 3)
  _ = make_clerk("ann", "EAST")
  _ = created(post_order([2, 3]))
  make_booking("B", "EAST", 1)
  happen("EAST", 1, "left")
  happen("EAST", 1, "arrived", laden)
  damage(1, 5.00)
  make_expected("EAST", [1], "2027-01-20")
}

table value_of(segment: Str) -> Str? {
  ":code"   => "B"
  ":depot"  => "EAST"
  ":id"     => "2"
  ":lessor" => "ACME"
  ":month"  => "2027-01"
  ":number" => "BOXU0000001"
  ":port"   => "NLRTM"
  else      => none
}

// Returns the method and a path of each route but the health check.
fn all_routes() -> List<(Text, Text)> {
  routes = served_routes().filter(((_, pattern)) => pattern != "/healthz")
  expect routes.size >= 30
  routes.map(((method, pattern)) => {
    (method, pattern.split('/').map(segment => value_of(segment) else segment).join("/"))
  })
}

fn all_rows() -> List<List<Text?>> {
  test_db.rows("""
    select account::text from account union select booking::text from booking
    union select container::text from container union select depot::text from depot
    union select hand_back::text from hand_back union select lease::text from lease
    union select lessor::text from lessor union select movement::text from movement
    union select port::text from port union select quota::text from quota
    order by 1
    """)
}

test "no route takes a body with a field that it doesn't know, or one that isn't an object" {
  with_server(() => {
    make_a_row_for_each_path()
    before = all_rows()
    var unrefused = List<Text>()
    for (method, path) in all_routes() {
      for value in ["900", "null", `""`, `{}`] {
        reply = manager().call(method, path, `{"surplus":` + value + "}")
        if not reply.contains(`"code":"unknown_name","field":"surplus"`) or reply.status() != 400 {
          unrefused.push_unique("{method} {path}")
        }
      }

      for body in ["junk", "surplus=1", " ", "null", "0", `""`, "[]", "[\{}]", `{}{}`, "\{"] {
        if manager().call(method, path, body).status() != 400 {
          unrefused.push_unique("{method} {path}")
        }
      }
    }

    expect unrefused == []
    expect all_rows() == before
  })
}

test "a write that takes nothing works with an empty body, or an object with no fields" {
  body = each("", `{}`, " \{ }\n")
  with_server(() => {
    make_a_row_for_each_path()
    expect manager().post("/accounts/2/token", body).status() == 201
    expect manager().post("/returns/2/cancel", body).status() == 200
    expect manager().post("/depots/EAST/expected/BOXU0000001/cancel", body).status() == 200
    for event in ["emptied", "repaired", "left"] { happen("EAST", 1, event, body) }
  })
}

// Each query name that some route takes, with a value that it can have.
const known_names: List<(Text, Text)> = [
  ("after", ""),
  ("count_expected", "false"),
  ("depot", "EAST"),
  ("expected_at", "EAST"),
  ("hire", "1"),
  ("horizon_days", "30"),
  ("lessor", "ACME"),
  ("limit", "1"),
  ("number", "BOXU0000001"),
  ("place", "depot"),
  ("port", "NLRTM"),
  ("status", "canceled"),
]

// No name can have the value "!", so a route that lets one through hasn't read it.
test "no route ignores a query name, whether or not it's another route's" {
  with_server(() => {
    make_a_row_for_each_path()
    before = all_rows()
    var unrefused = List<Text>()
    for (method, path) in all_routes() {
      for (name, _) in known_names {
        reply = manager().call(method, "{path}?{name}=!", "")
        if reply.status() != 400 or not reply.text_at("error").starts_with(name) {
          unrefused.push_unique("{method} {path}")
        }
      }
    }

    expect unrefused == []
    expect all_rows() == before
  })
}

test "an unknown query name is refused however it's written, and wherever it comes" {
  with_server(() => {
    make_a_row_for_each_path()
    for (method, path) in all_routes() {
      for query in ["x", "x=", "x=1&x=2", "%78=%zz", "&x=1&"] {
        expect unknown_name(manager().call(method, "{path}?{query}", "")) == "x"
      }
    }

    for name in ["LIMIT", "limit[]", "limi", "limits", "%zz", "?limit"] {
      expect unknown_name(manager().get("/ports?limit=1&{name}=1&after=")) == name
    }

    expect refusal(manager().get("/ports?=1")) == "400 unknown_name"
    expect manager().call("HEAD", "/ports?x=1", "").status() == 400
  })
}

test "each route still takes its own query names" {
  with_server(() => {
    make_a_row_for_each_path()
    taken = all_routes().filter_map(((method, path)) => {
      if method != "GET" { return none }
      names = known_names.filter(
        ((name, value)) => manager().get("{path}?{name}={value}").status() == 200
      )
      if names.is_empty() { none } else { "{path} {names.map(((name, _)) => name).join(" ")}" }
    })

    expect taken.sorted() == [
      "/accounts after limit",
      "/bookings after depot limit status",
      "/containers after depot expected_at lessor limit number place",
      "/containers/BOXU0000001/movements after hire limit",
      "/containers/BOXU0000001/rent hire",
      "/depots after limit",
      "/leases after limit",
      "/lessors after limit",
      "/plan count_expected horizon_days port",
      "/ports after limit",
      "/quotas/2027-01 after limit",
      "/returns after depot limit status",
    ]

    for query in ["", "&", "%6cimit=1"] { expect manager().get("/ports?{query}").status() == 200 }
    expect manager().call("HEAD", "/ports?limit=1", "").status() == 200
  })
}

test "a caller who may not use a route is told that, whatever else is wrong" {
  with_server(() => {
    make_a_row_for_each_path()
    body = `{"surplus":1}`
    for (method, path) in all_routes() {
      expect anonymous().call(method, "{path}?surplus=1", body).status() == 401
    }

    bo = make_clerk("bo", "WEST")
    expect bo.call("GET", "/plan?surplus=1", body).status() == 403
    expect bo.post("/returns/2/cancel?surplus=1", body).status() == 403
    expect post_event(bo, "EAST", 1, "left", body).status() == 403
  })
}
