import keys
import tasks
import server/scenarios
import ./scene {
  box_number, cancel_order, concerns, created, damage, empty, events, go_to, happen, laden,
  make_booking, make_clerk, make_empty, make_expected, make_order, make_quota, manager, pass_days,
  post_acceptance, post_cancellation, post_event, post_hire, post_lease, post_order, put_quota,
  refusal, set_scene, stock, with_server,
}

with scenarios
with Keys, keys.KeyChecks = scene.keys_for_server()

test "an order sets its box aside and holds quota, until it's canceled" {
  with_server(() => {
    set_scene("2027-03-01", empties: 3, quota: 1)
    id = make_order(1)
    expect manager().get("/returns?depot=EAST&status=ordered").json_at("items")
      == `[{"id":1,"number":"BOXU0000001","lessor":"ACME","depot":"EAST","status":"ordered","ordered_on":"2027-03-01"}]`
    expect manager().get("/ports/NLRTM/stock").int_at("totals.0.spare") == 2
    expect refusal(post_event(manager(), "EAST", 1, "left")) == "409 set_aside"
    expect refusal(post_order([1])) == "409 not_available"
    expect refusal(post_order([2])) == "409 over_quota"
    expect put_quota("ACME", 0).status() == 409

    expect post_cancellation(id).text_at("status") == "canceled"
    expect refusal(post_cancellation(id)) == "409 not_open"
    happen("EAST", 1, "left")
    _ = make_order(2)
  })
}

test "an order with one bad box is refused whole, and says which" {
  with_server(() => {
    set_scene("2027-03-01", empties: 3, quota: 9)
    make_booking("B1", "WEST", 3)
    make_empty(4, "CHEAP", "EAST", "2027-01-31")
    make_empty(5, "CHEAP", "ELBE")
    _ = created(post_hire(6, "CHEAP"))
    happen("EAST", 6, "arrived", laden)

    for (serial, code) in [(5, "no_quota"), (6, "not_available"), (7, "not_available")] {
      reply = post_order([1, serial])
      expect refusal(reply) == "409 {code}" and reply.text_at("field") == "containers[1]"
    }

    expect refusal(post_order([4])) == "409 in_minimum_period"
    expect refusal(post_order([1, 2])) == "409 needed_for_bookings"
    expect post_order([1, 1]).status() == 400 and post_order([]).status() == 400
    expect manager().get("/returns").int_at("items.size") == 0

    pass_days(1)
    make_quota("ACME", 1, port: "DEHAM")
    expect created(post_order([4, 5])).int_at("returns.size") == 2
  })
}

test "orders made at once share neither the last of a quota nor the last spare box" {
  is_quota_scarce = each(true, false)
  with_server(() => {
    set_scene("2027-03-01", empties: 3, quota: if is_quota_scarce { 1 } else { 9 })
    make_quota("BOLT", 9)
    make_empty(4, if is_quota_scarce { "CHEAP" } else { "DEAR" }, "EAST")
    if not is_quota_scarce { make_booking("B1", "EAST", 3) }
    expect tasks.map_index(4, at => post_order([at + 1]).status()).sorted() == [201, 409, 409, 409]
    expect manager().get("/returns").int_at("items.size") == 1
  })
}

// This runs many times, and loses a different reply inside `simulate` each time.
test "a retry gets the first order, even if a reply is lost" {
  with_server(() => {
    set_scene("2027-03-01", empties: 3, quota: 1)
    client = manager().with_header("idempotency-key", "k")
    body = `{"containers":["BOXU0000001"]}`
    _ = simulate(only: [:lost_reply], () => client.post("/returns", body))
    expect client.post("/returns", body).status() == 201
    expect manager().get("/returns").int_at("items.size") == 1
  })
}

test "rent stops on the day of acceptance, and not on the day of the order" {
  with_server(() => {
    set_scene("2027-03-01", empties: 3, quota: 1)
    (ann, bo) = (make_clerk("ann", "EAST"), make_clerk("bo", "WEST"))
    id = make_order(1)
    pass_days(5)
    expect manager().get("/containers/BOXU0000001/rent").json_at("rent") == "429.00"
    expect post_acceptance(bo, "WEST", id, "2027-03-04").status() == 404
    expect post_acceptance(ann, "EAST", id, "2027-02-28").text_at("field") == "accepted_on"
    expect post_acceptance(ann, "EAST", id, "2027-03-07").text_at("field") == "accepted_on"
    expect post_acceptance(ann, "EAST", id, "2027-03-04").text_at("status") == "accepted"

    pass_days(10)
    expect manager().get("/containers/BOXU0000001/rent").json_at("rent") == "427.00"
    expect ann.get("/containers/BOXU0000001").text_at("place") == "returned"
    expect ann.get("/returns").text_at("items.0.accepted_on") == "2027-03-04"
    expect refusal(post_event(ann, "EAST", 1, "arrived", empty)) == "409 returned"
    expect refusal(post_acceptance(ann, "EAST", id, "2027-03-02")) == "409 not_open"
    expect refusal(post_cancellation(id)) == "409 not_open"
    expect refusal(post_order([2])) == "409 over_quota"
  })
}

test "a returned box can be hired again, but no day is paid for twice" {
  with_server(() => {
    set_scene("2027-03-01", empties: 3, quota: 1)
    expect post_acceptance(manager(), "EAST", make_order(1), "2027-03-01").status() == 200
    expect post_hire(1, "DEAR", "2027-02-28").status() == 409
    expect post_hire(1, "DEAR", "2027-03-01").text_at("place") == "away"
    expect manager().get("/containers/BOXU0000001/rent").int_at("days") == 0
    expect manager().get("/containers?number=BOXU0000001").int_at("items.size") == 2
  })
}

test "an order that's accepted in a later month uses that month's quota" {
  with_server(() => {
    set_scene("2027-03-01", empties: 3, quota: 2)
    (first, second) = (make_order(1), make_order(2))
    pass_days(31)
    expect refusal(post_acceptance(manager(), "EAST", first, "2027-04-01")) == "409 no_quota"
    make_quota("ACME", 1, month: "2027-04")
    expect refusal(post_order([3])) == "409 over_quota"

    expect post_acceptance(manager(), "EAST", first, "2027-04-01").status() == 200
    expect refusal(post_acceptance(manager(), "EAST", second, "2027-04-01")) == "409 over_quota"
    expect post_acceptance(manager(), "EAST", second, "2027-03-31").status() == 200
    expect refusal(post_order([3])) == "409 over_quota"
    make_quota("ACME", 2, month: "2027-04")
    _ = make_order(3)
  })
}

test "a clerk's acceptance is taken though a booking needs the box, and it was damaged since" {
  with_server(() => {
    set_scene("2027-01-05", empties: 1)
    id = make_order(1)
    go_to("2027-01-09")
    make_booking("B", "EAST", 1, "2027-01-20")
    damage(1, 10.00)
    expect concerns() == ["1 needed_for_bookings"]

    expect post_acceptance(make_clerk("ann", "EAST"), "EAST", id, "2027-01-06").status() == 200
    rent = manager().get("/containers/BOXU0000001/rent")
    expect rent.json_at("rent") == "370.00" and rent.text_at("stopped_on") == "2027-01-06"
    expect events(manager().get("/containers/BOXU0000001/movements")) == "arrived damaged accepted"
    expect concerns() == [] and stock("short short_on") == "1 2027-01-20"
  })
}

// ## Orders that were canceled after the lessor took the box

// Returns the id of an order for the box, which is canceled at once.
fn make_canceled(serial: Int) -> Int {
  id = make_order(serial)
  cancel_order(id)
  id
}

fn is_on_rent(serial: Int) -> Bool {
  not manager().get("/containers/{box_number(serial)}/rent").contains("stopped_on")
}

test "a manager records the acceptance of a canceled order, and its rent stops on that day" {
  with_server(() => {
    set_scene("2027-01-05", empties: 1)
    id = make_order(1)
    go_to("2027-01-09")
    make_booking("B", "EAST", 1, "2027-01-20")
    cancel_order(id)

    ann = make_clerk("ann", "EAST")
    expect refusal(post_acceptance(ann, "EAST", id, "2027-01-06")) == "409 not_open"
    for day in ["2027-01-04", "2027-01-10"] {
      reply = post_acceptance(manager(), "EAST", id, day)
      expect reply.status() == 400 and reply.text_at("field") == "accepted_on"
    }

    expect post_acceptance(manager(), "WEST", id, "2027-01-06").status() == 404
    accepted = post_acceptance(manager(), "EAST", id, "2027-01-06")
    expect accepted.status() == 200 and accepted.text_at("status") == "accepted"
    expect ann.get("/returns").json_at("items.0") == accepted.body

    expect ann.get("/containers/BOXU0000001").text_at("place") == "returned"
    history = ann.get("/containers/BOXU0000001/movements")
    expect history.int_at("items.size") == 2 and history.text_at("items.1.event") == "accepted"
    rent = manager().get("/containers/BOXU0000001/rent")
    expect rent.json_at("rent") == "370.00" and rent.text_at("stopped_on") == "2027-01-06"
    stock = manager().get("/ports/NLRTM/stock")
    expect stock.int_at("totals.0.sound") == 0 and stock.int_at("totals.0.short") == 1
    expect manager().get("/plan").int_at("ports.0.lapsing.0.unused") == 9

    expect refusal(post_acceptance(manager(), "EAST", id, "2027-01-06")) == "409 not_open"
    expect refusal(post_cancellation(id)) == "409 not_open"
  })
}

test "a canceled order has given up its place, so its acceptance needs room in the quota" {
  with_server(() => {
    set_scene("2027-01-05", empties: 2, quota: 1)
    (first, second) = (make_canceled(1), make_order(2))
    go_to("2027-01-09")
    expect refusal(post_acceptance(manager(), "EAST", first, "2027-01-06")) == "409 over_quota"
    expect manager().get("/containers/BOXU0000001").text_at("depot") == "EAST"

    cancel_order(second)
    expect post_acceptance(manager(), "EAST", first, "2027-01-06").status() == 200
    expect refusal(post_acceptance(manager(), "EAST", second, "2027-01-09")) == "409 over_quota"
  })
}

test "a canceled order isn't accepted once there's a later one, the box is gone or its hire is too new" {
  with_server(() => {
    set_scene("2027-01-05", empties: 3)
    canceled = [1, 2, 3].map(serial => make_canceled(serial))
    go_to("2027-01-09")
    again = make_order(1)
    happen("EAST", 2, "left")
    expect manager().patch("/containers/BOXU0000003", `{"hired_on":"2026-12-08"}`).status() == 200

    refusals = canceled.map(id => refusal(post_acceptance(manager(), "EAST", id, "2027-01-08")))
    expect refusals == ["409 not_latest", "409 not_available", "409 in_minimum_period"]
    expect [1, 2, 3].all(serial => is_on_rent(serial))
    expect post_acceptance(manager(), "EAST", again, "2027-01-09").status() == 200
  })
}

test "a canceled order goes by the box's hire as it now stands, to the day" {
  with_server(() => {
    set_scene("2027-01-05", empties: 1)
    id = make_canceled(1)
    go_to("2027-02-02")
    correction = `{"lease":"DEAR","hired_on":"2026-12-06"}`
    expect manager().patch("/containers/BOXU0000001", correction).status() == 200
    make_quota("BOLT", 1, month: "2027-02")
    expect refusal(post_acceptance(manager(), "EAST", id, "2027-01-31")) == "409 no_quota"
    expect post_acceptance(manager(), "EAST", id, "2027-02-01").text_at("lessor") == "BOLT"
    expect manager().get("/containers/BOXU0000001/rent").json_at("rent") == "142.50"
  })
}

test "a canceled order needs its box empty in its own depot, and never ends a later hire" {
  with_server(() => {
    set_scene("2027-01-05", empties: 1)
    id = make_canceled(1)
    for (origin, depot, load) in [("EAST", "WEST", empty), ("WEST", "EAST", laden)] {
      happen(origin, 1, "left")
      happen(depot, 1, "arrived", load)
      expect refusal(post_acceptance(manager(), "EAST", id, "2027-01-05")) == "409 not_available"
    }

    happen("EAST", 1, "emptied")
    expect post_acceptance(manager(), "EAST", make_canceled(1), "2027-01-05").status() == 200
    _ = created(post_lease("NO-MINIMUM", "ACME", 1.00))
    make_empty(1, "NO-MINIMUM", "EAST", "2027-01-05")
    expect refusal(post_acceptance(manager(), "EAST", id, "2027-01-05")) == "409 not_latest"
    expect is_on_rent(1)
  })
}

test "a canceled order is accepted though its box has been away, and is now a counted repair" {
  with_server(() => {
    set_scene("2027-01-05", empties: 1)
    id = make_canceled(1)
    go_to("2027-01-09")
    happen("EAST", 1, "left")
    happen("EAST", 1, "arrived", empty)
    damage(1, 200.00)
    make_expected("EAST", [1], "2027-01-14")
    make_booking("B", "EAST", 1, "2027-01-20")
    expect stock("damaged expected short") == "1 1 0"

    expect post_acceptance(manager(), "EAST", id, "2027-01-09").status() == 200
    box = manager().get("/containers/BOXU0000001")
    expect box.text_at("place") == "returned"
    expect not box.contains("expected_at") and not box.contains("ready_on")
    expect manager().get("/containers/BOXU0000001/rent").json_at("rent") == "373.00"
    expect stock("damaged expected short") == "0 0 1"
  })
}
