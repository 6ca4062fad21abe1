// How expected boxes cover bookings, as the stock, the plan and orders show it.
import keys
import time { Date }
import server/scenarios
import ./scene {
  cancel_expected, cancel_order, concerns, created, damage, go_to, happen, laden, late, make_away,
  make_booking, make_clerk, make_empties, make_empty, make_expected, make_order, make_quota,
  manager, post_event, post_expected, post_hire, post_lease, post_order, proposed, refusal,
  set_scene, stock, with_server,
}
import ./terms { Usd }

with scenarios
with Keys, keys.KeyChecks = scene.keys_for_server()

const both_needed: List<Text> = ["1 needed_for_bookings", "2 needed_for_bookings"]

// It's 8 January. Boxes 1 to 3 are empty at EAST, and 4 and 5 are laden there.
fn make_three_booked() {
  set_scene("2027-01-08", empties: 3)
  make_away([4, 5])
  for serial in [4, 5] { happen("EAST", serial, "arrived", laden) }
  make_booking("B1", "EAST", 1, "2027-01-10")
  make_booking("B2", "EAST", 2, "2027-01-20")
}

test "boxes that are ready by a booking's day free as many of today's empties" {
  with_server(() => {
    make_three_booked()
    expect proposed() == []
    make_expected("EAST", [4, 5], "2027-01-20")
    expect stock("sound booked expected needed spare short short_on") == "3 3 2 1 2 0 -"
    plan = manager().get("/plan")
    expect proposed() == [1, 2] and plan.json_at("saving") == "100.00"
    expect plan.int_at("ports.0.lapsing.0.kept.not_spare") == 1
    expect proposed("?count_expected=false") == [] and proposed("?count_expected=true") == [1, 2]
    expect refusal(post_order([1, 2, 3])) == "409 needed_for_bookings"

    make_expected("EAST", [4, 5], "2027-01-21")
    expect stock("needed") == "3" and proposed() == []
  })
}

test "a box stops counting the day after it was to be ready, and the orders that relied on it are warned of" {
  with_server(() => {
    make_three_booked()
    make_expected("EAST", [4, 5], "2027-01-20")
    _ = created(post_order([1, 2]))
    go_to("2027-01-20")
    expect concerns() == [] and late() == []
    expect concerns("?count_expected=false") == both_needed

    go_to("2027-01-21")
    expect concerns() == both_needed and late() == [4, 5]
    expect stock("sound expected needed short short_on") == "1 0 3 2 2027-01-20"
    happen("EAST", 4, "emptied")
    expect stock("short") == "1"
    expect manager().get("/plan").json_at("ports.0.late")
      == `[{"number":"BOXU0000005","depot":"EAST","box_type":"dry_20","ready_on":"2027-01-20"}]`
    happen("EAST", 5, "emptied")
    expect concerns() == []
  })
}

test "a port's late boxes are listed by day and then by number, damaged or not" {
  with_server(() => {
    set_scene("2027-01-08", empties: 0)
    make_away([6, 5, 4, 3, 2, 1])
    make_expected("EAST", [3, 1], "2027-01-10")
    make_expected("WEST", [2], "2027-01-10")
    make_expected("WEST", [4], "2027-01-09")
    make_expected("EAST", [5], "2027-01-11")
    make_expected("ELBE", [6], "2027-01-09")
    happen("EAST", 3, "arrived", laden)
    damage(3, 10.00)
    go_to("2027-01-11")
    expect late() == [4, 1, 2, 3] and late("?count_expected=false") == [4, 1, 2, 3]
    expect late("?port=DEHAM") == [6]
  })
}

test "count_expected is true or false, and nothing else" {
  with_server(() => {
    values = ["", "0", "1", "on", "off", "yes", "no", "TRUE", "False", "null", "true%20"]
    expect values.filter(value => manager().get("/plan?count_expected={value}").status() != 400)
      == []
  })
}

test "a cancellation, a later day or an earlier booking is taken, and open orders are warned of" {
  with_server(() => {
    make_three_booked()
    make_expected("EAST", [4, 5], "2027-01-20")
    _ = created(post_order([1, 2]))
    expect concerns() == []
    reply = match each(0..3) {
      0 => cancel_expected(manager(), "EAST", 4)
      1 => post_expected(manager(), "EAST", [4], "2027-01-21")
      else => manager().patch("/bookings/B2", `{"due_on":"2027-01-19"}`)
    }

    expect reply.status() == 200 and concerns() == both_needed
  })
}

test "a depot needs enough for its worst day, and no expected box covers an overdue booking" {
  with_server(() => {
    set_scene("2027-01-08", empties: 5)
    make_away([6, 7, 8, 9, 10, 11, 12])
    make_expected("EAST", [6], "2027-01-08")
    make_expected("EAST", [7, 8, 9, 10, 11, 12], "2027-01-16")
    make_booking("B1", "EAST", 1, "2027-01-05")
    expect stock("needed") == "1"

    make_booking("B2", "EAST", 4, "2027-01-15")
    make_booking("B3", "EAST", 2, "2027-01-30")
    expect stock("booked expected needed spare") == "7 7 4 1" and proposed() == [1]
    expect manager().patch("/bookings/B3", `{"due_on":"2027-01-15"}`).status() == 200
    expect stock("needed short short_on") == "6 1 2027-01-15" and proposed() == []
  })
}

test "a port counts the boxes that all of its depots expect, and no other port's" {
  with_server(() => {
    set_scene("2027-01-08", empties: 0)
    make_empties("WEST", [1, 2, 3])
    make_away([4, 5, 6])
    make_booking("B1", "EAST", 2, "2027-01-15")
    make_expected("ELBE", [6], "2027-01-15")
    expect proposed() == [1]
    make_expected("WEST", [4, 5], "2027-01-15")
    expect stock("needed", "totals") == "0" and stock("short") == "2" and proposed() == [1, 2, 3]
    make_expected("WEST", [4, 5], "2027-01-16")
    expect stock("needed", "totals") == "2" and proposed() == [1]
  })
}

test "a box counts once wherever it is, unless it's damaged, and as an empty once it's emptied" {
  with_server(() => {
    set_scene("2027-01-08", empties: 0)
    make_away([1, 2])
    make_expected("EAST", [1], "2027-01-20")
    expect stock("sound expected") == "0 1"
    for (event, body) in [("arrived", laden), ("left", ""), ("arrived", laden)] {
      happen("EAST", 1, event, body)
      expect stock("sound expected") == "0 1"
    }

    path = "/containers/BOXU0000001"
    damage(1, 10.00)
    expect manager().get(path).text_at("expected_at") == "EAST"
    expect manager().get("/ports/NLRTM/stock").body == `{"totals":[],"depots":[]}`
    happen("EAST", 1, "repaired")
    expect stock("sound expected") == "0 1"
    happen("EAST", 1, "emptied")
    expect stock("sound expected") == "1 0"
    happen("EAST", 1, "left")
    expect not manager().get(path).contains("expected_at")
    expect manager().get("{path}/movements").int_at("items.size") == 7

    make_expected("EAST", [2], "2027-01-20")
    happen("WEST", 2, "arrived", laden)
    expect manager().get("/ports/NLRTM/stock").body == `{"totals":[],"depots":[]}`
  })
}

fn weeks_from_january(day: time.Day, weeks: Int) -> Text {
  "{Date { year: 2027, month: 1, day }.plus_days(7 * weeks) else panic("it's in 2027")}"
}

test "twelve weeks of bookings don't make a quota lapse while boxes keep coming" {
  with_server(() => {
    set_scene("2027-01-08", empties: 0)
    _ = created(post_lease("FAIR", "ACME", 1.60))
    make_quota("ACME", 40, 45.00, month: "2027-01")
    for serial in 0..100 {
      make_empty(100 + serial, "FAIR", "EAST")
      _ = created(post_hire(serial, "FAIR"))
      happen("EAST", serial, "arrived", laden)
    }

    for week in 0..12 {
      make_booking("B{week}", "EAST", 10, weeks_from_january(11, week))
    }

    expect proposed() == []
    for week in 0..10 {
      make_expected("EAST", List.filled_by(10, at => 10 * week + at), weeks_from_january(15, week))
    }

    expect stock("booked expected needed spare") == "120 100 20 80" and proposed().size == 40
    plan = manager().get("/plan")
    expect plan.json_at("saving") == "3960.00" and plan.json_at("ports.0.lapsing") == "[]"
  })
}

// ## Damaged empties

// It's 9 January. Boxes 1 to 3 are sound empties at EAST, and 4 and 5 are damaged ones.
fn make_two_damaged(repair_cost: Usd = 200.00) {
  set_scene("2027-01-09", empties: 5)
  for serial in [4, 5] { damage(serial, repair_cost) }
  make_booking("B1", "EAST", 3, "2027-01-20")
}

test "repairs that are done by a booking's day free as many sound empties" {
  with_server(() => {
    make_two_damaged()
    expect proposed() == []
    make_expected("EAST", [4, 5], "2027-01-20")
    for part in ["depots", "totals"] {
      expect stock("sound damaged booked expected needed spare", part) == "3 2 3 2 1 2"
    }

    expect proposed() == [1, 2] and manager().get("/plan").json_at("saving") == "100.00"
    expect proposed("?count_expected=false") == []

    make_expected("EAST", [4, 5], "2027-01-21")
    expect stock("needed") == "3" and proposed() == []
  })
}

test "a damaged empty counts until it's repaired or leaves, and can't be collected before" {
  with_server(() => {
    make_two_damaged()
    make_expected("EAST", [4, 5], "2027-01-20")
    repaired = post_event(manager(), "EAST", 4, "repaired")
    expect repaired.status() == 200
    expect not repaired.contains("expected_at") and not repaired.contains("ready_on")
    names = "sound damaged expected needed spare"
    expect stock(names) == "4 1 1 2 2"

    collection = `{"booking":"B1"}`
    expect refusal(post_event(manager(), "EAST", 5, "collected", collection)) == "409 damaged"
    damage(5, 250.00)
    expect manager().get("/containers/BOXU0000005").text_at("ready_on") == "2027-01-20"
    expect stock(names) == "4 1 1 2 2"

    go_to("2027-01-20")
    expect refusal(post_event(manager(), "EAST", 5, "collected", collection)) == "409 damaged"
    happen("EAST", 5, "left")
    expect not manager().get("/containers/BOXU0000005").contains("expected_at")
    expect stock(names) == "4 0 0 3 1"
  })
}

test "a repair is late once its day has passed, and the orders that relied on it are warned of" {
  with_server(() => {
    make_two_damaged()
    make_expected("EAST", [4, 5], "2027-01-20")
    _ = created(post_order([1, 2]))
    go_to("2027-01-20")
    expect concerns() == [] and late() == []

    go_to("2027-01-21")
    expect concerns() == both_needed and late() == [4, 5]
    expect stock("sound damaged expected needed short") == "1 2 0 3 2"
    make_expected("EAST", [4, 5], "2027-01-22")
    expect late() == [] and stock("expected short") == "2 2"
    for serial in [4, 5] { happen("EAST", serial, "repaired") }
    expect concerns() == []
  })
}

test "one list may have a damaged empty and a box that's away, but no sound empty" {
  with_server(() => {
    set_scene("2027-01-08", empties: 0)
    make_empties("EAST", [1, 3])
    damage(1, 200.00)
    make_away([2])
    (ann, bo) = (make_clerk("ann", "EAST"), make_clerk("bo", "WEST"))
    reply = post_expected(ann, "EAST", [1, 2, 3], "2027-01-20")
    expect refusal(reply) == "409 not_available" and reply.text_at("field") == "containers[2]"
    expect not ann.get("/containers").contains("expected_at")
    expect refusal(post_expected(bo, "WEST", [1], "2027-01-20")) == "409 not_available"

    expect post_expected(ann, "EAST", [1, 2], "2027-01-20").status() == 200
    expect ann.get("/containers?expected_at=EAST").int_at("items.size") == 2
    expect stock("expected") == "2"
    expect refusal(post_expected(bo, "WEST", [1], "2027-01-20")) == "409 expected_elsewhere"
    expect cancel_expected(ann, "EAST", 1).status() == 200
    expect stock("damaged expected") == "1 1"
  })
}

test "a damaged box only counts once it's empty and has a day for that repair" {
  with_server(() => {
    set_scene("2027-01-08", empties: 0)
    make_away([1])
    happen("EAST", 1, "arrived", laden)
    damage(1, 200.00)
    make_expected("EAST", [1], "2027-01-15")
    expect manager().get("/ports/NLRTM/stock").body == `{"totals":[],"depots":[]}`

    path = "/containers/BOXU0000001"
    happen("EAST", 1, "emptied")
    expect not manager().get(path).contains("expected_at") and stock("damaged expected") == "1 0"
    make_expected("EAST", [1], "2027-01-18")
    expect stock("expected") == "1"
    happen("EAST", 1, "repaired")
    damage(1, 200.00)
    expect not manager().get(path).contains("expected_at") and stock("damaged expected") == "1 0"
  })
}

test "a repair that's cheap enough to return isn't sent back beside the sound box that it frees" {
  with_server(() => {
    make_two_damaged(10.00)
    make_expected("EAST", [4, 5], "2027-01-20")
    expect proposed() == [1, 2] and manager().get("/plan").json_at("saving") == "100.00"
    expect refusal(post_order([1, 2, 4])) == "409 needed_for_bookings"
    _ = created(post_order([1, 2]))
    expect refusal(post_order([4])) == "409 needed_for_bookings"
    expect proposed() == [] and stock("short") == "0"
  })
}

test "a repair that bookings can do without may be ordered back, and then stops counting" {
  with_server(() => {
    make_two_damaged(10.00)
    make_expected("EAST", [4, 5], "2027-01-20")
    expect manager().get("/plan?count_expected=false").json_at("saving") == "80.00"
    _ = created(post_order([1, 4]))
    expect stock("sound damaged expected needed spare") == "2 1 1 2 0"
    expect proposed() == [] and concerns() == []
    go_to("2027-01-21")
    expect late() == [4, 5]
  })
}

test "a damaged box that's ordered back covers no booking until its order is canceled" {
  with_server(() => {
    make_two_damaged(10.00)
    id = make_order(4)
    make_expected("EAST", [4], "2027-01-20")
    expect stock("damaged expected needed") == "1 0 3"
    expect refusal(post_order([1])) == "409 needed_for_bookings"
    cancel_order(id)
    expect stock("damaged expected needed") == "2 1 2"
  })
}

// Returns how many boxes the plan proposes, and what they save.
fn plan_total(query: Str = "") -> Text {
  "{proposed(query).size} {manager().get("/plan{query}").json_at("saving")}"
}

test "a repair that's expected stays while another depot is short, until its day is canceled" {
  with_server(() => {
    set_scene("2027-01-09", empties: 8)
    for serial in 4..=8 { damage(serial, 10.00) }
    make_booking("B", "WEST", 1, "2027-01-20")
    expect plan_total() == "7 300.00"

    make_expected("EAST", [4, 5, 6, 7, 8], "2027-01-14")
    expect plan_total() == "3 150.00" and plan_total("?count_expected=false") == "2 100.00"
    expect refusal(post_order([4])) == "409 needed_for_bookings"

    expect cancel_expected(manager(), "EAST", 4).status() == 200
    expect plan_total() == "4 190.00" and plan_total("?count_expected=false") == "3 140.00"
  })
}
