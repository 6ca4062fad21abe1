import keys
import server/scenarios { Reply }
import ./scene {
  cancel_order, concerns, created, damage, go_to, happen, hints, laden, make_booking, make_clerk,
  make_empties, make_empty, make_line, make_order, make_quota, manager, pass_days, post_acceptance,
  post_event, post_hire, post_lease, post_order, proposed, put_quota, refusal, set_scene,
  with_server,
}

with scenarios
with Keys, keys.KeyChecks = scene.keys_for_server()

test "the manager gets the boxes to hand back, and the quota that will lapse" {
  with_server(() => {
    make_line()
    for serial in 1..=2 { make_empty(serial, "CHEAP", "EAST") }
    make_empty(3, "DEAR", "EAST")
    make_empty(4, "DEAR", "ELBE")
    damage(4, 100.00, "ELBE")
    make_booking("B1", "EAST", 1)
    make_quota("ACME", 3, 20.00)
    make_quota("BOLT", 1, 25.00)
    make_quota("BOLT", 1, 30.00, "DEHAM")
    expect proposed() == [4, 3, 1] and proposed("?port=NLRTM") == [3, 1]
    expect proposed("?horizon_days=20") == [3]

    plan = manager().get("/plan")
    expect plan.text_at("quotas_end_on") == "2027-03-31" and plan.json_at("saving") == "365.00"
    expect plan.json_at("ports.0")
      == `{"port":"DEHAM","saving":95.00,"returns":[{"number":"BOXU0000004","depot":"ELBE",`
        + `"lessor":"BOLT","box_type":"dry_20","rent_saved":225.00,"repair_cost":100.00,`
        + `"return_fee":30.00,"saving":95.00}],"free_later":[],"lapsing":[],"warnings":[],"late":[]}`
    expect plan.int_at("ports.1.lapsing.size") == 1
    expect plan.int_at("ports.1.lapsing.0.unused") == 2
    expect plan.int_at("ports.1.lapsing.0.kept.not_spare") == 1

    // Once the list is ordered, nothing is proposed twice, and the same quota lapses.
    id = created(post_order([4, 3, 1])).int_at("returns.0.id")
    expect post_acceptance(manager(), "EAST", id, "2027-03-01").status() == 200
    expect proposed() == []
    lapse = manager().get("/plan?port=NLRTM")
    expect lapse.int_at("ports.0.lapsing.0.accepted") == 1
    expect lapse.int_at("ports.0.lapsing.0.unused") == 2
  })
}

test "a box is proposed once its minimum is over, and only while that month's quota lasts" {
  with_server(() => {
    make_line()
    make_quota("ACME", 5)
    make_empty(1, "CHEAP", "EAST", "2027-03-01")
    pass_days(29)
    expect proposed() == []
    pass_days(1)
    expect proposed() == [1]
    pass_days(1)
    expect manager().get("/plan").json_at("ports") == "[]" and proposed("?port=NLRTM") == []
  })
}

test "a plan is for managers, a known port and a real horizon" {
  with_server(() => {
    make_line()
    expect make_clerk("ann", "EAST").get("/plan").status() == 403
    expect manager().get("/plan?port=BEANR").status() == 404
    expect manager().get("/plan?horizon_days=0").status() == 400
  })
}

fn bad_field(reply: Reply) -> Text {
  expect reply.status() == 400
  reply.text_at("field")
}

test "a rent, a repair, a fee and a horizon are taken up to their limits, and planned with" {
  with_server(() => {
    set_scene("2027-01-09", empties: 1)
    expect bad_field(post_lease("TOP", "ACME", 1_000.01, 30)) == "daily_rent"
    expect bad_field(post_lease("TOP", "ACME", 1_000, 36_501)) == "minimum_days"
    _ = created(post_lease("TOP", "ACME", 1_000, 30))
    expect manager().patch("/containers/BOXU0000001", `{"lease":"TOP"}`).status() == 200

    repair = post_event(manager(), "EAST", 1, "damaged", `{"repair_cost":1000000.01}`)
    expect bad_field(repair) == "repair_cost"
    expect bad_field(put_quota("ACME", 10, 1_000_000.01, month: "2027-01")) == "return_fee"
    damage(1, 1_000_000)
    make_quota("ACME", 10, 1_000_000, month: "2027-01")

    expect proposed("?horizon_days=3650") == [1]
    expect manager().get("/plan?horizon_days=3650").json_at("saving") == "1650000.00"
    expect proposed("?horizon_days=2000") == []
    expect manager().get("/plan?horizon_days=3651").status() == 400
  })
}

test "the plan warns of an open order that a later booking needs, or whose month is over" {
  with_server(() => {
    make_line()
    make_quota("ACME", 1)
    make_empty(1, "CHEAP", "EAST")
    _ = make_order(1)
    expect manager().get("/plan").json_at("ports.0.warnings") == "[]"

    make_booking("B1", "EAST", 1)
    expect manager().get("/plan").json_at("ports.0.warnings")
      == `[{"return_id":1,"number":"BOXU0000001","depot":"EAST","concern":"needed_for_bookings"}]`

    expect manager().patch("/bookings/B1", `{"status":"canceled"}`).status() == 200
    pass_days(31)
    expect manager().get("/plan").text_at("ports.0.warnings.0.concern") == "over_quota"
    make_quota("ACME", 1, month: "2027-04")
    expect manager().get("/plan").text_at("ports.0.warnings.0.concern") == "from_an_earlier_month"
  })
}

test "of like boxes, the longest hired goes first" {
  with_server(() => {
    make_line()
    _ = created(post_lease("TWIN", "ACME", 1.00, 30))

    // The order of hire isn't that of their numbers, their entry or their leases, nor its reverse.
    make_empty(1, "CHEAP", "EAST", "2027-01-10")
    make_empty(2, "TWIN", "EAST", "2026-12-01")
    make_empty(3, "CHEAP", "EAST", "2027-01-20")
    make_empty(4, "CHEAP", "EAST", "2026-12-31")
    oldest_first = [2, 4, 1, 3]
    for boxes in 1..=4 {
      make_quota("ACME", boxes)
      expect proposed() == oldest_first[..boxes]
    }

    // It's the same when a booking is what holds some back, and a corrected day of hire counts.
    make_booking("B1", "EAST", 2)
    expect proposed() == [2, 4]
    expect manager().patch("/containers/BOXU0000003", `{"hired_on":"2026-11-30"}`).status() == 200
    expect proposed() == [3, 2]

    // But it's only a tie-break, so a box that saves a cent a day more goes ahead of them.
    _ = created(post_lease("DEARER", "ACME", 1.01, 30))
    make_empty(5, "DEARER", "EAST", "2027-01-30")
    make_quota("ACME", 1)
    expect proposed() == [5]
  })
}

test "the longest hired goes first from any of a port's depots that can spare it" {
  with_server(() => {
    make_line()
    make_empty(1, "CHEAP", "EAST", "2026-01-10")
    make_empty(2, "CHEAP", "WEST", "2026-02-10")
    make_empty(3, "CHEAP", "EAST", "2026-03-10")
    make_quota("ACME", 2)
    expect proposed() == [1, 2]
    make_booking("B1", "WEST", 1)
    expect proposed() == [1, 3]
  })
}

// ## Orders that lose money

fn warnings_json(query: Str = "") -> Text {
  manager().get("/plan{query}").json_at("ports.0.warnings")
}

// The warnings when there's just one, about box 1. `saving` is as it's written in JSON.
fn only(concern: Str, saving: Str? = none) -> Text {
  last = if saving is some(amount) { `,"saving":` + amount } else { "" }
  `[{"return_id":1,"number":"BOXU0000001","depot":"EAST","concern":"` + concern + `"` + last + "}]"
}

test "the plan warns of an open order for as long as it costs more than it saves" {
  with_server(() => {
    set_scene("2027-01-08", empties: 1, quota: 1)
    _ = make_order(1)
    expect warnings_json() == "[]"

    ann = make_clerk("ann", "EAST")
    expect post_event(ann, "EAST", 1, "damaged", `{"repair_cost":5000}`).status() == 200
    expect warnings_json() == only("loses_money", "-4950.00")
    damage(1, 50.00)
    expect warnings_json() == "[]"
    damage(1, 50.01)
    expect warnings_json() == only("loses_money", "-0.01")
    happen("EAST", 1, "repaired")
    expect warnings_json() == "[]"
      and warnings_json("?horizon_days=30") == only("loses_money", "-10.00")
  })
}

test "a booking's need is the warning ahead of a loss, and neither stops an acceptance" {
  with_server(() => {
    set_scene("2027-01-08", empties: 1, quota: 1)
    id = make_order(1)
    damage(1, 5_000)
    make_booking("B1", "EAST", 1)
    expect warnings_json() == only("needed_for_bookings")
    expect manager().patch("/bookings/B1", `{"status":"canceled"}`).status() == 200
    expect warnings_json() == only("loses_money", "-4950.00")

    expect post_acceptance(make_clerk("ann", "EAST"), "EAST", id, "2027-01-08").status() == 200
    expect warnings_json() == "[]"
  })
}

test "last month's order is weighed by this month's fee at its port, if there is one" {
  with_server(() => {
    go_to("2026-12-15")
    make_line()
    make_quota("ACME", 1, 10.00, month: "2026-12")
    make_empty(1, "CHEAP", "EAST", "2026-06-01")
    _ = make_order(1)
    damage(1, 60.00)
    expect warnings_json() == "[]"

    go_to("2027-01-08")
    make_quota("BOLT", 1, 500.00, month: "2027-01")
    make_quota("ACME", 1, 500.00, "DEHAM", "2027-01")
    expect warnings_json("?port=NLRTM") == only("over_quota")
    expect warnings_json("?port=NLRTM&horizon_days=1") == only("over_quota")

    // A quota of no boxes has a fee too.
    make_quota("ACME", each(1, 0), 40.00, month: "2027-01")
    expect warnings_json("?port=NLRTM") == only("loses_money", "-10.00")
  })
}

test "an order that never paid is taken, and then warned of" {
  with_server(() => {
    set_scene("2027-01-08", empties: 1, quota: 1)
    damage(1, 5_000)
    _ = make_order(1)
    expect warnings_json() == only("loses_money", "-4950.00")
  })
}

// ## Orders that won't fit the quota

test "each open order is warned of while its lessor's orders won't all fit this month's quota" {
  with_server(() => {
    set_scene("2026-12-15", empties: 3)
    _ = created(post_order([1, 2, 3]))
    go_to("2027-01-09")
    expect concerns() == ["1 over_quota", "2 over_quota", "3 over_quota"]
    make_quota("ACME", 1, 40.00, month: "2027-01")
    expect concerns() == ["1 over_quota", "2 over_quota", "3 over_quota"]
    expect post_acceptance(manager(), "EAST", 1, "2027-01-09").status() == 200
    expect concerns() == ["2 over_quota", "3 over_quota"]

    damage(2, 5_000)
    expect concerns() == ["2 loses_money -4950.00", "3 over_quota"]
    make_quota("ACME", 2, 40.00, month: "2027-01")
    expect concerns() == ["2 loses_money -4950.00", "3 over_quota"]
    cancel_order(2)
    expect concerns() == ["3 from_an_earlier_month"]
    make_quota("ACME", 0, 40.00, month: "2027-02")
    expect concerns() == ["3 from_an_earlier_month"]
  })
}

test "this month's order is warned of too, but not another lessor's, and a booking comes first" {
  with_server(() => {
    set_scene("2026-12-15", empties: 2)
    old = make_order(1)
    go_to("2027-01-09")
    for lessor in ["ACME", "BOLT"] { make_quota(lessor, 2, month: "2027-01") }
    make_empty(3, "DEAR", "WEST", "2026-01-01")
    make_empties("WEST", [4])
    canceled = make_order(4)
    cancel_order(canceled)
    _ = created(post_order([2, 3]))
    expect concerns() == ["1 from_an_earlier_month"]

    // The lessor had taken box 4 after all, in the place that the old order was holding.
    expect post_acceptance(manager(), "WEST", canceled, "2027-01-09").status() == 200
    expect concerns() == ["1 over_quota", "2 over_quota"]
    expect refusal(post_acceptance(manager(), "EAST", old, "2027-01-09")) == "409 over_quota"
    make_booking("B1", "EAST", 1)
    expect concerns().first() == some("1 needed_for_bookings")
  })
}

// ## Boxes that are free later this month

test "the plan shows a dearer box that's free tomorrow, and still proposes today's" {
  with_server(() => {
    set_scene("2027-01-08", empties: 1, quota: 1)
    expect hints() == []
    _ = created(post_lease("FIVE", "ACME", 5.00, 31))
    make_empty(2, "FIVE", "EAST", "2026-12-09")

    plan = manager().get("/plan")
    expect proposed() == [1]
    expect plan.json_at("saving") == "50.00" and plan.json_at("ports.0.saving") == "50.00"
    expect plan.json_at("ports.0.free_later")
      == `[{"number":"BOXU0000002","depot":"EAST","lessor":"ACME","box_type":"dry_20",`
        + `"free_on":"2027-01-09","saving":405.00}]`

    expect refusal(post_order([2])) == "409 in_minimum_period"
    _ = make_order(1)
    expect proposed() == [] and hints() == []
  })
}

test "an empty is listed if it's free by the month's end, and beats its own lessor's proposal" {
  with_server(() => {
    set_scene("2027-01-08", empties: 1, quota: 1)

    // With a minimum of 31 days, a box is free on the day of January that it was hired in December.
    _ = created(post_lease("FIVE", "ACME", 5.00, 31))
    _ = created(post_lease("FAIR", "ACME", 1.25, 31))
    _ = created(post_lease("OTHER", "BOLT", 5.00, 31))
    make_empty(2, "FIVE", "EAST", "2026-12-31")
    make_empty(3, "FIVE", "EAST", "2027-01-01")
    make_empty(4, "FAIR", "EAST", "2026-12-26")
    make_empty(5, "FIVE", "EAST", "2026-12-09")
    damage(5, 110.00)
    listed: List<Text> = ["5 2027-01-09 295.00", "2 2027-01-31 295.00"]
    expect hints() == listed

    _ = created(post_hire(6, "FIVE", "2026-12-09"))
    happen("EAST", 6, "arrived", laden)
    make_quota("BOLT", 1, 40.00, month: "2027-01")
    make_empty(7, "OTHER", "EAST", "2026-12-09")
    make_empty(8, "FIVE", "ELBE", "2026-12-09")
    expect proposed() == [1] and hints() == listed
  })
}
