import keys
import server/scenarios
import ./scene {
  created, damage, happen, laden, make_booking, make_empty, make_line, manager, pass_days,
  post_booking, post_hire, with_server,
}

with scenarios
with Keys, keys.KeyChecks = scene.keys_for_server()

test "a port's spare is its sound empties, less what confirmed bookings have yet to collect" {
  with_server(() => {
    make_line()
    for serial in 1..=6 { make_empty(serial, "CHEAP", "EAST") }
    damage(1, 50.00)
    happen("EAST", 2, "left")
    happen("EAST", 2, "arrived", laden)
    make_empty(7, "CHEAP", "ELBE")
    _ = created(post_hire(8, "CHEAP"))

    make_booking("EASTERN", "EAST", 2)
    happen("EAST", 3, "collected", `{"booking":"EASTERN"}`)
    make_booking("WESTERN", "WEST", 1)
    _ = created(post_booking("MAYBE", "EAST", 5, "tentative"))
    _ = created(post_booking("OFF", "EAST", 5, "canceled"))
    _ = created(post_booking("COLD", "WEST", 4, box_type: "reefer_20"))
    pass_days(30)  // The bookings are overdue now.

    shown = manager().get("/ports/NLRTM/stock")
    expect shown.int_at("totals.size") == 2 and shown.int_at("depots.size") == 3
    expect shown.json_at("totals.0")
      == `{"box_type":"dry_20","sound":3,"damaged":1,"booked":2,"expected":0,"needed":2,`
        + `"spare":1,"short":0}`
    expect shown.json_at("totals.1")
      == `{"box_type":"reefer_20","sound":0,"damaged":0,"booked":4,"expected":0,"needed":4,`
        + `"spare":0,"short":4,"short_on":"2027-03-15"}`
    expect shown.json_at("depots.0")
      == `{"depot":"EAST","box_type":"dry_20","sound":3,"damaged":1,"booked":1,"expected":0,`
        + `"needed":1,"spare":2,"short":0}`
    expect shown.json_at("depots.1")
      == `{"depot":"WEST","box_type":"dry_20","sound":0,"damaged":0,"booked":1,"expected":0,`
        + `"needed":1,"spare":0,"short":1,"short_on":"2027-03-15"}`
    expect manager().get("/ports/BEANR/stock").status() == 404
  })
}
