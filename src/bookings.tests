import keys
import server/scenarios
import ./scene {
  created, damage, empty, happen, laden, make_booking, make_empty, make_line, manager, post_booking,
  post_collection, post_hire, proposed, refusal, set_scene, stock, with_server,
}

with scenarios
with Keys, keys.KeyChecks = scene.keys_for_server()

test "a booking is changed, but never to fewer boxes than were collected" {
  with_server(() => {
    make_line()
    expect post_booking("B1", "NOWHERE", 3).text_at("field") == "depot"
    expect post_booking("B1", "EAST", 0).text_at("field") == "boxes"
    _ = created(post_booking("B1", "EAST", 3, "tentative"))
    expect refusal(post_booking("B1", "WEST", 3)) == "409 code_taken"
    expect manager().patch("/bookings/B1", `{"status":"confirmed"}`).int_at("boxes") == 3

    for serial in 1..=2 {
      make_empty(serial, "CHEAP", "EAST")
      expect post_collection(serial, "B1").text_at("place") == "away"
    }

    expect manager().get("/containers/BOXU0000001/movements").text_at("items.1.booking") == "B1"
    expect refusal(manager().patch("/bookings/B1", `{"boxes":1}`)) == "409 already_collected"
    expect manager().patch("/bookings/B1", `{"boxes":2}`).int_at("collected") == 2
    expect manager().get("/bookings?depot=EAST&status=confirmed").int_at("items.size") == 1
    expect manager().get("/bookings?depot=WEST").int_at("items.size") == 0
  })
}

test "only a sound empty of the right type, in the depot, counts toward a confirmed booking" {
  with_server(() => {
    make_line()
    make_booking("B1", "EAST", 1)
    make_booking("WESTERN", "WEST", 1)
    _ = created(post_booking("MAYBE", "EAST", 1, "tentative"))
    _ = created(post_booking("COLD", "EAST", 1, box_type: "reefer_20"))
    _ = created(post_hire(1, "CHEAP"))
    expect refusal(post_collection(1, "B1")) == "409 not_here"
    happen("EAST", 1, "arrived", laden)
    expect refusal(post_collection(1, "B1")) == "409 not_empty"
    happen("EAST", 1, "emptied")
    damage(1, 0)
    expect refusal(post_collection(1, "B1")) == "409 damaged"
    happen("EAST", 1, "repaired")

    expect refusal(post_collection(1, "WESTERN")) == "409 booked_elsewhere"
    expect refusal(post_collection(1, "MAYBE")) == "409 not_confirmed"
    expect refusal(post_collection(1, "COLD")) == "409 wrong_type"
    expect post_collection(1, "UNKNOWN").text_at("field") == "booking"
    expect manager().get("/bookings").int_at("items.0.collected") == 0
  })
}

test "a collection that was a mistake is made good by raising the booking's boxes" {
  with_server(() => {
    set_scene("2027-01-09", empties: 2)
    make_booking("B", "EAST", 1, "2027-01-20")
    expect proposed().size == 1

    expect post_collection(1, "B").status() == 200
    happen("EAST", 1, "arrived", empty)
    expect proposed().size == 2 and refusal(post_collection(2, "B")) == "409 booking_filled"

    expect manager().patch("/bookings/B", `{"boxes":2}`).int_at("collected") == 1
    expect stock("booked spare") == "1 1"
    expect proposed().size == 1 and manager().get("/plan").json_at("saving") == "50.00"
    expect post_collection(2, "B").status() == 200
  })
}
