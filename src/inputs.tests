import keys
import server/scenarios { Reply }
import ./scene {
  created, happen, laden, make_clerk, make_year_old_empties, manager, post_booking, post_event,
  with_server,
}

with scenarios
with Keys, keys.KeyChecks = scene.keys_for_server()

// Returns the name that the request was refused for.
fn unknown_name(reply: Reply) -> Text {
  expect scene.refusal(reply) == "400 unknown_name"
  reply.text_at("field")
}

test "a write that takes nothing refuses a body, and changes nothing" {
  with_server(() => {
    make_year_old_empties("2027-01-09", 1)
    scene.make_away([2])
    happen("EAST", 2, "arrived", laden)
    _ = created(post_booking("B", "EAST", 1, due_on: "2027-01-20"))
    ann = make_clerk("ann", "EAST")

    expect unknown_name(post_event(ann, "EAST", 2, "emptied", `{"repair_cost":900}`))
      == "repair_cost"
    expect ann.get("/containers/BOXU0000002").json_at("is_laden") == "true"
    expect ann.get("/containers/BOXU0000002/movements").int_at("items.size") == 1

    expect unknown_name(post_event(ann, "EAST", 1, "left", `{"booking":"B"}`)) == "booking"
    expect post_event(ann, "EAST", 1, "left", "junk").status() == 400
    expect ann.get("/containers/BOXU0000001").text_at("depot") == "EAST"

    expect post_event(ann, "EAST", 2, "emptied", `{}`).status() == 200
    expect post_event(ann, "EAST", 1, "left").status() == 200

    expect unknown_name(manager().post("/accounts/2/token", `{"expires_on":"2027-02-01"}`))
      == "expires_on"
    expect ann.get("/ports").status() == 200
  })
}
