import keys
import server/scenarios
import ./scene {
  box_number, cancel_expected, created, damage, empty, happen, laden, make_away, make_clerk,
  make_empties, make_expected, make_order, manager, post_acceptance, post_event, post_expected,
  post_hire, refusal, set_scene, with_server,
}

with scenarios
with Keys, keys.KeyChecks = scene.keys_for_server()

// Returns the depot and the day that the box shows, or nothing if it shows neither.
fn expectation(serial: Int) -> Text {
  box = json.parse(manager().get("/containers/{box_number(serial)}").body)
  ["expected_at", "ready_on"].filter_map(name => box.at(name).opt_text()).join(" ")
}

test "a clerk expects boxes that are away or laden there, and sends one again to change its day" {
  with_server(() => {
    set_scene("2027-01-08", empties: 1, quota: 1)
    make_away([2, 3])
    happen("EAST", 3, "arrived", laden)
    ann = make_clerk("ann", "EAST")
    reply = post_expected(ann, "EAST", [3, 2], "2027-01-20")
    expect reply.status() == 200 and reply.int_at("containers.size") == 2
    expect reply.json_at("containers.0") == ann.get("/containers/BOXU0000003").body
    expect reply.json_at("containers.1") == ann.get("/containers/BOXU0000002").body

    expect post_expected(ann, "EAST", [2], "2027-01-25").status() == 200
    expect [1, 2, 3].map(expectation) == ["", "EAST 2027-01-25", "EAST 2027-01-20"]
    expect ann.get("/containers/BOXU0000002/movements").int_at("items.size") == 0
  })
}

test "a box stays expected until it's empty there, or arrives at another depot" {
  with_server(() => {
    set_scene("2027-01-08", empties: 1, quota: 1)
    make_away([2, 3, 4])
    make_expected("EAST", [2, 3, 4], "2027-01-20")
    happen("EAST", 2, "arrived", laden)
    expect expectation(2) == "EAST 2027-01-20"

    happen("EAST", 2, "emptied")
    happen("EAST", 3, "arrived", empty)
    arrival = post_event(make_clerk("bo", "WEST"), "WEST", 4, "arrived", laden)
    expect arrival.text_at("depot") == "WEST"
    expect [2, 3, 4].map(expectation) == ["", "", ""]
  })
}

test "a list with an unfit box is refused whole, and says which" {
  with_server(() => {
    set_scene("2027-01-08", empties: 1, quota: 1)
    make_away([2, 3])
    happen("WEST", 3, "arrived", laden)
    make_empties("EAST", [4])
    expect post_acceptance(manager(), "EAST", make_order(4), "2027-01-08").status() == 200

    // They're empty here, laden in WEST, returned and unknown.
    for serial in [1, 3, 4, 5] {
      reply = post_expected(manager(), "EAST", [2, serial, 9], "2027-01-20")
      expect refusal(reply) == "409 not_available" and reply.text_at("field") == "containers[1]"
    }

    expect expectation(2) == ""

    // Once the returned box is hired again, only its new hire is expected.
    _ = created(post_hire(4, "CHEAP", "2027-01-08"))
    make_expected("EAST", [4], "2027-01-20")
    expect expectation(4) == "EAST 2027-01-20"
    expect not manager().get("/containers?place=returned").contains("expected_at")
  })
}

test "a sound empty's refusal says that a damaged one could be expected" {
  with_server(() => {
    set_scene("2027-01-08", empties: 1, quota: 1)
    reply = post_expected(manager(), "EAST", [1], "2027-01-20")
    expect refusal(reply) == "409 not_available"
    expect reply.text_at("error") == "containers[0]: isn't away, or laden or damaged in this depot"
  })
}

test "a list has each box once, and a day from today to 365 days ahead" {
  with_server(() => {
    set_scene("2027-01-08", empties: 1, quota: 1)
    make_away([2])
    expect post_expected(manager(), "EAST", [], "2027-01-20").status() == 400
    expect post_expected(manager(), "EAST", [2, 2], "2027-01-20").status() == 400
    for day in ["2027-01-07", "2028-01-09", "0001-01-01", "9999-12-31", "soon"] {
      reply = post_expected(manager(), "EAST", [2], day)
      expect reply.status() == 400 and reply.text_at("field") == "ready_on"
    }

    expect expectation(2) == ""
    for day in ["2027-01-08", "2028-01-08"] { make_expected("EAST", [2], day) }
  })
}

fn numbers_expected_at(depot: Str) -> List<Text> {
  listed = json.parse(manager().get("/containers?expected_at={depot}").body)
  listed.at("items").items().map(box => box.at("number").text())
}

test "a box is one depot's to expect, until that depot cancels it" {
  with_server(() => {
    set_scene("2027-01-08", empties: 1, quota: 1)
    make_away([2, 3, 4])
    make_expected("EAST", [2, 4], "2027-01-20")
    (ann, bo) = (make_clerk("ann", "EAST"), make_clerk("bo", "WEST"))
    reply = post_expected(bo, "WEST", [3, 2], "2027-01-21")
    expect refusal(reply) == "409 expected_elsewhere" and reply.text_at("field") == "containers[1]"
    expect post_expected(bo, "EAST", [3], "2027-01-21").status() == 403
    expect cancel_expected(bo, "EAST", 2).status() == 403
    for serial in [2, 3, 9] { expect cancel_expected(bo, "WEST", serial).status() == 404 }
    expect [2, 3].map(expectation) == ["EAST 2027-01-20", ""]

    canceled = cancel_expected(ann, "EAST", 2)
    expect canceled.status() == 200 and canceled.body == ann.get("/containers/BOXU0000002").body
    expect expectation(2) == "" and cancel_expected(ann, "EAST", 2).status() == 404
    expect post_expected(bo, "WEST", [3, 2], "2027-01-21").status() == 200
    expect numbers_expected_at("WEST") == [2, 3].map(box_number)
    expect ann.get("/containers/BOXU0000002/movements").int_at("items.size") == 0
  })
}

test "a damaged empty is expected until it's repaired, leaves, goes back or is canceled" {
  with_server(() => {
    set_scene("2027-01-08", empties: 1, quota: 1)
    damage(1, 200.00)
    make_expected("EAST", [1], "2027-01-15")
    make_expected("EAST", [1], "2027-01-20")
    damage(1, 250.00)
    expect expectation(1) == "EAST 2027-01-20"

    reply = match each(0..4) {
      0 => post_event(manager(), "EAST", 1, "repaired")
      1 => post_event(manager(), "EAST", 1, "left")
      2 => post_acceptance(manager(), "EAST", make_order(1), "2027-01-08")
      else => cancel_expected(manager(), "EAST", 1)
    }

    expect reply.status() == 200 and expectation(1) == ""
  })
}
