import keys
import tasks
import server/scenarios
import ./scene {
  created, damage, empty, events, laden, make_clerk, make_empty, make_line, manager, post_event,
  post_hire, refusal, with_server,
}

with scenarios
with Keys, keys.KeyChecks = scene.keys_for_server()

test "a box is followed from one depot to the next" {
  with_server(() => {
    make_line()
    (ann, bo) = (make_clerk("ann", "EAST"), make_clerk("bo", "ELBE"))
    expect post_hire(1, "CHEAP").text_at("place") == "away"
    expect post_event(ann, "EAST", 1, "arrived", laden).json_at("is_laden") == "true"
    expect post_event(ann, "EAST", 1, "emptied").json_at("is_laden") == "false"
    damage(1, 120.50)
    expect refusal(post_event(bo, "ELBE", 1, "arrived", empty)) == "409 at_another_depot"

    expect post_event(ann, "EAST", 1, "left").text_at("place") == "away"
    expect refusal(post_event(ann, "EAST", 1, "left")) == "409 not_here"
    expect post_event(bo, "ELBE", 1, "arrived", empty).json_at("repair_cost") == "120.50"
    expect not post_event(bo, "ELBE", 1, "repaired").contains("repair_cost")
    expect ann.get("/containers?depot=EAST").int_at("items.size") == 0
    expect ann.get("/containers?depot=ELBE&place=depot").int_at("items.size") == 1

    history = ann.get("/containers/BOXU0000001/movements")
    expect events(history) == "arrived emptied damaged left arrived repaired"
    expect history.text_at("items.4.depot") == "ELBE" and history.int_at("items.4.recorded_by") == 3
  })
}

test "a clerk records nothing at another depot, even in the same port" {
  with_server(() => {
    make_line()
    make_empty(1, "CHEAP", "WEST")
    ann = make_clerk("ann", "EAST")
    expect post_event(ann, "WEST", 1, "left").status() == 403
    expect refusal(post_event(ann, "EAST", 1, "left")) == "409 at_another_depot"
    expect post_event(manager(), "NOWHERE", 1, "left").status() == 404
    expect post_event(ann, "EAST", 2, "left").status() == 404
  })
}

test "when several depots record the same arrival at once, only one has the box" {
  with_server(() => {
    make_line()
    _ = created(post_hire(1, "CHEAP"))
    depots = ["EAST", "WEST", "ELBE"]
    statuses =
      tasks.map_index(3, at => post_event(manager(), depots[at], 1, "arrived", empty).status())
    expect statuses.sorted() == [200, 409, 409]
    winner = depots[statuses.find(200) else panic("one succeeded")]
    expect manager().get("/containers/BOXU0000001").text_at("depot") == winner
    expect manager().get("/containers/BOXU0000001/movements").int_at("items.size") == 1
  })
}
