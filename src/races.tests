// Pairs of requests that get in each other's way. Each pair is sent at once, in many orders.
import json
import keys
import tasks
import server/scenarios { Reply }
import ./scene {
  cancel_order, damage, laden, make_away, make_booking, make_clerk, make_empty, make_expected,
  make_line, make_order, make_quota, manager, pass_days, post_acceptance, post_cancellation,
  post_collection, post_event, post_expected, post_order, put_quota, set_scene, with_server,
}

with scenarios
with Keys, keys.KeyChecks = scene.keys_for_server()

// Returns their two statuses.
fn at_once(first: concurrent fn() -> Reply, second: concurrent fn() -> Reply) -> List<Int> {
  simulate(only: [], () => {
    tasks.map_index(2, at => if at == 0 { first().status() } else { second().status() })
  })
}

// Returns whether it was `first` that succeeded. Just one has to.
fn first_wins(first: concurrent fn() -> Reply, second: concurrent fn() -> Reply) -> Bool {
  statuses = at_once(first, second)
  expect statuses.count(status => status is 200 | 201) == 1 and statuses.has(409)
  statuses[0] != 409
}

fn returns_that_are(status: Str) -> Int {
  manager().get("/returns?status={status}").int_at("items.size")
}

test "a box that's ordered back as it leaves is either set aside or away" {
  with_server(() => {
    set_scene("2027-03-01", empties: 2, quota: 1)
    is_ordered = first_wins(() => post_order([1]), () => post_event(manager(), "EAST", 1, "left"))
    expect returns_that_are("ordered") == Int(is_ordered)
    place = manager().get("/containers/BOXU0000001").text_at("place")
    expect place == if is_ordered { "depot" } else { "away" }
  })
}

test "a box that's ordered back as its day of hire is corrected doesn't go within its minimum" {
  with_server(() => {
    set_scene("2027-03-01", empties: 2, quota: 1)
    path = "/containers/BOXU0000001"
    is_ordered =
      first_wins(() => post_order([1]), () => manager().patch(path, `{"hired_on":"2027-02-28"}`))
    expect returns_that_are("ordered") == Int(is_ordered)
    expect manager().get(path).text_at("hired_on")
      == if is_ordered { "2026-01-01" } else { "2027-02-28" }
  })
}

test "an order and a lower quota don't both take the place beside an earlier month's order" {
  with_server(() => {
    set_scene("2027-03-01", empties: 2, quota: 1)
    _ = make_order(1)
    pass_days(31)
    make_quota("ACME", 2, month: "2027-04")
    is_ordered = first_wins(() => post_order([2]), () => put_quota("ACME", 1, month: "2027-04"))
    places = 1 + Int(is_ordered)
    expect returns_that_are("ordered") == places
    expect manager().get("/quotas/2027-04").int_at("items.0.boxes") == places
  })
}

test "two old orders that are accepted at once don't share a new month's last place" {
  with_server(() => {
    set_scene("2027-03-01", empties: 2, quota: 2)
    (first, second) = (make_order(1), make_order(2))
    pass_days(31)
    make_quota("ACME", 1, month: "2027-04")
    is_first = first_wins(
      () => post_acceptance(manager(), "EAST", first, "2027-04-01"),
      () => post_acceptance(manager(), "EAST", second, "2027-04-01"),
    )
    returned = manager().get("/containers?place=returned")
    expect returned.int_at("items.size") == 1 and returns_that_are("accepted") == 1
    expect returned.text_at("items.0.number")
      == if is_first { "BOXU0000001" } else { "BOXU0000002" }
  })
}

test "a canceled order isn't accepted as its box is ordered again, leaves or loses its minimum or place" {
  rival = each(0..5)
  with_server(() => {
    set_scene("2027-03-01", empties: 2, quota: 1)
    id = make_order(1)
    cancel_order(id)
    is_accepted = first_wins(
      () => post_acceptance(manager(), "EAST", id, "2027-03-01"),
      () => match rival {
        0 => post_order([1])
        1 => post_event(manager(), "EAST", 1, "left")
        2 => manager().patch("/containers/BOXU0000001", `{"hired_on":"2027-02-28"}`)
        3 => post_order([2])
        else => put_quota("ACME", 0)
      },
    )

    expect returns_that_are("accepted") == Int(is_accepted)
    expect manager().get("/containers/BOXU0000001/rent").contains("stopped_on") == is_accepted
  })
}

test "a return that a clerk accepts as it's canceled ends as one or the other" {
  with_server(() => {
    set_scene("2027-03-01", empties: 2, quota: 1)
    (ann, id) = (make_clerk("ann", "EAST"), make_order(1))
    statuses =
      at_once(() => post_acceptance(ann, "EAST", id, "2027-03-01"), () => post_cancellation(id))

    expect statuses.sorted() == [200, 409]
    place = manager().get("/containers/BOXU0000001").text_at("place")
    expect place == if statuses[0] == 200 { "returned" } else { "depot" }
  })
}

test "a return that a manager accepts as it's canceled ends up accepted" {
  with_server(() => {
    set_scene("2027-03-01", empties: 2, quota: 1)
    id = make_order(1)
    statuses = at_once(
      () => post_acceptance(manager(), "EAST", id, "2027-03-01"),
      () => post_cancellation(id),
    )

    expect statuses is [200, 200 | 409] and returns_that_are("accepted") == 1
    expect manager().get("/containers/BOXU0000001").text_at("place") == "returned"
  })
}

test "when two boxes are collected at once for a booking of one, the other stays" {
  with_server(() => {
    set_scene("2027-03-01", empties: 2)
    make_booking("B1", "EAST", 1)
    statuses = at_once(() => post_collection(1, "B1"), () => post_collection(2, "B1"))
    expect statuses.sorted() == [200, 409]
    expect manager().get("/containers?depot=EAST").int_at("items.size") == 1
  })
}

test "two depots that expect a box at once don't both get it, and the loser gets none of its list" {
  with_server(() => {
    make_line()
    make_away([1, 2, 3])
    is_east = first_wins(
      () => post_expected(manager(), "EAST", [1, 2], "2027-03-09"),
      () => post_expected(manager(), "WEST", [3, 2], "2027-03-09"),
    )
    boxes = json.parse(manager().get("/containers").body)
    depots = boxes.at("items").items().map(box => box.at("expected_at").opt_text() else "-")
    expect depots.join(" ") == if is_east { "EAST EAST -" } else { "- WEST WEST" }
  })
}

test "a box that arrives at one depot as another expects it is recorded, and isn't expected" {
  with_server(() => {
    make_line()
    make_away([1])
    statuses = at_once(
      () => post_event(manager(), "WEST", 1, "arrived", laden),
      () => post_expected(manager(), "EAST", [1], "2027-03-09"),
    )

    expect statuses is [200, 200 | 409]
    box = manager().get("/containers/BOXU0000001")
    expect box.text_at("depot") == "WEST" and not box.contains("expected_at")
  })
}

test "a repair and the sound box that it frees aren't both ordered back" {
  with_server(() => {
    set_scene("2027-03-01", empties: 2, quota: 2)
    damage(2, 5.00)
    make_expected("EAST", [2], "2027-03-09")
    make_booking("B1", "EAST", 1)
    _ = first_wins(() => post_order([1]), () => post_order([2]))
    expect returns_that_are("ordered") == 1
    expect manager().get("/ports/NLRTM/stock").int_at("depots.0.short") == 0
  })
}

test "a box that's repaired as it's given a day ends up sound, and not expected" {
  with_server(() => {
    make_line()
    make_empty(1, "CHEAP", "EAST")
    damage(1, 200.00)
    statuses = at_once(
      () => post_event(manager(), "EAST", 1, "repaired"),
      () => post_expected(manager(), "EAST", [1], "2027-03-09"),
    )

    expect statuses is [200, 200 | 409]
    stock = manager().get("/ports/NLRTM/stock")
    expect stock.int_at("depots.0.sound") == 1 and stock.int_at("depots.0.expected") == 0
    expect not manager().get("/containers/BOXU0000001").contains("expected_at")
  })
}
