import ./samples { a_demand, a_quota, a_repair, a_yard, an_empty, an_incoming }

fn breach_by(yard: Yard, numbers: List<Text>) -> Breach? { yard.objection(Set.of(numbers))?.breach }

test "a box may go on the day that its minimum ends, and not the day before" {
  empties: List<Empty> = [an_empty("a", minimum_days: 59), an_empty("b", minimum_days: 60)]
  yard = a_yard(empties, [], [a_quota("ACME", 9)])
  expect breach_by(yard, ["a"]) is none
  expect yard.objection(Set.of(yard.empties.map(box => box.number)))
    == Objection { number: "b", breach: :in_minimum_period }
}

test "neither another depot's boxes nor damaged ones cover a booking" {
  empties: List<Empty> = [
    an_empty("a"),
    an_empty("b"),
    an_empty("dented", repair_cost: 5.00),
    an_empty("far", "WEST"),
  ]
  yard = a_yard(empties, [a_demand("EAST", 1)], [a_quota("ACME", 9)])
  expect breach_by(yard, ["a", "dented", "far"]) is none
  expect breach_by(yard, ["a", "b"]) == :needed_for_bookings
}

test "a port keeps enough for a depot that's short, but only of that type" {
  empties: List<Empty> = [an_empty("a"), an_empty("b"), an_empty("cold", box_type: :reefer_20)]
  yard = a_yard(empties, [a_demand("WEST", 1)], [a_quota("ACME", 9)])
  expect breach_by(yard, ["a", "cold"]) is none
  expect breach_by(yard, ["a", "b"]) == :needed_for_bookings
}

test "a damaged box stays while its depot is short" {
  yard =
    a_yard([an_empty("dented", repair_cost: 5.00)], [a_demand("EAST", 1)], [a_quota("ACME", 9)])
  expect breach_by(yard, ["dented"]) == :needed_for_bookings
  expect breach_by(yard, []) is none
}

test "accepted and ordered boxes use up a quota, which the port's depots share" {
  empties: List<Empty> = [an_empty("a"), an_empty("b", "WEST"), an_empty("other", lessor: "BOLT")]
  yard = a_yard(empties, [], [Quota { ..a_quota("ACME", 3), accepted: 1, ordered: 1 }])
  expect breach_by(yard, [each("a", "b")]) is none
  expect breach_by(yard, ["a", "b"]) == :over_quota
  expect breach_by(yard, ["other"]) == :no_quota
}

fn breach_if_expecting(box: Incoming) -> Breach? {
  demand = a_demand("EAST", 1, due_in: 5)
  breach_by(a_yard([an_empty("a")], [demand], [a_quota("ACME", 9)], [box]), ["a"])
}

test "an expected box covers a booking of its type at its depot, if it's sound and ready in time" {
  expect breach_if_expecting(an_incoming("EAST", each(0, 5))) is none
  for box in [
    an_incoming("EAST", 6),
    an_incoming("EAST", -1),
    an_incoming("EAST", 5, is_damaged: true),
    an_incoming("EAST", 5, :reefer_20),
    an_incoming("WEST", 5),
  ] {
    expect breach_if_expecting(box) == :needed_for_bookings
  }
}

test "a damaged box may go once expected boxes cover its depot's bookings" {
  dented = an_empty("dented", repair_cost: 5.00)
  yard = a_yard([dented], [a_demand("EAST", 1)], [a_quota("ACME", 9)], [an_incoming("EAST", 1)])
  expect breach_by(yard, ["dented"]) is none
}

fn yard_with(repair: Empty) -> Yard {
  a_yard([an_empty("a"), repair], [a_demand("EAST", 1, due_in: 5)], [a_quota("ACME", 9)])
}

test "a damaged empty covers a booking at its depot, if it's repaired in time and stays" {
  yard = yard_with(a_repair("dented", each(0, 5)))
  expect breach_by(yard, ["a"]) is none
  expect breach_by(yard, ["a", "dented"]) == :needed_for_bookings
  expect breach_by(Yard { ..yard, counts_expected: false }, ["a"]) == :needed_for_bookings
  for repair in [a_repair("dented", 6), a_repair("dented", -1), a_repair("dented", 5, "WEST")] {
    expect breach_by(yard_with(repair), ["a"]) == :needed_for_bookings
  }
}
