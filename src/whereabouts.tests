fn at_east(is_laden: Bool, repair_cost: Charge? = none) -> State {
  State { place: :depot(Stay { depot: "EAST", is_laden }), repair_cost }
}

test "damage goes with a box until it's repaired, and the latest estimate counts" {
  damaged = at_east(false).after("EAST", :damaged(100.00)).after("EAST", :damaged(80.00))
  moved = damaged.after("EAST", :left).after("WEST", :arrived(true)).after("WEST", :emptied)
  expect moved
    == State { place: :depot(Stay { depot: "WEST", is_laden: false }), repair_cost: 80.00 }
  expect moved.after("WEST", :repaired).repair_cost is none
}

test "an event that can't have happened is refused, with the reason" {
  day = Date { year: 2027, month: 3, day: 1 }
  expect at_east(false).after("EAST", :arrived(false)) fails :already_here
  expect at_east(false).after("WEST", :arrived(false)) fails :at_another_depot
  expect at_east(false).after("EAST", :emptied) fails :not_laden
  expect at_east(false).after("EAST", :repaired) fails :not_damaged
  expect at_east(true).after("EAST", :accepted(day)) fails :not_empty
  expect State { place: :away }.after("EAST", :left) fails :not_here
  expect at_east(false).after("EAST", :accepted(day)).after("EAST", :arrived(false)) fails :returned
}

fn expected_at_east() -> State {
  ready_on = Date { year: 2027, month: 1, day: 20 }
  State { place: :away, expectation: Expectation { depot: "EAST", ready_on } }
}

test "a box is expected until it's empty there, or arrives at another depot" {
  away = expected_at_east()
  there = away.after("EAST", :arrived(true))
  expect there.after("EAST", each(Event.left, :damaged(5.00))).expectation == away.expectation
  expect there.after("EAST", :emptied).expectation is none
  expect away.after("EAST", :arrived(false)).expectation is none
  expect away.after("WEST", :arrived(each(true, false))).expectation is none
}

test "a depot can expect a box that's away or laden there, unless another does" {
  away = expected_at_east()
  for state in [away, away.after("EAST", :arrived(true))] {
    expect state.unfit_to_expect("EAST") is none
    expect state.unfit_to_expect("WEST") == :expected_elsewhere
  }

  expect at_east(false).unfit_to_expect("EAST") == :not_available
  expect at_east(true).unfit_to_expect("WEST") == :not_available
}

test "a damaged empty can be expected where it is, until it's repaired or leaves the depot" {
  dented = at_east(false, 200.00)
  expect dented.unfit_to_expect("EAST") is none and dented.unfit_to_expect("WEST") == :not_available

  waiting = State { ..dented, expectation: expected_at_east().expectation }
  expect waiting.after("EAST", :damaged(250.00)).expectation == waiting.expectation
  day = Date { year: 2027, month: 1, day: 9 }
  expect waiting.after("EAST", each(Event.repaired, :left, :accepted(day))).expectation is none
}

test "the refusal to expect a box names every kind that can be expected, and none that's refused" (
  is_away: Bool,
  is_laden: Bool,
  repair_cost: Charge?,
) {
  state = if is_away { State { place: :away, repair_cost } } else { at_east(is_laden, repair_cost) }
  kinds = [("away", is_away), ("laden", is_laden), ("damaged", repair_cost is not none)]
  is_named = kinds.any(((word, fits)) => fits and Unfit.not_available.reason.contains(word))
  expect is_named == (state.unfit_to_expect("EAST") is none)
}
