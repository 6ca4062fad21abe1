import ../samples { a_demand, a_quota, a_yard, an_empty }
import ./proposals { proposals_for }

// The samples were hired 59 days ago, so a minimum of 60 days ends tomorrow.
fn listed_later(yard: Yard, horizon: Horizon = 90) -> List<Text> {
  free_later(yard, proposals_for(yard, horizon), horizon)
    .map(later => "{later.number} {later.saving}")
}

test "a box that's free later only has to beat its lessor's lowest proposal" {
  empties: List<Empty> = [
    an_empty("dear", daily_rent: 9.00),
    an_empty("cheap", daily_rent: 2.00),
    an_empty("bolt", lessor: "BOLT", daily_rent: 0.50),
    an_empty("free today", daily_rent: 3.00, minimum_days: 59),
    an_empty("level", daily_rent: 3.00, minimum_days: 60, repair_cost: 87.00),
    an_empty("ahead", daily_rent: 3.00, minimum_days: 60, repair_cost: 86.99),
  ]
  expect listed_later(a_yard(empties, [], [a_quota("ACME", 3), a_quota("BOLT", 1)]))
    == ["ahead 180.01"]
}

test "a box that's free later is listed even if a booking needs it, and ties go by number" {
  waiting =
    ["b", "c", "a"].map(number => an_empty(number, "WEST", daily_rent: 2.00, minimum_days: 60))
  yard = a_yard(waiting + [an_empty("today")], [a_demand("WEST", 3)], [a_quota("ACME", 1)])
  expect listed_later(yard) == ["a 178.00", "b 178.00", "c 178.00"]
}

test "a box that's only free once the horizon is over saves no rent" {
  empties: List<Empty> = [an_empty("today"), an_empty("later", daily_rent: 1_000, minimum_days: 69)]
  yard = a_yard(empties, [], [a_quota("ACME", 1)])
  expect listed_later(yard, 11) == ["later 1000.00"]
  expect listed_later(yard, each(10, 9, 1)) == []
}
