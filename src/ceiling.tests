import ./samples { a_demand, a_quota, a_yard, an_empty }

// EAST can spare one of its sound boxes, and ACME takes two at $1 each. Over one day, the best list
// is "dear" and "dented", which saves 8.00 + 4.00.
fn small_yard() -> Yard {
  empties: List<Empty> = [
    an_empty("dear", daily_rent: 9.00),
    an_empty("cheap", daily_rent: 6.00),
    an_empty("dented", daily_rent: 7.00, repair_cost: 2.00),
    an_empty("new", "WEST", daily_rent: 99.00, minimum_days: 60, repair_cost: 0),
    an_empty("unwanted", "WEST", "BOLT", 99.00),
  ]
  a_yard(empties, [a_demand("EAST", 1)], [a_quota("ACME", 2, 1.00)])
}

fn ceiling_at(limit: Limit, cents: Size) -> Int {
  most_saved(small_yard(), 1, Map.of_pairs([(limit, cents)]))
}

test "with no prices, the ceiling is what all the boxes that are free to go would save" {
  expect most_saved(small_yard(), 1, Map()) == 800 + 500 + 400
}

test "the right price brings the ceiling down to the best list's saving, and others leave it above" {
  eastern = Limit.spare(Pool { depot: "EAST", box_type: :dry_20 })
  expect ceiling_at(eastern, 500) == 1_200
  expect ceiling_at(eastern, 900) == 900 + 400
  expect ceiling_at(:quota("ACME"), 400) == 2 * 400 + 400 + 100
}
