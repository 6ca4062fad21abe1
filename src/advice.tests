import ./samples { a_demand, a_quota, a_repair, a_yard, an_empty, an_incoming, in_days }

test "a lapsing quota says why each of its lessor's other empties stays" {
  empties: List<Empty> = [
    an_empty("cheap", daily_rent: 0.50),
    an_empty("dear", daily_rent: 2.00),
    an_empty("wrecked", repair_cost: 900.00),
    an_empty("free on the 31st", minimum_days: 89),
    an_empty("free in April", minimum_days: 90),
    an_empty("booked", "WEST"),
    an_empty("bolt", lessor: "BOLT"),
  ]
  acme = Quota { ..a_quota("ACME", 10), accepted: 3, ordered: 1 }
  yard = a_yard(empties, [a_demand("WEST", 1)], [acme, a_quota("BOLT", 1)])

  proposals = proposals_for(yard, 90)
  expect proposals.map(proposal => proposal.number).join(" ") == "dear bolt cheap"
  [lapse] = lapses(yard, proposals, 90) else panic("BOLT's quota is filled")
  expect lapse == Lapse {
    lessor: "ACME",
    quota: 10,
    accepted: 3,
    ordered: 1,
    proposed: 2,
    unused: 4,
    kept: Kept {
      not_worth_returning: 1,
      minimum_ends_this_month: 1,
      minimum_ends_later: 1,
      not_spare: 1,
    },
  }
}

test "a quota that old orders have overdrawn doesn't lapse" {
  expect lapses(a_yard([], [], [Quota { ..a_quota("ACME", 1), ordered: 2 }]), [], 90).is_empty()
}

// The samples were hired 59 days ago, so a minimum of 60 days ends tomorrow.
fn listed_later(yard: Yard, horizon: Horizon = 90) -> List<Text> {
  free_later(yard, proposals_for(yard, horizon), horizon)
    .map(later => "{later.number} {later.saving}")
}

test "a box that's free later only has to beat its lessor's lowest proposal" {
  empties: List<Empty> = [
    an_empty("dear", daily_rent: 9.00),
    an_empty("cheap", daily_rent: 2.00),
    an_empty("bolt", lessor: "BOLT", daily_rent: 0.50),
    an_empty("free today", daily_rent: 3.00, minimum_days: 59),
    an_empty("level", daily_rent: 3.00, minimum_days: 60, repair_cost: 87.00),
    an_empty("ahead", daily_rent: 3.00, minimum_days: 60, repair_cost: 86.99),
  ]
  expect listed_later(a_yard(empties, [], [a_quota("ACME", 3), a_quota("BOLT", 1)]))
    == ["ahead 180.01"]
}

test "a box that's free later is listed even if a booking needs it, and ties go by number" {
  waiting =
    ["b", "c", "a"].map(number => an_empty(number, "WEST", daily_rent: 2.00, minimum_days: 60))
  yard = a_yard(waiting + [an_empty("today")], [a_demand("WEST", 3)], [a_quota("ACME", 1)])
  expect listed_later(yard) == ["a 178.00", "b 178.00", "c 178.00"]
}

test "a box that's only free once the horizon is over saves no rent" {
  empties: List<Empty> = [an_empty("today"), an_empty("later", daily_rent: 1_000, minimum_days: 69)]
  yard = a_yard(empties, [], [a_quota("ACME", 1)])
  expect listed_later(yard, 11) == ["later 1000.00"]
  expect listed_later(yard, each(10, 9, 1)) == []
}

test "a box is late the day after it was to be ready, whether it's incoming, a repair or ordered back" {
  empties: List<Empty> = [an_empty("sound"), a_repair("today", 0), a_repair("dented", -1)]
  yard =
    a_yard(empties, [], [], [an_incoming("EAST", 0), an_incoming("EAST", -1, is_damaged: true)])
  order = OpenOrder { id: 1, ordered_on: in_days(-9), box: a_repair("ordered", -2) }
  expect late_boxes(yard, [order]).map(late => late.number) == ["ordered", "coming", "dented"]
}
