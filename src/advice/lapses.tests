import ../samples { a_demand, a_quota, a_yard, an_empty }
import ./proposals { proposals_for }

test "a lapsing quota says why each of its lessor's other empties stays" {
  empties: List<Empty> = [
    an_empty("cheap", daily_rent: 0.50),
    an_empty("dear", daily_rent: 2.00),
    an_empty("wrecked", repair_cost: 900.00),
    an_empty("free on the 31st", minimum_days: 89),
    an_empty("free in April", minimum_days: 90),
    an_empty("booked", "WEST"),
    an_empty("bolt", lessor: "BOLT"),
  ]
  acme = Quota { ..a_quota("ACME", 10), accepted: 3, ordered: 1 }
  yard = a_yard(empties, [a_demand("WEST", 1)], [acme, a_quota("BOLT", 1)])

  proposals = proposals_for(yard, 90)
  expect proposals.map(proposal => proposal.number).join(" ") == "dear bolt cheap"
  [lapse] = lapses(yard, proposals, 90) else panic("BOLT's quota is filled")
  expect lapse == Lapse {
    lessor: "ACME",
    quota: 10,
    accepted: 3,
    ordered: 1,
    proposed: 2,
    unused: 4,
    kept: Kept {
      not_worth_returning: 1,
      minimum_ends_this_month: 1,
      minimum_ends_later: 1,
      not_spare: 1,
    },
  }
}

test "a quota that old orders have overdrawn doesn't lapse" {
  expect lapses(a_yard([], [], [Quota { ..a_quota("ACME", 1), ordered: 2 }]), [], 90).is_empty()
}
