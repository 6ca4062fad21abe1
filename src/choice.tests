import random
import ./samples { a_demand, a_quota, a_yard, an_empty }
import ./stock { Demand }
import ./terms { BoxType, Charge }

fn best_of(yard: Yard, horizon: Horizon = 90) -> Text {
  best_returns(yard, horizon).keys().sorted().join(" ")
}

test "a box goes only if the rent that it saves is more than its repair and the fee" {
  empties: List<Empty> = [
    an_empty("sound"),
    an_empty("scratched", repair_cost: 49.99),
    an_empty("even", repair_cost: 50.00),
  ]
  yard = a_yard(empties, [], [a_quota("ACME", 9, 40.00)])
  expect best_of(yard) == "scratched sound"
  expect best_of(yard, 40) == ""
  expect best_of(yard, 91) == "even scratched sound"
}

test "the dearest box stays if that lets two others go" {
  empties: List<Empty> = [
    an_empty("dearest", "EAST", "ACME", 3.00),
    an_empty("bolt", "EAST", "BOLT", 2.00),
    an_empty("western", "WEST", "ACME", 2.50),
  ]
  quotas = [a_quota("ACME", 1), a_quota("BOLT", 1)]
  expect best_of(a_yard(empties, [a_demand("EAST", 1)], quotas)) == "bolt western"
}

test "a quota lapses if filling it would save less" {
  empties: List<Empty> = [
    an_empty("dearest", "EAST", "ACME", 9.00),
    an_empty("bolt", "EAST", "BOLT", 2.00),
    an_empty("western", "WEST", "ACME", 2.50),
  ]
  quotas = [a_quota("ACME", 1), a_quota("BOLT", 1)]
  expect best_of(a_yard(empties, [a_demand("EAST", 1)], quotas)) == "dearest"
}

test "a tie goes to the box that's listed first, even at the highest rent and horizon" {
  empties = ["b", "a", "c"].map(number => an_empty(number, daily_rent: 1_000))
  expect best_of(a_yard(empties, [], [a_quota("ACME", 1)]), 3_650) == "b"
  expect best_of(a_yard(empties, [], [a_quota("ACME", 1_000_000)]), 3_650) == "a b c"
}

test "nothing goes from an empty port, or without room in a quota" {
  overdrawn = Quota { ..a_quota("ACME", 1), ordered: 2 }
  expect best_of(a_yard([], [], [a_quota("ACME", 1)])) == ""
  expect best_of(a_yard([an_empty("a")], [], [])) == ""
  expect best_of(a_yard([an_empty("a")], [], [overdrawn])) == ""
}

// ## A plain model, which tries every list

fn random_yard(edit rng: random.Rng) -> Yard {
  (depots, lessors) = (["EAST", "WEST"], ["ACME", "BOLT", "CORE"])
  types: [BoxType; 3] = [:dry_20, :dry_20, :reefer_20]
  empties = List.filled_by(
    rng.below(10),
    at => an_empty(
      "{at}",
      depots[rng.below(2)],
      lessors[rng.below(3)],
      Usd.units(rng.below(8) * 50),
      [0, 0, 0, 59, 60][rng.below(5)],
      if rng.below(4) == 0 { some(Charge(Usd.units(rng.below(4) * 500))) } else { none },
      types[rng.below(3)],
    ),
  )
  demands = List.filled_by(rng.below(3), _ => {
    a_demand(depots[rng.below(2)], 1 + rng.below(2), types[rng.below(3)])
  })

  quotas = lessors[rng.below(2)..].map(lessor => Quota {
    ..a_quota(lessor, rng.below(5), Usd.units(rng.below(3) * 500)),
    accepted: rng.below(2),
    ordered: rng.below(4) / 3,
  })

  a_yard(empties, demands, quotas)
}

// Returns what returning `going` saves over 10 days, or none if the spec forbids it.
fn model_saving(yard: Yard, going: [Empty]) -> Usd? {
  staying = yard.empties.filter(box => not going.has(box) and box.repair_cost is none)
  var total: Usd = 0
  for box in going {
    if box.hire.minimum_days > 59 { return none }
    quota = try yard.quotas.get(box.lessor)
    returned = quota.accepted + quota.ordered + going.count(other => other.lessor == box.lessor)
    if returned > quota.boxes { return none }

    supply = staying.filter(other => other.box_type == box.box_type)
    wanted = yard.demands.filter(demand => demand.box_type == box.box_type)
    if supply.size < wanted.sum(demand => demand.boxes) { return none }
    wanted_here = wanted.filter(demand => demand.depot == box.depot).sum(demand => demand.boxes)
    if supply.count(other => other.depot == box.depot) < wanted_here { return none }

    total += box.hire.daily_rent * 10 - quota.return_fee - (box.repair_cost else 0)
  }

  total
}

test "no allowed list saves more than the one that's chosen" {
  var rng = random.new(2027), with_several = 0
  for _ in 0..3_000 {
    yard = random_yard(edit rng)
    var most: Usd = 0
    for mask in 0..(1 << yard.empties.size) {
      var going = List<Empty>()
      for at, box in yard.empties {
        if ((mask >> at) & 1) == 1 { going.push(box) }
      }

      most = max(most, model_saving(yard, going) else 0)
    }

    chosen = best_returns(yard, 10)
    expect model_saving(yard, yard.empties.filter(box => chosen.has(box.number))) == most
    expect yard.objection(chosen) is none
    if chosen.size >= 2 { with_several += 1 }
  }

  expect with_several >= 300  // The yards aren't so tight that there's nothing to choose.
}
