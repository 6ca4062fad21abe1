import random
import ./ceiling
import ./samples { a_demand, a_quota, a_repair, a_yard, an_empty, an_incoming, in_days }
import ./stock { Demand }
import ./terms { BoxType, Charge, Usd }
import ./yard { Quota }

fn best_of(yard: Yard, horizon: Horizon = 90) -> Text {
  best_returns(yard, horizon).numbers.keys().sorted().join(" ")
}

test "a box goes only if the rent that it saves is more than its repair and the fee" {
  empties: List<Empty> = [
    an_empty("sound"),
    an_empty("scratched", repair_cost: 49.99),
    an_empty("even", repair_cost: 50.00),
  ]
  yard = a_yard(empties, [], [a_quota("ACME", 9, 40.00)])
  expect best_of(yard) == "scratched sound"
  expect best_of(yard, 40) == ""
  expect best_of(yard, 91) == "even scratched sound"
}

test "the dearest box stays if that lets two others go" {
  empties: List<Empty> = [
    an_empty("dearest", "EAST", "ACME", 3.00),
    an_empty("bolt", "EAST", "BOLT", 2.00),
    an_empty("western", "WEST", "ACME", 2.50),
  ]
  quotas = [a_quota("ACME", 1), a_quota("BOLT", 1)]
  expect best_of(a_yard(empties, [a_demand("EAST", 1)], quotas)) == "bolt western"
}

test "a quota lapses if filling it would save less" {
  empties: List<Empty> = [
    an_empty("dearest", "EAST", "ACME", 9.00),
    an_empty("bolt", "EAST", "BOLT", 2.00),
    an_empty("western", "WEST", "ACME", 2.50),
  ]
  quotas = [a_quota("ACME", 1), a_quota("BOLT", 1)]
  expect best_of(a_yard(empties, [a_demand("EAST", 1)], quotas)) == "dearest"
}

test "a tie goes to the box that's listed first, even at the highest rent and horizon" {
  empties = ["b", "a", "c"].map(number => an_empty(number, daily_rent: 1_000))
  expect best_of(a_yard(empties, [], [a_quota("ACME", 1)]), 3_650) == "b"
  expect best_of(a_yard(empties, [], [a_quota("ACME", 1_000_000)]), 3_650) == "a b c"
}

test "settling one lessor's tie can free the spare box that another's was waiting for" {
  empties: List<Empty> = [
    an_empty("acme first", "EAST"),
    an_empty("bolt first", "NORTH", "BOLT"),
    an_empty("acme last", "WEST"),
    an_empty("bolt last", "EAST", "BOLT"),
  ]
  ties = Map.of(
    [0, 1],
    at => (
      Kind {
        lessor: empties[at].lessor,
        start: :pool(empties[at].pool().in_whole_port()),
        cents_saved: 1,
      },
      Tie {
        starts: Map.of([at, at + 2], each => (Size(each), Node.pool(empties[each].pool()))),
        going: [at + 2],
      },
    ),
  )
  outlets = Map.of(
    empties,
    box => (Node.pool(box.pool()), Outlet { to: :sink, room: Int(box.depot == "NORTH") }),
  )
  expect settle(ties, empties, Routes { outlets }).keys() == ["acme first", "bolt first"]
}

test "nothing goes from an empty port, or without room in a quota" {
  overdrawn = Quota { ..a_quota("ACME", 1), ordered: 2 }
  expect best_of(a_yard([], [], [a_quota("ACME", 1)])) == ""
  expect best_of(a_yard([an_empty("a")], [], [])) == ""
  expect best_of(a_yard([an_empty("a")], [], [overdrawn])) == ""
}

test "a repair or the sound box that it frees may go, whichever saves more, but not both" {
  for (cents, best) in [(100, "sound"), (200, "dented")] {
    empties: List<Empty> = [an_empty("sound"), a_repair("dented", 5, daily_rent: Usd.units(cents))]
    expect best_of(a_yard(empties, [a_demand("EAST", 1)], [a_quota("ACME", 9)])) == best
  }
}

test "a repair that no booking needs goes like any damaged box, unless a depot is short" {
  empties: List<Empty> = [an_empty("a"), an_empty("b"), a_repair("dented", each(5, 20))]
  quotas = [a_quota("ACME", 9)]
  expect best_of(a_yard(empties, [], quotas)) == "a b dented"
  expect best_of(a_yard(empties, [a_demand("EAST", 1, due_in: 4)], quotas)) == "a dented"
  expect best_of(a_yard(empties, [a_demand("WEST", 1, due_in: 4)], quotas)) == "a"
}

test "of damaged boxes that are alike, the first that bookings can spare goes" {
  empties: List<Empty> = [
    a_repair("needed", 1),
    a_repair("spare", 3),
    an_empty("plain", repair_cost: 5.00),
    a_repair("last", 9),
  ]
  demands = [a_demand("EAST", 1, due_in: 2)]
  expect best_of(a_yard(empties, demands, [a_quota("ACME", 1)])) == "spare"
  expect best_of(a_yard(empties, demands, [a_quota("ACME", 2)])) == "plain spare"
}

// ## A plain model, which tries every list

fn random_yard(edit rng: random.Rng) -> Yard {
  (depots, lessors) = (["EAST", "WEST"], ["ACME", "BOLT", "CORE"])
  types: [BoxType; 3] = [:dry_20, :dry_20, :reefer_20]
  empties = List.filled_by(
    rng.below(10),
    at => an_empty(
      "{at}",
      depots[rng.below(2)],
      lessors[rng.below(3)],
      Usd.units(rng.below(8) * 50),
      [0, 0, 0, 59, 60][rng.below(5)],
      if rng.below(4) == 0 { some(Charge(Usd.units(rng.below(4) * 500))) } else { none },
      types[rng.below(3)],
    ),
  )
  demands = List.filled_by(rng.below(3), _ => {
    a_demand(depots[rng.below(2)], 1 + rng.below(2), types[rng.below(3)])
  })

  quotas = lessors[rng.below(2)..].map(lessor => Quota {
    ..a_quota(lessor, rng.below(5), Usd.units(rng.below(3) * 500)),
    accepted: rng.below(2),
    ordered: rng.below(4) / 3,
  })

  a_yard(empties, demands, quotas)
}

// Spreads the bookings over a week, and expects about as many boxes as they're for. Some of those
// are late, damaged or at another depot.
fn expect_boxes(edit yard: Yard, edit rng: random.Rng) {
  depots = yard.demands.map(demand => demand.depot) + yard.empties.map(box => box.depot)
  for edit demand in yard.demands {
    demand.due_on = in_days(rng.below(7) - 1)
    for _ in 0..rng.below(2 * demand.boxes + 1) {
      depot = if rng.below(4) == 0 { depots[rng.below(depots.size)] } else { demand.depot }
      yard.incoming.push(an_incoming(depot, rng.below(6) - 1, demand.box_type, rng.below(8) == 0))
    }
  }
}

// Damages about half of the sound boxes, and gives most damaged ones a day, which may have passed.
fn expect_repairs(edit yard: Yard, edit rng: random.Rng) {
  for edit box in yard.empties {
    if box.repair_cost is none and rng.below(2) == 0 {
      box.repair_cost = Charge(Usd.units(rng.below(2) * 500))
    }

    if box.repair_cost is not none and rng.below(8) > 0 { box.ready_on = in_days(rng.below(7) - 1) }
  }
}

// Gives each booked box of the pool an expected one of its own, or else a sound one that's staying.
fn fills_bookings(
  yard: Yard,
  staying: [Empty],
  box_type: BoxType,
  is_here: fn(Text) -> Bool,
) -> Bool {
  here = staying.filter(box => box.box_type == box_type and is_here(box.depot))
  var in_stock = here.count(box => box.repair_cost is none)
  var coming = yard.incoming
      .filter(box => box.box_type == box_type and is_here(box.depot) and not box.is_damaged)
      .map(box => box.ready_on)
    + here.filter_map(box => box.ready_on)
  for demand in yard.demands.sorted_by(demand => demand.due_on) {
    if demand.box_type != box_type or not is_here(demand.depot) { continue }
    for _ in 0..demand.boxes {
      match coming.find_where(ready_on => yard.today <= ready_on <= demand.due_on) {
        some(at) => _ = coming.remove(at)
        none => in_stock -= 1
      }
    }
  }

  in_stock >= 0
}

// Returns what returning `going` saves over 10 days, or none if the spec forbids it.
fn model_saving(yard: Yard, going: [Empty]) -> Usd? {
  staying = yard.empties.filter(box => not going.has(box))
  var total: Usd = 0
  for box in going {
    if box.hire.minimum_days > 59 { return none }
    quota = try yard.quotas.get(box.lessor)
    returned = quota.accepted + quota.ordered + going.count(other => other.lessor == box.lessor)
    if returned > quota.boxes { return none }

    if not fills_bookings(yard, staying, box.box_type, _ => true) { return none }
    if not fills_bookings(yard, staying, box.box_type, depot => depot == box.depot) { return none }
    if box.ready_on is some(day) and day >= yard.today {
      for demand in yard.demands {
        if not fills_bookings(yard, yard.empties, box.box_type, depot => depot == demand.depot) {
          return none
        }
      }
    }

    total += box.hire.daily_rent * 10 - quota.return_fee - (box.repair_cost else 0)
  }

  total
}

// No damaged box goes if a like one that's listed earlier could go in its place.
fn expect_damaged_ties_go_to_the_first(yard: Yard, chosen: Set<Text>) {
  going = yard.empties.filter(box => chosen.has(box.number))
  damaged = yard.empties.filter(box => box.repair_cost is not none)
  for at, kept in damaged {
    if going.has(kept) { continue }
    for box in damaged[at + 1..] {
      if not going.has(box) or box.lessor != kept.lessor { continue }
      swapped = going.filter(other => other != box) + [kept]
      expect model_saving(yard, swapped) != model_saving(yard, going)
    }
  }
}

test "no allowed list saves more than the one that's chosen" {
  var rng = random.new(2027), with_several = 0
  (are_any_expected, are_any_repairs) = each((false, false), (true, false), (true, true))
  for _ in 0..3_000 {
    var yard = random_yard(edit rng)
    if are_any_expected { expect_boxes(edit yard, edit rng) }
    if are_any_repairs { expect_repairs(edit yard, edit rng) }
    var most: Usd = 0
    for mask in 0..(1 << yard.empties.size) {
      var going = List<Empty>()
      for at, box in yard.empties {
        if ((mask >> at) & 1) == 1 { going.push(box) }
      }

      most = max(most, model_saving(yard, going) else 0)
    }

    Choice { numbers: chosen, prices } = best_returns(yard, 10)
    expect ceiling.most_saved(yard, 10, prices) == most.units
    expect model_saving(yard, yard.empties.filter(box => chosen.has(box.number))) == most
    expect yard.objection(chosen) is none
    expect_damaged_ties_go_to_the_first(yard, chosen)
    if chosen.size >= 2 { with_several += 1 }
  }

  expect with_several >= 300  // The yards aren't so tight that there's nothing to choose.
}

// ## Ports that are too large to try every list in

type Spread = Int where 1 <= it <= 8

// It has up to 400 boxes. Rents go up to the highest that's allowed, or are so few that many tie.
fn large_yard(edit rng: random.Rng, depots: Spread, lessors: Spread, is_dear: Bool) -> Yard {
  types: [BoxType; 3] = [:dry_20, :dry_40, :reefer_20]
  (size, steps) = (rng.below(401), if is_dear { 100_001 } else { 6 })
  empties = List.filled_by(
    size,
    at => an_empty(
      "{at}",
      "D{rng.below(depots)}",
      "L{rng.below(lessors)}",
      Usd.units(rng.below(steps)),
      [0, 0, 0, 59, 60][rng.below(5)],
      if rng.below(8) == 0 { some(Charge(Usd.units(rng.below(steps) * 100))) } else { none },
      types[rng.below(3)],
    ),
  )

  // Bookings and quotas are about as large as the stock, so that either can be what holds a box
  // back.
  demands = List.filled_by(rng.below(depots * 4), _ => {
    a_demand("D{rng.below(depots)}", 1 + rng.below(1 + size / (depots * 3)), types[rng.below(3)])
  })

  quotas = List.filled_by(lessors - rng.below(2), at => Quota {
    ..a_quota("L{at}", rng.below(2 + size / lessors), Usd.units(rng.below(steps) * 10)),
    accepted: rng.below(3),
    ordered: rng.below(3),
  })

  a_yard(empties, demands, quotas)
}

// No sound box goes if a like one that's listed earlier could go in its place.
fn expect_ties_go_to_the_first(yard: Yard, chosen: Set<Text>) {
  sound = yard.empties.filter(box => box.repair_cost is none and box.hire.minimum_days <= 59)
  staying = Yard { ..yard, empties: yard.empties.filter(box => not chosen.has(box.number)) }.stock()
  for at, kept in sound {
    if chosen.has(kept.number) { continue }
    level = staying.level(kept.pool())
    for box in sound[at + 1..] {
      is_alike = box.lessor == kept.lessor
        and box.box_type == kept.box_type
        and box.hire.daily_rent == kept.hire.daily_rent
      if is_alike and chosen.has(box.number) {
        expect box.depot != kept.depot and level.sound <= level.needed
      }
    }
  }
}

// No depot is short, so any repair might go, and each has bookings on many days.
test "in a port that relies on repairs, the chosen list is allowed and reaches the ceiling" {
  var rng = random.new(2027), with_a_days_price = 0
  for _ in 0..200 {
    var yard = large_yard(edit rng, 1 + rng.below(4), 1 + rng.below(4), rng.below(2) == 0)
    expect_repairs(edit yard, edit rng)
    yard.demands = yard.empties.filter_map(box => {
      day = if box.repair_cost is none { yard.today } else { try yard.repair_day(box) }
      if rng.below(3) == 0 { return none }
      due_in = time.days_between(yard.today, day) + rng.below(3)
      a_demand(box.depot, 1, box.box_type, due_in)
    })

    Choice { numbers, prices } = best_returns(yard, 3_650)
    expect yard.objection(numbers) is none
    going = yard.empties.filter(box => numbers.has(box.number))
    expect going.sum(box => saving(box, yard.quotas[box.lessor], 3_650).units)
      == ceiling.most_saved(yard, 3_650, prices)
    expect_ties_go_to_the_first(yard, numbers)
    if prices.any((limit, cents) => limit is :in_hand(_, _) and cents > 0) {
      with_a_days_price += 1
    }
  }

  expect with_a_days_price >= 50
}

// The ceiling is proved, so a list that reaches it is the best. One that didn't would fail the
// plan.
test "in a large port, the chosen list is allowed, reaches the ceiling and keeps to the order in a tie" (
  seed: u32,
  depots: Spread,
  lessors: Spread,
  is_dear: Bool,
  horizon: Horizon,
  are_any_expected: Bool,
  are_any_repairs: Bool,
) {
  var rng = random.new(seed)
  for _ in 0..5 {
    var yard = large_yard(edit rng, depots, lessors, is_dear)
    if are_any_expected { expect_boxes(edit yard, edit rng) }
    if are_any_repairs { expect_repairs(edit yard, edit rng) }
    Choice { numbers, prices } = best_returns(yard, horizon)
    expect yard.objection(numbers) is none

    going = yard.empties.filter(box => numbers.has(box.number))
    savings = going.map(box => saving(box, yard.quotas[box.lessor], horizon))
    expect savings.all(saved => saved > 0)
    expect savings.sum(saved => saved.units) == ceiling.most_saved(yard, horizon, prices)
    expect_ties_go_to_the_first(yard, numbers)
  }
}
