// Helpers that build a port on 2027-03-01, for the tests that need no server.
import time { Date }
import ./hire { Hire }
import ./stock { Demand, Empty, Incoming }
import ./terms { BoxCount, BoxType, Charge, DailyRent, MinimumDays }
import ./yard { Quota, Yard }

pub fn in_days(days: Int) -> Date {
  Date { year: 2027, month: 3, day: 1 }.plus_days(days) else panic("it's in the calendar")
}

// It was hired 59 days ago.
pub fn an_empty(
  number: Str,
  depot: Str = "EAST",
  lessor: Str = "ACME",
  daily_rent: DailyRent = 1.00,
  minimum_days: MinimumDays = 0,
  repair_cost: Charge? = none,
  box_type: BoxType = :dry_20,
) -> Empty {
  hired = Hire { hired_on: Date { year: 2027, month: 1, day: 1 }, daily_rent, minimum_days }
  Empty { number, depot, box_type, lessor, repair_cost, hire: hired, ready_on: none }
}

// A damaged empty that's expected.
pub fn a_repair(
  number: Str,
  ready_in: Int,
  depot: Str = "EAST",
  daily_rent: DailyRent = 1.00,
) -> Empty {
  Empty {
    ..an_empty(number, depot, daily_rent: daily_rent, repair_cost: 5.00),
    ready_on: in_days(ready_in),
  }
}

pub fn a_demand(
  depot: Str,
  boxes: BoxCount,
  box_type: BoxType = :dry_20,
  due_in: Int = 14,
) -> Demand {
  Demand { depot, box_type, boxes, due_on: in_days(due_in) }
}

pub fn an_incoming(
  depot: Str,
  ready_in: Int,
  box_type: BoxType = :dry_20,
  is_damaged: Bool = false,
) -> Incoming {
  Incoming { number: "coming", depot, box_type, ready_on: in_days(ready_in), is_damaged }
}

pub fn a_quota(lessor: Str, boxes: BoxCount, return_fee: Charge = 0) -> Quota {
  Quota { lessor, boxes, accepted: 0, ordered: 0, return_fee }
}

pub fn a_yard(
  take empties: List<Empty>,
  take demands: List<Demand>,
  quotas: [Quota],
  take incoming: List<Incoming> = [],
) -> Yard {
  by_lessor = Map.of(quotas, quota => (quota.lessor, quota))
  Yard { today: in_days(0), empties, demands, incoming, quotas: by_lessor }
}
