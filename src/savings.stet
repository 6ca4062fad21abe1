// What handing a box back saves: the rent that stops, less its repair and its lessor's fee.
import ./stock { Empty }
import ./terms { Usd }
import ./yard { Quota, Yard }

// How many more days a box is expected to stay on hire if it's kept.
pub type Horizon = Int where 1 <= it <= 3_650

// The days of the horizon that a box is off hire for. That's all of them if it goes back today.
pub type DaysSaved = Int where 0 <= it <= 3_650

pub fn rent_saved(box: Empty, days: DaysSaved) -> Usd { box.hire.daily_rent * days }

pub fn saving(box: Empty, quota: Quota, days: DaysSaved) -> Usd {
  rent_saved(box, days) - (box.repair_cost else 0) - quota.return_fee
}

// ## The same in the spec's words, for claims

// Returns the cents that the box's return would save over that many days, at this month's fee. If
// its lessor has no quota, there's no fee and so no saving to speak of.
pub spec fn cents_saved(yard: Yard, box: Empty, days: Int) -> Int? {
  quota = try yard.quotas.get(box.lessor)
  box.hire.daily_rent.units * days - (box.repair_cost else 0).units - quota.return_fee.units
}

// Claims only ask this of an allowed list, in which every box has a quota. So the 0 never counts.
pub spec fn saved_by(yard: Yard, chosen: Set<Text>, horizon: Horizon) -> Int {
  yard.empties.sum(box => if chosen.has(box.number) {
    cents_saved(yard, box, horizon) else 0
  } else {
    0
  })
}
