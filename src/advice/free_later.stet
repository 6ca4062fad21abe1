// The plan's hint that a dearer box will be free to go later this month.
import json { Json }
import time { Date }
import ../savings { Horizon, cents_saved }
import ../stock { Empty }
import ../terms { BoxType, Usd }
import ../yard { Yard }
import ./proposals { Proposal }

// A box that's still within its minimum, and that would make better use of a proposal's place.
pub data FreeLater {
  number: Text,
  depot: Text,
  lessor: Text,
  box_type: BoxType,
  free_on: Date,
  saving: Usd,
}

pub FreeLater is Json

// The number of the first day that the box may go back.
pub spec fn free_day(box: Empty) -> Int { box.hire.hired_on.day_number() + box.hire.minimum_days }

pub spec fn is_free_later(yard: Yard, box: Empty) -> Bool {
  yard.today.day_number() < free_day(box) <= yard.today.year_month().last_day().day_number()
}

pub spec fn cents_saved_once_free(yard: Yard, box: Empty, horizon: Horizon) -> Int? {
  cents_saved(yard, box, max(yard.today.day_number() + horizon - free_day(box), 0))
}

pub spec fn is_worth_waiting_for(
  yard: Yard,
  box: Empty,
  proposals: [Proposal],
  horizon: Horizon,
) -> Bool {
  is_free_later(yard, box)
    and cents_saved_once_free(yard, box, horizon) is some(cents)
    and proposals.any(proposal => proposal.lessor == box.lessor and proposal.saving.units < cents)
}

pub spec fn FreeLater.shows(self, yard: Yard, box: Empty, horizon: Horizon) -> Bool {
  @number == box.number
    and @depot == box.depot
    and @lessor == box.lessor
    and @box_type == box.box_type
    and @free_on.day_number() == free_day(box)
    and cents_saved_once_free(yard, box, horizon) is some(cents)
    and @saving.units == cents
}

// This is only a hint, so it doesn't look at bookings.
pub fn free_later(yard: Yard, proposals: [Proposal], horizon: Horizon) -> List<FreeLater> {
  // Each empty that's worth waiting for is listed once, and no other is.
  claim every number: Text {
    result.count(later => later.number == number) == yard.empties.count(
      box => box.number == number and is_worth_waiting_for(yard, box, proposals, horizon)
    )
  }

  claim every later in result {
    any box in yard.empties { later.shows(yard, box, horizon) }
  }

  claim every at in 1..result.size { result[at - 1].saving >= result[at].saving }

  least = least_savings(proposals)
  var listed = yard.empties.filter_map(box => {
    to_beat = try least.get(box.lessor)
    later = try once_free(yard, box, horizon)
    if later.saving > to_beat { later } else { none }
  })

  prove every number: Text {
    listed.count(later => later.number == number) == yard.empties.count(
      box => box.number == number and is_worth_waiting_for(yard, box, proposals, horizon)
    )
  }

  listed.sort_by(later => (-later.saving.units, later.free_on.day_number(), later.number[..]))
  listed
}

// Returns the least that any of each lessor's proposals saves.
fn least_savings(proposals: [Proposal]) -> Map<Text, Usd> {
  claim every proposal in proposals {
    result.get(proposal.lessor) is some(lowest) and lowest <= proposal.saving
  }

  claim every lessor, lowest in result {
    proposals.any(proposal => proposal.lessor == lessor and proposal.saving == lowest)
  }

  var least = Map<Text, Usd>()
  for proposal in proposals {
    edit lowest = least.get_or_insert(proposal.lessor, proposal.saving)
    if proposal.saving < lowest { lowest = proposal.saving }
  }

  least
}

// Returns none unless the box's minimum ends later this month, and there's a quota to return it to.
fn once_free(yard: Yard, box: Empty, horizon: Horizon) -> FreeLater? {
  claim (result is not none) == (yard.quotas.has(box.lessor) and is_free_later(yard, box))
  claim if result is some(later) { later.shows(yard, box, horizon) }

  quota = try yard.quotas.get(box.lessor)
  wait = box.hire.minimum_days_left(yard.today)
  if wait == 0 or wait > time.days_between(yard.today, yard.today.year_month().last_day()) {
    return none
  }

  FreeLater {
    number: box.number,
    depot: box.depot,
    lessor: box.lessor,
    box_type: box.box_type,
    free_on: Date.from_day_number(yard.today.day_number() + wait),
    saving: savings.saving(box, quota, max(horizon - wait, 0)),
  }
}
