// What the equipment manager is told about one port: which boxes to hand back, which dearer ones
// are free later this month, which quota will lapse, which open orders need another look, and which
// expected boxes are late.
import json { Json }
import time { Date }
import ./ceiling
import ./choice
import ./savings { Horizon, cents_saved, saved_by }
import ./stock { Empty, Incoming, Pool, Stock, sound_in }
import ./terms { BoxType, Usd }
import ./yard { OpenOrder, Quota, Yard, is_allowed, must_keep }

pub data Proposal {
  number: Text,
  depot: Text,
  lessor: Text,
  box_type: BoxType,
  rent_saved: Usd,
  repair_cost: Usd,
  return_fee: Usd,
  saving: Usd,
}

pub Proposal is Json

pub fn numbers_of(proposals: [Proposal]) -> Set<Text> {
  // The plan is checked by these numbers, so a box that was left out would go back unchecked.
  claim every number: Text {
    result.has(number) == proposals.any(proposal => proposal.number == number)
  }

  Set.of(proposals.map(proposal => proposal.number))
}

// The proposal shows this box, with its own rent and repair cost and its own lessor's fee.
pub spec fn describes(proposal: Proposal, yard: Yard, box: Empty, horizon: Horizon) -> Bool {
  proposal.number == box.number
    and proposal.depot == box.depot
    and proposal.lessor == box.lessor
    and proposal.box_type == box.box_type
    and proposal.rent_saved.units == box.hire.daily_rent.units * horizon
    and proposal.repair_cost == (box.repair_cost else 0)
    and yard.quotas.get(box.lessor) is some(quota)
    and proposal.return_fee == quota.return_fee
    and proposal.saving.units
      == proposal.rent_saved.units - proposal.repair_cost.units - proposal.return_fee.units
}

// Returns the boxes to hand back, with those that save the most first.
pub fn proposals_for(yard: Yard, horizon: Horizon) -> List<Proposal> {
  claim is_allowed(yard, numbers_of(result))
  claim every proposal in result { proposal.saving > 0 }
  claim every proposal in result {
    any box in yard.empties { describes(proposal, yard, box, horizon) }
  }

  // No box is listed twice, or the list's saving and its use of a quota would be overstated.
  claim every number: Text {
    result.count(proposal => proposal.number == number)
      <= yard.empties.count(box => box.number == number)
  }

  claim every at in 1..result.size { result[at - 1].saving >= result[at].saving }

  // No allowed list saves more, so this is only empty if there's nothing to be saved.
  claim every other: Set<Text> {
    if is_allowed(yard, other) {
      saved_by(yard, other, horizon) <= result.sum(proposal => proposal.saving.units)
    }
  }

  best = choice.best_returns(yard, horizon)
  var proposals =
    yard.empties.filter(box => best.numbers.has(box.number)).map(box => propose(yard, box, horizon))
  proposals.sort_by(proposal => -proposal.saving.units)

  // The choice is only tested, so the proved checks have the last word.
  if yard.objection(numbers_of(proposals)) is not none { panic("the choice breaks a rule") }
  if proposals.any(proposal => proposal.saving <= 0) { panic("a chosen box saves nothing") }

  saved = proposals.sum(proposal => proposal.saving.units)
  if saved < ceiling.most_saved(yard, horizon, best.prices) {
    panic("the choice may not be the best")
  }

  proposals
}

fn propose(yard: Yard, box: Empty, horizon: Horizon) -> Proposal {
  claim result.saving == result.rent_saved - result.repair_cost - result.return_fee
  claim describes(result, yard, box, horizon)

  quota = yard.quotas.get(box.lessor) else panic("a box is only chosen under a quota")
  Proposal {
    number: box.number,
    depot: box.depot,
    lessor: box.lessor,
    box_type: box.box_type,
    rent_saved: savings.rent_saved(box, horizon),
    repair_cost: box.repair_cost else 0,
    return_fee: quota.return_fee,
    saving: savings.saving(box, quota, horizon),
  }
}

// A box that's still within its minimum, and that would make better use of a proposal's place.
pub data FreeLater {
  number: Text,
  depot: Text,
  lessor: Text,
  box_type: BoxType,
  free_on: Date,
  saving: Usd,
}

pub FreeLater is Json

// The number of the first day that the box may go back.
pub spec fn free_day(box: Empty) -> Int { box.hire.hired_on.day_number() + box.hire.minimum_days }

pub spec fn is_free_later(yard: Yard, box: Empty) -> Bool {
  yard.today.day_number() < free_day(box) <= yard.today.year_month().last_day().day_number()
}

pub spec fn cents_saved_once_free(yard: Yard, box: Empty, horizon: Horizon) -> Int? {
  cents_saved(yard, box, max(yard.today.day_number() + horizon - free_day(box), 0))
}

pub spec fn is_worth_waiting_for(
  yard: Yard,
  box: Empty,
  proposals: [Proposal],
  horizon: Horizon,
) -> Bool {
  is_free_later(yard, box)
    and cents_saved_once_free(yard, box, horizon) is some(cents)
    and proposals.any(proposal => proposal.lessor == box.lessor and proposal.saving.units < cents)
}

pub spec fn FreeLater.shows(self, yard: Yard, box: Empty, horizon: Horizon) -> Bool {
  @number == box.number
    and @depot == box.depot
    and @lessor == box.lessor
    and @box_type == box.box_type
    and @free_on.day_number() == free_day(box)
    and cents_saved_once_free(yard, box, horizon) is some(cents)
    and @saving.units == cents
}

// This is only a hint, so it doesn't look at bookings.
pub fn free_later(yard: Yard, proposals: [Proposal], horizon: Horizon) -> List<FreeLater> {
  // Each empty that's worth waiting for is listed once, and no other is.
  claim every number: Text {
    result.count(later => later.number == number) == yard.empties.count(
      box => box.number == number and is_worth_waiting_for(yard, box, proposals, horizon)
    )
  }

  claim every later in result {
    any box in yard.empties { later.shows(yard, box, horizon) }
  }

  claim every at in 1..result.size { result[at - 1].saving >= result[at].saving }

  least = least_savings(proposals)
  var listed = yard.empties.filter_map(box => {
    to_beat = try least.get(box.lessor)
    later = try once_free(yard, box, horizon)
    if later.saving > to_beat { later } else { none }
  })

  prove every number: Text {
    listed.count(later => later.number == number) == yard.empties.count(
      box => box.number == number and is_worth_waiting_for(yard, box, proposals, horizon)
    )
  }

  listed.sort_by(later => (-later.saving.units, later.free_on.day_number(), later.number[..]))
  listed
}

// Returns the least that any of each lessor's proposals saves.
fn least_savings(proposals: [Proposal]) -> Map<Text, Usd> {
  claim every proposal in proposals {
    result.get(proposal.lessor) is some(lowest) and lowest <= proposal.saving
  }

  claim every lessor, lowest in result {
    proposals.any(proposal => proposal.lessor == lessor and proposal.saving == lowest)
  }

  var least = Map<Text, Usd>()
  for proposal in proposals {
    edit lowest = least.get_or_insert(proposal.lessor, proposal.saving)
    if proposal.saving < lowest { lowest = proposal.saving }
  }

  least
}

// Returns none unless the box's minimum ends later this month, and there's a quota to return it to.
fn once_free(yard: Yard, box: Empty, horizon: Horizon) -> FreeLater? {
  claim (result is not none) == (yard.quotas.has(box.lessor) and is_free_later(yard, box))
  claim if result is some(later) { later.shows(yard, box, horizon) }

  quota = try yard.quotas.get(box.lessor)
  wait = box.hire.minimum_days_left(yard.today)
  if wait == 0 or wait > time.days_between(yard.today, yard.today.year_month().last_day()) {
    return none
  }

  FreeLater {
    number: box.number,
    depot: box.depot,
    lessor: box.lessor,
    box_type: box.box_type,
    free_on: Date.from_day_number(yard.today.day_number() + wait),
    saving: savings.saving(box, quota, max(horizon - wait, 0)),
  }
}

// Why a lessor's other empties at the port don't fill its quota. Each is counted once, under the
// first of these that fits.
pub data Kept {
  not_worth_returning: Int = 0,
  minimum_ends_this_month: Int = 0,  // A later plan may still use the quota for these.
  minimum_ends_later: Int = 0,
  not_spare: Int = 0,
}

pub spec fn Kept.total(self) -> Int {
  @not_worth_returning + @minimum_ends_this_month + @minimum_ends_later + @not_spare
}

// A quota that has places left even if every proposal is followed.
pub data Lapse {
  lessor: Text,
  quota: Int,
  accepted: Int,
  ordered: Int,
  proposed: Int,
  unused: Int,
  kept: Kept,
}

pub Lapse is Json

pub spec fn places_left(quota: Quota, lessor: Text, proposals: [Proposal]) -> Int {
  proposed = proposals.count(proposal => proposal.lessor == lessor)
  quota.boxes - quota.accepted - quota.ordered - proposed
}

pub fn lapses(yard: Yard, proposals: [Proposal], horizon: Horizon) -> List<Lapse> {
  // A quota is listed if and only if it has places left, and then with just that many.
  claim every lessor, quota in yard.quotas {
    result.any(lapse => lapse.lessor == lessor) == (places_left(quota, lessor, proposals) > 0)
  }

  claim every lapse in result {
    yard.quotas.get(lapse.lessor) is some(quota)
      and lapse.unused == places_left(quota, lapse.lessor, proposals)
      and lapse.quota == quota.boxes
      and lapse.accepted == quota.accepted
      and lapse.ordered == quota.ordered
      and lapse.accepted + lapse.ordered + lapse.proposed + lapse.unused == lapse.quota
  }

  claim every lessor: Text { result.count(lapse => lapse.lessor == lessor) <= 1 }

  // Each of the lessor's empties that stays is counted under one reason.
  claim every lapse in result {
    lapse.kept.total() == yard.empties.count(
      box => box.lessor == lapse.lessor and not numbers_of(proposals).has(box.number)
    )
  }

  chosen = numbers_of(proposals)
  yard.quotas.filter_map((lessor, quota) => {
    proposed = proposals.count(proposal => proposal.lessor == lessor)
    unused = quota.room() - proposed
    if unused <= 0 { return none }

    others = yard.empties.filter(box => box.lessor == lessor and not chosen.has(box.number))
    Lapse {
      lessor,
      quota: quota.boxes,
      accepted: quota.accepted,
      ordered: quota.ordered,
      proposed,
      unused,
      kept: why_kept(others, quota, yard.today, horizon),
    }
  })
}

fn why_kept(boxes: [Empty], quota: Quota, today: Date, horizon: Horizon) -> Kept {
  claim result.total() == boxes.size

  month_end = today.year_month().last_day()
  var kept = Kept {}
  for box in boxes {
    if savings.saving(box, quota, horizon) <= 0 {
      kept.not_worth_returning += 1
    } else if box.hire.minimum_days_left(month_end) > 0 {
      kept.minimum_ends_later += 1
    } else if box.hire.minimum_days_left(today) > 0 {
      kept.minimum_ends_this_month += 1
    } else {
      kept.not_spare += 1
    }
  }

  kept
}

pub type Concern = needed_for_bookings | loses_money | over_quota | from_an_earlier_month

pub data Warning {
  return_id: Int,
  number: Text,
  depot: Text,
  concern: Concern,
  saving: Usd?,  // Only :loses_money has one.
}

pub Warning is Json

// The order's depot or its port has too few sound empties of its type for their bookings.
pub spec fn is_needed(yard: Yard, order: OpenOrder) -> Bool {
  here = Pool { depot: order.box.depot, box_type: order.box.box_type }
  in_port = Pool { depot: none, box_type: order.box.box_type }
  sound_in(here, yard.empties) < must_keep(yard, here)
    or sound_in(in_port, yard.empties) < must_keep(yard, in_port)
}

pub spec fn is_a_loss(yard: Yard, order: OpenOrder, horizon: Horizon) -> Bool {
  cents_saved(yard, order.box, horizon) is some(cents) and cents < 0
}

// This month's quota has room for all of the lessor's open orders, beside the boxes that it has
// accepted.
pub spec fn fits_quota(yard: Yard, order: OpenOrder) -> Bool {
  yard.quotas.get(order.box.lessor) is some(quota) and quota.accepted + quota.ordered <= quota.boxes
}

// An order was allowed when it was made, but bookings, damage, the fee, the quota and the month can
// change while it's open.
pub fn warnings(yard: Yard, orders: [OpenOrder], horizon: Horizon) -> List<Warning> {
  // The manager is told of each open order that a booking needs, and only of those.
  claim every id: Int {
    result.any(warning => warning.return_id == id and warning.concern is :needed_for_bookings)
      == orders.any(order => order.id == id and is_needed(yard, order))
  }

  // No box goes back at a loss without a word to the manager, whatever else is true of its order.
  claim every order in orders {
    if is_a_loss(yard, order, horizon) { result.any(warning => warning.return_id == order.id) }
  }

  // An order that the quota may turn away never looks as if it were fine, or merely old.
  claim every order in orders {
    if not fits_quota(yard, order) {
      result.any(
        warning => warning.return_id == order.id and warning.concern is not :from_an_earlier_month
      )
    }
  }

  claim every id: Int {
    result.any(warning => warning.return_id == id and warning.concern is :loses_money)
      == orders.any(
        order => order.id == id and is_a_loss(yard, order, horizon) and not is_needed(yard, order)
      )
  }

  claim every id: Int {
    result.any(warning => warning.return_id == id and warning.concern is :over_quota) == orders.any(
      order => order.id == id
        and not fits_quota(yard, order)
        and not is_needed(yard, order)
        and not is_a_loss(yard, order, horizon)
    )
  }

  claim every warning in result {
    (warning.saving is not none) == (warning.concern is :loses_money)
  }

  claim every warning in result {
    if warning.saving is some(saving) {
      any order in orders {
        order.id == warning.return_id
          and cents_saved(yard, order.box, horizon) is some(cents)
          and saving.units == cents
      }
    }
  }

  claim every id: Int {
    result.count(warning => warning.return_id == id) <= orders.count(order => order.id == id)
  }

  stock = yard.stock()
  orders.filter_map(order => warning_for(order, yard, stock, horizon))
}

// Returns the first warning that fits.
fn warning_for(order: OpenOrder, yard: Yard, stock: Stock, horizon: Horizon) -> Warning? {
  if stock.is_short_of(order.box.pool()) { return warn(order, :needed_for_bookings) }

  // With no quota, there's no fee to weigh the order by, and no place for it.
  quota = yard.quotas.get(order.box.lessor) else return warn(order, :over_quota)
  saving = savings.saving(order.box, quota, horizon)
  if saving < 0 { return warn(order, :loses_money, saving) }
  if quota.room() < 0 { return warn(order, :over_quota) }

  is_old = order.ordered_on.year_month() < yard.today.year_month()
  if is_old { warn(order, :from_an_earlier_month) } else { none }
}

fn warn(order: OpenOrder, concern: Concern, saving: Usd? = none) -> Warning {
  Warning { return_id: order.id, number: order.box.number, depot: order.box.depot, concern, saving }
}

pub data Late { number: Text, depot: Text, box_type: BoxType, ready_on: Date }
pub Late is Json

pub spec fn has_passed(yard: Yard, day: Date?) -> Bool {
  day is some(ready_on) and ready_on.day_number() < yard.today.day_number()
}

pub spec fn Late.shows_incoming(self, box: Incoming) -> Bool {
  @number == box.number
    and @depot == box.depot
    and @box_type == box.box_type
    and @ready_on == box.ready_on
}

pub spec fn Late.shows_repair(self, box: Empty) -> Bool {
  @number == box.number
    and @depot == box.depot
    and @box_type == box.box_type
    and some(@ready_on) == box.ready_on
}

// Returns them by their day and then their number. A box is listed even if it wouldn't have
// counted, because it's damaged or ordered back.
pub fn late_boxes(yard: Yard, orders: [OpenOrder]) -> List<Late> {
  claim every number: Text {
    result.count(late => late.number == number)
      == yard.incoming.count(box => box.number == number and has_passed(yard, box.ready_on))
        + yard.empties.count(box => box.number == number and has_passed(yard, box.ready_on))
        + orders.count(order => order.box.number == number and has_passed(yard, order.box.ready_on))
  }

  claim every late in result {
    yard.incoming.any(box => late.shows_incoming(box))
      or yard.empties.any(box => late.shows_repair(box))
      or orders.any(order => late.shows_repair(order.box))
  }

  claim every at in 1..result.size {
    result[at - 1].ready_on.day_number() <= result[at].ready_on.day_number()
  }

  var listed = yard.incoming.filter_map(box => late_arrival(yard, box))
    + yard.empties.filter_map(box => late_repair(yard, box))
    + orders.filter_map(order => late_repair(yard, order.box))
  listed.sort_by(late => (late.ready_on.day_number(), late.number[..]))
  listed
}

fn late_arrival(yard: Yard, box: Incoming) -> Late? {
  if not yard.is_late(box.ready_on) { return none }
  Late { number: box.number, depot: box.depot, box_type: box.box_type, ready_on: box.ready_on }
}

fn late_repair(yard: Yard, box: Empty) -> Late? {
  ready_on = try box.ready_on
  if not yard.is_late(ready_on) { return none }
  Late { number: box.number, depot: box.depot, box_type: box.box_type, ready_on }
}
