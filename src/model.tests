// The shipping line as plain lists, with the rules as SPEC.md and NOTES.md give them. history.tests
// compares the server with it, so it shares no code with the server.
import time { Date, YearMonth }

pub type Cents = Int

pub table Port | code: Str {
  rotterdam    | "NLRTM"
  hamburg      | "DEHAM"
}

pub table Depot | code: Str | port: Port {
  east          | "EAST"    | :rotterdam
  elbe          | "ELBE"    | :hamburg
  west          | "WEST"    | :rotterdam
}

pub type Kind = dry_20 | reefer_20

pub table Lease | code: Str | lessor: Str | kind: Kind | daily_rent: Cents | minimum_days: Int {
  cheap         | "CHEAP"   | "ACME"      | :dry_20    | 100               | 30
  dear          | "DEAR"    | "BOLT"      | :dry_20    | 250               | 30
  cold          | "COLD"    | "ACME"      | :reefer_20 | 400               | 45
}

pub data Expected { at: Depot, ready_on: Date }

// A box's latest hire. It's away if it has neither a depot nor a day of return.
pub data Container {
  serial: Int,
  lease: Lease,
  hired_on: Date,
  depot: Depot? = none,
  is_laden: Bool = false,
  repair_cost: Cents? = none,
  returned_on: Date? = none,
  earlier_hire_ended_on: Date? = none,
  expected: Expected? = none,
}

pub type Standing = confirmed | tentative | canceled

pub data Booking {
  depot: Depot,
  kind: Kind,
  boxes: Int,
  collected: Int = 0,
  standing: Standing,
  due_on: Date,
}

pub const lessors: List<Text> = ["ACME", "BOLT"]

pub data Slot { month: YearMonth, port: Port, lessor: Text }
pub data Quota { boxes: Int, fee: Cents }

pub type Fate = ordered | accepted(Date) | canceled

// `box` is as it was when it was ordered back, or else accepted.
pub data Return { id: Int, box: Container, depot: Depot, ordered_on: Date, fate: Fate = :ordered }

pub data Line {
  today: Date,
  boxes: List<Container> = [],
  bookings: List<Booking> = [],
  quotas: Map<Slot, Quota> = Map(),
  returns: List<Return> = [],
  counts_expected: Bool = true,
}

pub fn depots_of(port: Port) -> List<Depot> { Depot.all.filter(depot => depot.port == port) }

pub fn Line.is_set_aside(self, box: Container) -> Bool {
  @returns.any(order => order.box.serial == box.serial and order.fate is :ordered)
}

pub fn Line.empties(self, depots: [Depot]) -> List<Container> {
  @boxes.filter(
    box => box.depot is some(depot)
      and depots.has(depot)
      and not box.is_laden
      and not @is_set_aside(box)
  )
}

pub fn Line.sound(self, depots: [Depot], kind: Kind) -> Int {
  @empties(depots).count(box => box.lease.kind == kind and box.repair_cost is none)
}

// Returns the due day of each box that confirmed bookings have yet to collect.
pub fn Line.due_days(self, depots: [Depot], kind: Kind) -> List<Date> {
  @bookings
    .filter(
      booking => booking.standing is :confirmed
        and booking.kind == kind
        and depots.has(booking.depot)
    )
    .flat_map(booking => List.filled(booking.boxes - booking.collected, booking.due_on))
}

// Returns the day that each counted box is ready.
pub fn Line.ready_days(self, depots: [Depot], kind: Kind) -> List<Date> {
  if not @counts_expected { return [] }
  @boxes.filter(box => box.lease.kind == kind).filter_map(box => {
    expected = try box.expected
    if box.repair_cost is not none and not @empties(depots).has(box) { return none }
    if depots.has(expected.at) and expected.ready_on >= @today { expected.ready_on } else { none }
  })
}

// Returns each due day in order, with the boxes due by then less the counted boxes ready by then.
fn Line.gaps(self, depots: [Depot], kind: Kind) -> List<(Date, Int)> {
  (due, ready) = (@due_days(depots, kind), @ready_days(depots, kind))
  due.sorted()
    .map(day => (day, due.count(other => other <= day) - ready.count(other => other <= day)))
}

pub fn Line.needed(self, depots: [Depot], kind: Kind) -> Int {
  var most = 0
  for (_, gap) in @gaps(depots, kind) { most = max(most, gap) }
  most
}

pub fn Line.short_on(self, depots: [Depot], kind: Kind) -> Date? {
  for (day, gap) in @gaps(depots, kind) {
    if gap > @sound(depots, kind) { return day }
  }

  none
}

pub fn Line.is_short(self, depot: Depot, kind: Kind) -> Bool {
  in_port = depots_of(depot.port)
  @sound([depot], kind) < @needed([depot], kind) or @sound(in_port, kind) < @needed(in_port, kind)
}

// Returns how many booked boxes would be handed over on time. It doesn't use `needed`: each
// customer comes in turn, and takes a box if one is there.
pub fn Line.filled_on_time(self, depots: [Depot], kind: Kind) -> Int {
  var coming = @ready_days(depots, kind), in_stock = @sound(depots, kind), filled = 0
  for day in @due_days(depots, kind).sorted() {
    in_stock += coming.count(ready_on => ready_on <= day)
    coming.retain(ready_on => ready_on > day)
    if in_stock == 0 { continue }
    in_stock -= 1
    filled += 1
  }

  filled
}

// Returns each late box's day, serial and depot, in that order.
pub fn Line.late(self, port: Port) -> List<(Date, Int, Text)> {
  var listed = List<(Date, Int, Text)>()
  for box in @boxes {
    expected = box.expected else continue
    if expected.at.port == port and expected.ready_on < @today {
      listed.push((expected.ready_on, box.serial, expected.at.code))
    }
  }

  listed.sorted()
}

pub fn Line.slot_today(self, port: Port, lessor: Str) -> Slot {
  Slot { month: @today.year_month(), port, lessor }
}

// The returns to the slot's lessor at its port, in any month.
fn Line.returns_to(self, slot: Slot) -> List<Return> {
  @returns.filter(order => order.depot.port == slot.port and order.box.lease.lessor == slot.lessor)
}

pub fn Line.accepted(self, slot: Slot) -> Int {
  @returns_to(slot).count(order => order.fate is :accepted(day) and day.year_month() == slot.month)
}

// An open order holds a place in this month's quota, whenever it was made.
pub fn Line.open(self, slot: Slot) -> Int {
  @returns_to(slot).count(order => order.fate is :ordered)
}

fn Line.open_since(self, slot: Slot) -> List<Return> {
  @returns_to(slot)
    .filter(order => order.fate is :ordered and order.ordered_on.year_month() == slot.month)
}

pub fn Line.may_set(self, slot: Slot, boxes: Int) -> Bool {
  is_lowered = @quotas.get(slot) is some(quota) and boxes < quota.boxes
  held = if slot.month == @today.year_month() { @open(slot) } else { @open_since(slot).size }
  not is_lowered or boxes >= @accepted(slot) + held
}

// It orders them in a copy, and looks at what's left.
pub fn Line.may_order(self, going: [Container]) -> Bool {
  var after = copy self
  for box in going {
    depot = box.depot else return false
    if not after.empties([depot]).has(box) { return false }
    if time.days_between(box.hired_on, @today) < box.lease.minimum_days { return false }
    if box.expected is some(expected) and expected.ready_on >= @today {
      if depots_of(depot.port).any(other => @is_short(other, box.lease.kind)) { return false }
    }

    after.returns.push(Return { id: 0, box, depot, ordered_on: @today })
  }

  after.returns[@returns.size..].all(order => {
    slot = @slot_today(order.depot.port, order.box.lease.lessor)
    quota = @quotas.get(slot) else return false
    after.accepted(slot) + after.open(slot) <= quota.boxes
      and not after.is_short(order.depot, order.box.lease.kind)
  })
}

// Whether the lessor could have taken the box under a canceled order.
fn Line.could_have_gone(self, order: Return) -> Bool {
  box = @boxes[order.box.serial]
  @returns.last_where(other => other.box.serial == box.serial)?.id == some(order.id)
    and box.depot == some(order.depot)
    and not box.is_laden
    and time.days_between(box.hired_on, order.ordered_on) >= box.lease.minimum_days
}

pub fn Line.may_accept(self, order: Return, day: Date, is_manager: Bool) -> Bool {
  lessor = @boxes[order.box.serial].lease.lessor
  slot = Slot { month: day.year_month(), port: order.depot.port, lessor }
  quota = @quotas.get(slot) else return false
  others = @open_since(slot).count(other => other.id != order.id)
  @accepted(slot) + others < quota.boxes and match order.fate {
    :ordered => true
    :canceled => is_manager and @could_have_gone(order)
    :accepted(_) => false
  }
}

pub fn Line.rent(self, box: Container) -> Cents {
  box.lease.daily_rent * time.days_between(box.hired_on, box.returned_on else @today)
}

// Over the plan's usual 90 days.
pub fn Line.saving(self, port: Port, box: Container) -> Cents {
  fee = @quotas.get(@slot_today(port, box.lease.lessor))?.fee else 0
  box.lease.daily_rent * 90 - (box.repair_cost else 0) - fee
}

// Goes through the rest of the month a day at a time, and returns each box that comes free and
// would save more than one of its lessor's in `going`, with that day and its saving.
pub fn Line.free_later(self, port: Port, going: [Container]) -> List<(Int, Date, Cents)> {
  var listed = List<(Int, Date, Cents)>()
  for waited, day in @today.through(@today.year_month().last_day()) {
    for box in @empties(depots_of(port)) {
      if waited == 0 or time.days_between(box.hired_on, day) != box.lease.minimum_days { continue }
      saving = @saving(port, box) - box.lease.daily_rent * waited
      rivals = going.filter(other => other.lease.lessor == box.lease.lessor)
      if rivals.any(other => saving > @saving(port, other)) {
        listed.push((box.serial, day, saving))
      }
    }
  }

  // They're in order of day and then of number, which the sort keeps among equal savings.
  listed.sorted_by(((_, _, saving)) => -saving)
}

// Returns an open order's concern, followed by its saving if that's shown.
pub fn Line.warning(self, order: Return) -> (Text, Cents?)? {
  (box, port) = (@boxes[order.box.serial], order.depot.port)
  if order.fate is not :ordered { return none }
  if @is_short(order.depot, box.lease.kind) { return ("needed_for_bookings", none) }
  if @quotas.has(@slot_today(port, box.lease.lessor)) and @saving(port, box) < 0 {
    return ("loses_money", @saving(port, box))
  }

  slot = @slot_today(port, box.lease.lessor)
  if @open(slot) + @accepted(slot) > (@quotas.get(slot)?.boxes else 0) {
    return ("over_quota", none)
  }

  if order.ordered_on.year_month() == @today.year_month() { return none }
  ("from_an_earlier_month", none)
}

// Tries every allowed list that adds some of `others` to `going`. A list that isn't allowed doesn't
// become so by growing.
pub fn Line.most_saved(self, port: Port, going: List<Container>, others: [Container]) -> Cents {
  var most = going.sum(box => @saving(port, box))
  for at, box in others {
    longer = going + [box]
    if @may_order(longer) {
      most = max(most, @most_saved(port, longer, others[at + 1..]))
    }
  }

  most
}
