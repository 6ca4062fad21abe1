// The shipping line as plain lists, with the rules as SPEC.md, README.md and NOTES.md give them.
// history.tests compares the server with it, so it shares no code with the server.
//
// A function that edits a Line stands for a request. If it returns a Bool, that says whether the
// request is allowed, and one that isn't changes nothing.
import json { Json }
import time { Date, YearMonth }

pub type Cents = Int

pub table Port | code: Str {
  rotterdam    | "NLRTM"
  hamburg      | "DEHAM"
}

pub table Depot | code: Str | port: Port {
  east          | "EAST"    | :rotterdam
  elbe          | "ELBE"    | :hamburg
  west          | "WEST"    | :rotterdam
}

pub type Kind = dry_20 | reefer_20

pub table Lease | code: Str | lessor: Str | kind: Kind | daily_rent: Cents | minimum_days: Int {
  cheap         | "CHEAP"   | "ACME"      | :dry_20    | 100               | 30
  dear          | "DEAR"    | "BOLT"      | :dry_20    | 250               | 30
  cold          | "COLD"    | "ACME"      | :reefer_20 | 400               | 45
}

pub data Expected { at: Depot, ready_on: Date }

// A box's latest hire. It's away if it has neither a depot nor a day of return.
pub data Container {
  serial: Int,
  lease: Lease,
  hired_on: Date,
  depot: Depot? = none,
  is_laden: Bool = false,
  repair_cost: Cents? = none,
  returned_on: Date? = none,
  earlier_hire_ended_on: Date? = none,
  expected: Expected? = none,
}

pub type Standing = confirmed | tentative | canceled

pub data Booking {
  depot: Depot,
  kind: Kind,
  boxes: Int,
  collected: Int = 0,
  standing: Standing,
  due_on: Date,
}

pub const lessors: List<Text> = ["ACME", "BOLT"]

pub data Slot { month: YearMonth, port: Port, lessor: Text }
pub data Quota { boxes: Int, fee: Cents }

pub type Fate = ordered | accepted(Date) | canceled

// `box` is as it was when it was ordered back, or else accepted.
pub data Return { id: Int, box: Container, depot: Depot, ordered_on: Date, fate: Fate = :ordered }

pub data Line {
  today: Date,
  boxes: List<Container> = [],
  bookings: List<Booking> = [],
  quotas: Map<Slot, Quota> = Map(),
  returns: List<Return> = [],
  counts_expected: Bool = true,
}

pub fn depots_of(port: Port) -> List<Depot> { Depot.all.filter(depot => depot.port == port) }

// ## Hires

pub fn Line.hire_again(edit self, serial: Int, lease: Lease, hired_on: Date) -> Bool {
  ended_on = @boxes[serial].returned_on else return false
  if hired_on < ended_on { return false }
  @boxes[serial] = Container { serial, lease, hired_on, earlier_hire_ended_on: ended_on }
  true
}

pub fn Line.correct_hire(edit self, serial: Int, lease: Lease, hired_on: Date) -> Bool {
  box = @boxes[serial]
  if box.returned_on is not none or @is_set_aside(box) { return false }
  if box.earlier_hire_ended_on is some(ended_on) and hired_on < ended_on { return false }
  @boxes[serial] = Container { ..box, lease, hired_on }
  true
}

pub fn Line.rent(self, box: Container) -> Cents {
  box.lease.daily_rent * time.days_between(box.hired_on, box.returned_on else @today)
}

// ## Movements

fn Container.is_away(self) -> Bool { @depot is none and @returned_on is none }

// An empty is only expected for its repair, so what ends that doesn't end a laden box's day.
fn Container.expected_if_laden(self) -> Expected? {
  if @is_laden { @expected } else { none }
}

pub fn Line.arrive(edit self, serial: Int, depot: Depot, is_laden: Bool) -> Bool {
  box = @boxes[serial]
  if not box.is_away() { return false }
  expected = if is_laden and box.expected?.at == some(depot) { box.expected } else { none }
  @boxes[serial] = Container { ..box, depot, is_laden, expected }
  true
}

pub fn Line.leave(edit self, serial: Int, depot: Depot) -> Bool {
  box = @boxes[serial]
  if box.depot != some(depot) or @is_set_aside(box) { return false }
  @boxes[serial] = Container { ..box, depot: none, expected: box.expected_if_laden() }
  true
}

pub fn Line.unload(edit self, serial: Int, depot: Depot) -> Bool {
  box = @boxes[serial]
  if box.depot != some(depot) or not box.is_laden { return false }
  @boxes[serial] = Container { ..box, is_laden: false, expected: none }
  true
}

pub fn Line.damage(edit self, serial: Int, depot: Depot, repair_cost: Cents) -> Bool {
  if @boxes[serial].depot != some(depot) { return false }
  @boxes[serial].repair_cost = repair_cost
  true
}

pub fn Line.repair(edit self, serial: Int, depot: Depot) -> Bool {
  box = @boxes[serial]
  if box.depot != some(depot) or box.repair_cost is none { return false }
  @boxes[serial] = Container { ..box, repair_cost: none, expected: box.expected_if_laden() }
  true
}

// ## Expected boxes

pub fn Line.expect_boxes(edit self, serials: [Int], depot: Depot, ready_on: Date) -> Bool {
  for serial in serials {
    box = @boxes[serial]
    is_here = box.depot == some(depot) and (box.is_laden or box.repair_cost is not none)
    if not (box.is_away() or is_here) or (box.expected?.at else depot) != depot { return false }
  }

  for serial in serials { @boxes[serial].expected = Expected { at: depot, ready_on } }
  true
}

pub fn Line.stop_expecting(edit self, serial: Int, depot: Depot) -> Bool {
  if @boxes[serial].expected?.at != some(depot) { return false }
  @boxes[serial].expected = none
  true
}

// ## Bookings
// A new one is always taken. `at` is a position among them.

pub fn Line.rebook(edit self, at: Int, boxes: Int, standing: Standing, due_on: Date) -> Bool {
  if boxes < @bookings[at].collected { return false }
  @bookings[at] = Booking { ..@bookings[at], boxes, standing, due_on }
  true
}

pub fn Line.collect(edit self, serial: Int, at: Int) -> Bool {
  (box, booking) = (@boxes[serial], @bookings[at])
  fits = box.lease.kind == booking.kind and not box.is_laden and box.repair_cost is none
  is_wanted = booking.standing is :confirmed and booking.collected < booking.boxes
  if not fits or not is_wanted or not @leave(serial, booking.depot) { return false }
  @bookings[at].collected += 1
  true
}

// ## Stock

pub fn Line.is_set_aside(self, box: Container) -> Bool {
  @returns.any(order => order.box.serial == box.serial and order.fate is :ordered)
}

pub fn Line.empties(self, depots: [Depot]) -> List<Container> {
  @boxes.filter(
    box => box.depot is some(depot)
      and depots.has(depot)
      and not box.is_laden
      and not @is_set_aside(box)
  )
}

fn Line.sound(self, depots: [Depot], kind: Kind) -> Int {
  @empties(depots).count(box => box.lease.kind == kind and box.repair_cost is none)
}

// Returns the due day of each box that confirmed bookings have yet to collect.
fn Line.due_days(self, depots: [Depot], kind: Kind) -> List<Date> {
  @bookings
    .filter(
      booking => booking.standing is :confirmed
        and booking.kind == kind
        and depots.has(booking.depot)
    )
    .flat_map(booking => List.filled(booking.boxes - booking.collected, booking.due_on))
}

// Returns the day that each counted box is ready.
fn Line.ready_days(self, depots: [Depot], kind: Kind) -> List<Date> {
  if not @counts_expected { return [] }
  @boxes.filter(box => box.lease.kind == kind).filter_map(box => {
    expected = try box.expected
    if box.repair_cost is not none and not @empties(depots).has(box) { return none }
    if depots.has(expected.at) and expected.ready_on >= @today { expected.ready_on } else { none }
  })
}

// Returns each due day in order, with the boxes due by then less the counted boxes ready by then.
fn Line.gaps(self, depots: [Depot], kind: Kind) -> List<(Date, Int)> {
  (due, ready) = (@due_days(depots, kind), @ready_days(depots, kind))
  due.sorted()
    .map(day => (day, due.count(other => other <= day) - ready.count(other => other <= day)))
}

fn Line.needed(self, depots: [Depot], kind: Kind) -> Int {
  var most = 0
  for (_, gap) in @gaps(depots, kind) { most = max(most, gap) }
  most
}

fn Line.short_on(self, depots: [Depot], kind: Kind) -> Date? {
  for (day, gap) in @gaps(depots, kind) {
    if gap > @sound(depots, kind) { return day }
  }

  none
}

fn Line.is_short(self, depot: Depot, kind: Kind) -> Bool {
  in_port = depots_of(depot.port)
  @sound([depot], kind) < @needed([depot], kind) or @sound(in_port, kind) < @needed(in_port, kind)
}

// Returns how many booked boxes would be handed over on time. It doesn't use `needed`: each
// customer comes in turn, and takes a box if one is there.
pub fn Line.filled_on_time(self, depots: [Depot], kind: Kind) -> Int {
  var coming = @ready_days(depots, kind), in_stock = @sound(depots, kind), filled = 0
  for day in @due_days(depots, kind).sorted() {
    in_stock += coming.count(ready_on => ready_on <= day)
    coming.retain(ready_on => ready_on > day)
    if in_stock == 0 { continue }
    in_stock -= 1
    filled += 1
  }

  filled
}

pub data StockLine is Json {
  sound: Int,
  damaged: Int,
  booked: Int,
  expected: Int,
  needed: Int,
  spare: Int,
  short: Int,
  short_on: Date?,
}

// Returns none if those depots have nothing of that kind to show.
pub fn Line.stock(self, depots: [Depot], kind: Kind) -> StockLine? {
  (sound, booked) = (@sound(depots, kind), @due_days(depots, kind).size)
  (expected, needed) = (@ready_days(depots, kind).size, @needed(depots, kind))
  damaged = @empties(depots).count(box => box.lease.kind == kind) - sound
  if sound + damaged + booked + expected == 0 { return none }
  StockLine {
    sound,
    damaged,
    booked,
    expected,
    needed,
    spare: max(sound - needed, 0),
    short: max(needed - sound, 0),
    short_on: @short_on(depots, kind),
  }
}

// ## Quotas

pub fn Line.slot_today(self, port: Port, lessor: Str) -> Slot {
  Slot { month: @today.year_month(), port, lessor }
}

// The returns to the slot's lessor at its port, in any month.
fn Line.returns_to(self, slot: Slot) -> List<Return> {
  @returns.filter(order => order.depot.port == slot.port and order.box.lease.lessor == slot.lessor)
}

pub fn Line.accepted(self, slot: Slot) -> Int {
  @returns_to(slot).count(order => order.fate is :accepted(day) and day.year_month() == slot.month)
}

// An open order holds a place in this month's quota, whenever it was made.
fn Line.open(self, slot: Slot) -> Int { @returns_to(slot).count(order => order.fate is :ordered) }

fn Line.open_since(self, slot: Slot) -> List<Return> {
  @returns_to(slot)
    .filter(order => order.fate is :ordered and order.ordered_on.year_month() == slot.month)
}

pub fn Line.set_quota(edit self, slot: Slot, quota: Quota) -> Bool {
  is_lowered = @quotas.get(slot) is some(earlier) and quota.boxes < earlier.boxes
  held = if slot.month == @today.year_month() { @open(slot) } else { @open_since(slot).size }
  if is_lowered and quota.boxes < @accepted(slot) + held { return false }
  @quotas[slot] = quota
  true
}

// ## Returns
// `at` is a position among them.

// It orders them in a copy, and looks at what's left.
pub fn Line.may_order(self, going: [Container]) -> Bool {
  var after = copy self
  for box in going {
    depot = box.depot else return false
    if not after.empties([depot]).has(box) { return false }
    if time.days_between(box.hired_on, @today) < box.lease.minimum_days { return false }
    if box.expected is some(expected) and expected.ready_on >= @today {
      if depots_of(depot.port).any(other => @is_short(other, box.lease.kind)) { return false }
    }

    after.returns.push(Return { id: 0, box, depot, ordered_on: @today })
  }

  after.returns[@returns.size..].all(order => {
    slot = @slot_today(order.depot.port, order.box.lease.lessor)
    quota = @quotas.get(slot) else return false
    after.accepted(slot) + after.open(slot) <= quota.boxes
      and not after.is_short(order.depot, order.box.lease.kind)
  })
}

// The box is one of a list that `may_order` has allowed, and `id` is what the server called it.
pub fn Line.order(edit self, id: Int, box: Container) {
  depot = box.depot else panic("an ordered box is in a depot")
  @returns.push(Return { id, box, depot, ordered_on: @today })
}

pub fn Line.cancel(edit self, at: Int) -> Bool {
  if @returns[at].fate is not :ordered { return false }
  @returns[at].fate = :canceled
  true
}

// Whether the lessor could have taken the box under a canceled order.
fn Line.could_have_gone(self, order: Return) -> Bool {
  box = @boxes[order.box.serial]
  @returns.last_where(other => other.box.serial == box.serial)?.id == some(order.id)
    and box.depot == some(order.depot)
    and not box.is_laden
    and time.days_between(box.hired_on, order.ordered_on) >= box.lease.minimum_days
}

fn Line.may_accept(self, order: Return, day: Date, is_manager: Bool) -> Bool {
  lessor = @boxes[order.box.serial].lease.lessor
  slot = Slot { month: day.year_month(), port: order.depot.port, lessor }
  quota = @quotas.get(slot) else return false
  others = @open_since(slot).count(other => other.id != order.id)
  @accepted(slot) + others < quota.boxes and match order.fate {
    :ordered => true
    :canceled => is_manager and @could_have_gone(order)
    :accepted(_) => false
  }
}

pub fn Line.accept(edit self, at: Int, day: Date, is_manager: Bool) -> Bool {
  order = @returns[at]
  if not @may_accept(order, day, is_manager) { return false }
  box = @boxes[order.box.serial]
  @returns[at] = Return { ..order, box, fate: :accepted(day) }
  @boxes[box.serial] = Container { ..box, depot: none, returned_on: day, expected: none }
  true
}

// ## The plan
// `going` is the boxes that it proposes at a port.

// Over the plan's usual 90 days.
pub fn Line.saving(self, port: Port, box: Container) -> Cents {
  fee = @quotas.get(@slot_today(port, box.lease.lessor))?.fee else 0
  box.lease.daily_rent * 90 - (box.repair_cost else 0) - fee
}

// Tries every allowed list that adds some of `others` to `going`. A list that isn't allowed doesn't
// become so by growing.
pub fn Line.most_saved(self, port: Port, going: List<Container>, others: [Container]) -> Cents {
  var most = going.sum(box => @saving(port, box))
  for at, box in others {
    longer = going + [box]
    if @may_order(longer) {
      most = max(most, @most_saved(port, longer, others[at + 1..]))
    }
  }

  most
}

// Whether a box goes though a like one that was hired earlier could go in its place.
pub fn Line.passes_over_an_older(self, port: Port, going: [Container]) -> Bool {
  going.any(box => @empties(depots_of(port)).any(older => {
    is_alike = older.lease == box.lease and older.repair_cost == box.repair_cost
    is_alike
      and older.hired_on < box.hired_on
      and not going.has(older)
      and @may_order(going.filter(other => other != box) + [older])
  }))
}

// Goes through the rest of the month a day at a time, and returns each box that comes free and
// would save more than one of its lessor's in `going`, with that day and its saving.
pub fn Line.free_later(self, port: Port, going: [Container]) -> List<(Int, Date, Cents)> {
  var listed = List<(Int, Date, Cents)>()
  for waited, day in @today.through(@today.year_month().last_day()) {
    for box in @empties(depots_of(port)) {
      if waited == 0 or time.days_between(box.hired_on, day) != box.lease.minimum_days { continue }
      saving = @saving(port, box) - box.lease.daily_rent * waited
      rivals = going.filter(other => other.lease.lessor == box.lease.lessor)
      if rivals.any(other => saving > @saving(port, other)) {
        listed.push((box.serial, day, saving))
      }
    }
  }

  // They're in order of day and then of number, which the sort keeps among equal savings.
  listed.sorted_by(((_, _, saving)) => -saving)
}

pub data Lapse is Json { lessor: Text, accepted: Int, ordered: Int, proposed: Int, unused: Int }

pub fn Line.lapses(self, port: Port, going: [Container]) -> List<Lapse> {
  lessors.filter_map(lessor => {
    slot = @slot_today(port, lessor)
    (accepted, ordered) = (@accepted(slot), @open(slot))
    proposed = going.count(box => box.lease.lessor == lessor)
    unused = (try @quotas.get(slot)).boxes - accepted - ordered - proposed
    if unused > 0 { Lapse { lessor, accepted, ordered, proposed, unused } } else { none }
  })
}

// Returns an open order's concern, followed by its saving if that's shown.
fn Line.warning(self, order: Return) -> (Text, Cents?)? {
  (box, port) = (@boxes[order.box.serial], order.depot.port)
  if order.fate is not :ordered { return none }
  if @is_short(order.depot, box.lease.kind) { return ("needed_for_bookings", none) }
  if @quotas.has(@slot_today(port, box.lease.lessor)) and @saving(port, box) < 0 {
    return ("loses_money", @saving(port, box))
  }

  slot = @slot_today(port, box.lease.lessor)
  if @open(slot) + @accepted(slot) > (@quotas.get(slot)?.boxes else 0) {
    return ("over_quota", none)
  }

  if order.ordered_on.year_month() == @today.year_month() { return none }
  ("from_an_earlier_month", none)
}

// Returns the id, the concern and any saving of each order that's warned of.
pub fn Line.warnings(self, port: Port) -> List<(Int, Text, Cents?)> {
  @returns.filter(order => order.depot.port == port).filter_map(order => {
    (concern, saving) = try @warning(order)
    (order.id, concern, saving)
  })
}

// Returns each late box's day, serial and depot, in that order.
pub fn Line.late(self, port: Port) -> List<(Date, Int, Text)> {
  var listed = List<(Date, Int, Text)>()
  for box in @boxes {
    expected = box.expected else continue
    if expected.at.port == port and expected.ready_on < @today {
      listed.push((expected.ready_on, box.serial, expected.at.code))
    }
  }

  listed.sorted()
}
