// The one check of whether some boxes may go back together. Every plan and every order passes it.
part proofs/yard

import sql { Row }
import time { Date }
import ./stock {
  Counted, Demand, Empty, Incoming, Pool, Stock, due_by, gap_on, is_in, needed_in, no_gap_is_wider,
  ready_by, sound_in,
}
import ./terms { BoxCount, Charge }

// A lessor's quota at the port for this month. An order holds its place until it's canceled.
pub data Quota { lessor: Text, boxes: BoxCount, accepted: Size, ordered: Size, return_fee: Charge }

// It's below zero if last month's open orders outnumber what this month's quota has left.
pub fn Quota.room(self) -> Int { @boxes - @accepted - @ordered }

// The box is as it is now, and not as it was when it was ordered back.
pub data OpenOrder { id: Int, ordered_on: Date, box: Empty }
pub OpenOrder is Row

// One port as it is today. `empties` leaves out the boxes that are ordered back already, so neither
// those nor their repairs count toward bookings.
pub data Yard {
  today: Date,
  empties: List<Empty>,
  demands: List<Demand>,
  incoming: List<Incoming>,
  quotas: Map<Text, Quota>,  // by lessor
  counts_expected: Bool = true,
}

// A box that was to be ready on that day is late from the next.
pub fn Yard.is_late(self, ready_on: Date) -> Bool { time.days_between(ready_on, @today) > 0 }

// Returns the day from which a damaged empty is expected to be sound, unless that has passed.
pub fn Yard.repair_day(self, box: Empty) -> Date? {
  claim result == if awaits_repair(self, box) { box.ready_on } else { none }

  day = try box.ready_on
  if box.repair_cost is none or @is_late(day) { none } else { day }
}

// Whether an empty counts toward the bookings that are due on that day.
pub fn Yard.is_sound_by(self, box: Empty, day: Date) -> Bool {
  box.repair_cost is none
    or @counts_expected and @repair_day(box) is some(ready_on) and ready_on <= day
}

// Returns the expected boxes that count if just these empties stay.
pub fn Yard.counted(self, staying: [Empty]) -> List<Counted> {
  claim result == counted_with(self, staying)

  if not @counts_expected { return [] }
  coming = @incoming.filter_map(box => {
    if box.is_damaged or @is_late(box.ready_on) { return none }
    Counted { depot: box.depot, box_type: box.box_type, ready_on: box.ready_on }
  })

  coming + staying.filter_map(box => Counted {
    depot: box.depot,
    box_type: box.box_type,
    ready_on: try @repair_day(box),
  })
}

fn Yard.stock_with(self, staying: [Empty]) -> Stock {
  Stock.of(staying, @demands, @counted(staying))
}

pub fn Yard.stock(self) -> Stock { @stock_with(@empties) }

// ## The check

pub table Breach      | reason: Literal {
  in_minimum_period   | "is within its minimum rental period"
  needed_for_bookings | "is of a type that confirmed bookings would be short of"
  no_quota            | "has a lessor with no quota at its port this month"
  over_quota          | "would be over its lessor's quota at its port"
}

pub data Objection { number: Text, breach: Breach }

// Returns a reason why the empties with these numbers can't all go back, if there is one.
pub fn Yard.objection(self, chosen: Set<Text>) -> Objection? {
  claim (result is none) == is_allowed(self, chosen)

  staying = @stock_with(@empties.filter(box => not chosen.has(box.number)))
  going = @count_by_lessor(chosen)
  for box in @empties {
    if not chosen.has(box.number) { continue }
    if @breach(box, staying, going.get(box.lessor) else 0) is some(breach) {
      return Objection { number: box.number, breach }
    }
  }

  none
}

fn Yard.count_by_lessor(self, chosen: Set<Text>) -> Map<Text, Int> {
  claim every lessor: Text {
    (result.get(lessor) else 0)
      == @empties.count(box => chosen.has(box.number) and box.lessor == lessor)
  }

  var counts = Map<Text, Int>()
  for box in @empties {
    if chosen.has(box.number) { counts.increment(box.lessor) }
  }

  counts
}

// A damaged box stays too while bookings are short, since it could be repaired for them. One that's
// expected stays if any depot is short. It would then be weighed day by day against both its own
// depot's bookings and the port's, and no flow finds the best list under both.
pub fn Yard.must_stay(self, box: Empty, stock: Stock) -> Bool {
  claim result
    == (stock.is_short_of(box.pool())
      or awaits_repair(self, box) and any pool: Pool {
        pool.box_type == box.box_type and stock.level(pool).sound < stock.level(pool).needed
      })

  stock.is_short_of(box.pool())
    or @repair_day(box) is not none and stock.is_short_anywhere(box.box_type)
}

// `staying` is the stock without the box, and `going` counts it among its lessor's.
fn Yard.breach(self, box: Empty, staying: Stock, going: Int) -> Breach? {
  if box.hire.minimum_days_left(@today) > 0 { return :in_minimum_period }
  if @must_stay(box, staying) { return :needed_for_bookings }

  quota = @quotas.get(box.lessor) else return :no_quota
  if going > quota.room() { :over_quota } else { none }
}

// ## The rules, in the spec's words

pub spec fn has_served_minimum(yard: Yard, box: Empty) -> Bool {
  yard.today.day_number() - box.hire.hired_on.day_number() >= box.hire.minimum_days
}

pub spec fn awaits_repair(yard: Yard, box: Empty) -> Bool {
  box.repair_cost is not none
    and box.ready_on is some(day)
    and day.day_number() >= yard.today.day_number()
}

// An incoming box counts unless it's damaged or late, and a repair does if its box stays.
pub spec fn counted_with(yard: Yard, staying: [Empty]) -> [Counted] {
  if not yard.counts_expected { return [] }
  sound = yard.incoming.filter_map(box => {
    if box.is_damaged or box.ready_on.day_number() < yard.today.day_number() { return none }
    Counted { depot: box.depot, box_type: box.box_type, ready_on: box.ready_on }
  })

  sound + staying.filter_map(box => {
    if not awaits_repair(yard, box) { return none }
    Counted { depot: box.depot, box_type: box.box_type, ready_on: try box.ready_on }
  })
}

pub spec fn counted_in(yard: Yard) -> [Counted] { counted_with(yard, yard.empties) }

pub spec fn must_keep(yard: Yard, pool: Pool) -> Int {
  needed_in(pool, yard.demands, counted_in(yard))
}

// The empty is in the pool, and is sound or counted as repaired by that day.
pub spec fn can_fill(yard: Yard, box: Empty, pool: Pool, day: Date) -> Bool {
  is_repaired = yard.counts_expected
    and awaits_repair(yard, box)
    and box.ready_on is some(ready_on)
    and ready_on.day_number() <= day.day_number()
  is_in(pool, box.depot, box.box_type) and (box.repair_cost is none or is_repaired)
}

pub spec fn in_hand_on(yard: Yard, staying: [Empty], pool: Pool, day: Date) -> Int {
  sound_in(pool, staying) - gap_on(pool, yard.demands, counted_with(yard, staying), day)
}

pub spec fn is_short_with(yard: Yard, staying: [Empty], pool: Pool) -> Bool {
  sound_in(pool, staying) < needed_in(pool, yard.demands, counted_with(yard, staying))
}

// The sound boxes that stay are enough for the bookings that no expected box covers.
pub spec fn stays_covered(yard: Yard, chosen: Set<Text>, pool: Pool) -> Bool {
  not is_short_with(yard, yard.empties.filter(box => not chosen.has(box.number)), pool)
}

pub spec fn is_within_quota(yard: Yard, chosen: Set<Text>, lessor: Text) -> Bool {
  going = yard.empties.count(box => chosen.has(box.number) and box.lessor == lessor)
  yard.quotas.get(lessor) is some(quota) and quota.accepted + quota.ordered + going <= quota.boxes
}

pub spec fn is_held(yard: Yard, staying: [Empty], box: Empty) -> Bool {
  awaits_repair(yard, box) and any pool: Pool {
    pool.box_type == box.box_type and is_short_with(yard, staying, pool)
  }
}

pub spec fn may_go(yard: Yard, chosen: Set<Text>, box: Empty) -> Bool {
  has_served_minimum(yard, box)
    and not is_held(yard, yard.empties.filter(other => not chosen.has(other.number)), box)
    and stays_covered(yard, chosen, Pool { depot: box.depot, box_type: box.box_type })
    and stays_covered(yard, chosen, Pool { depot: none, box_type: box.box_type })
    and is_within_quota(yard, chosen, box.lessor)
}

pub spec fn is_allowed(yard: Yard, chosen: Set<Text>) -> Bool {
  every box in yard.empties {
    if chosen.has(box.number) { may_go(yard, chosen, box) }
  }
}

// ## The harm that must never happen

// An empty counts once at most: as sound, or else as repaired from its day on.
pub proof fn no_empty_counts_twice(yard: Yard, staying: [Empty], pool: Pool, day: Date) {
  claim sound_in(pool, staying) + ready_by(pool, counted_with(yard, staying), day)
    == staying.count(box => can_fill(yard, box, pool, day))
      + ready_by(pool, counted_with(yard, []), day)
}

// Whichever depot, type and day you look at, an allowed list leaves it able to fill as many of the
// boxes that are due by then as it could before, with no help from the repair of a box that goes.
pub proof fn no_booking_loses_a_box(yard: Yard, chosen: Set<Text>, pool: Pool, day: Date) {
  require is_allowed(yard, chosen)

  spec staying = yard.empties.filter(box => not chosen.has(box.number))
  spec due = due_by(pool, yard.demands, day)
  spec before = sound_in(pool, yard.empties) + ready_by(pool, counted_in(yard), day)
  spec after = sound_in(pool, staying) + ready_by(pool, counted_with(yard, staying), day)
  claim min(after, due) == min(before, due)

  no_empty_counts_twice(yard, yard.empties, pool, day)
  no_empty_counts_twice(yard, staying, pool, day)
  no_gap_is_wider(pool, yard.demands, counted_with(yard, staying), day)
}

// An allowed list sends no lessor more than it has room for, and none if it has no quota.
pub proof fn no_lessor_gets_too_many(yard: Yard, chosen: Set<Text>, lessor: Text) {
  require is_allowed(yard, chosen)

  spec going = yard.empties.count(box => chosen.has(box.number) and box.lessor == lessor)
  claim going == 0
    or yard.quotas.get(lessor) is some(quota)
      and going <= quota.boxes - quota.accepted - quota.ordered
}
