// The one check of whether some boxes may go back together. Every plan and every order passes it.
import time { Date }
import ./stock {
  Demand, Empty, Expected, Pool, Stock, due_by, needed_in, no_gap_is_wider, ready_by, sound_in,
}
import ./terms { BoxCount, Charge }

// A lessor's quota at the port for this month. An order holds its place until it's canceled.
pub data Quota { lessor: Text, boxes: BoxCount, accepted: Size, ordered: Size, return_fee: Charge }

// It's below zero if last month's open orders outnumber what this month's quota has left.
pub fn Quota.room(self) -> Int { @boxes - @accepted - @ordered }

// One port as it is today. `empties` leaves out the boxes that are ordered back already.
pub data Yard {
  today: Date,
  empties: List<Empty>,
  demands: List<Demand>,
  expected: List<Expected>,
  quotas: Map<Text, Quota>,  // by lessor
}

fn Yard.counted(self) -> List<Expected> {
  claim result == counted_in(self)

  @expected.filter(box => not box.is_damaged and not box.is_late(@today))
}

pub fn Yard.stock(self) -> Stock { Stock.of(@empties, @demands, @counted()) }

pub table Breach      | reason: Literal {
  in_minimum_period   | "is within its minimum rental period"
  needed_for_bookings | "is of a type that confirmed bookings would be short of"
  no_quota            | "has a lessor with no quota at its port this month"
  over_quota          | "would be over its lessor's quota at its port"
}

pub data Objection { number: Text, breach: Breach }

// ## The rules, in the spec's words

pub spec fn has_served_minimum(yard: Yard, box: Empty) -> Bool {
  yard.today.day_number() - box.hire.hired_on.day_number() >= box.hire.minimum_days
}

// An expected box counts unless it's damaged or late.
pub spec fn counted_in(yard: Yard) -> [Expected] {
  yard.expected.filter(
    box => not box.is_damaged and box.ready_on.day_number() >= yard.today.day_number()
  )
}

pub spec fn must_keep(yard: Yard, pool: Pool) -> Int {
  needed_in(pool, yard.demands, counted_in(yard))
}

// The sound boxes that stay are enough for the bookings that no expected box covers.
pub spec fn stays_covered(yard: Yard, chosen: Set<Text>, pool: Pool) -> Bool {
  staying = yard.empties.filter(box => not chosen.has(box.number))
  sound_in(pool, staying) >= must_keep(yard, pool)
}

pub spec fn is_within_quota(yard: Yard, chosen: Set<Text>, lessor: Text) -> Bool {
  going = yard.empties.count(box => chosen.has(box.number) and box.lessor == lessor)
  yard.quotas.get(lessor) is some(quota) and quota.accepted + quota.ordered + going <= quota.boxes
}

pub spec fn may_go(yard: Yard, chosen: Set<Text>, box: Empty) -> Bool {
  has_served_minimum(yard, box)
    and stays_covered(yard, chosen, Pool { depot: box.depot, box_type: box.box_type })
    and stays_covered(yard, chosen, Pool { depot: none, box_type: box.box_type })
    and is_within_quota(yard, chosen, box.lessor)
}

pub spec fn is_allowed(yard: Yard, chosen: Set<Text>) -> Bool {
  every box in yard.empties {
    if chosen.has(box.number) { may_go(yard, chosen, box) }
  }
}

// ## The check

// Returns a reason why the empties with these numbers can't all go back, if there is one.
pub fn Yard.objection(self, chosen: Set<Text>) -> Objection? {
  claim (result is none) == is_allowed(self, chosen)

  staying = Stock.of(@empties.filter(box => not chosen.has(box.number)), @demands, @counted())
  going = @count_by_lessor(chosen)
  for box in @empties {
    if not chosen.has(box.number) { continue }
    if @breach(box, staying, going.get(box.lessor) else 0) is some(breach) {
      return Objection { number: box.number, breach }
    }
  }

  none
}

fn Yard.count_by_lessor(self, chosen: Set<Text>) -> Map<Text, Int> {
  claim every lessor: Text {
    (result.get(lessor) else 0)
      == @empties.count(box => chosen.has(box.number) and box.lessor == lessor)
  }

  var counts = Map<Text, Int>()
  for box in @empties {
    if chosen.has(box.number) { counts.increment(box.lessor) }
  }

  counts
}

// `staying` is the stock without the box, and `going` counts it among its lessor's. A damaged box
// stays too while bookings are short, since it could be repaired for them.
fn Yard.breach(self, box: Empty, staying: Stock, going: Int) -> Breach? {
  if box.hire.minimum_days_left(@today) > 0 { return :in_minimum_period }
  if staying.is_short_of(box.pool()) { return :needed_for_bookings }

  quota = @quotas.get(box.lessor) else return :no_quota
  if going > quota.room() { :over_quota } else { none }
}

// ## The harm that must never happen

// Whichever depot, type and day you look at, an allowed list leaves it able to fill as many of the
// boxes that are due by then as it could before.
pub proof fn no_booking_loses_a_box(yard: Yard, chosen: Set<Text>, pool: Pool, day: Date) {
  require is_allowed(yard, chosen)

  spec staying = yard.empties.filter(box => not chosen.has(box.number))
  spec due = due_by(pool, yard.demands, day)
  spec ready = ready_by(pool, counted_in(yard), day)
  claim min(sound_in(pool, staying) + ready, due) == min(sound_in(pool, yard.empties) + ready, due)

  only_spare_boxes_go(yard, chosen, pool)
  no_gap_is_wider(pool, yard.demands, counted_in(yard), day)
}

// So the sound boxes that go are all beyond those that are needed.
pub proof fn only_spare_boxes_go(yard: Yard, chosen: Set<Text>, pool: Pool) {
  require is_allowed(yard, chosen)

  spec staying = yard.empties.filter(box => not chosen.has(box.number))
  spec needed = must_keep(yard, pool)
  claim min(sound_in(pool, staying), needed) == min(sound_in(pool, yard.empties), needed)
}

// An allowed list sends no lessor more than it has room for, and none if it has no quota.
pub proof fn no_lessor_gets_too_many(yard: Yard, chosen: Set<Text>, lessor: Text) {
  require is_allowed(yard, chosen)

  spec going = yard.empties.count(box => chosen.has(box.number) and box.lessor == lessor)
  claim going == 0
    or yard.quotas.get(lessor) is some(quota)
      and going <= quota.boxes - quota.accepted - quota.ordered
}
