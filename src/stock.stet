// How many empties a port can spare, once its confirmed bookings are covered.
part proofs/stock

import sql { Row }
import time { Date }
import ./hire { Hire }
import ./terms { BoxCount, BoxType, Charge }
import ./timeline { Entry, booked_among, expected_among, gap_among, is_in_order, timeline }

// An empty box that's in one of the port's depots.
pub data Empty {
  number: Text,
  depot: Text,
  box_type: BoxType,
  lessor: Text,
  repair_cost: Charge?,
  hire: Hire,
  ready_on: Date?,  // The day that its repair is expected to be done. It's kept nowhere else.
}

pub Empty is Row

// The boxes that a confirmed booking has yet to collect.
pub data Demand { depot: Text, box_type: BoxType, boxes: BoxCount, due_on: Date }
pub Demand is Row

// A box that's away or laden, and that one of the port's depots expects to have empty from
// `ready_on`. So an expected box is either one of these, or an Empty that waits for its repair.
pub data Incoming { number: Text, depot: Text, box_type: BoxType, ready_on: Date, is_damaged: Bool }
pub Incoming is Row

// An expected box of either kind, once it's known to count toward bookings (`Yard.counted`).
pub data Counted { depot: Text, box_type: BoxType, ready_on: Date }

// The boxes of one type in one depot, or in the whole port if `depot` is none.
pub data Pool { depot: Text?, box_type: BoxType }

pub fn Empty.pool(self) -> Pool { Pool { depot: @depot, box_type: @box_type } }
pub fn Pool.in_whole_port(self) -> Pool { Pool { depot: none, box_type: @box_type } }

pub fn Pool.has(self, depot: Text, box_type: BoxType) -> Bool {
  claim result == is_in(self, depot, box_type)

  @box_type == box_type and (@depot else depot) == depot
}

// Returns the boxes that are due by that day, less the counted boxes that are ready by then.
pub fn Pool.gap(self, demands: [Demand], counted: [Counted], day: Date) -> Int {
  claim result == gap_on(self, demands, counted, day)

  due = demands.sum(demand => {
    if demand.due_on <= day and @has(demand.depot, demand.box_type) { demand.boxes } else { 0 }
  })

  due - counted.count(box => box.ready_on <= day and @has(box.depot, box.box_type))
}

// A damaged box can't fill a booking until it's repaired, so it may be `expected` but not `sound`.
pub data Level {
  sound: Int = 0,
  damaged: Int = 0,
  booked: Int = 0,
  expected: Int = 0,
  needed: Int = 0,  // The sound empties to keep now.
  short_on: Date? = none,
}

pub fn Level.spare(self) -> Int {
  claim result >= 0
  claim if @sound >= @needed { @sound - result == @needed } else { result == 0 }

  max(@sound - @needed, 0)
}

pub fn Level.short(self) -> Int { max(@needed - @sound, 0) }

pub data Stock { levels: Map<Pool, Level> }

pub fn Stock.level(self, pool: Pool) -> Level { @levels.get(pool) else Level {} }

// Whether a depot lacks boxes of the pool's type for its bookings, or its whole port does.
pub fn Stock.is_short_of(self, pool: Pool) -> Bool {
  @level(pool).short() > 0 or @level(pool.in_whole_port()).short() > 0
}

pub fn Stock.is_short_anywhere(self, box_type: BoxType) -> Bool {
  claim result == any pool: Pool {
    pool.box_type == box_type and @level(pool).sound < @level(pool).needed
  }

  @levels.any((pool, level) => pool.box_type == box_type and level.short() > 0)
}

// It counts the empties, and then goes once through the timeline. At each point in that, a pool's
// `needed` is the widest gap so far between its booked and its expected boxes, and `short_on` is
// the day that this first passed `sound`. `Level.has_entered` says so exactly.
pub fn Stock.of(empties: [Empty], demands: [Demand], counted: [Counted]) -> Stock {
  claim every pool: Pool { result.level(pool).sound == sound_in(pool, empties) }
  claim every pool: Pool { result.level(pool).booked == booked_in(pool, demands) }
  claim every pool: Pool {
    result.level(pool).needed == needed_in(pool, demands, counted)
  }

  claim every pool: Pool { result.level(pool).expected == expected_in(pool, counted) }

  // `short_on` is the first day on which the sound and counted boxes are too few, if there is one.
  claim every pool: Pool {
    if result.level(pool).short_on is some(day) {
      gap_on(pool, demands, counted, day) > sound_in(pool, empties)
    }
  }

  claim every pool: Pool {
    every day: Date {
      if gap_on(pool, demands, counted, day) > sound_in(pool, empties) {
        result.level(pool).short_on is some(first) and first.day_number() <= day.day_number()
      }
    }
  }

  var stock = Stock { levels: Map() }
  for at, box in empties {
    invariant every pool: Pool { stock.level(pool).sound == sound_in(pool, empties[..at]) }
    invariant every pool: Pool { stock.level(pool).has_no_entries() }

    stock.add(box.pool(), box)
    stock.add(box.pool().in_whole_port(), box)
  }

  entries = timeline(demands, counted)
  for at, entry in entries {
    invariant every pool: Pool { stock.level(pool).sound == sound_in(pool, empties) }
    invariant every pool: Pool { stock.level(pool).has_entered(pool, entries, at) }

    stock.enter(Pool { depot: entry.depot, box_type: entry.box_type }, entry)
    stock.enter(Pool { depot: none, box_type: entry.box_type }, entry)
    prove every pool: Pool { stock.level(pool).has_entered(pool, entries, at + 1) } by {
      gaps_around(pool, entries, at)
    }
  }

  prove every pool: Pool {
    stock.level(pool).needed == needed_in(pool, demands, counted)
  } by {
    needed_is_the_widest_gap(pool, demands, counted)
  }

  stock
}

fn Stock.add(edit self, pool: Pool, box: Empty) {
  edit level = @levels.get_or_insert(pool, Level {})
  if box.repair_cost is none { level.sound += 1 } else { level.damaged += 1 }
}

// The pool's empties and its earlier entries have to be in the stock already.
fn Stock.enter(edit self, pool: Pool, entry: Entry) {
  edit level = @levels.get_or_insert(pool, Level {})
  level.booked += entry.booked
  level.expected += entry.expected
  level.needed = max(level.needed, level.booked - level.expected)
  if level.short_on is none and level.short() > 0 { level.short_on = entry.day }
}

// ## What `Stock.of` keeps true as it goes

spec fn Level.has_no_entries(self) -> Bool {
  @booked == 0 and @expected == 0 and @needed == 0 and @short_on is none
}

// What's true of a pool's level once the entries before `at` are in the stock.
spec fn Level.has_entered(self, pool: Pool, entries: [Entry], at: Int) -> Bool {
  0 <= at <= entries.size
    and @booked == booked_among(pool, entries[..at])
    and @expected == expected_among(pool, entries[..at])
    and @needed >= max(@booked - @expected, 0)
    and (every day: Date { gap_among(pool, entries[..at], day) <= @needed })
    and (@needed == 0 or any day: Date { gap_among(pool, entries, day) >= @needed })
    and match @short_on {
      none => @needed <= @sound
      some(first) => gap_among(pool, entries, first) > @sound and every day: Date {
        if day.day_number() < first.day_number() { gap_among(pool, entries, day) <= @sound }
      }
    }
}

// ## The terms that the claims use

pub spec fn is_in(pool: Pool, depot: Text, box_type: BoxType) -> Bool {
  pool.box_type == box_type and (pool.depot is none or pool.depot == some(depot))
}

pub spec fn sound_in(pool: Pool, empties: [Empty]) -> Int {
  empties.count(box => is_in(pool, box.depot, box.box_type) and box.repair_cost is none)
}

pub spec fn booked_in(pool: Pool, demands: [Demand]) -> Int {
  demands.sum(demand => if is_in(pool, demand.depot, demand.box_type) { demand.boxes } else { 0 })
}

pub spec fn expected_in(pool: Pool, counted: [Counted]) -> Int {
  counted.count(box => is_in(pool, box.depot, box.box_type))
}

pub spec fn due_by(pool: Pool, demands: [Demand], day: Date) -> Int {
  demands.sum(demand => {
    is_due = demand.due_on.day_number() <= day.day_number()
    if is_in(pool, demand.depot, demand.box_type) and is_due { demand.boxes } else { 0 }
  })
}

pub spec fn ready_by(pool: Pool, counted: [Counted], day: Date) -> Int {
  counted.count(
    box => is_in(pool, box.depot, box.box_type) and box.ready_on.day_number() <= day.day_number()
  )
}

pub spec fn gap_on(pool: Pool, demands: [Demand], counted: [Counted], day: Date) -> Int {
  due_by(pool, demands, day) - ready_by(pool, counted, day)
}

// The widest gap on any day, or 0 if that's more. It only widens on a day that a booking is due.
pub spec fn needed_in(pool: Pool, demands: [Demand], counted: [Counted]) -> Int {
  opaque

  claim result >= 0

  widest_gap(pool, demands, counted, demands)
}

spec fn widest_gap(pool: Pool, demands: [Demand], counted: [Counted], among: [Demand]) -> Int {
  claim result >= 0
  claim every demand in among { gap_on(pool, demands, counted, demand.due_on) <= result }
  claim result == 0
    or any demand in among { gap_on(pool, demands, counted, demand.due_on) == result }

  last = among.last() else return 0
  others = widest_gap(pool, demands, counted, among[..among.size - 1])
  max(others, gap_on(pool, demands, counted, last.due_on))
}

// ## What `needed` means

// It's enough for every day, and no smaller number is.
pub proof fn needed_is_the_widest_gap(pool: Pool, demands: [Demand], counted: [Counted]) {
  spec needed = needed_in(pool, demands, counted)
  claim every day: Date { gap_on(pool, demands, counted, day) <= needed } by {
    no_gap_is_wider(pool, demands, counted, day)
  }

  claim needed == 0 or any day: Date { gap_on(pool, demands, counted, day) == needed }
}

// An expected box frees one empty at most, and only in its own pool. So a pool that expects nothing
// needs all that's booked.
pub proof fn each_box_frees_one_at_most(pool: Pool, demands: [Demand], counted: [Counted]) {
  spec booked = booked_in(pool, demands)
  claim booked - expected_in(pool, counted) <= needed_in(pool, demands, counted) <= booked

  if demands.max_by(demand => demand.due_on.day_number()) is some(last) {
    prove gap_on(pool, demands, counted, last.due_on) >= booked - expected_in(pool, counted)
  }
}
