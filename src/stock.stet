// How many empties a port can spare, once its confirmed bookings are covered.
import sql { Row }
import time { Date }
import ./hire { Hire }
import ./terms { BoxCount, BoxType, Charge }

// An empty box that's in one of the port's depots.
pub data Empty {
  number: Text,
  depot: Text,
  box_type: BoxType,
  lessor: Text,
  repair_cost: Charge?,
  hire: Hire,
}

pub Empty is Row

// The boxes that a confirmed booking has yet to collect.
pub data Demand { depot: Text, box_type: BoxType, boxes: BoxCount, due_on: Date }
pub Demand is Row

// A box that one of the port's depots expects to have empty from `ready_on`.
pub data Expected { number: Text, depot: Text, box_type: BoxType, ready_on: Date, is_damaged: Bool }
pub Expected is Row

pub fn Expected.is_late(self, today: Date) -> Bool { time.days_between(@ready_on, today) > 0 }

// The boxes of one type in one depot, or in the whole port if `depot` is none.
pub data Pool { depot: Text?, box_type: BoxType }

pub fn Empty.pool(self) -> Pool { Pool { depot: @depot, box_type: @box_type } }
pub fn Pool.in_whole_port(self) -> Pool { Pool { depot: none, box_type: @box_type } }

// A damaged box can't fill a booking.
pub data Level {
  sound: Int = 0,
  damaged: Int = 0,
  booked: Int = 0,
  expected: Int = 0,
  needed: Int = 0,  // The sound empties to keep now.
  short_on: Date? = none,
}

pub fn Level.spare(self) -> Int {
  claim result >= 0
  claim if @sound >= @needed { @sound - result == @needed } else { result == 0 }

  max(@sound - @needed, 0)
}

pub fn Level.short(self) -> Int { max(@needed - @sound, 0) }

pub spec fn is_in(pool: Pool, depot: Text, box_type: BoxType) -> Bool {
  pool.box_type == box_type and (pool.depot is none or pool.depot == some(depot))
}

pub spec fn sound_in(pool: Pool, empties: [Empty]) -> Int {
  empties.count(box => is_in(pool, box.depot, box.box_type) and box.repair_cost is none)
}

pub spec fn booked_in(pool: Pool, demands: [Demand]) -> Int {
  demands.sum(demand => if is_in(pool, demand.depot, demand.box_type) { demand.boxes } else { 0 })
}

pub spec fn due_by(pool: Pool, demands: [Demand], day: Date) -> Int {
  demands.sum(demand => {
    is_due = demand.due_on.day_number() <= day.day_number()
    if is_in(pool, demand.depot, demand.box_type) and is_due { demand.boxes } else { 0 }
  })
}

pub spec fn ready_by(pool: Pool, counted: [Expected], day: Date) -> Int {
  counted.count(
    box => is_in(pool, box.depot, box.box_type) and box.ready_on.day_number() <= day.day_number()
  )
}

pub spec fn gap_on(pool: Pool, demands: [Demand], counted: [Expected], day: Date) -> Int {
  due_by(pool, demands, day) - ready_by(pool, counted, day)
}

// The widest gap on any day, or 0 if that's more. It only widens on a day that a booking is due.
pub spec fn needed_in(pool: Pool, demands: [Demand], counted: [Expected]) -> Int {
  max(demands.map(demand => gap_on(pool, demands, counted, demand.due_on)).max() else 0, 0)
}

pub data Stock { levels: Map<Pool, Level> }

pub fn Stock.level(self, pool: Pool) -> Level { @levels.get(pool) else Level {} }

// Whether a depot lacks boxes of the pool's type for its bookings, or its whole port does.
pub fn Stock.is_short_of(self, pool: Pool) -> Bool {
  @level(pool).short() > 0 or @level(pool.in_whole_port()).short() > 0
}

pub fn Stock.of(empties: [Empty], demands: [Demand], counted: [Expected]) -> Stock {
  claim every pool: Pool { result.level(pool).sound == sound_in(pool, empties) }
  claim every pool: Pool { result.level(pool).booked == booked_in(pool, demands) }
  claim every pool: Pool {
    result.level(pool).needed == needed_in(pool, demands, counted)
  }

  var stock = Stock { levels: Map() }
  for box in empties {
    stock.add(box.pool(), box)
    stock.add(box.pool().in_whole_port(), box)
  }

  for entry in timeline(demands, counted) {
    stock.enter(Pool { depot: entry.depot, box_type: entry.box_type }, entry)
    stock.enter(Pool { depot: none, box_type: entry.box_type }, entry)
  }

  stock
}

fn Stock.add(edit self, pool: Pool, box: Empty) {
  edit level = @levels.get_or_insert(pool, Level {})
  if box.repair_cost is none { level.sound += 1 } else { level.damaged += 1 }
}

// A booking that falls due, or an expected box that becomes ready.
data Entry { depot: Text, box_type: BoxType, day: Date, booked: Int = 0, expected: Int = 0 }

// A day's boxes come before its bookings, since they can cover those.
fn timeline(demands: [Demand], counted: [Expected]) -> List<Entry> {
  due = demands.map(demand => Entry {
    depot: demand.depot,
    box_type: demand.box_type,
    day: demand.due_on,
    booked: demand.boxes,
  })

  ready = counted.map(box => Entry {
    depot: box.depot,
    box_type: box.box_type,
    day: box.ready_on,
    expected: 1,
  })

  var entries = due + ready
  entries.sort_by(entry => (entry.day.day_number(), entry.booked - entry.expected))
  entries
}

// The pool's empties and its earlier entries have to be in the stock already.
fn Stock.enter(edit self, pool: Pool, entry: Entry) {
  edit level = @levels.get_or_insert(pool, Level {})
  level.booked += entry.booked
  level.expected += entry.expected
  level.needed = max(level.needed, level.booked - level.expected)
  if level.short_on is none and level.short() > 0 { level.short_on = entry.day }
}
