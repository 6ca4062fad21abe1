// How many empties a port can spare, once its confirmed bookings are covered.
import sql { Row }
import ./hire { Hire }
import ./terms { BoxCount, BoxType, Charge }

// An empty box that's in one of the port's depots.
pub data Empty {
  number: Text,
  depot: Text,
  box_type: BoxType,
  lessor: Text,
  repair_cost: Charge?,
  hire: Hire,
}

pub Empty is Row

// The boxes that a confirmed booking has yet to collect.
pub data Demand { depot: Text, box_type: BoxType, boxes: BoxCount }
pub Demand is Row

// The boxes of one type in one depot, or in the whole port if `depot` is none.
pub data Pool { depot: Text?, box_type: BoxType }

pub fn Empty.pool(self) -> Pool { Pool { depot: @depot, box_type: @box_type } }
pub fn Pool.in_whole_port(self) -> Pool { Pool { depot: none, box_type: @box_type } }

// A damaged box can't fill a booking.
pub data Level { sound: Int = 0, damaged: Int = 0, booked: Int = 0 }

pub fn Level.spare(self) -> Int {
  claim result >= 0
  claim if @sound >= @booked { @sound - result == @booked } else { result == 0 }

  max(@sound - @booked, 0)
}

pub fn Level.short(self) -> Int { max(@booked - @sound, 0) }

pub spec fn is_in(pool: Pool, depot: Text, box_type: BoxType) -> Bool {
  pool.box_type == box_type and (pool.depot is none or pool.depot == some(depot))
}

pub spec fn sound_in(pool: Pool, empties: [Empty]) -> Int {
  empties.count(box => is_in(pool, box.depot, box.box_type) and box.repair_cost is none)
}

pub spec fn booked_in(pool: Pool, demands: [Demand]) -> Int {
  demands.sum(demand => if is_in(pool, demand.depot, demand.box_type) { demand.boxes } else { 0 })
}

pub data Stock { levels: Map<Pool, Level> }

pub fn Stock.level(self, pool: Pool) -> Level { @levels.get(pool) else Level {} }

// Whether a depot lacks boxes of the pool's type for its bookings, or its whole port does.
pub fn Stock.is_short_of(self, pool: Pool) -> Bool {
  @level(pool).short() > 0 or @level(pool.in_whole_port()).short() > 0
}

pub fn Stock.of(empties: [Empty], demands: [Demand]) -> Stock {
  claim every pool: Pool { result.level(pool).sound == sound_in(pool, empties) }
  claim every pool: Pool { result.level(pool).booked == booked_in(pool, demands) }

  var stock = Stock { levels: Map() }
  for at, box in empties {
    invariant every pool: Pool { stock.level(pool).sound == sound_in(pool, empties[..at]) }
    invariant every pool: Pool { stock.level(pool).booked == 0 }

    one = if box.repair_cost is none { Level { sound: 1 } } else { Level { damaged: 1 } }
    stock.add(box.depot, box.box_type, one)
  }

  for at, demand in demands {
    invariant every pool: Pool { stock.level(pool).sound == sound_in(pool, empties) }
    invariant every pool: Pool { stock.level(pool).booked == booked_in(pool, demands[..at]) }

    stock.add(demand.depot, demand.box_type, Level { booked: demand.boxes })
  }

  stock
}

// Counts `more` at its depot, and again in the whole port.
fn Stock.add(edit self, depot: Text, box_type: BoxType, more: Level) {
  @add_to(Pool { depot, box_type }, more)
  @add_to(Pool { depot: none, box_type }, more)
}

fn Stock.add_to(edit self, pool: Pool, more: Level) {
  edit level = @levels.get_or_insert(pool, Level {})
  level.sound += more.sound
  level.damaged += more.damaged
  level.booked += more.booked
}
