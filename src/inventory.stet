// Reads a port's empties and bookings from the database, and shows what it can spare.
import error
import json { Json }
import server/db { Tx }
import server/http
import server/verbs { Verbs }
import ./access { Manager }
import ./places
import ./stock { Demand, Empty, Stock }
import ./terms { BoxType, Code }

pub fn add_routes(edit router: http.Router<Text>) {
  router.query("GET /ports/:port/stock", show_stock)
}

// The longest hired come first.
pub fn empties_in(edit tx: Tx, manager: Manager, port: Str) -> List<Empty> {
  tx.all<Empty>("""
    select number, depot.code as depot, box_type, lessor, repair_cost,
      hired_on, daily_rent, minimum_days, returned_on
    from {access.depots()}
      join {access.containers()} on container.depot = depot.code
      join {access.leases_for(manager)} on lease.code = container.lease
    where depot.port = {port} and not is_laden
    order by hired_on, container.id
    """)
}

// A booking counts whenever it's due. One that's overdue may still be collected.
pub fn demands_in(edit tx: Tx, port: Str) -> List<Demand> {
  tx.all<Demand>("""
    select booking.depot, box_type, boxes - collected as boxes
    from {access.depots()} join {access.bookings()} on booking.depot = depot.code
    where depot.port = {port} and status = 'confirmed' and collected < boxes
    """)
}

data Line is Json {
  depot: Text?,
  box_type: BoxType,
  sound: Int,
  damaged: Int,
  booked: Int,
  spare: Int,
  short: Int,
}

data PortStock is Json { totals: List<Line>, depots: List<Line> }

fn show_stock(manager: Manager, edit tx: Tx, port: Code) -> PortStock {
  if not places.has_port(edit tx, port) { fail error.not_found() }
  counted = Stock.of(empties_in(edit tx, manager, port), demands_in(edit tx, port))
  var lines = counted.levels.map((pool, level) => Line {
    depot: pool.depot,
    box_type: pool.box_type,
    sound: level.sound,
    damaged: level.damaged,
    booked: level.booked,
    spare: level.spare(),
    short: level.short(),
  })

  lines.sort_by(line => (line.depot else "", Int(line.box_type)))

  PortStock {
    totals: lines.filter(line => line.depot is none),
    depots: lines.filter(line => line.depot is not none),
  }
}
