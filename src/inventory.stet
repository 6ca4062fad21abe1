// Reads a port's empties, bookings and quotas from the database, and shows what it can spare.
import error
import json { Json }
import time { Date }
import server/db { Tx }
import server/http
import server/verbs { Verbs }
import ./access { Manager }
import ./places
import ./stock { Demand, Empty, Stock }
import ./terms { BoxType, Code }
import ./yard { Quota, Yard }

pub fn add_routes(edit router: http.Router<Text>) {
  router.query("GET /ports/:port/stock", show_stock)
}

pub fn yard_at(edit tx: Tx, manager: Manager, port: Str, today: Date) -> Yard {
  Yard {
    today,
    empties: empties_in(edit tx, manager, port),
    demands: demands_in(edit tx, port),
    quotas: Map.of(quotas_in(edit tx, manager, port, today), quota => (quota.lessor, quota)),
  }
}

// The longest hired come first. A box that's set aside is left out.
fn empties_in(edit tx: Tx, manager: Manager, port: Str) -> List<Empty> {
  tx.all<Empty>("""
    select number, depot.code as depot, box_type, lessor, repair_cost,
      hired_on, daily_rent, minimum_days, returned_on
    from {access.depots()}
      join {access.containers()} on container.depot = depot.code
      join {access.leases_for(manager)} on lease.code = container.lease
    where depot.port = {port} and not is_laden and not exists (
      select 1 from {access.returns()}
      where hand_back.container_id = container.id and hand_back.status = 'ordered')
    order by hired_on, container.id
    """)
}

// A booking counts whenever it's due. One that's overdue may still be collected.
fn demands_in(edit tx: Tx, port: Str) -> List<Demand> {
  tx.all<Demand>("""
    select booking.depot, box_type, boxes - collected as boxes
    from {access.depots()} join {access.bookings()} on booking.depot = depot.code
    where depot.port = {port} and status = 'confirmed' and collected < boxes
    """)
}

// An order that's still open from an earlier month counts too, since it'll be accepted in this one.
pub fn quotas_in(edit tx: Tx, manager: Manager, port: Str, today: Date) -> List<Quota> {
  quotas = access.quotas_for(manager)
  tx.all<Quota>("""
    select lessor, boxes, return_fee,
      (select count(*) from {access.returns()}
        where quota_id = this_month.id and status = 'accepted') as accepted,
      (select count(*) from {access.returns()} join {quotas} on quota.id = hand_back.quota_id
        where quota.port = this_month.port and quota.lessor = this_month.lessor
          and status = 'ordered') as ordered
    from {quotas} this_month
    where month = {today.year_month()} and port = {port}
    order by lessor
    """)
}

data Line is Json {
  depot: Text?,
  box_type: BoxType,
  sound: Int,
  damaged: Int,
  booked: Int,
  spare: Int,
  short: Int,
}

data PortStock is Json { totals: List<Line>, depots: List<Line> }

fn show_stock(manager: Manager, edit tx: Tx, port: Code) -> PortStock {
  if not places.has_port(edit tx, port) { fail error.not_found() }
  counted = Stock.of(empties_in(edit tx, manager, port), demands_in(edit tx, port))
  var lines = counted.levels.map((pool, level) => Line {
    depot: pool.depot,
    box_type: pool.box_type,
    sound: level.sound,
    damaged: level.damaged,
    booked: level.booked,
    spare: level.spare(),
    short: level.short(),
  })

  lines.sort_by(line => (line.depot else "", Int(line.box_type)))

  PortStock {
    totals: lines.filter(line => line.depot is none),
    depots: lines.filter(line => line.depot is not none),
  }
}
