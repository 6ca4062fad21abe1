// Reads a port's empties, bookings, incoming boxes, quotas and open orders from the database, and
// shows what it can spare.
//
// The open orders are read once, and matched with the rest here. They come by the thousand after
// weeks of none, so Postgres often expects none, and would then go through them all for each row
// that a statement joined them to.
import error
import json { Json }
import sql { Row }
import time { Date }
import server/db { Tx }
import server/http
import server/verbs { Verbs }
import ./access { Manager }
import ./places
import ./stock { Demand, Empty, Incoming }
import ./terms { BoxCount, BoxType, Charge, Code }
import ./yard { OpenOrder, Quota, Yard }

pub fn add_routes(edit router: http.Router<Text>) {
  router.query("GET /ports/:port/stock", show_stock)
}

pub data PortFacts { port: Text, yard: Yard, orders: List<OpenOrder> }

pub fn facts_at(edit tx: Tx, manager: Manager, port: Str, today: Date) -> PortFacts {
  orders = open_orders_at(edit tx, manager, port)
  yard = Yard {
    today,
    empties: empties_in(edit tx, manager, port, orders),
    demands: demands_in(edit tx, port),
    incoming: incoming_to(edit tx, port),
    quotas: quotas_in(edit tx, manager, port, today, orders),
  }

  PortFacts { port, yard, orders }
}

pub fn quota_at(edit tx: Tx, manager: Manager, port: Str, lessor: Str, today: Date) -> Quota? {
  orders = open_orders_at(edit tx, manager, port)
  quotas_in(edit tx, manager, port, today, orders).get(lessor)
}

// The depots are an array and not a join, so that other ports' orders are never read.
fn open_orders_at(edit tx: Tx, manager: Manager, port: Str) -> List<OpenOrder> {
  tx.all<OpenOrder>("""
    select hand_back.id, ordered_on, number, hand_back.depot, box_type, lessor, repair_cost,
      hired_on, daily_rent, minimum_days, returned_on, ready_on
    from {access.returns()}
      join {access.containers()} on container.id = hand_back.container_id
      join {access.leases_for(manager)} on lease.code = container.lease
    where status = 'ordered'
      and hand_back.depot = any(array(select code from {access.depots()} where port = {port}))
    order by hand_back.id
    """)
}

// The longest hired come first. A box that's set aside is left out.
fn empties_in(edit tx: Tx, manager: Manager, port: Str, orders: [OpenOrder]) -> List<Empty> {
  var empties = tx.all<Empty>("""
    select number, depot.code as depot, box_type, lessor, repair_cost,
      hired_on, daily_rent, minimum_days, returned_on, ready_on
    from {access.depots()}
      join {access.containers()} on container.depot = depot.code
      join {access.leases_for(manager)} on lease.code = container.lease
    where depot.port = {port} and not is_laden
    order by hired_on, container.id
    """)

  set_aside = Set.of(orders.map(order => order.box.number))
  empties.retain(box => not set_aside.has(box.number))
  empties
}

// A booking counts whenever it's due. One that's overdue may still be collected.
fn demands_in(edit tx: Tx, port: Str) -> List<Demand> {
  tx.all<Demand>("""
    select booking.depot, box_type, boxes - collected as boxes, due_on
    from {access.depots()} join {access.bookings()} on booking.depot = depot.code
    where depot.port = {port} and status = 'confirmed' and collected < boxes
    """)
}

// An empty that's expected isn't among these, since its own row has the day of its repair. The
// table gives every expected box a day, and asking for one too makes Postgres pick a slower join.
fn incoming_to(edit tx: Tx, port: Str) -> List<Incoming> {
  tx.all<Incoming>("""
    select number, depot.code as depot, box_type, ready_on, repair_cost is not null as is_damaged
    from {access.depots()}
      join {access.containers()} on container.expected_at = depot.code
      join {access.lease_labels()} label on label.code = container.lease
    where depot.port = {port} and is_laden is not false
    """)
}

data MonthsQuota is Row { lessor: Text, boxes: BoxCount, accepted: Size, return_fee: Charge }

// An order that's still open from an earlier month counts too, since it'll be accepted in this one.
fn quotas_in(
  edit tx: Tx,
  manager: Manager,
  port: Str,
  today: Date,
  orders: [OpenOrder],
) -> Map<Text, Quota> {
  quotas = tx.all<MonthsQuota>("""
    select lessor, boxes, return_fee,
      (select count(*) from {access.returns()}
        where quota_id = quota.id and status = 'accepted') as accepted
    from {access.quotas_for(manager)}
    where month = {today.year_month()} and port = {port}
    order by lessor
    """)

  Map.of(
    quotas,
    quota => (
      quota.lessor,
      Quota {
        lessor: quota.lessor,
        boxes: quota.boxes,
        accepted: quota.accepted,
        ordered: orders.count(order => order.box.lessor == quota.lessor),
        return_fee: quota.return_fee,
      },
    ),
  )
}

data Line is Json {
  depot: Text?,
  box_type: BoxType,
  sound: Int,
  damaged: Int,
  booked: Int,
  expected: Int,
  needed: Int,
  spare: Int,
  short: Int,
  short_on: Date?,
}

data PortStock is Json { totals: List<Line>, depots: List<Line> }

fn show_stock(manager: Manager, edit tx: Tx, port: Code) -> PortStock {
  if not places.has_port(edit tx, port) { fail error.not_found() }
  stock = facts_at(edit tx, manager, port, terms.today()).yard.stock()
  var lines = stock.levels.map((pool, level) => Line {
    depot: pool.depot,
    box_type: pool.box_type,
    sound: level.sound,
    damaged: level.damaged,
    booked: level.booked,
    expected: level.expected,
    needed: level.needed,
    spare: level.spare(),
    short: level.short(),
    short_on: level.short_on,
  })

  lines.sort_by(line => (line.depot else "", Int(line.box_type)))

  PortStock {
    totals: lines.filter(line => line.depot is none),
    depots: lines.filter(line => line.depot is not none),
  }
}
