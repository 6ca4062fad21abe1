// Orders to hand boxes back. An order sets its box aside, and holds a place in the quota.
import error
import json { Json }
import sql { Row }
import time { Date }
import server/db { Page, Tx }
import server/http { Created, SignedIn }
import server/row
import server/row_ids { Id }
import server/verbs { Verbs }
import ./access { AtDepot, Manager, QuotaLimit, Returns }
import ./containers
import ./hire { Hire }
import ./inputs { NoFields, Query, fields_of }
import ./inventory
import ./movements
import ./terms { BoxNumber, Code, Paging }
import ./whereabouts { State, Stay }

pub fn add_routes(edit router: http.Router<Text>) {
  // An order reads all of its ports' empties.
  router.with(http.Options { cpu: 5s }, group => group.change("POST /returns", order_returns))
  router.change("POST /returns/:id/cancel", cancel_return)
  router.change("POST /depots/:depot/returns/:id/accepted", accept_return)
  router.read("GET /returns", list_returns)
}

// Any other query name is refused. `inputs.Query` says why the path is repeated.
pub const queries: List<Query> = [
  Query { path: "/returns", names: fields_of<Filter> + fields_of<Paging> },
]

type Status = ordered | accepted | canceled
Status is Json
Status is Row

data Return is Json, Row {
  id: Id<Returns>,
  number: Text,
  lessor: Text,
  depot: Text,
  status: Status,
  ordered_on: Date,
  accepted_on: Date?,
}

// The lessor is a subquery, so that it's only looked up for the rows of a page.
fn all_returns() -> sql.Rows<Return> {
  """
    select hand_back.id, number, hand_back.depot, status, ordered_on,
      (select lessor from {access.lease_labels()} label where label.code = container.lease) as lessor,
      case when status = 'accepted' then returned_on end as accepted_on
    from {access.returns()} join {access.containers()} on container.id = hand_back.container_id
    """
}

data Order is Json { containers: List<BoxNumber> }
data Placed is Json { returns: List<Return> }

// The list is checked against the ports as they are now, since a plan may be stale. If any box is
// refused, none is ordered.
fn order_returns(manager: Manager, edit tx: Tx, order: Order) -> Created<Placed> {
  chosen = containers.check_list(order.containers)
  today = terms.today()
  ports = tx.all<Text>("""
    select distinct depot.port from {access.containers()}
      join {access.depots()} on depot.code = container.depot
    where number = any({order.containers}) order by depot.port
    """)

  var free = Set<Text>()
  for port in ports {
    yard = inventory.facts_at(edit tx, manager, port, today).yard
    if yard.objection(chosen) is some(objection) {
      breach = objection.breach
      reason = error.conflict("{breach.reason}", code: "{breach}")
      fail containers.blame(order.containers, objection.number, reason)
    }

    for box in yard.empties {
      if chosen.has(box.number) { free.add(box.number) }
    }
  }

  if order.containers.first_where(number => not free.has(number)) is some(number) {
    reason =
      error.conflict("isn't empty in a depot, or is set aside already", code: "not_available")
    fail containers.blame(order.containers, number, reason)
  }

  ids = tx.execute_all<Int>("""
    insert into {access.returns_for(manager)} (container_id, depot, quota_id, ordered_on, status)
    select container.id, depot.code, quota.id, {today}::date, 'ordered'
    from {access.containers()}
      join {access.depots()} on depot.code = container.depot
      join {access.lease_labels()} label on label.code = container.lease
      join {access.quotas_for(manager)} on quota.port = depot.port and quota.lessor = label.lessor
    where number = any({order.containers}) and quota.month = {today.year_month()}
    order by number
    returning id
    """)
  Created(Placed {
    returns: tx.all<Return>(
      "select * from {all_returns()} listed where id = any({ids}) order by id"
    ),
  })
}

fn Return.check_open(self) {
  if @status is not :ordered {
    fail error.conflict("that return is {@status} already", code: "not_open")
  }
}

// The box is free again, and so is its place in the quota.
fn cancel_return(manager: Manager, edit tx: Tx, id: Int, _: NoFields) -> Return {
  order = error.found(tx.find<Return>(all_returns(), id))
  order.check_open()
  tx.must_change("update {access.returns_for(manager)} set status = 'canceled' where id = {id}")
  Return { ..order, status: :canceled }
}

data Acceptance is Json { accepted_on: Date }

// The lessor has taken the box. That may be recorded late, and rent stops on the day that's given.
// A manager can record it even if the order has been canceled in the meantime.
fn accept_return(caller: AtDepot, edit tx: Tx, id: Int, acceptance: Acceptance) -> Return {
  order = error.found(tx.find<Return>(all_returns().where("depot = {caller.depot}"), id))
  if order.status is :canceled and caller.manager is some(manager) {
    check_canceled(edit tx, manager, order, id)
  } else {
    order.check_open()
  }

  day = acceptance.accepted_on
  if day < order.ordered_on or day > terms.today() {
    fail error.with_field(
      error.bad_request("must be from the day of the order to today"),
      "accepted_on",
    )
  }

  quota_id = quota_with_room(edit tx, caller, order, day)
  _ = movements.record(edit tx, caller, order.number, :accepted(day))
  tx.must_change(
    "update {access.returns_at(caller)} set status = 'accepted', quota_id = {quota_id} where id = {id}"
  )
  Return { ..order, status: :accepted, accepted_on: day }
}

// An open order keeps its box and its hire as they were. A canceled one has let go of both.
fn check_canceled(edit tx: Tx, manager: Manager, order: Return, id: Int) {
  box = row.required(containers.find(edit tx, order.number))
  ids = tx.all<Int>("select id from {access.returns()} where container_id = {box.id}")
  hired = containers.hire_of(edit tx, manager, box)

  // An order from an earlier hire of the box isn't among those.
  is_latest = ids.max() == some(id)
  if order.obstacle(is_latest, box.state(), hired) is some(obstacle) {
    fail error.conflict("{obstacle.reason}", code: "{obstacle}")
  }
}

table Obstacle      | reason: Literal {
  not_latest        | "that container has been ordered back again since"
  not_available     | "that container isn't empty in this depot"
  in_minimum_period | "that container was within its minimum rental period on the day of the order"
}

// Returns why the box can't be accepted under this canceled order, if it can't.
fn Return.obstacle(self, is_latest: Bool, state: State, hired: Hire) -> Obstacle? {
  spec days_served = @ordered_on.day_number() - hired.hired_on.day_number()
  claim (result is none)
    == (is_latest
      and state.is_at(@depot)
      and state.is_empty()
      and days_served >= hired.minimum_days)

  if not is_latest { return :not_latest }
  if state.place != :depot(Stay { depot: @depot, is_laden: false }) { return :not_available }
  if hired.minimum_days_left(@ordered_on) > 0 { return :in_minimum_period }
  none
}

// A return counts in the month that it's accepted, which may be later than the one it was ordered
// in.
fn quota_with_room(edit tx: Tx, caller: AtDepot, order: Return, day: Date) -> Int {
  quota = tx.one<QuotaLimit>("""
    select * from {access.quota_limits_at(caller)} limits
    where lessor = {order.lessor} and month = {day.year_month()}
    """)
    else fail error.conflict("the lessor has no quota here that month", code: "no_quota")

  others = row.required(tx.one<Int>("""
    select count(*) from {access.returns()}
    where quota_id = {quota.id} and status <> 'canceled' and id <> {order.id}
    """))
  if others >= quota.boxes {
    fail error.conflict("the lessor's quota here is used up that month", code: "over_quota")
  }

  quota.id
}

data Filter is http.Query { depot: Code? = none, status: Status? = none }

fn list_returns(_: SignedIn<Text>, filter: Filter, paging: Paging) -> Page<Return> {
  var rows = all_returns()
  if filter.depot is some(depot) { rows = rows.where("depot = {depot}") }
  if filter.status is some(status) { rows = rows.where("status = {status}") }
  db.page<Return>(rows, "id", paging.page())
}
