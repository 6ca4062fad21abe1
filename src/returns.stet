// Orders to hand boxes back. An order sets its box aside, and holds a place in the quota.
import error
import json { Json }
import sql { Row }
import time { Date }
import server/db { Page, Tx }
import server/http { Created, SignedIn }
import server/row_ids { Id }
import server/verbs { Verbs }
import ./access { Manager, Returns }
import ./inventory
import ./terms { BoxNumber, Code, Paging }

pub fn add_routes(edit router: http.Router<Text>) {
  // An order reads all of its ports' empties.
  router.with(http.Options { cpu: 5s }, group => group.change("POST /returns", order_returns))
  router.change("POST /returns/:id/cancel", cancel_return)
  router.read("GET /returns", list_returns)
}

type Status = ordered | accepted | canceled
Status is Json
Status is Row

data Return is Json, Row {
  id: Id<Returns>,
  number: Text,
  lessor: Text,
  depot: Text,
  status: Status,
  ordered_on: Date,
}

fn all_returns() -> sql.Rows<Return> {
  """
    select hand_back.id, number, label.lessor, hand_back.depot, status, ordered_on
    from {access.returns()}
      join {access.containers()} on container.id = hand_back.container_id
      join {access.lease_labels()} label on label.code = container.lease
    """
}

data Order is Json { containers: List<BoxNumber> }
data Placed is Json { returns: List<Return> }

// The list is checked against the ports as they are now, since a plan may be stale. If any box is
// refused, none is ordered.
fn order_returns(manager: Manager, edit tx: Tx, order: Order) -> Created<Placed> {
  chosen = Set.of<Text>(order.containers)
  error.check(chosen.size == order.containers.size, "a container is listed twice")
  error.check(chosen.size > 0, "no container is listed")

  today = terms.today()
  ports = tx.all<Text>("""
    select distinct depot.port from {access.containers()}
      join {access.depots()} on depot.code = container.depot
    where number = any({order.containers}) order by depot.port
    """)

  var free = Set<Text>()
  for port in ports {
    yard = inventory.yard_at(edit tx, manager, port, today)
    if yard.objection(chosen) is some(objection) {
      breach = objection.breach
      fail order.blame(objection.number, error.conflict("{breach.reason}", code: "{breach}"))
    }

    for box in yard.empties {
      if chosen.has(box.number) { free.add(box.number) }
    }
  }

  if order.containers.first_where(number => not free.has(number)) is some(number) {
    reason =
      error.conflict("isn't empty in a depot, or is set aside already", code: "not_available")
    fail order.blame(number, reason)
  }

  ids = tx.execute_all<Int>("""
    insert into {access.returns_for(manager)} (container_id, depot, quota_id, ordered_on, status)
    select container.id, depot.code, quota.id, {today}::date, 'ordered'
    from {access.containers()}
      join {access.depots()} on depot.code = container.depot
      join {access.lease_labels()} label on label.code = container.lease
      join {access.quotas_for(manager)} on quota.port = depot.port and quota.lessor = label.lessor
    where number = any({order.containers}) and quota.month = {today.year_month()}
    order by number
    returning id
    """)
  Created(Placed {
    returns: tx.all<Return>(
      "select * from {all_returns()} listed where id = any({ids}) order by id"
    ),
  })
}

// Says which of the order's containers the error is about.
fn Order.blame(self, number: Str, take reason: error.Error) -> error.Error {
  at = @containers.find_where(each => each == number) else panic("only listed boxes are refused")
  error.with_field(reason, "containers[{at}]")
}

// The box is free again, and so is its place in the quota.
fn cancel_return(manager: Manager, edit tx: Tx, id: Int) -> Return {
  found = error.found(tx.find<Return>(all_returns(), id))
  if found.status is not :ordered {
    fail error.conflict("that return is {found.status} already", code: "not_open")
  }

  tx.must_change("update {access.returns_for(manager)} set status = 'canceled' where id = {id}")
  Return { ..found, status: :canceled }
}

data Filter is http.Query { depot: Code? = none, status: Status? = none }

fn list_returns(_: SignedIn<Text>, filter: Filter, paging: Paging) -> Page<Return> {
  var rows = all_returns()
  if filter.depot is some(depot) { rows = rows.where("depot = {depot}") }
  if filter.status is some(status) { rows = rows.where("status = {status}") }
  db.page<Return>(rows, "id", paging.page())
}
