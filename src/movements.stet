// What clerks record at a depot. Each route replies with the box as it then is.
import error
import json { Json }
import sql { Row }
import server/db { Page, Tx }
import server/http { SignedIn }
import server/row
import server/verbs { Verbs }
import ./access { AtDepot }
import ./bookings
import ./containers { Container, WhichHire }
import ./inputs { NoFields, Query, fields_of }
import ./terms { BoxNumber, Charge, Code, Paging, Usd }
import ./whereabouts { Event }

pub fn add_routes(edit router: http.Router<Text>) {
  router.change("POST /depots/:depot/containers/:number/arrived", arrived)
  router.change("POST /depots/:depot/containers/:number/left", left)
  router.change("POST /depots/:depot/containers/:number/collected", collected)
  router.change("POST /depots/:depot/containers/:number/emptied", emptied)
  router.change("POST /depots/:depot/containers/:number/damaged", damaged)
  router.change("POST /depots/:depot/containers/:number/repaired", repaired)
  router.query("GET /containers/:number/movements", list_movements)
}

// Any other query name is refused. `inputs.Query` says why the path is repeated.
pub const queries: List<Query> = [
  Query { path: "/containers/:number/movements", names: fields_of<WhichHire> + fields_of<Paging> },
]

data Arrival is Json { is_laden: Bool }
data Collection is Json { booking: Code }
data Damage is Json { repair_cost: Charge }

fn arrived(caller: AtDepot, edit tx: Tx, number: BoxNumber, arrival: Arrival) -> Container {
  record(edit tx, caller, number, :arrived(arrival.is_laden))
}

fn left(caller: AtDepot, edit tx: Tx, number: BoxNumber, _: NoFields) -> Container {
  record(edit tx, caller, number, :left)
}

// The box leaves for a booking, which then needs one fewer.
fn collected(caller: AtDepot, edit tx: Tx, number: BoxNumber, collection: Collection) -> Container {
  box = error.found(containers.find(edit tx, number))
  bookings.collect(edit tx, caller, collection.booking, box)
  record(edit tx, caller, number, :left, collection.booking)
}

fn emptied(caller: AtDepot, edit tx: Tx, number: BoxNumber, _: NoFields) -> Container {
  record(edit tx, caller, number, :emptied)
}

fn damaged(caller: AtDepot, edit tx: Tx, number: BoxNumber, damage: Damage) -> Container {
  record(edit tx, caller, number, :damaged(damage.repair_cost))
}

fn repaired(caller: AtDepot, edit tx: Tx, number: BoxNumber, _: NoFields) -> Container {
  record(edit tx, caller, number, :repaired)
}

// Every change to a box's place, load or damage is made here, along with its line of history.
pub fn record(
  edit tx: Tx,
  caller: AtDepot,
  number: Str,
  event: Event,
  booking: Str? = none,
) -> Container {
  box = error.found(containers.find(edit tx, number))
  state = box.state().after(caller.depot, event) catch refusal {
    fail error.conflict("{refusal.reason}", code: "{refusal}")
  }

  if event is :left and box.is_set_aside {
    fail error.conflict("that container is set aside for its lessor", code: "set_aside")
  }

  stay = if state.place is :depot(current) { some(current) } else { none }
  returned_on = if state.place is :returned(day) { some(day) } else { none }
  tx.must_change("""
    update {access.containers_at(caller)}
    set depot = {stay?.depot}, is_laden = {stay?.is_laden}, repair_cost = {state.repair_cost},
      returned_on = {returned_on}, expected_at = {state.expectation?.depot},
      ready_on = {state.expectation?.ready_on}
    where id = {box.id}
    """)
  tx.execute("""
    insert into {access.movements_at(caller)}
      (container_id, depot, event, is_laden, repair_cost, booking, recorded_by)
    values ({box.id}, {caller.depot}, {name_of(event)}, {stay?.is_laden}, {state.repair_cost},
      {booking}, {caller.account_id})
    """)
  row.required(containers.find(edit tx, number))
}

table name_of(event: Event) -> Str {
  :arrived(_)  => "arrived"
  :left        => "left"
  :emptied     => "emptied"
  :damaged(_)  => "damaged"
  :repaired    => "repaired"
  :accepted(_) => "accepted"
}

// The load and the repair cost are as the event left them.
data Movement is Json, Row {
  id: Int,
  depot: Text,
  event: Text,
  is_laden: Bool?,
  repair_cost: Usd?,
  booking: Text?,
  recorded_by: Int,
  recorded_at: Moment,
}

fn list_movements(
  _: SignedIn<Text>,
  edit tx: Tx,
  number: BoxNumber,
  which: WhichHire,
  paging: Paging,
) -> Page<Movement> {
  box = error.found(containers.find_hire(edit tx, number, which))
  tx.page<Movement>(access.movements().where("container_id = {box.id}"), "id", paging.page())
}
