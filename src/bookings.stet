// Customers' bookings for empty boxes, each to be collected from one depot.
import error
import json { Json }
import sql { Row }
import time { Date }
import server/db { Page, Tx }
import server/http { Created, SignedIn }
import server/row
import server/row_ids { Id }
import server/verbs { Verbs }
import ./access { AtDepot, Bookings, Manager }
import ./containers { Container }
import ./inputs { Query, fields_of }
import ./places
import ./terms { BoxCount, BoxType, Code, Paging }

pub fn add_routes(edit router: http.Router<Text>) {
  router.change("POST /bookings", add_booking)
  router.change("PATCH /bookings/:code", change_booking)
  router.read("GET /bookings", list_bookings)
}

// Any other query name is refused. `inputs.Query` says why the path is repeated.
pub const queries: List<Query> = [
  Query { path: "/bookings", names: fields_of<Filter> + fields_of<Paging> },
]

type Status = tentative | confirmed | canceled
Status is Json
Status is Row

type Wanted = BoxCount where it >= 1

data NewBooking is Json {
  code: Code,
  depot: Code,
  box_type: BoxType,
  boxes: Wanted,
  due_on: Date,
  status: Status = :confirmed,
}

data Booking is Json, Row {
  code: Id<Bookings>,
  depot: Text,
  box_type: BoxType,
  boxes: Wanted,
  collected: BoxCount,
  due_on: Date,
  status: Status,
}

// A booking is taken even if the depot can't fill it yet. The port's stock then shows it short.
fn add_booking(manager: Manager, edit tx: Tx, new: NewBooking) -> Created<Booking> {
  places.check_depot(edit tx, new.depot)
  added = tx.execute_one<Booking>("""
    insert into {access.bookings_for(manager)} (code, depot, box_type, boxes, due_on, status)
    values ({new.code}, {new.depot}, {new.box_type}, {new.boxes}, {new.due_on}, {new.status})
    on conflict (code) do nothing returning *
    """)
  Created(added else fail error.conflict("another booking has that code", code: "code_taken"))
}

fn find(edit tx: Tx, code: Str) -> Booking? {
  tx.one<Booking>("select * from {access.bookings()} where code = {code}")
}

data Changes is Json { boxes: Wanted, due_on: Date, status: Status }

fn change_booking(
  manager: Manager,
  edit tx: Tx,
  code: Code,
  patch: http.Patch<Changes>,
) -> Booking {
  booking = error.found(find(edit tx, code))
  new = patch.applied_to(Changes {
    boxes: booking.boxes,
    due_on: booking.due_on,
    status: booking.status,
  })

  if new.boxes < booking.collected {
    fail error.conflict("{booking.collected} boxes have been collected", code: "already_collected")
  }

  row.required(tx.execute_one<Booking>("""
    update {access.bookings_for(manager)}
    set boxes = {new.boxes}, due_on = {new.due_on}, status = {new.status}
    where code = {code} returning *
    """))
}

data Filter is http.Query { depot: Code? = none, status: Status? = none }

fn list_bookings(_: SignedIn<Text>, filter: Filter, paging: Paging) -> Page<Booking> {
  var rows = access.bookings()
  if filter.depot is some(depot) { rows = rows.where("depot = {depot}") }
  if filter.status is some(status) { rows = rows.where("status = {status}") }
  db.page<Booking>(rows, "code", paging.page())
}

table Misfit       | reason: Literal {
  booked_elsewhere | "that booking is at another depot"
  not_confirmed    | "that booking isn't confirmed"
  booking_filled   | "that booking has all of its boxes"
  wrong_type       | "that booking is for another type of box"
  not_empty        | "that container is laden"
  damaged          | "that container is damaged"
}

fn Booking.misfit(self, depot: Str, box: Container) -> Misfit? {
  // A box isn't collected until its repair is recorded, whatever day that was expected on.
  claim if box.repair_cost is not none { result is not none }

  if @depot != depot { return :booked_elsewhere }
  if @status is not :confirmed { return :not_confirmed }
  if @collected >= @boxes { return :booking_filled }
  if @box_type != box.box_type { return :wrong_type }
  if box.is_laden == some(true) { return :not_empty }
  if box.repair_cost is not none { return :damaged }
  none
}

// Counts a box that's leaving the caller's depot toward a booking.
pub fn collect(edit tx: Tx, caller: AtDepot, code: Str, box: Container) {
  booking = error.check_field("booking", find(edit tx, code), "isn't a known booking")
  if booking.misfit(caller.depot, box) is some(misfit) {
    fail error.conflict("{misfit.reason}", code: "{misfit}")
  }

  tx.must_change(
    "update {access.bookings_at(caller)} set collected = collected + 1 where code = {code}"
  )
}
