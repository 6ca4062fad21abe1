// The register of hired boxes. A path's :number means that box's latest hire, unless a
// route's ?hire= names another.
import error
import json { Json }
import sql { Row }
import time { Date }
import server/db { Page, Tx }
import server/http { Created, SignedIn }
import server/row
import server/row_ids { Id }
import server/verbs { Verbs }
import ./access { Containers, Manager }
import ./hire { Hire }
import ./inputs { Query, fields_of }
import ./terms { BoxNumber, BoxType, Charge, Code, Paging, Usd }
import ./whereabouts { Expectation, State, Stay }

pub fn add_routes(edit router: http.Router<Text>) {
  router.change("POST /containers", add_container)
  router.change("PATCH /containers/:number", correct_hire)
  router.read("GET /containers", list_containers)
  router.query("GET /containers/:number", show_container)
  router.query("GET /containers/:number/rent", show_rent)
}

// Any other query name is refused. `inputs.Query` says why these paths are repeated.
pub const queries: List<Query> = [
  Query { path: "/containers", names: fields_of<Filter> + fields_of<Paging> },
  Query { path: "/containers/:number/rent", names: fields_of<WhichHire> },
]

pub type PlaceKind = depot | away | returned
pub PlaceKind is Json
pub PlaceKind is Row

pub data Container {
  id: Id<Containers>,
  number: Text,
  lease: Code,
  lessor: Text,
  box_type: BoxType,
  hired_on: Date,
  place: PlaceKind,
  depot: Text?,
  is_laden: Bool?,  // It's only known while the box is in a depot.
  repair_cost: Charge?,
  is_set_aside: Bool,  // It has been ordered back, and is waiting for its lessor.
  returned_on: Date?,
  expected_at: Text?,
  ready_on: Date?,
}

pub Container is Json
pub Container is Row

pub fn Container.state(self) -> State {
  place: whereabouts.Place = match @place {
    :away => :away
    :returned => :returned(@returned_on else panic("the table works out the place from that day"))
    :depot => :depot(Stay {
      depot: @depot else panic("the table works out the place from the depot"),
      is_laden: @is_laden else panic("the table requires a load in a depot"),
    })
  }

  expectation = @expected_at.map(depot => Expectation {
    depot,
    ready_on: @ready_on else panic("the table requires a day of an expected box"),
  })

  State { place, repair_cost: @repair_cost, expectation }
}

fn all_hires() -> sql.Rows<Container> {
  """
    select container.*, label.lessor, label.box_type,
      exists (
        select 1 from {access.returns()}
        where hand_back.container_id = container.id and hand_back.status = 'ordered') as is_set_aside
    from {access.containers()} join {access.lease_labels()} label on label.code = container.lease
    """
}

pub fn find(edit tx: Tx, number: Str) -> Container? {
  tx.one<Container>(
    "select * from {all_hires()} box where number = {number} order by id desc limit 1"
  )
}

// Returns them by number, without any that's unknown or back with its lessor.
pub fn find_on_hire(edit tx: Tx, numbers: [BoxNumber]) -> Map<Text, Container> {
  boxes = tx.all<Container>(
    "select * from {all_hires()} box where number = any({numbers}) and returned_on is null"
  )
  Map.of(boxes, box => (box.number, box))
}

// Returns a body's "containers" as a set. It fails with 400 if there are none, or one is repeated.
pub fn check_list(numbers: [BoxNumber]) -> Set<Text> {
  listed = Set.of<Text>(numbers)
  error.check(listed.size == numbers.size, "a container is listed twice")
  error.check(listed.size > 0, "no container is listed")
  listed
}

// Says which of a body's "containers" the error is about.
pub fn blame(numbers: [BoxNumber], number: Str, take reason: error.Error) -> error.Error {
  at = numbers.find_where(each => each == number) else panic("only listed boxes are refused")
  error.with_field(reason, "containers[{at}]")
}

// It's kept as text, so that a number too large to be any hire's id is unknown, and not malformed.
pub type WholeNumber = Text where is_whole_number(it), "must be a whole number"

fn is_whole_number(text: Str) -> Bool {
  digits = text.trim_prefix("-")
  not digits.is_empty() and digits.bytes.all(byte => byte.is_digit())
}

// An empty ?hire= is refused, or the latest hire's rent could be taken for an earlier one's.
pub data WhichHire { hire: WholeNumber? = none }
pub WhichHire is http.Query { null_is_none = false }

pub fn find_hire(edit tx: Tx, number: Str, which: WhichHire) -> Container? {
  wanted = which.hire else return find(edit tx, number)
  id = try wanted.to_int()
  tx.one<Container>("select * from {all_hires()} box where number = {number} and id = {id}")
}

pub fn hire_of(edit tx: Tx, manager: Manager, box: Container) -> Hire {
  row.required(tx.one<Hire>("""
    select hired_on, returned_on, daily_rent, minimum_days
    from {access.containers()} join {access.leases_for(manager)} on lease.code = container.lease
    where container.id = {box.id}
    """))
}

data NewHire is Json { number: BoxNumber, lease: Code, hired_on: Date }

// A new hire is away until a clerk records its arrival.
fn add_container(manager: Manager, edit tx: Tx, new: NewHire) -> Created<Container> {
  check_terms(edit tx, manager, new.lease, new.hired_on)
  _ = tx.execute_one<Int>("""
    insert into {access.containers_for(manager)} (number, lease, hired_on)
    values ({new.number}, {new.lease}, {new.hired_on})
    on conflict (number) where returned_on is null do nothing returning id
    """)
    else fail error.conflict("that container is on hire already", code: "on_hire")
  Created(row.required(find(edit tx, new.number)))
}

data Correction is Json { lease: Code, hired_on: Date }

// Mends a slip in how a hire was entered. A return rests on those terms, so it ends the chance.
fn correct_hire(
  manager: Manager,
  edit tx: Tx,
  number: BoxNumber,
  patch: http.Patch<Correction>,
) -> Container {
  box = error.found(find(edit tx, number))
  if box.is_set_aside or box.place is :returned {
    fail error.conflict("that container has been ordered back", code: "ordered_back")
  }

  new = patch.applied_to(Correction { lease: box.lease, hired_on: box.hired_on })
  check_terms(edit tx, manager, new.lease, new.hired_on)
  tx.must_change("""
    update {access.containers_for(manager)} set lease = {new.lease}, hired_on = {new.hired_on}
    where id = {box.id}
    """)
  row.required(find(edit tx, number))
}

fn check_terms(edit tx: Tx, manager: Manager, lease: Str, hired_on: Date) {
  found = tx.one<Text>("select code from {access.leases_for(manager)} where code = {lease}")
  _ = error.check_field("lease", found, "isn't a known lease")
  if hired_on > terms.today() {
    fail error.with_field(error.bad_request("can't be in the future"), "hired_on")
  }
}

data Filter is http.Query {
  number: BoxNumber? = none,
  lessor: Code? = none,
  place: PlaceKind? = none,
  depot: Code? = none,
  expected_at: Code? = none,
}

fn list_containers(_: SignedIn<Text>, filter: Filter, paging: Paging) -> Page<Container> {
  var rows = all_hires()
  if filter.number is some(number) { rows = rows.where("number = {number}") }
  if filter.lessor is some(lessor) { rows = rows.where("lessor = {lessor}") }
  if filter.place is some(place) { rows = rows.where("place = {place}") }
  if filter.depot is some(depot) { rows = rows.where("depot = {depot}") }
  if filter.expected_at is some(depot) { rows = rows.where("expected_at = {depot}") }
  db.page<Container>(rows, "id", paging.page())
}

fn show_container(_: SignedIn<Text>, edit tx: Tx, number: BoxNumber) -> Container {
  error.found(find(edit tx, number))
}

data Rent is Json {
  as_of: Date,
  daily_rent: Usd,
  days: Int,
  rent: Usd,
  minimum_days_left: Int,
  stopped_on: Date?,
}

fn show_rent(manager: Manager, edit tx: Tx, number: BoxNumber, which: WhichHire) -> Rent {
  hired = hire_of(edit tx, manager, error.found(find_hire(edit tx, number, which)))
  today = terms.today()
  Rent {
    as_of: today,
    daily_rent: hired.daily_rent,
    days: hired.days_charged(today),
    rent: hired.rent(today),
    minimum_days_left: hired.minimum_days_left(today),
    stopped_on: hired.returned_on,
  }
}
