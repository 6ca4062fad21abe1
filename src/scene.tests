// Helpers for the tests that run the real server beside an empty database, on a simulated network
// and clock. The clock starts on 2027-03-01.
import json
import keys { FakeKeys }
import time { Date }
import server/db { Schema }
import server/scenarios { Reply, TestClient, as_user, day, kill, move_clock, start, wait }
import server/test_db
import ./database
import ./main as server
import ./terms { Usd }

pub const admin_token: Str = "the admin's token for tests"

// The test database accepts any client, so its password is empty.
pub fn keys_for_server() -> FakeKeys {
  FakeKeys.with_keys([("DATABASE_URL", "".bytes), ("ADMIN_TOKEN", admin_token.bytes)])
}

pub fn with_server(scene: fn()) { test_db.run(server.main, database.Migrations.steps, scene) }

pub fn with_token(name: Str, token: Str) -> TestClient {
  as_user(name).with_header("authorization", "Bearer {token}")
}

pub fn manager() -> TestClient { with_token("manager", admin_token) }

pub fn created(take reply: Reply) -> Reply {
  expect reply.status() == 201
  reply
}

// The status and the code of a refusal, as in "409 code_taken".
pub fn refusal(reply: Reply) -> Text { "{reply.status()} {reply.text_at("code")}" }

pub fn make_clerk(name: Str, depot: Str) -> TestClient {
  body = json.object().put("name", name).put("role", "clerk").put("depot", depot).finish()
  id = created(manager().post("/accounts", body)).int_at("id")
  with_token(name, manager().post("/accounts/{id}/token", "").text_at("token"))
}

pub fn make_port(code: Str) {
  _ = created(manager().post("/ports", json.object().put("code", code).put("name", code).finish()))
}

pub fn make_depot(code: Str, port: Str) {
  body = json.object().put("code", code).put("port", port).put("name", code).finish()
  _ = created(manager().post("/depots", body))
}

// Rotterdam has the depots EAST and WEST, and Hamburg has ELBE.
pub fn make_places() {
  for port in ["NLRTM", "DEHAM"] { make_port(port) }
  for depot in ["EAST", "WEST"] { make_depot(depot, "NLRTM") }
  make_depot("ELBE", "DEHAM")
}

pub fn make_lessor(code: Str) {
  body = json.object().put("code", code).put("name", code).finish()
  _ = created(manager().post("/lessors", body))
}

pub fn post_lease(
  code: Str,
  lessor: Str,
  daily_rent: Usd,
  minimum_days: Int = 0,
  box_type: Str = "dry_20",
) -> Reply {
  lease = json.object().put("daily_rent", daily_rent).put("minimum_days", minimum_days)
  body = lease.put("code", code).put("lessor", lessor).put("box_type", box_type).finish()
  manager().post("/leases", body)
}

// Time passes quickest while the server is off.
pub fn pass_days(days: Int) {
  kill()
  wait(day * days)
  start([])
}

// Sets the date, which may be an earlier one.
pub fn go_to(date: Str) {
  wanted = Date.parse(date) else panic("that's a date")
  move_clock(day * time.days_between(terms.today(), wanted))
}

pub fn box_number(serial: Int) -> Text { "BOXU{serial.zero_pad(7)}" }

pub fn serial_of(number: Str) -> Int {
  number.trim_prefix("BOXU").to_int() else panic("that's a box_number")
}

pub fn post_hire(serial: Int, lease: Str, hired_on: Str = "2027-01-01") -> Reply {
  body = json.object().put("number", box_number(serial)).put("lease", lease)
  manager().post("/containers", body.put("hired_on", hired_on).finish())
}

// Adds the places, and two lessors with a lease each: ACME's CHEAP, and BOLT's DEAR.
pub fn make_line() {
  make_places()
  for lessor in ["ACME", "BOLT"] { make_lessor(lessor) }
  _ = created(post_lease("CHEAP", "ACME", 1.00, 30))
  _ = created(post_lease("DEAR", "BOLT", 2.50, 30))
}

pub fn post_event(
  client: TestClient,
  depot: Str,
  serial: Int,
  event: Str,
  body: Str = "",
) -> Reply {
  client.post("/depots/{depot}/containers/{box_number(serial)}/{event}", body)
}

pub fn happen(depot: Str, serial: Int, event: Str, body: Str = "") {
  expect post_event(manager(), depot, serial, event, body).status() == 200
}

// Returns the events on a page of movements, as in "arrived left".
pub fn events(page: Reply) -> Text {
  List.filled_by(page.int_at("items.size"), at => page.text_at("items.{at}.event")).join(" ")
}

pub const empty: Str = `{"is_laden":false}`
pub const laden: Str = `{"is_laden":true}`

// Hires a box, and has it arrive empty.
pub fn make_empty(serial: Int, lease: Str, depot: Str, hired_on: Str = "2027-01-01") {
  _ = created(post_hire(serial, lease, hired_on))
  happen(depot, serial, "arrived", empty)
}

pub fn post_booking(
  code: Str,
  depot: Str,
  boxes: Int,
  status: Str = "confirmed",
  box_type: Str = "dry_20",
  due_on: Str = "2027-03-15",
) -> Reply {
  wanted = json.object().put("box_type", box_type).put("boxes", boxes).put("due_on", due_on)
  manager()
    .post("/bookings", wanted.put("code", code).put("depot", depot).put("status", status).finish())
}

pub fn make_booking(code: Str, depot: Str, boxes: Int, due_on: Str = "2027-03-15") {
  _ = created(post_booking(code, depot, boxes, due_on: due_on))
}

pub fn post_collection(serial: Int, booking: Str) -> Reply {
  post_event(manager(), "EAST", serial, "collected", json.object().put("booking", booking).finish())
}

pub fn put_quota(
  lessor: Str,
  boxes: Int,
  return_fee: Usd = 0,
  port: Str = "NLRTM",
  month: Str = "2027-03",
) -> Reply {
  body = json.object().put("boxes", boxes).put("return_fee", return_fee).finish()
  manager().put("/quotas/{month}/{port}/{lessor}", body)
}

pub fn post_order(serials: [Int]) -> Reply {
  manager().post("/returns", json.object().put("containers", serials.map(box_number)).finish())
}

// Returns the id of the box's return.
pub fn make_order(serial: Int) -> Int { created(post_order([serial])).int_at("returns.0.id") }

pub fn make_quota(
  lessor: Str,
  boxes: Int,
  return_fee: Usd = 0,
  port: Str = "NLRTM",
  month: Str = "2027-03",
) {
  expect put_quota(lessor, boxes, return_fee, port, month).status() == 200
}

pub fn post_acceptance(client: TestClient, depot: Str, id: Int, accepted_on: Str) -> Reply {
  body = json.object().put("accepted_on", accepted_on).finish()
  client.post("/depots/{depot}/returns/{id}/accepted", body)
}

// Hires boxes of ACME's, which have cost $1 a day since 1 January 2026. They're away.
pub fn make_away(serials: [Int]) {
  for serial in serials { _ = created(post_hire(serial, "CHEAP", "2026-01-01")) }
}

// Hires boxes like those, and has them arrive empty.
pub fn make_empties(depot: Str, serials: [Int]) {
  make_away(serials)
  for serial in serials { happen(depot, serial, "arrived", empty) }
}

// The scene that most tests begin with. It's `today`, and ACME takes `quota` boxes back at
// Rotterdam that month, for $40 each. Boxes 1 to `empties` are its empties at EAST, so each saves
// 50.00.
pub fn set_scene(today: Str, empties: Int, quota: Int = 10) {
  go_to(today)
  make_line()
  make_quota("ACME", quota, 40.00, month: today.first_bytes(7))
  make_empties("EAST", List.filled_by(empties, at => at + 1))
}

pub fn post_cancellation(id: Int) -> Reply { manager().post("/returns/{id}/cancel", "") }

pub fn cancel_order(id: Int) { expect post_cancellation(id).status() == 200 }

pub fn damage(serial: Int, repair_cost: Usd, depot: Str = "EAST") {
  happen(depot, serial, "damaged", json.object().put("repair_cost", repair_cost).finish())
}

pub fn post_expected(client: TestClient, depot: Str, serials: [Int], ready_on: Str) -> Reply {
  body = json.object().put("containers", serials.map(box_number)).put("ready_on", ready_on)
  client.post("/depots/{depot}/expected", body.finish())
}

pub fn make_expected(depot: Str, serials: [Int], ready_on: Str) {
  expect post_expected(manager(), depot, serials, ready_on).status() == 200
}

pub fn cancel_expected(client: TestClient, depot: Str, serial: Int) -> Reply {
  client.post("/depots/{depot}/expected/{box_number(serial)}/cancel", "")
}

// ## Reading the stock and the plan

// Returns those fields of Rotterdam's first line, with a dash for one that's left out.
pub fn stock(names: Str, part: Str = "depots") -> Text {
  shown = json.parse(manager().get("/ports/NLRTM/stock").json_at("{part}.0"))
  names.words()
    .map(name => {
      if name == "short_on" {
        "{shown.at(name).opt_text() else "-"}"
      } else {
        "{shown.at(name).int()}"
      }
    })
    .join(" ")
}

// Returns what `read_item` makes of each item in one of the plan's lists, port after port.
fn listed<T: Owned>(
  list: Str,
  query: Str,
  read_item: fn(json.Node) -> T fails json.Error,
) -> List<T> {
  plan = json.parse(manager().get("/plan{query}").body)
  expect plan.at("ports").items().count() > 0  // Or an empty list would show nothing.

  var items = List<T>()
  for port in plan.at("ports").items() {
    for item in port.at(list).items() { items.push(read_item(item)) }
  }

  items
}

fn serial_in(item: json.Node) -> Int { serial_of(item.at("number").text()) }

// Returns the serials of the boxes to hand back.
pub fn proposed(query: Str = "") -> List<Int> { listed("returns", query, serial_in) }

pub fn late(query: Str = "") -> List<Int> { listed("late", query, serial_in) }

// Returns the serial, day and saving of each box under `free_later`, as in "2 2027-01-31 295.00".
pub fn hints() -> List<Text> {
  listed("free_later", "", later => {
    "{serial_in(later)} {later.at("free_on").text()} {later.at("saving").decode<Usd>()}"
  })
}

// Returns each warning's serial, concern and any saving, as in "2 loses_money -10.00".
pub fn concerns(query: Str = "") -> List<Text> {
  listed("warnings", query, warning => {
    said = "{serial_in(warning)} {warning.at("concern").text()}"
    if warning.at("saving").opt_float() is none { return said }
    "{said} {warning.at("saving").decode<Usd>()}"
  })
}
