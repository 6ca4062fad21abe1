// A request that succeeds has had nothing ignored. The library refuses a field that a handler's
// body doesn't have, and this refuses what the library would pass over.
import error
import json { Json }
import url
import server/http

pub const max_body = 65_536

// The body of a route that takes nothing. It's empty, or an object with no fields.
pub data NoFields {}

data EmptyObject is Json {}

pub NoFields is http.Input {
  source = :body

  fn read(request: http.Request, _name: Str) -> NoFields {
    sent = request.any_sent()
    if not sent.body().is_empty() { _ = sent.json_strict<EmptyObject>() }
    NoFields {}
  }
}

// The fields of the queries that each read's handler takes. One that isn't here takes none.
fn query_names(pattern: Str) -> [Str] {
  match pattern {
    "/accounts" | "/ports" | "/depots" | "/lessors" | "/leases" | "/quotas/:month" => [
      "after", "limit",
    ]
    "/bookings" | "/returns" => ["depot", "status", "after", "limit"]
    "/containers" => ["number", "lessor", "place", "depot", "expected_at", "after", "limit"]
    "/containers/:number/movements" => ["hire", "after", "limit"]
    "/containers/:number/rent" => ["hire"]
    "/plan" => ["port", "horizon_days", "count_expected"]
    else => []
  }
}

fn check_query(request: http.Request, known: [Str]) {
  (_, query) = request.target().cut('?')
  for param in url.parse_query(query else "") {
    if known.has(param.name) { continue }
    fail error.with_field(
      error.bad_request("isn't a known query name", code: "unknown_name"),
      param.name,
    )
  }
}

pub data Strict {}

// Every request but a health check comes here. The path and the caller are judged first, as usual.
pub Strict is http.Order<Text> {
  fn answer(self, edit arrived: http.Arrived<Text>, steps: http.OrderSteps<Text>) -> http.Response {
    arrived.require_path()
    route = arrived.require_route()
    arrived.require_caller()

    // A write takes no query, and a read takes no body.
    if route.writes {
      check_query(arrived.request(), [])
    } else {
      check_query(arrived.request(), query_names(arrived.pattern(route)))
      arrived.read_body(steps, max_body)
      _ = arrived.request().any_sent().read<NoFields>()
    }

    arrived.run(steps, route)
  }
}
