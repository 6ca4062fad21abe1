// A request that succeeds has had nothing ignored. The library refuses a field that a handler's
// body doesn't have, and this refuses what the library would pass over.
import error
import format
import json { Json }
import url
import server/http

pub const max_body = 65_536

// The body of a route that takes nothing. It's empty, or an object with no fields.
pub data NoFields {}

data EmptyObject is Json {}

pub NoFields is http.Input {
  source = :body

  // A record that's Json would refuse an empty body, and a handler with no body ignores whatever is
  // sent. So this input reads the request itself, which is only possible by the opt-out `any_sent`.
  // Its risk is a name that isn't checked against the route, and this looks none up.
  fn read(request: http.Request, _name: Str) -> NoFields {
    sent = request.any_sent()
    if not sent.body().is_empty() { _ = sent.json_strict<EmptyObject>() }
    NoFields {}
  }
}

// The query names that a read takes. The library ignores unknown ones, and doesn't tell `Strict`
// what a route's handler reads. Nor can the handler refuse them, since that has to come before its
// path is judged. So each module repeats those routes' paths in a `queries` below its `add_routes`,
// and main.stet collects them. A read that isn't listed takes no query.
pub data Query { path: Text, names: List<Text> }

// The names come from the records that the handler takes, so a new field needs no listing.
pub const fields_of<Q: http.Query>: List<Text> =
  format.names_of<Q, http.InQuery>().map(name => copy name)

fn check_query(request: http.Request, known: [Text]) {
  (_, query) = request.target().cut('?')
  for param in url.parse_query(query else "") {
    if known.has(param.name) { continue }
    fail error.with_field(
      error.bad_request("isn't a known query name", code: "unknown_name"),
      param.name,
    )
  }
}

pub data Strict { queries: List<Query> }

// Every request but a health check comes here. The path and the caller are judged first, as usual.
pub Strict is http.Order<Text> {
  fn answer(self, edit arrived: http.Arrived<Text>, steps: http.OrderSteps<Text>) -> http.Response {
    arrived.require_path()
    route = arrived.require_route()
    arrived.require_caller()

    // A write takes no query, and a read takes no body.
    if route.writes {
      check_query(arrived.request(), [])
    } else {
      path = arrived.pattern(route)
      match @queries.first_where(query => query.path == path) {
        some(query) => check_query(arrived.request(), query.names)
        none => check_query(arrived.request(), [])
      }

      // This saves each read's handler from taking a NoFields. Outside one, that needs `any_sent`.
      arrived.read_body(steps, max_body)
      _ = arrived.request().any_sent().read<NoFields>()
    }

    arrived.run(steps, route)
  }
}
