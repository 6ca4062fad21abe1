// A request that succeeds has had nothing ignored. The library refuses a field that a handler's
// body doesn't have, and this refuses what the library would pass over.
import json { Json }
import server/http

pub const max_body = 65_536

// The body of a route that takes nothing. It's empty, or an object with no fields.
pub data NoFields {}

data EmptyObject is Json {}

pub NoFields is http.Input {
  source = :body

  fn read(request: http.Request, _name: Str) -> NoFields {
    sent = request.any_sent()
    if not sent.body().is_empty() { _ = sent.json_strict<EmptyObject>() }
    NoFields {}
  }
}

pub data Strict {}

// Every request but a health check comes here. The path and the caller are judged first, as usual.
pub Strict is http.Order<Text> {
  fn answer(self, edit arrived: http.Arrived<Text>, steps: http.OrderSteps<Text>) -> http.Response {
    arrived.require_path()
    route = arrived.require_route()
    arrived.require_caller()

    // No route that reads takes a body.
    if not route.writes {
      arrived.read_body(steps, max_body)
      _ = arrived.request().any_sent().read<NoFields>()
    }

    arrived.run(steps, route)
  }
}
