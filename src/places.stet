// The ports that the line calls at, and the depots in each.
import error
import json { Json }
import sql { Row }
import server/db { Page, Tx }
import server/http { Created, SignedIn }
import server/row_ids { Id }
import server/verbs { Verbs }
import ./access { Depots, Manager, Ports }
import ./inputs { Query, fields_of }
import ./terms { Code, Name, Paging }

pub fn add_routes(edit router: http.Router<Text>) {
  router.change("POST /ports", add_port)
  router.read("GET /ports", list_ports)
  router.change("POST /depots", add_depot)
  router.read("GET /depots", list_depots)
}

// Any other query name is refused. `inputs.Query` says why these paths are repeated.
pub const queries: List<Query> = [
  Query { path: "/ports", names: fields_of<Paging> },
  Query { path: "/depots", names: fields_of<Paging> },
]

data NewPort is Json { code: Code, name: Name }
data Port is Json, Row { code: Id<Ports>, name: Text }

fn add_port(manager: Manager, edit tx: Tx, new: NewPort) -> Created<Port> {
  added = tx.execute_one<Port>("""
    insert into {access.ports_for(manager)} (code, name) values ({new.code}, {new.name})
    on conflict (code) do nothing returning *
    """)
  Created(added else fail error.conflict("another port has that code", code: "code_taken"))
}

fn list_ports(_: SignedIn<Text>, paging: Paging) -> Page<Port> {
  db.page<Port>(access.ports(), "code", paging.page())
}

pub fn has_port(edit tx: Tx, code: Str) -> Bool {
  tx.one<Text>("select code from {access.ports()} where code = {code}") is not none
}

// Fails with 400 if a body's "depot" isn't one of the line's.
pub fn check_depot(edit tx: Tx, code: Str) {
  found = tx.one<Text>("select code from {access.depots()} where code = {code}")
  _ = error.check_field("depot", found, "isn't a known depot")
}

data NewDepot is Json { code: Code, port: Code, name: Name }
data Depot is Json, Row { code: Id<Depots>, port: Text, name: Text }

fn add_depot(manager: Manager, edit tx: Tx, new: NewDepot) -> Created<Depot> {
  if not has_port(edit tx, new.port) {
    fail error.with_field(error.bad_request("isn't a known port"), "port")
  }

  added = tx.execute_one<Depot>("""
    insert into {access.depots_for(manager)} (code, port, name)
    values ({new.code}, {new.port}, {new.name})
    on conflict (code) do nothing returning *
    """)
  Created(added else fail error.conflict("another depot has that code", code: "code_taken"))
}

fn list_depots(_: SignedIn<Text>, paging: Paging) -> Page<Depot> {
  db.page<Depot>(access.depots(), "code", paging.page())
}
