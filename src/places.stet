// The ports that the line calls at.
import error
import json { Json }
import sql { Row }
import server/db { Page, Tx }
import server/http { Created, SignedIn }
import server/row_ids { Id }
import server/verbs { Verbs }
import ./access { Manager, Ports }
import ./terms { Code, Name, Paging }

pub fn add_routes(edit router: http.Router<Text>) {
  router.change("POST /ports", add_port)
  router.read("GET /ports", list_ports)
}

data NewPort is Json { code: Code, name: Name }
data Port is Json, Row { code: Id<Ports>, name: Text }

fn add_port(manager: Manager, edit tx: Tx, new: NewPort) -> Created<Port> {
  added = tx.execute_one<Port>("""
    insert into {access.ports_for(manager)} (code, name) values ({new.code}, {new.name})
    on conflict (code) do nothing returning *
    """)
  Created(added else fail error.conflict("another port has that code", code: "code_taken"))
}

fn list_ports(_: SignedIn<Text>, paging: Paging) -> Page<Port> {
  db.page<Port>(access.ports(), "code", paging.page())
}
