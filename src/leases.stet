// The containers' owners, and the terms that they're hired on. A lease's terms never change, since
// past rent is worked out from them.
import error
import json { Json }
import sql { Row }
import server/db { Page, Tx }
import server/http { Created, SignedIn }
import server/row_ids { Id }
import server/verbs { Verbs }
import ./access { Leases, Lessors, Manager }
import ./inputs { Query, fields_of }
import ./terms { BoxType, Code, DailyRent, MinimumDays, Name, Paging, Usd }

pub fn add_routes(edit router: http.Router<Text>) {
  router.change("POST /lessors", add_lessor)
  router.read("GET /lessors", list_lessors)
  router.change("POST /leases", add_lease)
  router.read("GET /leases", list_leases)
}

// Any other query name is refused. `inputs.Query` says why these paths are repeated.
pub const queries: List<Query> = [
  Query { path: "/lessors", names: fields_of<Paging> },
  Query { path: "/leases", names: fields_of<Paging> },
]

data NewLessor is Json { code: Code, name: Name }
data Lessor is Json, Row { code: Id<Lessors>, name: Text }

fn add_lessor(manager: Manager, edit tx: Tx, new: NewLessor) -> Created<Lessor> {
  added = tx.execute_one<Lessor>("""
    insert into {access.lessors_for(manager)} (code, name) values ({new.code}, {new.name})
    on conflict (code) do nothing returning *
    """)
  Created(added else fail error.conflict("another lessor has that code", code: "code_taken"))
}

fn list_lessors(_: SignedIn<Text>, paging: Paging) -> Page<Lessor> {
  db.page<Lessor>(access.lessors(), "code", paging.page())
}

pub fn has_lessor(edit tx: Tx, code: Str) -> Bool {
  tx.one<Text>("select code from {access.lessors()} where code = {code}") is not none
}

data NewLease is Json {
  code: Code,
  lessor: Code,
  box_type: BoxType,
  daily_rent: DailyRent,
  minimum_days: MinimumDays,
}

data Lease is Json, Row {
  code: Id<Leases>,
  lessor: Text,
  box_type: BoxType,
  daily_rent: Usd,
  minimum_days: Int,
}

fn add_lease(manager: Manager, edit tx: Tx, new: NewLease) -> Created<Lease> {
  if not has_lessor(edit tx, new.lessor) {
    fail error.with_field(error.bad_request("isn't a known lessor"), "lessor")
  }

  added = tx.execute_one<Lease>("""
    insert into {access.leases_for(manager)} (code, lessor, box_type, daily_rent, minimum_days)
    values ({new.code}, {new.lessor}, {new.box_type}, {new.daily_rent}, {new.minimum_days})
    on conflict (code) do nothing returning *
    """)
  Created(added else fail error.conflict("another lease has that code", code: "code_taken"))
}

fn list_leases(manager: Manager, paging: Paging) -> Page<Lease> {
  db.page<Lease>(access.leases_for(manager), "code", paging.page())
}
