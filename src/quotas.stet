// How many boxes each lessor takes back at a port in a month, and what it charges for each. Where
// there's no quota, it takes none.
import error
import json { Json }
import sql { Row }
import time { YearMonth }
import server/db { Page, Tx }
import server/http
import server/row
import server/row_ids { Id }
import server/verbs { Verbs }
import ./access { Manager, Quotas }
import ./inputs { Query, fields_of }
import ./inventory
import ./leases
import ./places
import ./terms { BoxCount, Charge, Code, Paging }

pub fn add_routes(edit router: http.Router<Text>) {
  router.change("PUT /quotas/:month/:port/:lessor", set_quota)
  router.read("GET /quotas/:month", list_quotas)
}

// Any other query name is refused. `inputs.Query` says why the path is repeated.
pub const queries: List<Query> = [Query { path: "/quotas/:month", names: fields_of<Paging> }]

data Offer is Json { boxes: BoxCount, return_fee: Charge }

data Listed is Json, Row {
  id: Id<Quotas>,
  month: YearMonth,
  port: Text,
  lessor: Text,
  boxes: Int,
  return_fee: Charge,
}

fn set_quota(
  manager: Manager,
  edit tx: Tx,
  month: YearMonth,
  port: Code,
  lessor: Code,
  offer: Offer,
) -> Listed {
  if not places.has_port(edit tx, port) or not leases.has_lessor(edit tx, lessor) {
    fail error.not_found()
  }

  check_held_places(edit tx, manager, month, port, lessor, offer.boxes)
  row.required(tx.execute_one<Listed>("""
    insert into {access.quotas_for(manager)} (month, port, lessor, boxes, return_fee)
    values ({month}, {port}, {lessor}, {offer.boxes}, {offer.return_fee})
    on conflict (month, port, lessor)
      do update set boxes = excluded.boxes, return_fee = excluded.return_fee
    returning *
    """))
}

// The database won't let a quota fall below the returns that are under it. But this month's also
// has places that are held by open orders from earlier months, which are under those months'
// quotas.
fn check_held_places(
  edit tx: Tx,
  manager: Manager,
  month: YearMonth,
  port: Str,
  lessor: Str,
  boxes: Int,
) {
  today = terms.today()
  if month != today.year_month() { return }

  current = inventory.quota_at(edit tx, manager, port, lessor, today) else return
  if boxes < current.boxes and boxes < current.accepted + current.ordered {
    fail error.conflict("that would leave more returns than the quota allows")
  }
}

fn list_quotas(manager: Manager, month: YearMonth, paging: Paging) -> Page<Listed> {
  db.page<Listed>(
    access.quotas_for(manager).where("month = {month}"),
    "port, lessor",
    paging.page(),
  )
}
