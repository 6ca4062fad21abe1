// How many boxes each lessor takes back at a port in a month, and what it charges for each. Where
// there's no quota, it takes none.
import error
import json { Json }
import sql { Row }
import time { YearMonth }
import server/db { Page, Tx }
import server/http
import server/row
import server/row_ids { Id }
import server/verbs { Verbs }
import ./access { Manager, Quotas }
import ./leases
import ./places
import ./terms { BoxCount, Charge, Code, Paging }

pub fn add_routes(edit router: http.Router<Text>) {
  router.change("PUT /quotas/:month/:port/:lessor", set_quota)
  router.read("GET /quotas/:month", list_quotas)
}

data Offer is Json { boxes: BoxCount, return_fee: Charge }

data Listed is Json, Row {
  id: Id<Quotas>,
  month: YearMonth,
  port: Text,
  lessor: Text,
  boxes: Int,
  return_fee: Charge,
}

fn set_quota(
  manager: Manager,
  edit tx: Tx,
  month: YearMonth,
  port: Code,
  lessor: Code,
  offer: Offer,
) -> Listed {
  if not places.has_port(edit tx, port) or not leases.has_lessor(edit tx, lessor) {
    fail error.not_found()
  }

  row.required(tx.execute_one<Listed>("""
    insert into {access.quotas_for(manager)} (month, port, lessor, boxes, return_fee)
    values ({month}, {port}, {lessor}, {offer.boxes}, {offer.return_fee})
    on conflict (month, port, lessor)
      do update set boxes = excluded.boxes, return_fee = excluded.return_fee
    returning *
    """))
}

fn list_quotas(manager: Manager, month: YearMonth, paging: Paging) -> Page<Listed> {
  db.page<Listed>(
    access.quotas_for(manager).where("month = {month}"),
    "port, lessor",
    paging.page(),
  )
}
