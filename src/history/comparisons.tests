// What the server has to show, given the model.
import json
import time { Date }
import ../scene { box_number, manager }
import ../terms { Usd }
import ./model { Cents, Container, Depot, Kind, Lapse, Line, Port, Slot, StockLine, depots_of }

pub fn get(path: Str) -> json.Doc { json.parse(manager().get(path).body) }

pub fn cents_at(node: json.Node, name: Str) -> Cents { node.at(name).decode<Usd>().units }

pub fn concern_of(return_id: Int) -> Text? {
  plans = get("/plan")
  for plan in plans.at("ports").items() {
    for warning in plan.at("warnings").items() {
      if warning.at("return_id").int() == return_id { return warning.at("concern").text() }
    }
  }

  none
}

pub fn expect_boxes(line: Line) {
  listed = get("/containers?limit=200")
  for box in line.boxes {
    hires =
      listed.at("items").items().filter(item => item.at("number").text() == box_number(box.serial))
    shown = hires.last() else panic("a hired box is listed")
    expect (shown.at("depot").opt_text() else "") == (box.depot?.code else "")
    expect (shown.at("expected_at").opt_text() else "") == (box.expected?.at.code else "")
    expect shown.at("ready_on").opt_text() == box.expected.map(expected => "{expected.ready_on}")
    expect shown.at("is_set_aside").bool() == line.is_set_aside(box)
    expect shown.at("is_laden").opt_bool() == box.depot.map(_ => box.is_laden)
    expect shown.at("returned_on").opt_text().map(text => Date.parse(text))
      == box.returned_on.map(date => some(date))
    expect shown.at("repair_cost").opt_float().map(_ => cents_at(shown, "repair_cost"))
      == box.repair_cost
  }
}

// `place` is a depot's code, or empty for the whole port.
fn stock_lines(line: Line, place: Str, depots: [Depot]) -> List<(Text, StockLine)> {
  Kind.all.filter_map(kind => ("{place} {kind}", try line.stock(depots, kind)))
}

pub fn expect_stock(line: Line, port: Port) {
  stock = get("/ports/{port.code}/stock")
  var shown = List<(Text, StockLine)>()
  for part in ["totals", "depots"] {
    for item in stock.at(part).items() {
      place = item.at("depot").opt_text() else ""
      shown.push(("{place} {item.at("box_type").text()}", item.decode<StockLine>()))
    }
  }

  by_depot = depots_of(port).flat_map(depot => stock_lines(line, depot.code, [depot]))
  expect shown == stock_lines(line, "", depots_of(port)) + by_depot
}

pub fn proposed_in(line: Line, plan: json.Node) -> List<Container> {
  plan.at("returns").items().map(proposal => {
    number = proposal.at("number").text()
    line.boxes.first_where(box => box_number(box.serial) == number) else panic("it's a hired box")
  })
}

pub fn expect_plans(line: Line, plans: json.Doc) {
  var total = 0
  for port in Port.all {
    most = line.most_saved(port, [], line.empties(depots_of(port)))
    total += most
    if plans.at("ports").items().first_where(plan => plan.at("port").text() == port.code)
        is some(plan) {
      expect cents_at(plan, "saving") == most
      expect_plan(line, port, plan)
    } else {
      expect line.warnings(port).is_empty() and line.lapses(port, []).is_empty()
    }
  }

  expect cents_at(plans.root(), "saving") == total
}

fn expect_plan(line: Line, port: Port, plan: json.Node) {
  going = proposed_in(line, plan)
  expect line.may_order(going) and going.all(box => line.saving(port, box) > 0)
  expect plan.at("returns").items().map(proposal => cents_at(proposal, "saving"))
    == going.map(box => line.saving(port, box))
  expect not line.passes_over_an_older(port, going)

  later = plan.at("free_later").items().map(item => {
    (item.at("number").text(), item.at("free_on").decode<Date>(), cents_at(item, "saving"))
  })

  expect later == line.free_later(port, going)
    .map(((serial, date, cents)) => (box_number(serial), date, cents))

  expect plan.at("lapsing").decode<List<Lapse>>() == line.lapses(port, going)

  warnings = plan.at("warnings").items().map(warning => {
    saving = warning.at("saving").opt_float().map(_ => cents_at(warning, "saving"))
    (warning.at("return_id").int(), warning.at("concern").text(), saving)
  })

  expect warnings == line.warnings(port)

  late = plan.at("late").items().map(item => {
    (item.at("ready_on").decode<Date>(), item.at("number").text(), item.at("depot").text())
  })

  expect late == line.late(port).map(((date, serial, depot)) => (date, box_number(serial), depot))
}

// `wary` counts no expected box. It never saves more than the usual plan, and can be ordered too.
pub fn expect_wary_plans(line: Line, wary: json.Doc, usual: json.Doc) {
  expect_plans(Line { ..line, counts_expected: false }, wary)
  expect cents_at(wary.root(), "saving") <= cents_at(usual.root(), "saving")
  for plan in wary.at("ports").items() { expect line.may_order(proposed_in(line, plan)) }
}

pub fn expect_rents(line: Line) {
  for box in line.boxes {
    expect cents_at(get("/containers/{box_number(box.serial)}/rent").root(), "rent")
      == line.rent(box)
  }
}

// A hire that's been followed by another, with its movements as they were shown just before that.
pub data EarlierHire { id: Int, box: Container, movements: Text }

pub fn expect_earlier_hires(line: Line, hires: [EarlierHire]) {
  for earlier in hires {
    path = "/containers/{box_number(earlier.box.serial)}"
    expect cents_at(get("{path}/rent?hire={earlier.id}").root(), "rent") == line.rent(earlier.box)
    expect manager().get("{path}/movements?hire={earlier.id}").body == earlier.movements
  }
}

// ## Whatever the rules say

// After an order, each depot and port can still fill as many booked boxes as it could before.
pub fn expect_no_box_lost(before: Line, after: Line) {
  for depot in Depot.all {
    for kind in Kind.all {
      expect after.filled_on_time([depot], kind) == before.filled_on_time([depot], kind)
      in_port = depots_of(depot.port)
      expect after.filled_on_time(in_port, kind) == before.filled_on_time(in_port, kind)
    }
  }
}

// No lessor has taken more in a month than its quota.
pub fn expect_no_quota_exceeded(line: Line) {
  for order in line.returns {
    :accepted(date) = order.fate else continue
    slot = Slot { month: date.year_month(), port: order.depot.port, lessor: order.box.lease.lessor }
    expect line.quotas.get(slot) is some(quota) and line.accepted(slot) <= quota.boxes
  }
}

// However it was recorded, no box has gone back within its minimum.
pub fn expect_minimums_served(line: Line) {
  for order in line.returns {
    :accepted(date) = order.fate else continue
    expect time.days_between(order.box.hired_on, date) >= order.box.lease.minimum_days
  }
}
