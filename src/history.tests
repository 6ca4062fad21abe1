// Plays a drawn history on the server and on the model. A request has to succeed exactly when the
// model allows it, and after each one the server has to show what the model does.
import json
import keys
import random { Rng }
import time { Date }
import server/scenarios { Reply, TestClient, day, move_clock }
import ./model {
  Booking, Cents, Container, Depot, Kind, Lapse, Lease, Line, Port, Quota, Slot, Standing,
  StockLine, depots_of, lessors,
}
import ./scene {
  box_number, cancel_expected, created, empty, make_clerk, make_lessor, make_places, manager,
  post_acceptance, post_booking, post_cancellation, post_event, post_expected, post_hire,
  post_lease, post_order, put_quota, with_server,
}
import ./terms { Usd }

with scenarios
with Keys, keys.KeyChecks = scene.keys_for_server()

const fleet_size = 10
const most_bookings = 3  // With many more, no box would ever be spare.

// A hire that's been followed by another, with its movements as they were shown just before that.
type EarlierHire { id: Int, box: Container, movements: Text }

// `seen` has each kind of request that was sent, with the code of its refusal if it had one, and
// each kind of advice that a plan gave.
type History {
  line: Line,
  rng: Rng,
  clerks: Map<Depot, TestClient>,
  seen: Set<Text> = Set(),
  earlier_hires: List<EarlierHire> = [],
}

fn History.pick<T: Copy>(edit self, choices: [T]) -> T { choices[@rng.below(choices.size)] }
fn History.one_in(edit self, times: Int) -> Bool { @rng.below(times) == 0 }

// Most are at EAST, so that boxes and bookings often meet.
fn History.some_depot(edit self) -> Depot { @pick([Depot.east, :east, :east, :west, :west, :elbe]) }

fn days_after(date: Date, days: Int) -> Date { date.plus_days(days) else panic("it's about 2027") }

// Returns `is_allowed`, having checked that the server agreed.
fn History.agrees(edit self, request: Str, reply: Reply, is_allowed: Bool) -> Bool {
  expect if is_allowed { reply.status() is 200 | 201 } else { reply.status() == 409 }
  code = json.parse(reply.body).at("code").opt_text() else "refused"
  @seen.add(if is_allowed { "{request} ok" } else { "{request} {code}" })
  is_allowed
}

// ## Steps

fn History.begin(seed: u32) -> History {
  make_places()
  for lessor in lessors { make_lessor(lessor) }
  for lease in Lease.all {
    rent = Usd.units(lease.daily_rent)
    _ = created(post_lease(lease.code, lease.lessor, rent, lease.minimum_days, lease.kind.name))
  }

  line = Line { today: Date { year: 2027, month: 3, day: 1 } }
  clerks = Map.of(Depot.all, depot => (depot, make_clerk(depot.name, depot.code)))
  var history = History { line, rng: random.new(seed), clerks }
  for serial in 0..fleet_size {
    box = history.some_hire(serial)
    _ = created(post_hire(serial, box.lease.code, "{box.hired_on}"))
    history.line.boxes.push(box)
    history.arrive(serial)
  }

  history.open_month()
  history
}

// Its minimum period may be over, or end during the history.
fn History.some_hire(edit self, serial: Int) -> Container {
  lease = @pick([Lease.cheap, :cheap, :dear, :dear, :cold])
  Container { serial, lease, hired_on: days_after(@line.today, -@rng.below(90)) }
}

fn History.arrive(edit self, serial: Int) {
  depot = @some_depot()
  is_laden = @one_in(if @line.boxes[serial].expected is none { 5 } else { 2 })
  body = json.object().put("is_laden", is_laden).finish()
  reply = post_event(manager(), depot.code, serial, "arrived", body)
  is_allowed = @line.arrive(serial, depot, is_laden)
  if @agrees("arrived", reply, is_allowed) and @line.boxes[serial].expected is not none {
    @seen.add("an expected box arrives laden")
  }
}

type Event = left | emptied | damaged | repaired

// Now and then it's recorded by a depot that doesn't have the box.
fn History.handle(edit self, serial: Int, event: Event) {
  (box, elsewhere) = (@line.boxes[serial], @some_depot())
  depot = if @one_in(8) { elsewhere } else { box.depot else elsewhere }
  cost: Cents = @pick([0, 4_000, 30_000])
  body = if event is :damaged {
    json.object().put("repair_cost", Usd.units(cost)).finish()
  } else {
    ""
  }

  reply = post_event(manager(), depot.code, serial, event.name, body)
  is_allowed = match event {
    :left => @line.leave(serial, depot)
    :emptied => @line.unload(serial, depot)
    :damaged => @line.damage(serial, depot, cost)
    :repaired => @line.repair(serial, depot)
  }

  if @agrees(event.name, reply, is_allowed) {
    if box.expected is not none and not box.is_laden { @seen.add("an expected empty {event}") }
    if event is :damaged and not @one_in(3) { @send_expected([box]) }
  }
}

// One or two boxes, which are nearly always away, laden or damaged.
fn History.expect_some(edit self) {
  var boxes = copy @line.boxes
  if not @one_in(8) {
    boxes.retain(box => box.depot is none or box.is_laden or box.repair_cost is not none)
  }

  @rng.shuffle(edit boxes)
  boxes.truncate(@pick([1, 1, 2]))
  @send_expected(boxes)
}

fn History.send_expected(edit self, boxes: [Container]) {
  (first, elsewhere) = (boxes.first() else return, @some_depot())
  depot = if @one_in(8) { elsewhere } else { first.depot else elsewhere }
  (serials, ready_on) =
    (boxes.map(box => box.serial), days_after(@line.today, @pick([0, 1, 10, 30])))
  reply = post_expected(manager(), depot.code, serials, "{ready_on}")
  is_allowed = @line.expect_boxes(serials, depot, ready_on)
  _ = @agrees("expect", reply, is_allowed)
}

fn History.stop_expecting(edit self, serial: Int) {
  (expected_at, elsewhere) = (@line.boxes[serial].expected?.at, @some_depot())
  depot = if @one_in(4) { elsewhere } else { expected_at else elsewhere }
  is_allowed = @line.stop_expecting(serial, depot)
  expect cancel_expected(manager(), depot.code, serial).status()
    == if is_allowed { 200 } else { 404 }
  if is_allowed { @seen.add("stop expecting ok") }
}

fn History.some_due_day(edit self) -> Date { days_after(@line.today, @pick([-1, 0, 10, 30, 60])) }

fn History.book(edit self) {
  booking = Booking {
    depot: @some_depot(),
    kind: @pick([Kind.dry_20, :dry_20, :dry_20, :reefer_20]),
    boxes: 1 + @rng.below(2),
    standing: @pick([Standing.confirmed, :confirmed, :tentative]),
    due_on: @some_due_day(),
  }

  code = "B{@line.bookings.size}"
  _ = created(
    post_booking(
      code,
      booking.depot.code,
      booking.boxes,
      booking.standing.name,
      booking.kind.name,
      "{booking.due_on}",
    )
  )
  @line.bookings.push(booking)
}

fn History.live_bookings(self) -> List<Int> {
  List.filled_by(@line.bookings.size, at => at).filter(at => {
    booking = @line.bookings[at]
    booking.standing is not :canceled and booking.collected < booking.boxes
  })
}

// Now and then it's one that's filled or canceled.
fn History.some_booking(edit self) -> Int? {
  if @line.bookings.is_empty() { return none }
  live = @live_bookings()
  if @one_in(6) or live.is_empty() { @rng.below(@line.bookings.size) } else { @pick(live) }
}

fn History.rebook(edit self, at: Int) {
  boxes = max(@line.bookings[at].collected - 1 + @rng.below(4), 1)
  standing = @pick([Standing.confirmed, :tentative, :canceled])
  due_on = @some_due_day()
  body =
    json.object().put("boxes", boxes).put("status", standing.name).put("due_on", due_on).finish()
  is_allowed = @line.rebook(at, boxes, standing, due_on)
  _ = @agrees("rebook", manager().patch("/bookings/B{at}", body), is_allowed)
}

fn History.collect(edit self, at: Int) {
  depot = @line.bookings[at].depot
  there = @line.boxes.filter(box => box.depot == some(depot))
  box = @rng.choice(there) else return
  body = json.object().put("booking", "B{at}").finish()
  reply = post_event(manager(), depot.code, box.serial, "collected", body)
  is_allowed = @line.collect(box.serial, at)
  _ = @agrees("collected", reply, is_allowed)
}

fn History.set_quota(edit self, slot: Slot) {
  quota = Quota { boxes: @pick([0, 1, 1, 2, 2, 4]), fee: @pick([0, 2_500, 9_000]) }
  reply = put_quota(slot.lessor, quota.boxes, Usd.units(quota.fee), slot.port.code, "{slot.month}")
  is_allowed = @line.set_quota(slot, quota)
  _ = @agrees("quota", reply, is_allowed)
}

fn History.some_slot(edit self) -> Slot {
  month = days_after(@line.today, @pick([-31, 0, 0, 0, 0, 31])).year_month()
  Slot { month, port: @some_depot().port, lessor: @pick(lessors) }
}

// Most lessors give a quota as the month begins.
fn History.open_month(edit self) {
  for port in Port.all {
    for lessor in lessors {
      if not @one_in(5) { @set_quota(@line.slot_today(port, lessor)) }
    }
  }
}

// One to three boxes, which are nearly always empties.
fn History.some_boxes(edit self) -> List<Container> {
  var boxes = if @one_in(8) { copy @line.boxes } else { @line.empties(Depot.all) }
  @rng.shuffle(edit boxes)
  boxes.truncate(@pick([1, 1, 1, 2, 3]))
  boxes
}

fn History.order(edit self, going: [Container]) {
  if going.is_empty() { return }

  before = copy @line
  reply = post_order(going.map(box => box.serial))
  if not @agrees("order", reply, @line.may_order(going)) { return }

  for at, box in going.sorted_by(box => box.serial) {
    expect reply.text_at("returns.{at}.number") == box_number(box.serial)
    if box.expected is not none { @seen.add("an expected empty is ordered back") }
    @line.order(reply.int_at("returns.{at}.id"), box)
  }

  // Whatever the rules say, each depot and port can still fill as many booked boxes as it could.
  for depot in Depot.all {
    for kind in Kind.all {
      expect @line.filled_on_time([depot], kind) == before.filled_on_time([depot], kind)
      in_port = depots_of(depot.port)
      expect @line.filled_on_time(in_port, kind) == before.filled_on_time(in_port, kind)
    }
  }
}

// The whole plan can always be ordered as it stands, which leaves nothing more to propose.
fn History.follow_plan(edit self) {
  plans = get("/plan")
  var going = List<Container>()
  for plan in plans.at("ports").items() { going += proposed_in(@line, plan) }
  expect @line.may_order(going)
  @order(going)
  expect cents_at(get("/plan").root(), "saving") == 0
  if going.size >= 3 { @seen.add("a plan of three boxes") }
}

// Now and then it's one that's closed.
fn History.some_return(edit self) -> Int? {
  all = List.filled_by(@line.returns.size, at => at)
  choices = if @one_in(8) { all } else { all.filter(at => @line.returns[at].fate is :ordered) }
  if choices.is_empty() { none } else { @pick(choices) }
}

// It's one of the last few, since an older one's box has often been ordered again.
fn History.some_canceled(edit self) -> Int? {
  all = List.filled_by(@line.returns.size, at => at)
  canceled = all.filter(at => @line.returns[at].fate is :canceled)
  if canceled.is_empty() { none } else { @pick(canceled.last_items(3)) }
}

fn History.cancel(edit self, at: Int) {
  is_allowed = @line.cancel(at)
  _ = @agrees("cancel", post_cancellation(@line.returns[at].id), is_allowed)
}

fn History.accept(edit self, at: Int) {
  (order, today) = (@line.returns[at], @line.today)
  date = if @one_in(2) { today } else { @pick(order.ordered_on.through(today)) }
  is_manager = not @one_in(3)
  client = if is_manager { manager() } else { @clerks[order.depot] }
  reply = post_acceptance(client, order.depot.code, order.id, "{date}")
  request = if order.fate is :canceled {
    "accept a canceled order"
  } else if date.year_month() > order.ordered_on.year_month() {
    "accept in a later month"
  } else if date.year_month() < today.year_month() {
    "accept as of an earlier month"
  } else {
    "accept"
  }

  // Whatever the rules say, a quota refuses no open order today without the plan having warned.
  if order.fate is :ordered and date == today and reply.status() == 409 {
    expect concern_of(order.id) is some("needed_for_bookings" | "loses_money" | "over_quota")
  }

  is_allowed = @line.accept(at, date, is_manager)
  _ = @agrees(request, reply, is_allowed)
}

fn History.hire_again(edit self, serial: Int, returned_on: Date) {
  hired_on = days_after(returned_on, if @one_in(5) { -1 } else { 0 })
  lease = @some_hire(serial).lease
  path = "/containers/{box_number(serial)}"
  earlier = EarlierHire {
    id: manager().get(path).int_at("id"),
    box: @line.boxes[serial],
    movements: manager().get("{path}/movements").body,
  }

  is_allowed = @line.hire_again(serial, lease, hired_on)
  if @agrees("hire", post_hire(serial, lease.code, "{hired_on}"), is_allowed) {
    @earlier_hires.push(earlier)
    @arrive(serial)
  }
}

fn History.correct_hire(edit self, serial: Int) {
  new = @some_hire(serial)
  body = json.object().put("lease", new.lease.code).put("hired_on", "{new.hired_on}").finish()
  is_allowed = @line.correct_hire(serial, new.lease, new.hired_on)
  _ = @agrees("correct", manager().patch("/containers/{box_number(serial)}", body), is_allowed)
}

fn History.pass_time(edit self) {
  (days, month) = (1 + @rng.below(20), @line.today.year_month())
  move_clock(day * days)
  @line.today = days_after(@line.today, days)
  if @line.today.year_month() != month { @open_month() }
}

table Step        | weight: Int {
  arrive          | 1
  handle          | 6
  expect_some     | 3
  stop_expecting  | 1
  book            | 2
  rebook          | 2
  collect         | 2
  set_quota       | 3
  order           | 6
  follow_plan     | 1
  cancel          | 2
  accept          | 3
  accept_canceled | 2
  correct_hire    | 1
  pass_time       | 3
}

fn History.take_step(edit self) {
  serial = @rng.below(fleet_size)
  if @line.boxes[serial].returned_on is some(date) and @one_in(2) {
    return @hire_again(serial, date)
  }

  match @pick(Step.all.flat_map(step => List.filled(step.weight, step))) {
    :arrive => @arrive(serial)
    :handle if @line.boxes[serial].depot is none and not @one_in(4) => @arrive(serial)
    :handle =>
      @handle(serial, @pick([Event.left, :emptied, :emptied, :damaged, :repaired, :repaired]))
    :expect_some => @expect_some()
    :stop_expecting => @stop_expecting(serial)
    :book if @live_bookings().size < most_bookings => @book()
    :book | :rebook => if @some_booking() is some(at) { @rebook(at) }
    :collect => if @some_booking() is some(at) { @collect(at) }
    :set_quota => @set_quota(@some_slot())
    :order => @order(@some_boxes())
    :follow_plan => @follow_plan()
    :cancel => if @some_return() is some(at) { @cancel(at) }
    :accept => if @some_return() is some(at) { @accept(at) }
    :accept_canceled => if @some_canceled() is some(at) { @accept(at) }
    :correct_hire => @correct_hire(serial)
    :pass_time => @pass_time()
  }
}

// ## What the server has to show

fn get(path: Str) -> json.Doc { json.parse(manager().get(path).body) }

fn cents_at(node: json.Node, name: Str) -> Cents { node.at(name).decode<Usd>().units }

fn concern_of(return_id: Int) -> Text? {
  plans = get("/plan")
  for plan in plans.at("ports").items() {
    for warning in plan.at("warnings").items() {
      if warning.at("return_id").int() == return_id { return warning.at("concern").text() }
    }
  }

  none
}

fn expect_boxes(line: Line) {
  listed = get("/containers?limit=200")
  for box in line.boxes {
    hires =
      listed.at("items").items().filter(item => item.at("number").text() == box_number(box.serial))
    shown = hires.last() else panic("a hired box is listed")
    expect (shown.at("depot").opt_text() else "") == (box.depot?.code else "")
    expect (shown.at("expected_at").opt_text() else "") == (box.expected?.at.code else "")
    expect shown.at("ready_on").opt_text() == box.expected.map(expected => "{expected.ready_on}")
    expect shown.at("is_set_aside").bool() == line.is_set_aside(box)
    expect shown.at("is_laden").opt_bool() == box.depot.map(_ => box.is_laden)
    expect shown.at("returned_on").opt_text().map(text => Date.parse(text))
      == box.returned_on.map(date => some(date))
    expect shown.at("repair_cost").opt_float().map(_ => cents_at(shown, "repair_cost"))
      == box.repair_cost
  }
}

// `place` is a depot's code, or empty for the whole port.
fn stock_lines(line: Line, place: Str, depots: [Depot]) -> List<(Text, StockLine)> {
  Kind.all.filter_map(kind => ("{place} {kind}", try line.stock(depots, kind)))
}

fn expect_stock(line: Line, port: Port) {
  stock = get("/ports/{port.code}/stock")
  var shown = List<(Text, StockLine)>()
  for part in ["totals", "depots"] {
    for item in stock.at(part).items() {
      place = item.at("depot").opt_text() else ""
      shown.push(("{place} {item.at("box_type").text()}", item.decode<StockLine>()))
    }
  }

  by_depot = depots_of(port).flat_map(depot => stock_lines(line, depot.code, [depot]))
  expect shown == stock_lines(line, "", depots_of(port)) + by_depot
}

fn proposed_in(line: Line, plan: json.Node) -> List<Container> {
  plan.at("returns").items().map(proposal => {
    number = proposal.at("number").text()
    line.boxes.first_where(box => box_number(box.serial) == number) else panic("it's a hired box")
  })
}

fn expect_plans(line: Line, plans: json.Doc) {
  var total = 0
  for port in Port.all {
    most = line.most_saved(port, [], line.empties(depots_of(port)))
    total += most
    if plans.at("ports").items().first_where(plan => plan.at("port").text() == port.code)
        is some(plan) {
      expect cents_at(plan, "saving") == most
      expect_plan(line, port, plan)
    } else {
      expect line.warnings(port).is_empty() and line.lapses(port, []).is_empty()
    }
  }

  expect cents_at(plans.root(), "saving") == total
}

fn expect_plan(line: Line, port: Port, plan: json.Node) {
  going = proposed_in(line, plan)
  expect line.may_order(going) and going.all(box => line.saving(port, box) > 0)
  expect plan.at("returns").items().map(proposal => cents_at(proposal, "saving"))
    == going.map(box => line.saving(port, box))
  expect not line.passes_over_an_older(port, going)

  later = plan.at("free_later").items().map(item => {
    (item.at("number").text(), item.at("free_on").decode<Date>(), cents_at(item, "saving"))
  })

  expect later == line.free_later(port, going)
    .map(((serial, date, cents)) => (box_number(serial), date, cents))

  expect plan.at("lapsing").decode<List<Lapse>>() == line.lapses(port, going)

  warnings = plan.at("warnings").items().map(warning => {
    saving = warning.at("saving").opt_float().map(_ => cents_at(warning, "saving"))
    (warning.at("return_id").int(), warning.at("concern").text(), saving)
  })

  expect warnings == line.warnings(port)

  late = plan.at("late").items().map(item => {
    (item.at("ready_on").decode<Date>(), item.at("number").text(), item.at("depot").text())
  })

  expect late == line.late(port).map(((date, serial, depot)) => (date, box_number(serial), depot))
}

fn expect_rents(line: Line) {
  for box in line.boxes {
    expect cents_at(get("/containers/{box_number(box.serial)}/rent").root(), "rent")
      == line.rent(box)
  }
}

fn expect_earlier_hires(line: Line, hires: [EarlierHire]) {
  for earlier in hires {
    path = "/containers/{box_number(earlier.box.serial)}"
    expect cents_at(get("{path}/rent?hire={earlier.id}").root(), "rent") == line.rent(earlier.box)
    expect manager().get("{path}/movements?hire={earlier.id}").body == earlier.movements
  }
}

// Whatever the rules say, no lessor has taken more in a month than its quota.
fn expect_no_quota_exceeded(line: Line) {
  for order in line.returns {
    :accepted(date) = order.fate else continue
    slot = Slot { month: date.year_month(), port: order.depot.port, lessor: order.box.lease.lessor }
    expect line.quotas.get(slot) is some(quota) and line.accepted(slot) <= quota.boxes
  }
}

// However it was recorded, no box has gone back within its minimum.
fn expect_minimums_served(line: Line) {
  for order in line.returns {
    :accepted(date) = order.fate else continue
    expect time.days_between(order.box.hired_on, date) >= order.box.lease.minimum_days
  }
}

fn History.note_advice(edit self, plans: json.Doc) {
  for plan in plans.at("ports").items() {
    for warning in plan.at("warnings").items() {
      @seen.add("warning {warning.at("concern").text()}")
    }

    if plan.at("free_later").items().count() > 0 { @seen.add("a box that's free later") }
    if plan.at("late").items().count() > 1 { @seen.add("two late boxes") }

    var unrepaired = copy @line
    for edit box in unrepaired.boxes {
      if box.repair_cost is not none { box.expected = none }
    }

    if not unrepaired.may_order(proposed_in(unrepaired, plan)) {
      @seen.add("a return that relies on a repair")
    }
  }
}

fn History.plan_without_expected(edit self, usual: json.Doc) {
  plans = get("/plan?count_expected=false")
  expect_plans(Line { ..@line, counts_expected: false }, plans)
  staked = cents_at(usual.root(), "saving") - cents_at(plans.root(), "saving")
  expect staked >= 0
  if staked > 0 { @seen.add("a return that relies on an expected box") }
  for plan in plans.at("ports").items() { expect @line.may_order(proposed_in(@line, plan)) }
}

fn History.play(edit self, steps: Int) {
  for step in 1..=steps {
    @take_step()
    if step % 20 == 0 {
      expect_rents(@line)
      expect_earlier_hires(@line, @earlier_hires)
    }

    expect_no_quota_exceeded(@line)
    expect_minimums_served(@line)
    expect_boxes(@line)
    plans = get("/plan")
    expect_plans(@line, plans)
    @note_advice(plans)
    if @line.boxes.any(box => box.expected is not none) { @plan_without_expected(plans) }
    for port in Port.all { expect_stock(@line, port) }
  }
}

test "the server agrees with the model through a drawn history" (seed: u32) {
  set_time_limit(10m)
  with_server(() => {
    var history = History.begin(seed)
    history.play(100)
  })
}

// A history that never met these would agree with the model and show little.
const outcomes: List<Text> = [
  "arrived ok",
  "arrived at_another_depot",
  "left ok",
  "emptied ok",
  "damaged ok",
  "repaired ok",
  "expect ok",
  "expect expected_elsewhere",
  "expect not_available",
  "stop expecting ok",
  "an expected box arrives laden",
  "an expected empty damaged",
  "an expected empty left",
  "an expected empty repaired",
  "a return that relies on an expected box",
  "a return that relies on a repair",
  "an expected empty is ordered back",
  "two late boxes",
  "rebook ok",
  "collected ok",
  "collected damaged",
  "collected not_empty",
  "collected wrong_type",
  "left set_aside",
  "quota refused",
  "order ok",
  "order in_minimum_period",
  "order needed_for_bookings",
  "order no_quota",
  "order over_quota",
  "order not_available",
  "cancel ok",
  "accept ok",
  "accept in a later month ok",
  "accept in a later month no_quota",
  "accept in a later month over_quota",
  "accept as of an earlier month ok",
  "accept a canceled order ok",
  "accept a canceled order not_open",
  "accept a canceled order not_latest",
  "accept a canceled order not_available",
  "accept a canceled order over_quota",
  "hire ok",
  "correct ok",
  "correct ordered_back",
  "a plan of three boxes",
  "a box that's free later",
  "warning needed_for_bookings",
  "warning loses_money",
  "warning over_quota",
  "warning from_an_earlier_month",
]

test "a long history meets the successes and refusals that matter" {
  set_time_limit(10m)
  with_server(() => {
    var history = History.begin(2027)
    for _ in 0..40 {
      history.play(100)
      if outcomes.all(outcome => history.seen.has(outcome)) { break }
    }

    expect outcomes.filter(outcome => not history.seen.has(outcome)) == []
  })
}
