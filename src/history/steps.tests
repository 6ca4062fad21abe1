// Draws each step of a history, and takes it on both the server and the model.
import json
import random { Rng }
import time { Date }
import server/scenarios { Reply, TestClient, day, move_clock }
import ../scene {
  box_number, cancel_expected, created, make_clerk, make_lessor, make_places, manager,
  post_acceptance, post_booking, post_cancellation, post_event, post_expected, post_hire,
  post_lease, post_order, put_quota,
}
import ../terms { Usd }
import ./comparisons { EarlierHire, cents_at, concern_of, expect_no_box_lost, get, proposed_in }
import ./model {
  Booking, Cents, Container, Depot, Kind, Lease, Line, Port, Quota, Slot, Standing, lessors,
}
import ./outcomes { Seen }

const fleet_size = 10
const most_bookings = 3  // With many more, no box would ever be spare.

pub type History {
  pub readonly line: Line,
  pub readonly earlier_hires: List<EarlierHire> = [],
  pub seen: Seen = Seen(),
  rng: Rng,
  clerks: Map<Depot, TestClient>,
}

fn History.pick<T: Copy>(edit self, choices: [T]) -> T { choices[@rng.below(choices.size)] }
fn History.one_in(edit self, times: Int) -> Bool { @rng.below(times) == 0 }

// Most are at EAST, so that boxes and bookings often meet.
fn History.some_depot(edit self) -> Depot { @pick([Depot.east, :east, :east, :west, :west, :elbe]) }

fn days_after(date: Date, days: Int) -> Date { date.plus_days(days) else panic("it's about 2027") }

// Returns `is_allowed`, having checked that the server agreed.
fn History.agrees(edit self, request: Str, reply: Reply, is_allowed: Bool) -> Bool {
  expect if is_allowed { reply.status() is 200 | 201 } else { reply.status() == 409 }
  @seen.note_reply(request, reply)
  is_allowed
}

// ## Beginning

pub fn History.begin(seed: u32) -> History {
  make_places()
  for lessor in lessors { make_lessor(lessor) }
  for lease in Lease.all {
    rent = Usd.units(lease.daily_rent)
    _ = created(post_lease(lease.code, lease.lessor, rent, lease.minimum_days, lease.kind.name))
  }

  line = Line { today: Date { year: 2027, month: 3, day: 1 } }
  clerks = Map.of(Depot.all, depot => (depot, make_clerk(depot.name, depot.code)))
  var history = History { line, rng: random.new(seed), clerks }
  for serial in 0..fleet_size {
    box = history.some_hire(serial)
    _ = created(post_hire(serial, box.lease.code, "{box.hired_on}"))
    history.line.boxes.push(box)
    history.arrive(serial)
  }

  history.open_month()
  history
}

// Its minimum period may be over, or end during the history.
fn History.some_hire(edit self, serial: Int) -> Container {
  lease = @pick([Lease.cheap, :cheap, :dear, :dear, :cold])
  Container { serial, lease, hired_on: days_after(@line.today, -@rng.below(90)) }
}

// ## Movements and expected boxes

fn History.arrive(edit self, serial: Int) {
  depot = @some_depot()
  is_laden = @one_in(if @line.boxes[serial].expected is none { 5 } else { 2 })
  body = json.object().put("is_laden", is_laden).finish()
  reply = post_event(manager(), depot.code, serial, "arrived", body)
  is_allowed = @line.arrive(serial, depot, is_laden)
  if @agrees("arrived", reply, is_allowed) and @line.boxes[serial].expected is not none {
    @seen.add("an expected box arrives laden")
  }
}

type Event = left | emptied | damaged | repaired

// Now and then it's recorded by a depot that doesn't have the box.
fn History.handle(edit self, serial: Int, event: Event) {
  (box, elsewhere) = (@line.boxes[serial], @some_depot())
  depot = if @one_in(8) { elsewhere } else { box.depot else elsewhere }
  cost: Cents = @pick([0, 4_000, 30_000])
  body = if event is :damaged {
    json.object().put("repair_cost", Usd.units(cost)).finish()
  } else {
    ""
  }

  reply = post_event(manager(), depot.code, serial, event.name, body)
  is_allowed = match event {
    :left => @line.leave(serial, depot)
    :emptied => @line.unload(serial, depot)
    :damaged => @line.damage(serial, depot, cost)
    :repaired => @line.repair(serial, depot)
  }

  if @agrees(event.name, reply, is_allowed) {
    if box.expected is not none and not box.is_laden { @seen.add("an expected empty {event}") }
    if event is :damaged and not @one_in(3) { @send_expected([box]) }
  }
}

// One or two boxes, which are nearly always away, laden or damaged.
fn History.expect_some(edit self) {
  var boxes = copy @line.boxes
  if not @one_in(8) {
    boxes.retain(box => box.depot is none or box.is_laden or box.repair_cost is not none)
  }

  @rng.shuffle(edit boxes)
  boxes.truncate(@pick([1, 1, 2]))
  @send_expected(boxes)
}

fn History.send_expected(edit self, boxes: [Container]) {
  (first, elsewhere) = (boxes.first() else return, @some_depot())
  depot = if @one_in(8) { elsewhere } else { first.depot else elsewhere }
  (serials, ready_on) =
    (boxes.map(box => box.serial), days_after(@line.today, @pick([0, 1, 10, 30])))
  reply = post_expected(manager(), depot.code, serials, "{ready_on}")
  is_allowed = @line.expect_boxes(serials, depot, ready_on)
  _ = @agrees("expect", reply, is_allowed)
}

fn History.stop_expecting(edit self, serial: Int) {
  (expected_at, elsewhere) = (@line.boxes[serial].expected?.at, @some_depot())
  depot = if @one_in(4) { elsewhere } else { expected_at else elsewhere }
  is_allowed = @line.stop_expecting(serial, depot)
  expect cancel_expected(manager(), depot.code, serial).status()
    == if is_allowed { 200 } else { 404 }
  if is_allowed { @seen.add("stop expecting ok") }
}

// ## Bookings

fn History.some_due_day(edit self) -> Date { days_after(@line.today, @pick([-1, 0, 10, 30, 60])) }

fn History.book(edit self) {
  booking = Booking {
    depot: @some_depot(),
    kind: @pick([Kind.dry_20, :dry_20, :dry_20, :reefer_20]),
    boxes: 1 + @rng.below(2),
    standing: @pick([Standing.confirmed, :confirmed, :tentative]),
    due_on: @some_due_day(),
  }

  code = "B{@line.bookings.size}"
  _ = created(
    post_booking(
      code,
      booking.depot.code,
      booking.boxes,
      booking.standing.name,
      booking.kind.name,
      "{booking.due_on}",
    )
  )
  @line.bookings.push(booking)
}

fn History.live_bookings(self) -> List<Int> {
  List.filled_by(@line.bookings.size, at => at).filter(at => {
    booking = @line.bookings[at]
    booking.standing is not :canceled and booking.collected < booking.boxes
  })
}

// Now and then it's one that's filled or canceled.
fn History.some_booking(edit self) -> Int? {
  if @line.bookings.is_empty() { return none }
  live = @live_bookings()
  if @one_in(6) or live.is_empty() { @rng.below(@line.bookings.size) } else { @pick(live) }
}

fn History.rebook(edit self, at: Int) {
  boxes = max(@line.bookings[at].collected - 1 + @rng.below(4), 1)
  standing = @pick([Standing.confirmed, :tentative, :canceled])
  due_on = @some_due_day()
  body =
    json.object().put("boxes", boxes).put("status", standing.name).put("due_on", due_on).finish()
  is_allowed = @line.rebook(at, boxes, standing, due_on)
  _ = @agrees("rebook", manager().patch("/bookings/B{at}", body), is_allowed)
}

fn History.collect(edit self, at: Int) {
  depot = @line.bookings[at].depot
  there = @line.boxes.filter(box => box.depot == some(depot))
  box = @rng.choice(there) else return
  body = json.object().put("booking", "B{at}").finish()
  reply = post_event(manager(), depot.code, box.serial, "collected", body)
  is_allowed = @line.collect(box.serial, at)
  _ = @agrees("collected", reply, is_allowed)
}

// ## Quotas and returns

fn History.set_quota(edit self, slot: Slot) {
  quota = Quota { boxes: @pick([0, 1, 1, 2, 2, 4]), fee: @pick([0, 2_500, 9_000]) }
  reply = put_quota(slot.lessor, quota.boxes, Usd.units(quota.fee), slot.port.code, "{slot.month}")
  is_allowed = @line.set_quota(slot, quota)
  _ = @agrees("quota", reply, is_allowed)
}

fn History.some_slot(edit self) -> Slot {
  month = days_after(@line.today, @pick([-31, 0, 0, 0, 0, 31])).year_month()
  Slot { month, port: @some_depot().port, lessor: @pick(lessors) }
}

// Most lessors give a quota as the month begins.
fn History.open_month(edit self) {
  for port in Port.all {
    for lessor in lessors {
      if not @one_in(5) { @set_quota(@line.slot_today(port, lessor)) }
    }
  }
}

// One to three boxes, which are nearly always empties.
fn History.some_boxes(edit self) -> List<Container> {
  var boxes = if @one_in(8) { copy @line.boxes } else { @line.empties(Depot.all) }
  @rng.shuffle(edit boxes)
  boxes.truncate(@pick([1, 1, 1, 2, 3]))
  boxes
}

fn History.order(edit self, going: [Container]) {
  if going.is_empty() { return }

  before = copy @line
  reply = post_order(going.map(box => box.serial))
  if not @agrees("order", reply, @line.may_order(going)) { return }

  for at, box in going.sorted_by(box => box.serial) {
    expect reply.text_at("returns.{at}.number") == box_number(box.serial)
    if box.expected is not none { @seen.add("an expected empty is ordered back") }
    @line.order(reply.int_at("returns.{at}.id"), box)
  }

  expect_no_box_lost(before, @line)
}

// The whole plan can always be ordered as it stands, which leaves nothing more to propose.
fn History.follow_plan(edit self) {
  plans = get("/plan")
  var going = List<Container>()
  for plan in plans.at("ports").items() { going += proposed_in(@line, plan) }
  expect @line.may_order(going)
  @order(going)
  expect cents_at(get("/plan").root(), "saving") == 0
  if going.size >= 3 { @seen.add("a plan of three boxes") }
}

// Now and then it's one that's closed.
fn History.some_return(edit self) -> Int? {
  all = List.filled_by(@line.returns.size, at => at)
  choices = if @one_in(8) { all } else { all.filter(at => @line.returns[at].fate is :ordered) }
  if choices.is_empty() { none } else { @pick(choices) }
}

// It's one of the last few, since an older one's box has often been ordered again.
fn History.some_canceled(edit self) -> Int? {
  all = List.filled_by(@line.returns.size, at => at)
  canceled = all.filter(at => @line.returns[at].fate is :canceled)
  if canceled.is_empty() { none } else { @pick(canceled.last_items(3)) }
}

fn History.cancel(edit self, at: Int) {
  is_allowed = @line.cancel(at)
  _ = @agrees("cancel", post_cancellation(@line.returns[at].id), is_allowed)
}

fn History.accept(edit self, at: Int) {
  (order, today) = (@line.returns[at], @line.today)
  date = if @one_in(2) { today } else { @pick(order.ordered_on.through(today)) }
  is_manager = not @one_in(3)
  client = if is_manager { manager() } else { @clerks[order.depot] }
  reply = post_acceptance(client, order.depot.code, order.id, "{date}")
  request = if order.fate is :canceled {
    "accept a canceled order"
  } else if date.year_month() > order.ordered_on.year_month() {
    "accept in a later month"
  } else if date.year_month() < today.year_month() {
    "accept as of an earlier month"
  } else {
    "accept"
  }

  // Whatever the rules say, a quota refuses no open order today without the plan having warned.
  if order.fate is :ordered and date == today and reply.status() == 409 {
    expect concern_of(order.id) is some("needed_for_bookings" | "loses_money" | "over_quota")
  }

  is_allowed = @line.accept(at, date, is_manager)
  _ = @agrees(request, reply, is_allowed)
}

// ## Hires and time

fn History.hire_again(edit self, serial: Int, returned_on: Date) {
  hired_on = days_after(returned_on, if @one_in(5) { -1 } else { 0 })
  lease = @some_hire(serial).lease
  path = "/containers/{box_number(serial)}"
  earlier = EarlierHire {
    id: manager().get(path).int_at("id"),
    box: @line.boxes[serial],
    movements: manager().get("{path}/movements").body,
  }

  is_allowed = @line.hire_again(serial, lease, hired_on)
  if @agrees("hire", post_hire(serial, lease.code, "{hired_on}"), is_allowed) {
    @earlier_hires.push(earlier)
    @arrive(serial)
  }
}

fn History.correct_hire(edit self, serial: Int) {
  new = @some_hire(serial)
  body = json.object().put("lease", new.lease.code).put("hired_on", "{new.hired_on}").finish()
  is_allowed = @line.correct_hire(serial, new.lease, new.hired_on)
  _ = @agrees("correct", manager().patch("/containers/{box_number(serial)}", body), is_allowed)
}

fn History.pass_time(edit self) {
  (days, month) = (1 + @rng.below(20), @line.today.year_month())
  move_clock(day * days)
  @line.today = days_after(@line.today, days)
  if @line.today.year_month() != month { @open_month() }
}

// ## Choosing a step

table Step        | weight: Int {
  arrive          | 1
  handle          | 6
  expect_some     | 3
  stop_expecting  | 1
  book            | 2
  rebook          | 2
  collect         | 2
  set_quota       | 3
  order           | 6
  follow_plan     | 1
  cancel          | 2
  accept          | 3
  accept_canceled | 2
  correct_hire    | 1
  pass_time       | 3
}

pub fn History.take_step(edit self) {
  serial = @rng.below(fleet_size)
  if @line.boxes[serial].returned_on is some(date) and @one_in(2) {
    return @hire_again(serial, date)
  }

  match @pick(Step.all.flat_map(step => List.filled(step.weight, step))) {
    :arrive => @arrive(serial)
    :handle if @line.boxes[serial].depot is none and not @one_in(4) => @arrive(serial)
    :handle =>
      @handle(serial, @pick([Event.left, :emptied, :emptied, :damaged, :repaired, :repaired]))
    :expect_some => @expect_some()
    :stop_expecting => @stop_expecting(serial)
    :book if @live_bookings().size < most_bookings => @book()
    :book | :rebook => if @some_booking() is some(at) { @rebook(at) }
    :collect => if @some_booking() is some(at) { @collect(at) }
    :set_quota => @set_quota(@some_slot())
    :order => @order(@some_boxes())
    :follow_plan => @follow_plan()
    :cancel => if @some_return() is some(at) { @cancel(at) }
    :accept => if @some_return() is some(at) { @accept(at) }
    :accept_canceled => if @some_canceled() is some(at) { @accept(at) }
    :correct_hire => @correct_hire(serial)
    :pass_time => @pass_time()
  }
}
