// Plays a drawn history on the server and on the model. A request has to succeed exactly when the
// model allows it, and after each one the server has to show what the model does.
import json
import keys
import random { Rng }
import time { Date }
import server/scenarios { Reply, day, move_clock }
import ./model { Booking, Cents, Container, Depot, Kind, Lease, Line, Port, Standing, depots_of }
import ./scene {
  box_number, created, make_lessor, make_places, manager, post_booking, post_event, post_hire,
  post_lease, with_server,
}
import ./terms { Usd }

with scenarios
with Keys, keys.KeyChecks = scene.keys_for_server()

const fleet_size = 10
const most_bookings = 3  // With many more, no box would ever be spare.

// `seen` has each kind of request that was sent, with the code of its refusal if it had one.
type History { line: Line, rng: Rng, seen: Set<Text> = Set() }

fn History.pick<T: Copy>(edit self, choices: [T]) -> T { choices[@rng.below(choices.size)] }
fn History.one_in(edit self, times: Int) -> Bool { @rng.below(times) == 0 }

// Most are at EAST, so that boxes and bookings often meet.
fn History.some_depot(edit self) -> Depot { @pick([Depot.east, :east, :east, :west, :west, :elbe]) }

fn days_after(date: Date, days: Int) -> Date { date.plus_days(days) else panic("it's about 2027") }

// Returns `is_valid`, having checked that the server agreed.
fn History.agrees(edit self, request: Str, reply: Reply, is_valid: Bool) -> Bool {
  expect if is_valid { reply.status() is 200 | 201 } else { reply.status() == 409 }
  code = json.parse(reply.body).at("code").opt_text() else "refused"
  @seen.add(if is_valid { "{request} ok" } else { "{request} {code}" })
  is_valid
}

// ## Steps

fn History.begin(seed: u32) -> History {
  make_places()
  for lessor in ["ACME", "BOLT"] { make_lessor(lessor) }
  for lease in Lease.all {
    rent = Usd.units(lease.daily_rent)
    _ = created(post_lease(lease.code, lease.lessor, rent, lease.minimum_days, lease.kind.name))
  }

  line = Line { today: Date { year: 2027, month: 3, day: 1 } }
  var history = History { line, rng: random.new(seed) }
  for serial in 0..fleet_size {
    box = history.some_hire(serial)
    _ = created(post_hire(serial, box.lease.code, "{box.hired_on}"))
    history.line.boxes.push(box)
    history.arrive(serial)
  }

  history
}

// Its minimum period may be over, or end during the history.
fn History.some_hire(edit self, serial: Int) -> Container {
  lease = @pick([Lease.cheap, :cheap, :dear, :dear, :cold])
  Container { serial, lease, hired_on: days_after(@line.today, -@rng.below(90)) }
}

fn History.arrive(edit self, serial: Int) {
  (box, depot, is_laden) = (@line.boxes[serial], @some_depot(), @one_in(5))
  body = json.object().put("is_laden", is_laden).finish()
  reply = post_event(manager(), depot.code, serial, "arrived", body)
  if @agrees("arrived", reply, box.depot is none and box.returned_on is none) {
    @line.boxes[serial] = Container { ..box, depot, is_laden }
  }
}

type Event = left | emptied | damaged | repaired

// Now and then it's recorded by a depot that doesn't have the box.
fn History.handle(edit self, serial: Int, event: Event) {
  (box, elsewhere) = (@line.boxes[serial], @some_depot())
  depot = if @one_in(8) { elsewhere } else { box.depot else elsewhere }
  cost: Cents = @pick([0, 4_000, 30_000])
  (is_possible, changed) = match event {
    :left => (true, Container { ..box, depot: none })
    :emptied => (box.is_laden, Container { ..box, is_laden: false })
    :damaged => (true, Container { ..box, repair_cost: cost })
    :repaired => (box.repair_cost is not none, Container { ..box, repair_cost: none })
  }

  body = if event is :damaged {
    json.object().put("repair_cost", Usd.units(cost)).finish()
  } else {
    ""
  }

  reply = post_event(manager(), depot.code, serial, event.name, body)
  if @agrees(event.name, reply, box.depot == some(depot) and is_possible) {
    @line.boxes[serial] = changed
  }
}

fn History.book(edit self) {
  booking = Booking {
    depot: @some_depot(),
    kind: @pick([Kind.dry_20, :dry_20, :dry_20, :reefer_20]),
    boxes: 1 + @rng.below(2),
    standing: @pick([Standing.confirmed, :confirmed, :tentative]),
  }

  code = "B{@line.bookings.size}"
  _ = created(
    post_booking(code, booking.depot.code, booking.boxes, booking.standing.name, booking.kind.name)
  )
  @line.bookings.push(booking)
}

fn History.live_bookings(self) -> List<Int> {
  List.filled_by(@line.bookings.size, at => at).filter(at => {
    booking = @line.bookings[at]
    booking.standing is not :canceled and booking.collected < booking.boxes
  })
}

// Now and then it's one that's filled or canceled.
fn History.some_booking(edit self) -> Int? {
  if @line.bookings.is_empty() { return none }
  live = @live_bookings()
  if @one_in(6) or live.is_empty() { @rng.below(@line.bookings.size) } else { @pick(live) }
}

fn History.rebook(edit self, at: Int) {
  booking = @line.bookings[at]
  boxes = max(booking.collected - 1 + @rng.below(4), 1)
  standing = @pick([Standing.confirmed, :tentative, :canceled])
  body = json.object().put("boxes", boxes).put("status", standing.name).finish()
  if @agrees("rebook", manager().patch("/bookings/B{at}", body), boxes >= booking.collected) {
    @line.bookings[at] = Booking { ..booking, boxes, standing }
  }
}

fn History.collect(edit self, at: Int) {
  booking = @line.bookings[at]
  there = @line.boxes.filter(box => box.depot == some(booking.depot))
  box = @rng.choice(there) else return
  fits = box.lease.kind == booking.kind and not box.is_laden and box.repair_cost is none
  is_wanted = booking.standing is :confirmed and booking.collected < booking.boxes
  body = json.object().put("booking", "B{at}").finish()
  reply = post_event(manager(), booking.depot.code, box.serial, "collected", body)
  if @agrees("collected", reply, fits and is_wanted) {
    @line.boxes[box.serial].depot = none
    @line.bookings[at].collected += 1
  }
}

fn History.pass_time(edit self) {
  days = 1 + @rng.below(20)
  move_clock(day * days)
  @line.today = days_after(@line.today, days)
}

table Step  | weight: Int {
  arrive    | 1
  handle    | 4
  book      | 2
  rebook    | 2
  collect   | 2
  pass_time | 2
}

fn History.take_step(edit self) {
  serial = @rng.below(fleet_size)
  match @pick(Step.all.flat_map(step => List.filled(step.weight, step))) {
    :arrive => @arrive(serial)
    :handle if @line.boxes[serial].depot is none and not @one_in(4) => @arrive(serial)
    :handle =>
      @handle(serial, @pick([Event.left, :emptied, :emptied, :damaged, :repaired, :repaired]))
    :book if @live_bookings().size < most_bookings => @book()
    :book | :rebook => if @some_booking() is some(at) { @rebook(at) }
    :collect => if @some_booking() is some(at) { @collect(at) }
    :pass_time => @pass_time()
  }
}

// ## What the server has to show

fn get(path: Str) -> json.Doc { json.parse(manager().get(path).body) }

fn cents_at(node: json.Node, name: Str) -> Cents { node.at(name).decode<Usd>().units }

fn expect_boxes(line: Line) {
  listed = get("/containers?limit=200")
  for box in line.boxes {
    hires =
      listed.at("items").items().filter(item => item.at("number").text() == box_number(box.serial))
    shown = hires.last() else panic("a hired box is listed")
    expect (shown.at("depot").opt_text() else "") == (box.depot?.code else "")
    expect shown.at("is_laden").opt_bool() == box.depot.map(_ => box.is_laden)
    expect shown.at("returned_on").opt_text().map(text => Date.parse(text))
      == box.returned_on.map(date => some(date))
    expect shown.at("repair_cost").opt_float().map(_ => cents_at(shown, "repair_cost"))
      == box.repair_cost
  }
}

// `place` is a depot's code, or empty for the whole port.
fn stock_lines(line: Line, place: Str, depots: [Depot]) -> List<Text> {
  Kind.all.filter_map(kind => {
    (sound, booked) = (line.sound(depots, kind), line.booked(depots, kind))
    damaged = line.empties(depots).count(box => box.lease.kind == kind) - sound
    if sound + damaged + booked == 0 { return none }
    "{place} {kind} {[sound, damaged, booked, max(sound - booked, 0), max(booked - sound, 0)]}"
  })
}

fn expect_stock(line: Line, port: Port) {
  stock = get("/ports/{port.code}/stock")
  var shown = List<Text>()
  for part in ["totals", "depots"] {
    for item in stock.at(part).items() {
      counts = ["sound", "damaged", "booked", "spare", "short"].map(name => item.at(name).int())
      shown.push("{item.at("depot").opt_text() else ""} {item.at("box_type").text()} {counts}")
    }
  }

  by_depot = depots_of(port).flat_map(depot => stock_lines(line, depot.code, [depot]))
  expect shown == stock_lines(line, "", depots_of(port)) + by_depot
}

fn play(seed: u32, steps: Int) -> Set<Text> {
  var history = History.begin(seed)
  for _ in 0..steps {
    history.take_step()
    expect_boxes(history.line)
    for port in Port.all { expect_stock(history.line, port) }
  }

  history.seen
}

test "the server agrees with the model through a drawn history" (seed: u32) {
  set_time_limit(10m)
  with_server(() => { _ = play(seed, 80) })
}

// A history that never met these would agree with the model and show little.
const outcomes: List<Text> = [
  "arrived ok",
  "arrived at_another_depot",
  "left ok",
  "emptied ok",
  "damaged ok",
  "repaired ok",
  "rebook ok",
  "collected ok",
  "collected damaged",
  "collected not_empty",
  "collected wrong_type",
]

test "a long history meets the successes and refusals that matter" {
  set_time_limit(10m)
  with_server(() => {
    seen = play(2027, 400)
    expect outcomes.filter(outcome => not seen.has(outcome)) == []
  })
}
