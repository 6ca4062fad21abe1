// Chooses the empties whose return saves the most.
//
// Taking the dearest boxes first isn't enough. One lessor's box can use up a depot's last spare
// when that lessor had a box nearly as dear in another depot, and then a second lessor's quota
// lapses. So this is solved as a flow of least cost, in which each unit is one place in a quota:
//
//     source -> lessor -> a type in a depot -> that type in the port -> sink
//
// A damaged box was never spare, so its unit goes straight from its lessor to the sink. So does a
// place that lapses, which saves nothing.
//
// But one that's counted as repaired is missed from its day on. Where such a box could go, its
// depot's units pass through that depot's lows, and its own joins at the first from its day on:
//
//     a type in a depot -> its first low -> ... -> its last low -> sink
//
// Those skip the port, since such a box only goes if no depot is short, and then neither is the
// port.
import graph
import time { Date }
import ./ceiling { Limit, Prices }
import ./savings { Horizon, saving }
import ./stock { Empty, Pool, Stock }
import ./timeline { timeline }
import ./yard { Yard }

// Boxes that are all the same to the flow, and so share an edge from their lessor to `start`.
data Kind { lessor: Text, start: Node, cents_saved: Int }

// The boxes to hand back, and the prices at which the ceiling is just what they save.
pub data Choice { numbers: Set<Text> = Set(), prices: Prices = Map() }

// Of boxes that are alike, it takes the first.
pub fn best_returns(yard: Yard, horizon: Horizon) -> Choice {
  stock = yard.stock()
  lows = lows_for_repairs(yard, stock)
  candidates = candidates_by_kind(yard, stock, lows, horizon)

  // Costs can't be negative, so each is what's forgone by not saving as much as the best box does.
  most = candidates.map((kind, _) => kind.cents_saved).max() else return Choice {}

  var network = Network {}
  for kind, boxes in candidates {
    network.link(:lessor(kind.lessor), kind.start, boxes.size, most - kind.cents_saved)
  }

  for lessor, quota in yard.quotas {
    if quota.room() <= 0 { continue }
    network.link(:source, :lessor(lessor), quota.room(), 0)
    network.link(:lessor(lessor), :sink, quota.room(), most)
  }

  var routes = Routes.of(stock, lows)
  for node, outlet in routes.outlets { network.link(node, outlet.to, outlet.room, 0) }

  // The candidates' edges were added first.
  flows = network.cheapest_flows()
  prices = prices_of(network.distances(flows), routes, most)
  var ties = Map<Kind, Tie>()
  for edge, entry in candidates.entry_list() {
    (kind, boxes, flow) = (entry.key, entry.value, Int(flows[edge]))
    start: Node = if kind.start is :pool(pool) { :pool(pool.in_whole_port()) } else { :sink }
    edit tie = ties.get_or_insert(Kind { ..kind, start }, Tie {})
    for at in boxes { tie.starts[at] = kind.start }
    tie.going.extend(boxes[..flow])
    routes.send(kind.start, flow)
  }

  Choice { numbers: settle(ties, yard.empties, routes), prices }
}

// A due day that leaves a depot with fewer boxes in hand than any later one does.
data Low { day: Date, in_hand: Int }

// Returns each depot's lows, in order of day.
fn lows_in(yard: Yard, stock: Stock) -> Map<Pool, List<Low>> {
  var in_hand = Map<Pool, Int>(), by_pool = Map<Pool, List<Low>>()
  for entry in timeline(yard.demands, yard.counted(yard.empties)) {
    pool = Pool { depot: entry.depot, box_type: entry.box_type }
    edit boxes = in_hand.get_or_insert(pool, stock.level(pool).sound)
    boxes += entry.expected - entry.booked
    if entry.booked == 0 { continue }

    edit lows = by_pool.get_or_insert(pool, [])
    while lows.last() is some(last) and last.in_hand >= boxes { _ = lows.pop() }
    lows.push(Low { day: entry.day, in_hand: boxes })
  }

  by_pool
}

// Returns the lows of each depot and type that has a counted repair which bookings might spare.
fn lows_for_repairs(yard: Yard, stock: Stock) -> Map<Pool, List<Low>> {
  repairs =
    yard.empties.filter(box => yard.repair_day(box) is not none and not yard.must_stay(box, stock))
  if repairs.is_empty() or not yard.counts_expected { return Map() }

  pools = Set.of(repairs.map(box => box.pool()))
  var lows = lows_in(yard, stock)
  lows.retain((pool, _) => pools.has(pool))
  lows
}

// Each pool and each low has one edge on toward the sink.
data Outlet { to: Node, room: Int }
type Routes { outlets: Map<Node, Outlet> = Map() }

fn Routes.of(stock: Stock, lows: Map<Pool, List<Low>>) -> Routes {
  var routes = Routes {}
  for pool, level in stock.levels {
    var from = Node.pool(pool), room = level.spare()
    var to: Node = if pool.depot is none { :sink } else { :pool(pool.in_whole_port()) }
    if lows.get(pool) is some(ahead) {
      to = :sink
      for low in ahead {
        routes.outlets[from] = Outlet { to: :low(pool, low.day), room }
        (from, room) = (:low(pool, low.day), low.in_hand)
      }
    }

    routes.outlets[from] = Outlet { to, room }
  }

  routes
}

fn Routes.has_room(self, start: Node) -> Bool {
  var node = copy start
  while @outlets.get(node) is some(outlet) {
    if outlet.room == 0 { return false }
    node = outlet.to
  }

  true
}

// Takes room for that many boxes all the way to the sink, or gives it back if they're below zero.
fn Routes.send(edit self, start: Node, boxes: Int) {
  var node = copy start
  while edit @outlets.get(node) is some(outlet) {
    outlet.room -= boxes
    node = outlet.to
  }
}

// Boxes that are alike but for where they start, by their positions among the yard's empties. The
// flow says how many of them go, but it has no reason to prefer one depot or day.
type Tie { starts: Map<Size, Node> = Map(), going: List<Size> = [] }

// Returns the numbers of the boxes that go. `routes` has the room that's left once those have.
fn settle(take ties: Map<Kind, Tie>, empties: [Empty], take routes: Routes) -> Set<Text> {
  // A move can free a spare box for another tie. Each is toward the front, so they come to an end.
  var has_moved = true
  while has_moved {
    has_moved = false
    for _, edit tie in ties {
      if tie.move_to_first(edit routes) { has_moved = true }
    }
  }

  Set.of(ties.values().flat_map(tie => tie.going.map(at => empties[at].number)))
}

// Sends as many as before, but the first that their depots can spare. Returns whether any is new.
fn Tie.move_to_first(edit self, edit routes: Routes) -> Bool {
  before = replace(edit @going, []).sorted()
  for at in before { routes.send(@starts[at], -1) }
  for at in @starts.keys().sorted() {
    if @going.size == before.size { break }
    if not routes.has_room(@starts[at]) { continue }
    routes.send(@starts[at], 1)
    @going.push(at)
  }

  @going != before
}

// A limit's price is what another unit of it would save. For a quota, that's how much less it costs
// to go from its lessor to the sink than by lapsing, which costs `most`.
fn prices_of(distances: Map<Node, Int>, routes: Routes, most: Int) -> Prices {
  var prices = Map<Limit, Size>()
  for node, distance in distances {
    match node {
      :lessor(lessor) => prices[:quota(lessor)] = max(most - (distances[:sink] - distance), 0)
      :pool(pool) => prices[:spare(pool)] = max(distances[routes.outlets[node].to] - distance, 0)
      :low(pool, day) =>
        prices[:in_hand(pool, day)] = max(distances[routes.outlets[node].to] - distance, 0)
      :source | :sink => {}
    }
  }

  prices
}

// The positions of the boxes that could go back, and that are worth it.
fn candidates_by_kind(
  yard: Yard,
  stock: Stock,
  lows: Map<Pool, List<Low>>,
  horizon: Horizon,
) -> Map<Kind, List<Size>> {
  var candidates = Map<Kind, List<Size>>()
  for at, box in yard.empties {
    quota = yard.quotas.get(box.lessor) else continue
    saved = saving(box, quota, horizon)
    if saved <= 0 or box.hire.minimum_days_left(yard.today) > 0 { continue }
    if yard.must_stay(box, stock) { continue }

    kind = Kind { lessor: box.lessor, start: start_of(yard, box, lows), cents_saved: saved.units }
    candidates.get_or_insert(kind, []).push(at)
  }

  candidates
}

fn start_of(yard: Yard, box: Empty, lows: Map<Pool, List<Low>>) -> Node {
  if box.repair_cost is none { return :pool(box.pool()) }
  ahead = lows.get(box.pool()) else return :sink
  low = ahead.first_where(each => yard.is_sound_by(box, each.day)) else return :sink
  :low(box.pool(), low.day)
}

type Node = source | sink | lessor(Text) | pool(Pool) | low(Pool, Date)

type Network {
  numbers: Map<Node, Size> = Map(),
  edges: List<(Int, Int)> = [],
  capacities: List<u32> = [],
  costs: List<u32> = [],
}

fn Network.number_of(edit self, node: Node) -> Size {
  next = @numbers.size
  @numbers.get_or_insert(node, next)
}

// A cost fits, since the most that a box can save is $1,000 a day for 3,650 days.
fn Network.link(edit self, from: Node, to: Node, capacity: Int, cost: Int) {
  edge = (@number_of(from), @number_of(to))
  @edges.push(edge)
  @capacities.push(u32(capacity))
  @costs.push(u32(cost))
}

// Returns the flow along each edge.
fn Network.cheapest_flows(edit self) -> List<u32> {
  (source, sink) = (@number_of(:source), @number_of(:sink))
  built = graph.Network.from_edges(@numbers.size, @edges) else panic("every node has a number")
  built.min_cost_flow(source, sink, @capacities, @costs, Int.max_value()).edge_flows
}

// Returns the least cost of reaching each node from any other, by adding to an edge that has room
// or by taking back some of an edge's flow, which refunds its cost.
fn Network.distances(self, flows: [u32]) -> Map<Node, Int> {
  var moves = List<(Int, Int)>(), costs = List<i32>()
  for edge, (from, to) in @edges {
    cost = i32(@costs[edge])
    if flows[edge] < @capacities[edge] {
      moves.push((from, to))
      costs.push(cost)
    }

    if flows[edge] > 0 {
      moves.push((to, from))
      costs.push(-cost)
    }
  }

  built = graph.Network.from_edges(@numbers.size, moves) else panic("every node has a number")
  paths = built.bellman_ford(List.filled_by(@numbers.size, number => number), costs) catch _ {
    panic("a cycle of moves would make the cheapest flow cheaper")
  }

  Map.of_pairs(
    @numbers.map((node, number) => (node, paths.cost(number) else panic("each node is a start")))
  )
}
