// Chooses the empties whose return saves the most.
//
// Taking the dearest boxes first isn't enough. One lessor's box can use up a depot's last spare
// when that lessor had a box nearly as dear in another depot, and then a second lessor's quota
// lapses. So this is solved as a flow of least cost, in which each unit is one place in a quota:
//
//     source -> lessor -> a type in a depot -> that type in the port -> sink
//
// A damaged box was never spare, so its unit goes straight from its lessor to the sink. So does a
// place that lapses, which saves nothing.
import graph
import ./ceiling { Limit, Prices }
import ./stock { Empty, Pool, Stock }
import ./terms { Usd }
import ./yard { Quota, Yard }

// How many more days a box is expected to stay on hire if it's kept.
pub type Horizon = Int where 1 <= it <= 3_650

// The days of the horizon that a box is off hire for. That's all of them if it goes back today.
pub type DaysSaved = Int where 0 <= it <= 3_650

pub fn rent_saved(box: Empty, days: DaysSaved) -> Usd { box.hire.daily_rent * days }

pub fn saving(box: Empty, quota: Quota, days: DaysSaved) -> Usd {
  rent_saved(box, days) - (box.repair_cost else 0) - quota.return_fee
}

// Boxes that are all the same to the flow, and so share an edge. A damaged one has no pool.
data Kind { lessor: Text, pool: Pool?, cents_saved: Int }

// The boxes to hand back, and the prices at which the ceiling is just what they save.
pub data Choice { numbers: Set<Text> = Set(), prices: Prices = Map() }

// Of boxes that are alike, it takes the first.
pub fn best_returns(yard: Yard, horizon: Horizon) -> Choice {
  counted = yard.stock()
  candidates = candidates_by_kind(yard, counted, horizon)

  // Costs can't be negative, so each is what's forgone by not saving as much as the best box does.
  most = candidates.map((kind, _) => kind.cents_saved).max() else return Choice {}

  var network = Network {}
  for kind, boxes in candidates {
    target: Node = if kind.pool is some(pool) { :pool(pool) } else { :sink }
    network.link(:lessor(kind.lessor), target, boxes.size, most - kind.cents_saved)
  }

  for lessor, quota in yard.quotas {
    if quota.room() <= 0 { continue }
    network.link(:source, :lessor(lessor), quota.room(), 0)
    network.link(:lessor(lessor), :sink, quota.room(), most)
  }

  for pool, level in counted.levels { network.link(:pool(pool), after(pool), level.spare(), 0) }

  // The candidates' edges were added first.
  flows = network.cheapest_flows()
  var ties = Map<Kind, Tie>(), spare = Map<Pool, Int>()
  for edge, entry in candidates.entry_list() {
    (kind, boxes, flow) = (entry.key, entry.value, Int(flows[edge]))
    edit tie = ties.get_or_insert(Kind { ..kind, pool: kind.pool?.in_whole_port() }, Tie {})
    tie.boxes.extend(boxes)
    tie.going.extend(boxes[..flow])
    if kind.pool is some(pool) {
      spare.get_or_insert(pool, counted.level(pool).spare()) -= flow
    }
  }

  Choice {
    numbers: settle(ties, yard.empties, spare),
    prices: prices_of(network.distances(flows), most),
  }
}

// Boxes that are alike but for their depots, by their positions among the yard's empties. The flow
// says how many of them go, but it has no reason to prefer one depot.
type Tie { boxes: List<Size> = [], going: List<Size> = [] }

// Returns the numbers of the boxes that go. `spare` is what each depot has left once those have.
fn settle(take ties: Map<Kind, Tie>, empties: [Empty], take spare: Map<Pool, Int>) -> Set<Text> {
  // A move can free a spare box for another tie. Each is toward the front, so they come to an end.
  var has_moved = true
  while has_moved {
    has_moved = false
    for kind, edit tie in ties {
      if kind.pool is not none and tie.move_to_first(empties, edit spare) { has_moved = true }
    }
  }

  Set.of(ties.values().flat_map(tie => tie.going.map(at => empties[at].number)))
}

// Sends as many as before, but the first that their depots can spare. Returns whether any is new.
fn Tie.move_to_first(edit self, empties: [Empty], edit spare: Map<Pool, Int>) -> Bool {
  before = replace(edit @going, []).sorted()
  for at in before { spare[empties[at].pool()] += 1 }
  for at in @boxes.sorted() {
    if @going.size == before.size { break }
    edit left = spare[empties[at].pool()]
    if left == 0 { continue }
    left -= 1
    @going.push(at)
  }

  @going != before
}

fn after(pool: Pool) -> Node {
  if pool.depot is none { :sink } else { :pool(pool.in_whole_port()) }
}

// A limit's price is what another unit of it would save. For a quota, that's how much less it costs
// to go from its lessor to the sink than by lapsing, which costs `most`.
fn prices_of(distances: Map<Node, Int>, most: Int) -> Prices {
  var prices = Map<Limit, Size>()
  for node, distance in distances {
    match node {
      :lessor(lessor) => prices[:quota(lessor)] = max(most - (distances[:sink] - distance), 0)
      :pool(pool) => prices[:spare(pool)] = max(distances[after(pool)] - distance, 0)
      :source | :sink => {}
    }
  }

  prices
}

// The positions of the boxes that could go back, and that are worth it.
fn candidates_by_kind(yard: Yard, counted: Stock, horizon: Horizon) -> Map<Kind, List<Size>> {
  var candidates = Map<Kind, List<Size>>()
  for at, box in yard.empties {
    quota = yard.quotas.get(box.lessor) else continue
    saved = saving(box, quota, horizon)
    if saved <= 0 or box.hire.minimum_days_left(yard.today) > 0 { continue }
    if yard.must_stay(box, counted) { continue }

    pool = if box.repair_cost is none { some(box.pool()) } else { none }
    kind = Kind { lessor: box.lessor, pool, cents_saved: saved.units }
    candidates.get_or_insert(kind, []).push(at)
  }

  candidates
}

type Node = source | sink | lessor(Text) | pool(Pool)

type Network {
  numbers: Map<Node, Size> = Map(),
  edges: List<(Int, Int)> = [],
  capacities: List<u32> = [],
  costs: List<u32> = [],
}

fn Network.number_of(edit self, node: Node) -> Size {
  next = @numbers.size
  @numbers.get_or_insert(node, next)
}

// A cost fits, since the most that a box can save is $1,000 a day for 3,650 days.
fn Network.link(edit self, from: Node, to: Node, capacity: Int, cost: Int) {
  edge = (@number_of(from), @number_of(to))
  @edges.push(edge)
  @capacities.push(u32(capacity))
  @costs.push(u32(cost))
}

// Returns the flow along each edge.
fn Network.cheapest_flows(edit self) -> List<u32> {
  (source, sink) = (@number_of(:source), @number_of(:sink))
  built = graph.Network.from_edges(@numbers.size, @edges) else panic("every node has a number")
  built.min_cost_flow(source, sink, @capacities, @costs, Int.max_value()).edge_flows
}

// Returns the least cost of reaching each node from any other, by adding to an edge that has room
// or by taking back some of an edge's flow, which refunds its cost.
fn Network.distances(self, flows: [u32]) -> Map<Node, Int> {
  var moves = List<(Int, Int)>(), costs = List<i32>()
  for edge, (from, to) in @edges {
    cost = i32(@costs[edge])
    if flows[edge] < @capacities[edge] {
      moves.push((from, to))
      costs.push(cost)
    }

    if flows[edge] > 0 {
      moves.push((to, from))
      costs.push(-cost)
    }
  }

  built = graph.Network.from_edges(@numbers.size, moves) else panic("every node has a number")
  paths = built.bellman_ford(List.filled_by(@numbers.size, number => number), costs) catch _ {
    panic("a cycle of moves would make the cheapest flow cheaper")
  }

  Map.of_pairs(
    @numbers.map((node, number) => (node, paths.cost(number) else panic("each node is a start")))
  )
}
