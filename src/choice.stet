// Chooses the empties whose return saves the most.
//
// Taking the dearest boxes first isn't enough. One lessor's box can use up a depot's last spare
// when that lessor had a box nearly as dear in another depot, and then a second lessor's quota
// lapses. So this is solved as a flow of least cost, in which each unit is one place in a quota:
//
//     source -> lessor -> a type in a depot -> that type in the port -> sink
//
// A damaged box was never spare, so its unit goes straight from its lessor to the sink. So does a
// place that lapses, which saves nothing.
import graph
import ./ceiling { Limit, Prices }
import ./stock { Empty, Pool, Stock }
import ./terms { Usd }
import ./yard { Quota, Yard }

// How many more days a box is expected to stay on hire if it's kept.
pub type Horizon = Int where 1 <= it <= 3_650

pub fn rent_saved(box: Empty, horizon: Horizon) -> Usd { box.hire.daily_rent * horizon }

pub fn saving(box: Empty, quota: Quota, horizon: Horizon) -> Usd {
  rent_saved(box, horizon) - (box.repair_cost else 0) - quota.return_fee
}

// Boxes that are all the same to the flow, and so share an edge. A damaged one has no pool.
data Kind { lessor: Text, pool: Pool?, cents_saved: Int }

// The boxes to hand back, and the prices at which the ceiling is just what they save.
pub data Choice { numbers: Set<Text> = Set(), prices: Prices = Map() }

// Of boxes that are alike, it takes the first.
pub fn best_returns(yard: Yard, horizon: Horizon) -> Choice {
  counted = Stock.of(yard.empties, yard.demands)
  candidates = candidates_by_kind(yard, counted, horizon)

  // Costs can't be negative, so each is what's forgone by not saving as much as the best box does.
  most = candidates.map((kind, _) => kind.cents_saved).max() else return Choice {}

  var network = Network {}
  for kind, numbers in candidates {
    target: Node = if kind.pool is some(pool) { :pool(pool) } else { :sink }
    network.link(:lessor(kind.lessor), target, numbers.size, most - kind.cents_saved)
  }

  for lessor, quota in yard.quotas {
    if quota.room() <= 0 { continue }
    network.link(:source, :lessor(lessor), quota.room(), 0)
    network.link(:lessor(lessor), :sink, quota.room(), most)
  }

  for pool, level in counted.levels { network.link(:pool(pool), after(pool), level.spare(), 0) }

  // The candidates' edges were added first.
  flows = network.cheapest_flows()
  var chosen = Set<Text>()
  for edge, numbers in candidates.values() { chosen.extend(numbers[..Int(flows[edge])]) }
  Choice { numbers: chosen, prices: prices_of(network.distances(flows), most) }
}

fn after(pool: Pool) -> Node {
  if pool.depot is none { :sink } else { :pool(pool.in_whole_port()) }
}

// A limit's price is what another unit of it would save. For a quota, that's how much less it costs
// to go from its lessor to the sink than by lapsing, which costs `most`.
fn prices_of(distances: Map<Node, Int>, most: Int) -> Prices {
  var prices = Map<Limit, Size>()
  for node, distance in distances {
    match node {
      :lessor(lessor) => prices[:quota(lessor)] = max(most - (distances[:sink] - distance), 0)
      :pool(pool) => prices[:spare(pool)] = max(distances[after(pool)] - distance, 0)
      :source | :sink => {}
    }
  }

  prices
}

// The boxes that could go back, and that are worth it.
fn candidates_by_kind(yard: Yard, counted: Stock, horizon: Horizon) -> Map<Kind, List<Text>> {
  var candidates = Map<Kind, List<Text>>()
  for box in yard.empties {
    quota = yard.quotas.get(box.lessor) else continue
    saved = saving(box, quota, horizon)
    if saved <= 0 or box.hire.minimum_days_left(yard.today) > 0 { continue }
    if counted.is_short_of(box.pool()) { continue }

    pool = if box.repair_cost is none { some(box.pool()) } else { none }
    kind = Kind { lessor: box.lessor, pool, cents_saved: saved.units }
    candidates.get_or_insert(kind, []).push(box.number)
  }

  candidates
}

type Node = source | sink | lessor(Text) | pool(Pool)

type Network {
  numbers: Map<Node, Size> = Map(),
  edges: List<(Int, Int)> = [],
  capacities: List<u32> = [],
  costs: List<u32> = [],
}

fn Network.number_of(edit self, node: Node) -> Size {
  next = @numbers.size
  @numbers.get_or_insert(node, next)
}

// A cost fits, since the most that a box can save is $1,000 a day for 3,650 days.
fn Network.link(edit self, from: Node, to: Node, capacity: Int, cost: Int) {
  edge = (@number_of(from), @number_of(to))
  @edges.push(edge)
  @capacities.push(u32(capacity))
  @costs.push(u32(cost))
}

// Returns the flow along each edge.
fn Network.cheapest_flows(edit self) -> List<u32> {
  (source, sink) = (@number_of(:source), @number_of(:sink))
  built = graph.Network.from_edges(@numbers.size, @edges) else panic("every node has a number")
  built.min_cost_flow(source, sink, @capacities, @costs, Int.max_value()).edge_flows
}

// Returns the least cost of reaching each node from any other, by adding to an edge that has room
// or by taking back some of an edge's flow, which refunds its cost.
fn Network.distances(self, flows: [u32]) -> Map<Node, Int> {
  var moves = List<(Int, Int)>(), costs = List<i32>()
  for edge, (from, to) in @edges {
    cost = i32(@costs[edge])
    if flows[edge] < @capacities[edge] {
      moves.push((from, to))
      costs.push(cost)
    }

    if flows[edge] > 0 {
      moves.push((to, from))
      costs.push(-cost)
    }
  }

  built = graph.Network.from_edges(@numbers.size, moves) else panic("every node has a number")
  paths = built.bellman_ford(List.filled_by(@numbers.size, number => number), costs) catch _ {
    panic("a cycle of moves would make the cheapest flow cheaper")
  }

  Map.of_pairs(
    @numbers.map((node, number) => (node, paths.cost(number) else panic("each node is a start")))
  )
}
