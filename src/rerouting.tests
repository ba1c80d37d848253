import graph
import random

const node_count = 12

// Any flow on any edges, which may be parallel, form cycles, cost nothing or have no capacity.
fn random_edges(edit rng: random.Rng) -> List<Edge> {
  List.filled_by(rng.below(60), _ => {
    (from, to, capacity) = (rng.below(node_count), rng.below(node_count), rng.below(9))
    cost = if rng.chance(0.4) { 0 } else { rng.below(5) }
    flow = rng.between(0, capacity)
    Edge { from: u32(from), to: u32(to), capacity: u32(capacity), cost: u32(cost), flow: u32(flow) }
  })
}

fn outflows(edges: [Edge]) -> List<Int> {
  var totals = List.filled(node_count, 0)
  for edge in edges {
    totals[edge.from] += edge.flow
    totals[edge.to] -= edge.flow
  }

  totals
}

// The least that these outflows can cost, by the graph library.
fn least_cost(edges: [Edge], take costs: List<u32>) -> Int {
  (source, sink) = (node_count, node_count + 1)
  var ends = edges.map(edge => (Int(edge.from), Int(edge.to)))
  var capacities = edges.map(edge => edge.capacity), all_costs = costs
  for node, outflow in outflows(edges) {
    ends.push(if outflow > 0 { (source, node) } else { (node, sink) })
    capacities.push(u32(outflow.abs()))
    all_costs.push(0)
  }

  network = graph.Network.from_edges(node_count + 2, ends) else panic("the network fits")
  Int(network.min_cost_flow(source, sink, capacities, all_costs, Int.max_value()).cost(all_costs))
}

fn total_cost(edges: [Edge]) -> Int { edges.sum(edge => Int(edge.cost) * edge.flow) }

test "the flow keeps its outflows and fits, and costs as little as the library's" (seed: u64) {
  var rng = random.new(seed)
  given = random_edges(edit rng)
  var edges = copy given
  make_cheapest(node_count, edit edges, edge => edge.cost)
  expect outflows(edges) == outflows(given)
  expect edges.all(edge => edge.flow <= edge.capacity)
  expect total_cost(edges) == least_cost(given, given.map(edge => edge.cost))
}

test "rerouting the free edges finds the best flow by a second cost that keeps the first" (
  seed: u64,
) {
  var rng = random.new(seed), edges = random_edges(edit rng)
  second_costs = edges.map(_ => u32(rng.below(5)))
  weight = 10_000  // This is more than the second cost of any flow.
  both = List.filled_by(edges.size, at => u32(weight * edges[at].cost + second_costs[at]))
  best = least_cost(edges, both)

  make_cheapest(node_count, edit edges, edge => edge.cost)
  first_cost = total_cost(edges)
  for at, edit edge in edges { edge.cost = second_costs[at] }

  make_cheapest(node_count, edit edges, edge => edge.cost)
  expect weight * first_cost + total_cost(edges) == best
}
