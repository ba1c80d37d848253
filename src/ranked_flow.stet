// A maximum flow that sends as much as it can of the first rank, then of the next, and so on. Among
// such flows, it's one that costs the least.
//
// One minimum-cost flow can't do both jobs, since a rank would have to outweigh any path, and a
// cost has only 32 bits. So a first flow settles how much of each rank is sent, and is then
// rerouted.
import graph

pub const source = 0
pub const sink = 1
pub const unlimited = u32.max_value()  // The supplies can't add up to more.

pub type Problem {
  node_count: Size,
  pub readonly edges: List<(Int, Int)> = [],
  capacities: List<u32> = [],
  costs: List<u32> = [],
  supplies: List<List<Size>> = [],  // For each rank, its edges from the source.
}

// A node's zone is the first rank whose unsent supply could still get there, or the number of ranks
// if none could. So zones 0 to n are the source's side of a minimum cut for ranks 0 to n.
pub data Solution { edge_flows: List<u32>, zones: List<Size> }

pub fn Problem.new(node_count: Size, rank_count: Size) -> Problem {
  Problem { node_count, supplies: List.filled(rank_count, List<Size>()) }
}

pub fn Problem.add_supply(edit self, node: Int, amount: Int, rank: Size) {
  if amount == 0 { return }

  @supplies[rank].push(@edges.size)
  @add_edge(source, node, amount)
}

pub fn Problem.add_edge(edit self, from: Int, to: Int, capacity: Int, cost: Int = 0) {
  @edges.push((from, to))
  @capacities.push(u32(capacity))
  @costs.push(u32(cost))
}

pub fn Problem.solve(self) -> Solution {
  // Ranks make no difference if the whole supply can be sent, and that's quick to find out.
  supply = @supplies.sum(edges => edges.sum(edge => Int(@capacities[edge])))
  if @solver().max_flow(source, sink, @capacities).total == supply {
    edge_flows = @cheapest_flow(@costs)
    return Solution { edge_flows, zones: List.filled(@node_count, @supplies.size) }
  }

  var edge_flows = @flow_by_rank()
  residual = @residual(edge_flows)
  for _, edges in @edges_by_component(residual) { @reroute(edges, edit edge_flows) }
  Solution { edge_flows, zones: @zones(residual) }
}

// A maximum flow in which a later rank costs more, and nothing else costs anything.
fn Problem.flow_by_rank(self) -> List<u32> {
  var costs = List.filled(@edges.size, u32(0))
  for rank, edges in @supplies {
    for edge in edges { costs[edge] = u32(rank) }
  }

  @cheapest_flow(costs)
}

// In the residual graph, each rank has a source of its own.
fn Problem.source_of(self, rank: Size) -> Int { @node_count + rank }

fn Problem.edges_from_ranks(self) -> List<(Int, Int)> {
  var edges = copy @edges
  for rank, supplies in @supplies {
    for edge in supplies { edges[edge].0 = @source_of(rank) }
  }

  edges
}

// Has an edge wherever more could be sent, or some could be sent back.
fn Problem.residual(self, edge_flows: [u32]) -> graph.Graph {
  var with_room = List<(Int, Int)>()
  for edge, (from, to) in @edges_from_ranks() {
    if edge_flows[edge] < @capacities[edge] { with_room.push((from, to)) }
    if edge_flows[edge] > 0 { with_room.push((to, from)) }
  }

  graph.Graph.from_edges(@node_count + @supplies.size, with_room) else panic("the network fits")
}

fn Problem.zones(self, residual: graph.Graph) -> List<Size> {
  var zones = List<Size>.filled(residual.node_count, @supplies.size)
  var is_reached = List.filled(residual.node_count, false)
  for rank in 0..@supplies.size {
    for node in residual.mark_reached(edit is_reached, [@source_of(rank)], (_, _) => true) {
      zones[node] = rank
    }
  }

  zones
}

// Flows that send as much of each rank differ only by cycles in the residual graph. So each of its
// components can be rerouted by itself, which is several times as fast as all of them together.
fn Problem.edges_by_component(self, residual: graph.Graph) -> Map<u32, List<Size>> {
  labels = residual.strongly_connected_components().labels
  var components = Map<u32, List<Size>>()
  for edge, (from, to) in @edges_from_ranks() {
    if labels[from] == labels[to] { components.get_or_insert(labels[from], []).push(edge) }
  }

  components
}

// Makes the flow on these edges as cheap as it can be, without changing any node's net outflow.
fn Problem.reroute(self, edges: [Size], edit edge_flows: List<u32>) {
  var part = Problem { node_count: 2 }, numbers = Map<Int, Int>(), outflows = Map<Int, Int>()
  for edge in edges {
    from = numbers.get_or_insert(@edges[edge].0, 2 + numbers.size)
    to = numbers.get_or_insert(@edges[edge].1, 2 + numbers.size)
    part.add_edge(from, to, @capacities[edge], @costs[edge])
    if edge_flows[edge] > 0 {
      outflows.get_or_insert(from, 0) += edge_flows[edge]
      outflows.get_or_insert(to, 0) -= edge_flows[edge]
    }
  }

  part.node_count += numbers.size
  for node in outflows.keys().sorted() {
    outflow = outflows[node]
    if outflow > 0 { part.add_edge(source, node, outflow) }
    if outflow < 0 { part.add_edge(node, sink, -outflow) }
  }

  cheapest = part.cheapest_flow(part.costs)
  for at, edge in edges { edge_flows[edge] = cheapest[at] }
}

fn Problem.cheapest_flow(self, costs: [u32]) -> List<u32> {
  @solver().min_cost_flow(source, sink, @capacities, costs, unlimited).edge_flows
}

fn Problem.solver(self) -> graph.Network {
  graph.Network.from_edges(@node_count, @edges) else panic("the network fits")
}
