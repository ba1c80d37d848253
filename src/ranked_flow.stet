// A maximum flow that sends as much as it can of the first rank, then of the next, and so on. Among
// such flows, it's one that costs the least.
//
// One minimum-cost flow can't do both jobs, since a rank would have to outweigh any path, and a
// cost has only 32 bits. So a first flow settles how much of each rank is sent, and is then
// rerouted.
import graph

pub const source = 0
pub const sink = 1
pub const unlimited = u32.max_value()  // The supplies can't add up to more.

pub type Problem {
  node_count: Size,
  pub readonly edges: List<(Int, Int)> = [],
  capacities: List<u32> = [],
  costs: List<u32> = [],
  supplies: List<List<Size>> = [],  // For each rank, its edges from the source.
}

// A node's zone is the first rank whose unsent supply could still get there, or the number of ranks
// if none could. So zones 0 to n are the source's side of a minimum cut for ranks 0 to n.
pub data Solution { edge_flows: List<u32>, zones: List<Size> }

pub fn Problem.new(node_count: Size, rank_count: Size) -> Problem {
  Problem { node_count, supplies: List.filled(rank_count, List<Size>()) }
}

pub fn Problem.add_supply(edit self, node: Int, amount: Int, rank: Size) {
  if amount == 0 { return }

  @supplies[rank].push(@edges.size)
  @add_edge(source, node, amount)
}

pub fn Problem.add_edge(edit self, from: Int, to: Int, capacity: Int, cost: Int = 0) {
  @edges.push((from, to))
  @capacities.push(u32(capacity))
  @costs.push(u32(cost))
}

pub fn Problem.solve(self) -> Solution {
  // Ranks make no difference if the whole supply can be sent, and that's quick to find out.
  supply = @supplies.sum(edges => edges.sum(edge => Int(@capacities[edge])))
  if @solver().max_flow(source, sink, @capacities).total == supply {
    edge_flows = @cheapest_flow(@costs)
    return Solution { edge_flows, zones: List.filled(@node_count, @supplies.size) }
  }

  var edge_flows = @flow_by_rank()
  zones = @zones(edge_flows)
  for edges in @free_edges(zones) { @reroute(edges, edit edge_flows) }
  Solution { edge_flows, zones }
}

// A maximum flow in which a later rank costs more, and nothing else costs anything.
fn Problem.flow_by_rank(self) -> List<u32> {
  var costs = List.filled(@edges.size, u32(0))
  for rank, edges in @supplies {
    for edge in edges { costs[edge] = u32(rank) }
  }

  @cheapest_flow(costs)
}

fn Problem.zones(self, edge_flows: [u32]) -> List<Size> {
  var with_room = List<(Int, Int)>()
  for edge, (from, to) in @edges {
    if from == source { continue }
    if edge_flows[edge] < @capacities[edge] { with_room.push((from, to)) }
    if edge_flows[edge] > 0 { with_room.push((to, from)) }
  }

  residual = graph.Graph.from_edges(@node_count, with_room) else panic("the network fits")
  var zones = List<Size>.filled(@node_count, @supplies.size)
  var is_reached = List.filled(@node_count, false)
  for rank, edges in @supplies {
    unsent = edges.filter(edge => edge_flows[edge] < @capacities[edge]).map(edge => @edges[edge].1)
    for node in residual.mark_reached(edit is_reached, unsent, (_, _) => true) {
      zones[node] = rank
    }
  }

  zones
}

// For each zone, the edges within it, including the supplies of its own rank. Every flow that
// serves the ranks as well has the same amount on all other edges. So each zone can be rerouted by
// itself, which is up to four times as fast as rerouting them together.
fn Problem.free_edges(self, zones: [Size]) -> List<List<Size>> {
  var by_zone = List.filled(@supplies.size + 1, List<Size>())
  for rank, edges in @supplies {
    by_zone[rank] = edges.filter(edge => zones[@edges[edge].1] == rank)
  }

  for edge, (from, to) in @edges {
    if from != source and zones[from] == zones[to] { by_zone[zones[from]].push(edge) }
  }

  by_zone
}

// Makes the flow on these edges as cheap as it can be, without changing any node's net outflow.
fn Problem.reroute(self, edges: [Size], edit edge_flows: List<u32>) {
  var zone = Problem { node_count: 2 }, numbers = Map<Int, Int>(), outflows = Map<Int, Int>()
  for edge in edges {
    from = numbers.get_or_insert(@edges[edge].0, 2 + numbers.size)
    to = numbers.get_or_insert(@edges[edge].1, 2 + numbers.size)
    zone.add_edge(from, to, @capacities[edge], @costs[edge])
    if edge_flows[edge] > 0 {
      outflows.get_or_insert(from, 0) += edge_flows[edge]
      outflows.get_or_insert(to, 0) -= edge_flows[edge]
    }
  }

  zone.node_count += numbers.size
  for node in outflows.keys().sorted() {
    outflow = outflows[node]
    if outflow > 0 { zone.add_edge(source, node, outflow) }
    if outflow < 0 { zone.add_edge(node, sink, -outflow) }
  }

  cheapest = zone.cheapest_flow(zone.costs)
  for at, edge in edges { edge_flows[edge] = cheapest[at] }
}

fn Problem.cheapest_flow(self, costs: [u32]) -> List<u32> {
  @solver().min_cost_flow(source, sink, @capacities, costs, unlimited).edge_flows
}

fn Problem.solver(self) -> graph.Network {
  graph.Network.from_edges(@node_count, @edges) else panic("the network fits")
}
