// A maximum flow that sends as much as it can of the first rank, then of the next, and so on. Among
// such flows, it's one that puts the least on the edges of risk class 0, then on those of class 1,
// and so on, and then costs the least.
//
// One minimum-cost flow can't do all that, since a rank or a risk would have to outweigh any path,
// and a cost has only 32 bits. So a first flow settles how much of each rank is sent, and is then
// rerouted for each class in turn, and last for the costs.
import graph
import ./rerouting

pub const source = 0
pub const sink = 1
pub const unlimited = u32.max_value()  // The supplies can't add up to more.

pub type Problem {
  node_count: Size,
  pub readonly edges: List<(Int, Int)> = [],
  capacities: List<u32> = [],
  costs: List<u32> = [],
  risky_edges: Map<Int, List<u32>> = Map(),  // by risk class
  supplies: List<List<Size>> = [],           // For each rank, its edges from the source.
}

// A node's zone is the first rank whose unsent supply could still get there, or the number of ranks
// if none could. So zones 0 to n are the source's side of a minimum cut for ranks 0 to n.
pub data Solution { edge_flows: List<u32>, zones: List<Size> }

pub fn Problem.new(node_count: Size, rank_count: Size) -> Problem {
  Problem { node_count, supplies: List.filled(rank_count, List<Size>()) }
}

pub fn Problem.add_supply(edit self, node: Int, amount: Int, rank: Size) {
  if amount == 0 { return }

  @supplies[rank].push(@edges.size)
  @add_edge(source, node, amount)
}

pub fn Problem.add_edge(
  edit self,
  from: Int,
  to: Int,
  capacity: Int,
  cost: Int = 0,
  risk_class: Int? = none,
) {
  if risk_class is some(class) { @risky_edges.get_or_insert(class, []).push(u32(@edges.size)) }

  @edges.push((from, to))
  @capacities.push(u32(capacity))
  @costs.push(u32(cost))
}

pub fn Problem.solve(self) -> Solution {
  var edge_flows = @flow_by_rank()
  residual = @residual(edge_flows)
  zones = @zones(residual)

  // An edge is free while what's been settled so far still lets its flow change.
  var is_free = @is_within_component(residual)
  for class in @risky_edges.keys().sorted() {
    @avoid(@risky_edges[class], edit is_free, edit edge_flows)
  }

  @reroute(@costs, edit is_free, edit edge_flows)
  Solution { edge_flows, zones }
}

// A maximum flow in which a later rank costs more, and nothing else costs anything.
fn Problem.flow_by_rank(self) -> List<u32> {
  solver = graph.Network.from_edges(@node_count, @edges) else panic("the network fits")

  // Ranks make no difference if the whole supply can be sent, and that's quick to find out.
  supply = @supplies.sum(edges => edges.sum(edge => Int(@capacities[edge])))
  largest = solver.max_flow(source, sink, @capacities)
  if largest.total == supply { return largest.edge_flows }

  var costs = List.filled(@edges.size, u32(0))
  for rank, edges in @supplies {
    for edge in edges { costs[edge] = u32(rank) }
  }

  solver.min_cost_flow(source, sink, @capacities, costs, largest.total).edge_flows
}

// Once the first flow is found, each rank has a source of its own, so that rerouting can't change
// how much of it is sent.
fn Problem.source_of(self, rank: Size) -> Int { @node_count + rank }

fn Problem.edges_from_ranks(self) -> List<(Int, Int)> {
  var edges = copy @edges
  for rank, supplies in @supplies {
    for edge in supplies { edges[edge].0 = @source_of(rank) }
  }

  edges
}

// Has an edge wherever more could be sent along an edge, or some could be sent back.
fn Problem.residual(self, edge_flows: [u32]) -> graph.Graph {
  var with_room = List<(Int, Int)>()
  for edge, (from, to) in @edges_from_ranks() {
    if edge_flows[edge] < @capacities[edge] { with_room.push((from, to)) }
    if edge_flows[edge] > 0 { with_room.push((to, from)) }
  }

  graph.Graph.from_edges(@node_count + @supplies.size, with_room) else panic("the network fits")
}

fn Problem.zones(self, residual: graph.Graph) -> List<Size> {
  var zones = List<Size>.filled(residual.node_count, @supplies.size)
  var is_reached = List.filled(residual.node_count, false)
  for rank in 0..@supplies.size {
    for node in residual.mark_reached(edit is_reached, [@source_of(rank)], (_, _) => true) {
      zones[node] = rank
    }
  }

  zones
}

// Flows that send as much of each rank differ only by cycles in the residual graph, so an edge
// between two of its components can't change. Leaving those out can make rerouting ten times as
// fast.
fn Problem.is_within_component(self, residual: graph.Graph) -> List<Bool> {
  labels = residual.strongly_connected_components().labels
  @edges_from_ranks().map(((from, to)) => labels[from] == labels[to])
}

// Reroutes the flow to put the least on these edges.
fn Problem.avoid(self, edges: [u32], edit is_free: [Bool], edit edge_flows: [u32]) {
  // There can be thousands of classes, so one that's unused mustn't take a pass over the network.
  if not edges.any(edge => is_free[edge] and edge_flows[edge] > 0) {
    for edge in edges { is_free[edge] = false }
    return
  }

  var costs = List.filled(@edges.size, u32(0))
  for edge in edges { costs[edge] = 1 }
  @reroute(costs, edit is_free, edit edge_flows)
}

// Makes the flow on the free edges as cheap as it can be. Then leaves free only those on which it
// can change without costing more.
fn Problem.reroute(self, costs: [u32], edit is_free: [Bool], edit edge_flows: [u32]) {
  var edges = List<rerouting.Edge>(), ids = List<u32>()
  for id, (from, to) in @edges_from_ranks() {
    if not is_free[id] { continue }

    ids.push(u32(id))
    edges.push(rerouting.Edge {
      from: u32(from),
      to: u32(to),
      capacity: @capacities[id],
      cost: costs[id],
      flow: edge_flows[id],
    })
  }

  stays_free = rerouting.make_cheapest(@node_count + @supplies.size, edit edges)
  for at, id in ids {
    (edge_flows[id], is_free[id]) = (edges[at].flow, stays_free[at])
  }
}
