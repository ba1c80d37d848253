// A maximum flow that sends as much as it can of the first rank, then of the next, and so on. Among
// such flows, it's one that puts the least on risky edges, and then costs the least.
//
// One minimum-cost flow can't do all that, since a rank or a risk would have to outweigh any path,
// and a cost has only 32 bits. So a first flow settles how much of each rank is sent, and is then
// rerouted.
import graph

pub const source = 0
pub const sink = 1
pub const unlimited = u32.max_value()  // The supplies can't add up to more.

pub type Problem {
  node_count: Size,
  pub readonly edges: List<(Int, Int)> = [],
  capacities: List<u32> = [],
  costs: List<u32> = [],
  is_risky: List<Bool> = [],
  supplies: List<List<Size>> = [],  // For each rank, its edges from the source.
}

// A node's zone is the first rank whose unsent supply could still get there, or the number of ranks
// if none could. So zones 0 to n are the source's side of a minimum cut for ranks 0 to n.
pub data Solution { edge_flows: List<u32>, zones: List<Size> }

pub fn Problem.new(node_count: Size, rank_count: Size) -> Problem {
  Problem { node_count, supplies: List.filled(rank_count, List<Size>()) }
}

pub fn Problem.add_supply(edit self, node: Int, amount: Int, rank: Size) {
  if amount == 0 { return }

  @supplies[rank].push(@edges.size)
  @add_edge(source, node, amount)
}

pub fn Problem.add_edge(
  edit self,
  from: Int,
  to: Int,
  capacity: Int,
  cost: Int = 0,
  is_risky: Bool = false,
) {
  @edges.push((from, to))
  @capacities.push(u32(capacity))
  @costs.push(u32(cost))
  @is_risky.push(is_risky)
}

pub fn Problem.solve(self) -> Solution {
  has_risks = @is_risky.has(true)

  // Ranks make no difference if the whole supply can be sent, and that's quick to find out.
  supply = @supplies.sum(edges => edges.sum(edge => Int(@capacities[edge])))
  if not has_risks and @solver().max_flow(source, sink, @capacities).total == supply {
    edge_flows = @cheapest_flow(@costs)
    return Solution { edge_flows, zones: List.filled(@node_count, @supplies.size) }
  }

  // An edge is free while what's been settled so far still lets its flow change.
  var edge_flows = @flow_by_rank(), is_free = List.filled(@edges.size, true)
  zones = @zones(@residual(edge_flows, is_free))
  if has_risks {
    @reroute_all(is_free, edge => @risk(edge), edit edge_flows)
    is_free = @free_at_least_risk(edge_flows)
  }

  @reroute_all(is_free, edge => @costs[edge], edit edge_flows)
  Solution { edge_flows, zones }
}

fn Problem.risk(self, edge: Size) -> i32 {
  if @is_risky[edge] { 1 } else { 0 }
}

// A maximum flow in which a later rank costs more, and nothing else costs anything.
fn Problem.flow_by_rank(self) -> List<u32> {
  var costs = List.filled(@edges.size, u32(0))
  for rank, edges in @supplies {
    for edge in edges { costs[edge] = u32(rank) }
  }

  @cheapest_flow(costs)
}

// In the residual graph, each rank has a source of its own.
fn Problem.source_of(self, rank: Size) -> Int { @node_count + rank }

fn Problem.edges_from_ranks(self) -> List<(Int, Int)> {
  var edges = copy @edges
  for rank, supplies in @supplies {
    for edge in supplies { edges[edge].0 = @source_of(rank) }
  }

  edges
}

// Has an edge wherever more could be sent along a free edge, or some could be sent back.
fn Problem.residual(self, edge_flows: [u32], is_free: [Bool]) -> graph.Graph {
  var with_room = List<(Int, Int)>()
  for edge, (from, to) in @edges_from_ranks() {
    if not is_free[edge] { continue }
    if edge_flows[edge] < @capacities[edge] { with_room.push((from, to)) }
    if edge_flows[edge] > 0 { with_room.push((to, from)) }
  }

  graph.Graph.from_edges(@node_count + @supplies.size, with_room) else panic("the network fits")
}

fn Problem.zones(self, residual: graph.Graph) -> List<Size> {
  var zones = List<Size>.filled(residual.node_count, @supplies.size)
  var is_reached = List.filled(residual.node_count, false)
  for rank in 0..@supplies.size {
    for node in residual.mark_reached(edit is_reached, [@source_of(rank)], (_, _) => true) {
      zones[node] = rank
    }
  }

  zones
}

// Flows that send as much of each rank differ only by cycles in the residual graph. So each of its
// components can be rerouted by itself, which is several times as fast as all of them together.
fn Problem.reroute_all(self, is_free: [Bool], cost: fn(Size) -> Int, edit edge_flows: List<u32>) {
  for _, edges in @edges_by_component(edge_flows, is_free) {
    @reroute(edges, cost, edit edge_flows)
  }
}

fn Problem.edges_by_component(self, edge_flows: [u32], is_free: [Bool]) -> Map<u32, List<Size>> {
  labels = @residual(edge_flows, is_free).strongly_connected_components().labels
  var components = Map<u32, List<Size>>()
  for edge, (from, to) in @edges_from_ranks() {
    if is_free[edge] and labels[from] == labels[to] {
      components.get_or_insert(labels[from], []).push(edge)
    }
  }

  components
}

// Given a flow with the least risk, says which edges can be rerouted without adding any.
//
// A node's level is the least risk of any residual path that ends there, where sending some back
// counts against the risk. No residual edge raises the level by more than its own risk, and a cycle
// ends at the level where it began. So a cycle adds no risk only if each of its edges raises the
// level by exactly its risk.
fn Problem.free_at_least_risk(self, edge_flows: [u32]) -> List<Bool> {
  edges = @edges_from_ranks()
  var with_room = List<(Int, Int)>(), risks = List<i32>()
  for edge, (from, to) in edges {
    if edge_flows[edge] < @capacities[edge] {
      with_room.push((from, to))
      risks.push(@risk(edge))
    }

    if edge_flows[edge] > 0 {
      with_room.push((to, from))
      risks.push(-@risk(edge))
    }
  }

  nodes = List.filled_by(@node_count + @supplies.size, node => node)
  residual = graph.Network.from_edges(nodes.size, with_room) else panic("the network fits")
  paths = residual.bellman_ford(nodes, risks) catch _ { panic("the flow has the least risk") }
  levels = nodes.map(node => paths.cost(node) else panic("each node is a start"))
  List.filled_by(edges.size, edge => levels[edges[edge].1] - levels[edges[edge].0] == @risk(edge))
}

// Makes the flow on these edges as cheap as it can be, without changing any node's net outflow.
fn Problem.reroute(self, edges: [Size], cost: fn(Size) -> Int, edit edge_flows: List<u32>) {
  var part = Problem { node_count: 2 }, numbers = Map<Int, Int>(), outflows = Map<Int, Int>()
  for edge in edges {
    from = numbers.get_or_insert(@edges[edge].0, 2 + numbers.size)
    to = numbers.get_or_insert(@edges[edge].1, 2 + numbers.size)
    part.add_edge(from, to, @capacities[edge], cost(edge))
    if edge_flows[edge] > 0 {
      outflows.get_or_insert(from, 0) += edge_flows[edge]
      outflows.get_or_insert(to, 0) -= edge_flows[edge]
    }
  }

  part.node_count += numbers.size
  for node in outflows.keys().sorted() {
    outflow = outflows[node]
    if outflow > 0 { part.add_edge(source, node, outflow) }
    if outflow < 0 { part.add_edge(node, sink, -outflow) }
  }

  cheapest = part.cheapest_flow(part.costs)
  for at, edge in edges { edge_flows[edge] = cheapest[at] }
}

// The total can be over `unlimited`, since a flow may enter the part that's rerouted more than
// once.
fn Problem.cheapest_flow(self, costs: [u32]) -> List<u32> {
  @solver().min_cost_flow(source, sink, @capacities, costs, Int.max_value()).edge_flows
}

fn Problem.solver(self) -> graph.Network {
  graph.Network.from_edges(@node_count, @edges) else panic("the network fits")
}
