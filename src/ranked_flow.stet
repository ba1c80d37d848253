// A maximum flow that sends as much as it can of the first rank, then of the next, and so on. Among
// such flows, it's one that puts the least on the edges of risk class 0, then on those of class 1,
// and so on, and then costs the least.
//
// One minimum-cost flow can't do all that, since a rank or a risk would have to outweigh any path,
// and a cost has only 32 bits. So a first flow settles how much of each rank is sent, and is then
// rerouted for each class in turn, and last for the costs.
import graph
import ./flow_edges { Edge }
import ./rerouting

// A caller numbers its own nodes after the source and the sink.
const source = 0
pub const sink = 1
pub const first_own_node = 2

pub const unlimited = u32.max_value()  // The supplies can't add up to more.

pub type EdgeId = index of Problem.edges

pub type Problem { node_count: Size, rank_count: Size, edges: List<Edge> = [] }

// A node's zone is the first rank whose unsent supply could still get there, or the number of ranks
// if none could. So zones 0 to n are the source's side of a minimum cut for ranks 0 to n.
pub type Zones = List<Size>

pub fn Problem.new(node_count: Size, rank_count: Size) -> Problem {
  Problem { node_count, rank_count }
}

// Each rank has a source of its own, after the other nodes, so that rerouting can't change how much
// of it is sent.
fn Problem.source_of(self, rank: Size) -> Int { @node_count + rank }

// Returns none unless the edge is a rank's supply.
fn Problem.rank_of(self, edge: Edge) -> Size? { Size.of(Int(edge.from) - @node_count) }

pub fn Problem.add_supply(edit self, node: Int, amount: Int, rank: Size) {
  if amount > 0 { _ = @add_edge(@source_of(rank), node, amount) }
}

pub fn Problem.add_edge(
  edit self,
  from: Int,
  to: Int,
  capacity: Int,
  cost: Int = 0,
  risk_class: Int? = none,
) -> EdgeId {
  @edges.push(Edge {
    from: u32(from),
    to: u32(to),
    capacity: u32(capacity),
    cost: u32(cost),
    risk_class: risk_class.map(class => u32(class)),
  })

  EdgeId.at(@edges, @edges.size - 1)
}

// This is 0 until the problem is solved.
pub fn Problem.flow_along(self, id: EdgeId) -> u32 { @edges[id].flow }

pub fn Problem.solve(edit self) -> Zones {
  for id, flow in @flow_by_rank() { @edges[id].flow = flow }

  residual = @residual()
  zones = @zones(residual)
  @fix_between_components(residual)

  by_class = @risky_edges()
  for class in by_class.keys().sorted() { @avoid(class, by_class[class]) }

  @reroute(edge => edge.cost)
  zones
}

// A maximum flow in which a later rank costs more, and nothing else costs anything. The library
// takes one source, so here the ranks share it.
fn Problem.flow_by_rank(self) -> List<u32> {
  network = graph.Network.from_edges(
    @node_count,
    @edges.map(
      edge => (if @rank_of(edge) is none { Int(edge.from) } else { source }, Int(edge.to))
    ),
  ) else panic("the network fits")

  // Ranks make no difference if the whole supply can be sent, and that's quick to find out.
  capacities = @edges.map(edge => edge.capacity)
  supply = @edges.sum(edge => if @rank_of(edge) is none { 0 } else { Int(edge.capacity) })
  largest = network.max_flow(source, sink, capacities)
  if largest.total == supply { return largest.edge_flows }

  costs = @edges.map(edge => u32(@rank_of(edge) else 0))
  network.min_cost_flow(source, sink, capacities, costs, largest.total).edge_flows
}

// Has an edge wherever more could be sent along an edge, or some could be sent back.
fn Problem.residual(self) -> graph.Graph {
  var with_room = List<(Int, Int)>()
  for edge in @edges {
    if edge.flow < edge.capacity { with_room.push((edge.from, edge.to)) }
    if edge.flow > 0 { with_room.push((edge.to, edge.from)) }
  }

  graph.Graph.from_edges(@node_count + @rank_count, with_room) else panic("the network fits")
}

fn Problem.zones(self, residual: graph.Graph) -> Zones {
  require residual.node_count == @node_count + @rank_count

  var zones = List<Size>.filled(residual.node_count, @rank_count)
  var is_reached = List.filled(residual.node_count, false)
  for rank in 0..@rank_count {
    for node in residual.mark_reached(edit is_reached, [@source_of(rank)], (_, _) => true) {
      zones[node] = rank
    }
  }

  zones
}

// Flows that send as much of each rank differ only by cycles in the residual graph, so an edge
// between two of its components can't change. Leaving those out can make rerouting ten times as
// fast.
fn Problem.fix_between_components(edit self, residual: graph.Graph) {
  labels = residual.strongly_connected_components().labels
  for edit edge in @edges { edge.is_free = labels[edge.from] == labels[edge.to] }
}

// The positions of each risk class's edges.
fn Problem.risky_edges(self) -> Map<u32, List<u32>> {
  var by_class = Map<u32, List<u32>>()
  for at, edge in @edges {
    if edge.risk_class is some(class) { by_class.get_or_insert(class, []).push(u32(at)) }
  }

  by_class
}

// Reroutes the flow to put the least on this class's edges, which are at these positions.
fn Problem.avoid(edit self, class: u32, positions: [u32]) {
  // There can be thousands of classes, so one that's unused mustn't take a pass over the network.
  if positions.any(at => @edges[at].is_free and @edges[at].flow > 0) {
    @reroute(edge => if edge.risk_class == class { 1 } else { 0 })
  } else {
    for at in positions { @edges[at].is_free = false }
  }
}

fn Problem.reroute(edit self, cost_of: fn(Edge) -> u32) {
  rerouting.make_cheapest(@node_count + @rank_count, edit @edges, cost_of)
}
