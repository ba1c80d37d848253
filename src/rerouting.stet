// Makes a flow as cheap as it can be, without changing any node's net outflow.
//
// This takes the flow off each edge that costs anything, which leaves a surplus at some nodes and a
// shortage at others. Then it repeats two steps until they're gone. It raises the nodes' prices
// until each shortage has a way from a surplus along fair arcs, and pulls all that it can along
// those. An arc is fair if the price rises along it by exactly its cost. The price never rises by
// more along an arc that has room, and so no cycle could make the flow cheaper.
//
// The graph library's min_cost_flow can't start from a flow, and moves one along whole paths, which
// is several times as slow on a crowded district.
import ./flow_edges { Edge }

// Each edge has an arc for sending more along it, and an opposite one for sending some back.
type Arc { to: u32, opposite: u32, cost: i32, room: u32, opposite_room: u32 }

type Rerouter {
  arcs: List<Arc>,
  first_arcs: List<u32>,  // A node's arcs end where the next node's begin.
  edge_arcs: List<u32>,   // For each free edge, the arc that sends more along it.
  surpluses: List<Int>,   // A shortage is negative.
  prices: List<Int>,
}

const no_way = u32.max_value()

// Measuring the depths takes a pass over the nodes, so `pull` first mends one for every few nodes.
// On districts of 900 places, 4 and 16 are as fast as each other, and 1 and 64 are slower. Changing
// this also changes the choice among equally cheap flows.
const nodes_per_mend = 4

// Changes the flow only on free edges. Afterward, the flows that are just as cheap as the new one
// are exactly those that differ from it only on the edges that are still free.
pub fn make_cheapest(node_count: Size, edit edges: [Edge], cost_of: fn(Edge) -> u32) {
  var free = List<u32>()
  for at, edge in edges {
    if edge.is_free { free.push(u32(at)) }
  }

  var rerouter = Rerouter(node_count, edges, free, cost_of)
  while rerouter.surpluses.any(surplus => surplus < 0) {
    rerouter.raise_prices()
    while rerouter.pull() {}
  }

  for done, at in free {
    edit edge = edges[at]
    arc = rerouter.arcs[rerouter.edge_arcs[done]]
    edge.flow = arc.opposite_room
    edge.is_free = rerouter.extra_cost(edge.from, arc) == 0
  }
}

// `free` has the positions of the edges to reroute.
fn Rerouter.new(
  node_count: Size,
  edges: [Edge],
  free: [u32],
  cost_of: fn(Edge) -> u32,
) -> Rerouter {
  var first_arcs = List.filled(node_count + 1, u32(0))
  for at in free {
    first_arcs[edges[at].from] += 1
    first_arcs[edges[at].to] += 1
  }

  // Each entry is now made the end of its node's arcs, and moves back as they're filled in.
  for node in 0..node_count { first_arcs[node + 1] += first_arcs[node] }

  blank = Arc { to: 0, opposite: 0, cost: 0, room: 0, opposite_room: 0 }
  var arcs = List.filled(2 * free.size, blank), edge_arcs = List<u32>()
  var surpluses = List.filled(node_count, 0)
  for at in free {
    edge = edges[at]
    first_arcs[edge.from] -= 1
    along = first_arcs[edge.from]
    first_arcs[edge.to] -= 1
    back = first_arcs[edge.to]

    cost = i32(cost_of(edge))
    kept = if cost == 0 { edge.flow } else { 0 }
    room = edge.capacity - kept
    arcs[along] = Arc { to: edge.to, opposite: back, cost, room, opposite_room: kept }
    arcs[back] = Arc {
      to: edge.from,
      opposite: along,
      cost: -cost,
      room: kept,
      opposite_room: room,
    }

    edge_arcs.push(along)
    surpluses[edge.from] += edge.flow - kept
    surpluses[edge.to] -= edge.flow - kept
  }

  Rerouter { arcs, first_arcs, edge_arcs, surpluses, prices: List.filled(node_count, 0) }
}

fn Rerouter.arcs_from(self, node: Int) -> [Arc] { @arcs[@first_arcs[node]..@first_arcs[node + 1]] }

// This is 0 for a fair arc, and then for its opposite too.
fn Rerouter.extra_cost(self, from: Int, arc: Arc) -> Int {
  Int(arc.cost) + @prices[from] - @prices[arc.to]
}

// Raises each price by the least extra cost of any way there from a surplus, by Dijkstra's search.
// It stops at the last shortage, so that it needn't visit the late hours of a long forecast.
fn Rerouter.raise_prices(edit self) {
  var distances = List.filled(@prices.size, Int.max_value()), queue = Heap<(Int, Int)>()
  for node, surplus in @surpluses {
    if surplus > 0 {
      distances[node] = 0
      queue.push((0, node), is_nearer)
    }
  }

  var shortages_left = @surpluses.count(surplus => surplus < 0), farthest = 0
  while shortages_left > 0 {
    (distance, node) = queue.pop(is_nearer) else panic("the old flow had a way to each shortage")
    if distance > distances[node] { continue }

    farthest = distance
    if @surpluses[node] < 0 { shortages_left -= 1 }
    for arc in @arcs_from(node) {
      if arc.room == 0 { continue }

      through = distance + @extra_cost(node, arc)
      if through < distances[arc.to] {
        distances[arc.to] = through
        queue.push((through, arc.to), is_nearer)
      }
    }
  }

  for node, distance in distances { @prices[node] += min(distance, farthest) }
}

fn is_nearer(a: (Int, Int), b: (Int, Int)) -> Bool { a.0 < b.0 }

// A node's depth is the fewest fair arcs with room that lead there from a surplus. Returns the
// depths, and the nodes that have one, nearest first.
fn Rerouter.depths(self) -> (List<u32>, List<u32>) {
  var depths = List.filled(@prices.size, no_way), reached = List<u32>()
  for node, surplus in @surpluses {
    if surplus > 0 {
      depths[node] = 0
      reached.push(u32(node))
    }
  }

  var done = 0
  while reached.get(done) is some(node) {
    done += 1
    for arc in @arcs_from(node) {
      if arc.room > 0 and depths[arc.to] == no_way and @extra_cost(node, arc) == 0 {
        depths[arc.to] = depths[node] + 1
        reached.push(arc.to)
      }
    }
  }

  (depths, reached)
}

// Each shortage pulls from a less deep neighbor, which passes the shortage on to it. One that can't
// is deeper than was thought. This is the push-relabel method, run backward.
//
// Depths that are mended one at a time fall behind, so this stops after a while, and returns true
// if it should be called again to measure them afresh.
fn Rerouter.pull(edit self) -> Bool {
  (measured, reached) = @depths()
  var depths = measured
  var next_arcs = copy @first_arcs
  var mends_left = reached.size / nodes_per_mend + 1
  var queue = Deque.of(reached.filter(node => @surpluses[node] < 0).reversed())
  while mends_left > 0 and queue.pop_front() is some(node) {
    while @surpluses[node] < 0 and depths[node] != no_way {
      if next_arcs[node] == @first_arcs[node + 1] {
        least = @least_depth_beside(node, depths)
        depths[node] = if Int(least) < reached.size { least + 1 } else { no_way }
        next_arcs[node] = @first_arcs[node]
        mends_left -= 1
        continue
      }

      arc = @arcs[next_arcs[node]]
      if depths[arc.to] < depths[node] and @can_pull(node, arc) {
        amount = u32(min(Int(arc.opposite_room), -@surpluses[node]))
        if 0 <= @surpluses[arc.to] < Int(amount) { queue.push_back(arc.to) }
        @send(arc.opposite, amount)
      } else {
        next_arcs[node] += 1
      }
    }
  }

  not queue.is_empty()
}

fn Rerouter.can_pull(self, node: Int, arc: Arc) -> Bool {
  arc.opposite_room > 0 and @extra_cost(node, arc) == 0
}

fn Rerouter.least_depth_beside(self, node: Int, depths: [u32]) -> u32 {
  var least = no_way
  for arc in @arcs_from(node) {
    if @can_pull(node, arc) { least = min(least, depths[arc.to]) }
  }

  least
}

fn Rerouter.send(edit self, at: u32, amount: u32) {
  back = @arcs[at].opposite
  @arcs[at].room -= amount
  @arcs[at].opposite_room += amount
  @arcs[back].room += amount
  @arcs[back].opposite_room -= amount
  @surpluses[@arcs[back].to] -= amount
  @surpluses[@arcs[at].to] += amount
}
