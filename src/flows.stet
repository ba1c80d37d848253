// Finds how many people should take each road in each hour, as a minimum-cost maximum flow.
//
// The network has a node for each place at each hour. A road joins its ends at the hours when it
// can still be walked, and waiting joins a place to itself an hour later. People enter at their
// village at hour 0, and leave through a shelter's door, which is one node for all hours.
import graph
import ./cuts { Cut }
import ./districts { District, PlaceId, RoadId }
import ./plans { Leg }
import ./scenario { People }

// What an hour costs each person who isn't yet in a shelter. Waiting in a village is better than at
// the roadside. Walking has to cost the most: then a cheapest flow never sends people both ways
// along a road at once, as both sides could wait instead, so each way can have the road's whole
// capacity.
const village_hour_cost = 2
const roadside_hour_cost = 3
const walking_hour_cost = 4

const unlimited = u32.max_value()  // No district has more people.
const max_graph_size = 1 << 30     // The graph library's limit on nodes and on edges.

pub type Action = walk(Leg) | enter_shelter
pub data Move { hour: Size, place: PlaceId, action: Action }

// `moves` says how many people make each move, in order of time. `cut` is a minimum cut.
pub data Flow { moves: List<(Move, People)>, cut: Cut }

pub data TooLarge {}

type Network {
  district: read District,
  edges: List<(Int, Int)> = [],
  capacities: List<u32> = [],
  costs: List<u32> = [],
  moves: List<(Size, Move)> = [],  // with the edge that stands for each
}

const source = 0
const sink = 1

fn door(place: PlaceId) -> Int { 2 + Int(place) }

fn Network.node(self, place: PlaceId, hour: Int) -> Int {
  door(place) + (hour + 1) * @district.places.size
}

fn Network.node_count(self) -> Int { 2 + (@district.last_hour + 2) * @district.places.size }

fn Network.new(district: District) -> Network {
  most_edges = 2 * (district.places.size + district.roads.size) * (district.last_hour + 2)
  if most_edges > max_graph_size { fail TooLarge {} }

  var network = Network { district }
  for id: PlaceId, place in district.places {
    network.add_edge(source, network.node(id, 0), place.residents)
    network.add_edge(door(id), sink, place.capacity)
  }

  for hour in 0..=district.last_hour {
    network.add_places(hour)
    network.add_roads(hour)
  }

  network
}

fn Network.add_places(edit self, hour: Size) {
  district = @district
  for id: PlaceId, place in district.places {
    if place.capacity > 0 {
      @moves.push((@edges.size, Move { hour, place: id, action: :enter_shelter }))
      @add_edge(@node(id, hour), door(id), unlimited)
    }

    if hour < district.last_hour {
      cost = if place.is_village { village_hour_cost } else { roadside_hour_cost }
      @add_edge(@node(id, hour), @node(id, hour + 1), unlimited, cost)
    }
  }
}

fn Network.add_roads(edit self, hour: Size) {
  district = @district
  for id: RoadId, road in district.roads {
    arrival = hour + road.hours
    if arrival > district.open_until(road) { continue }

    cost = road.hours * walking_hour_cost
    for (from, to) in [road.ends, (road.ends.1, road.ends.0)] {
      action = Action.walk(Leg { hour, road: id, to })
      @moves.push((@edges.size, Move { hour, place: from, action }))
      @add_edge(@node(from, hour), @node(to, arrival), road.people_per_hour, cost)
    }
  }
}

fn Network.add_edge(edit self, from: Int, to: Int, capacity: People, cost: Int = 0) {
  @edges.push((from, to))
  @capacities.push(u32(capacity))
  @costs.push(u32(cost))
}

pub fn solve(district: District) -> Flow {
  network = Network(district)
  solver = graph.Network.from_edges(network.node_count(), network.edges)
    else panic("the network's size was checked")
  flow =
    solver.min_cost_flow(source, sink, network.capacities, network.costs, district.population())

  var moves = List<(Move, People)>()
  for (edge, move) in network.moves {
    if flow.edge_flows[edge] > 0 { moves.push((move, flow.edge_flows[edge])) }
  }

  // Any number of people can wait, so a place that's on the source's side stays there.
  var inside_from = List<Size>()
  for id: PlaceId, _ in district.places {
    var hour = 0
    while hour <= district.last_hour and not flow.is_source_side[network.node(id, hour)] {
      hour += 1
    }

    inside_from.push(hour)
  }

  Flow { moves, cut: Cut { inside_from } }
}
