// Finds how many people should take each road in each hour, as a maximum flow that serves the
// ranks in order, then takes the fewest tight steps with no hours in hand, the fewest with 1, and
// so on, and then costs the least.
//
// The hourly map has a node for each place at each hour. A road joins its ends at the hours when it
// can still be walked, and waiting joins a place to itself an hour later. People enter at their
// village at hour 0, and leave through a shelter's door, which is one node for all hours.
import ./bottlenecks { Bottleneck }
import ./districts { District, PlaceId, RoadId }
import ./plans { Leg }
import ./ranked_flow { EdgeId, Problem, Zones, first_own_node, sink, unlimited }
import ./ranks { Rank }
import ./scenario { People }

// What an hour costs each person who isn't yet in a shelter. Waiting in a village is better than at
// the roadside. Walking has to cost the most: then a cheapest flow never sends people both ways
// along a road at once, as both sides could wait instead, so each way can have the road's whole
// capacity.
const village_hour_cost = 2
const roadside_hour_cost = 3
const walking_hour_cost = 4

const max_graph_size = 1 << 30  // The graph library's limit on nodes and on edges.

pub type Action = walk(Leg) | enter_shelter
pub data Move { hour: Size, place: PlaceId, action: Action }

// `moves` says how many people make each move, in order of time. Each rank has the tightest
// bottleneck for its people together with those of the earlier ranks.
pub data Flow { moves: List<(Move, People)>, bottlenecks: Map<Rank, Bottleneck> }

// This is the last rank's. Only a district with no places has no ranks.
pub fn Flow.bottleneck_for_everyone(self) -> Bottleneck {
  last_rank = @bottlenecks.keys().max() else return Bottleneck { inside_from: [] }
  @bottlenecks[last_rank]
}

pub data TooLarge {}

type HourlyMap {
  district: read District,
  ranks: List<Rank>,  // The problem knows each by its position here.
  problem: Problem,
  moves: List<(EdgeId, Move)> = [],  // with the edge that stands for each
}

// The nodes come in layers that have one for each place: the doors, and then each hour from 0.
fn door(place: PlaceId) -> Int { first_own_node + Int(place) }

fn HourlyMap.node(self, place: PlaceId, hour: Int) -> Int {
  door(place) + (hour + 1) * @district.places.size
}

fn HourlyMap.new(district: District) -> HourlyMap {
  most_edges = 2 * (district.places.size + district.roads.size) * (district.last_hour + 2)
  if most_edges > max_graph_size { fail TooLarge {} }

  by_place = ranks.by_place(district)
  in_order = ranks.in_order(by_place)
  node_count = first_own_node + (district.last_hour + 2) * district.places.size
  problem = Problem(node_count, in_order.size)
  var hourly = HourlyMap { district, ranks: in_order, problem }
  for id: PlaceId, place in district.places {
    hourly.add_people(id, place.vulnerable, by_place[Int(id)].vulnerable)
    hourly.add_people(id, place.residents - place.vulnerable, by_place[Int(id)].others)
    _ = hourly.problem.add_edge(door(id), sink, place.capacity)
  }

  for hour in 0..=district.last_hour {
    hourly.add_places(hour)
    hourly.add_roads(hour)
  }

  hourly
}

fn HourlyMap.add_people(edit self, village: PlaceId, people: People, rank: Rank) {
  @problem.add_supply(@node(village, 0), people, @ranks.partition_point(each => each < rank))
}

fn HourlyMap.add_places(edit self, hour: Size) {
  district = @district
  for id: PlaceId, place in district.places {
    if place.capacity > 0 {
      edge = @problem.add_edge(@node(id, hour), door(id), unlimited)
      @moves.push((edge, Move { hour, place: id, action: :enter_shelter }))
    }

    if hour < district.last_hour {
      cost = if place.is_village { village_hour_cost } else { roadside_hour_cost }
      _ = @problem.add_edge(@node(id, hour), @node(id, hour + 1), unlimited, cost)
    }
  }
}

fn HourlyMap.add_roads(edit self, hour: Size) {
  district = @district
  for id: RoadId, road in district.roads {
    arrival = hour + road.hours
    if arrival > district.open_until(road) { continue }

    cost = road.hours * walking_hour_cost
    for (from, to) in [road.ends, (road.ends.1, road.ends.0)] {
      leg = Leg { hour, road: id, to }
      edge = @problem.add_edge(
        @node(from, hour),
        @node(to, arrival),
        road.people_per_hour,
        cost,
        risk_class: if leg.is_tight(district) { leg.hours_in_hand(district) } else { none },
      )

      @moves.push((edge, Move { hour, place: from, action: :walk(leg) }))
    }
  }
}

pub fn solve(district: District) -> Flow {
  var hourly = HourlyMap(district)
  zones = hourly.problem.solve()

  var moves = List<(Move, People)>()
  for (edge, move) in hourly.moves {
    people = hourly.problem.flow_along(edge)
    if people > 0 { moves.push((move, people)) }
  }

  var bottleneck = Bottleneck {
    inside_from: List.filled(district.places.size, district.last_hour + 1),
  }

  var bottlenecks = Map<Rank, Bottleneck>()
  for zone, rank in hourly.ranks {
    hourly.widen(edit bottleneck, zones, zone)
    bottlenecks[rank] = bottleneck
  }

  Flow { moves, bottlenecks }
}

// Takes every zone up to this one inside the bottleneck. Any number of people can wait, so a place
// that's inside at one hour is inside at all later ones.
fn HourlyMap.widen(self, edit bottleneck: Bottleneck, zones: Zones, last_zone: Size) {
  for id: PlaceId, _ in @district.places {
    edit hour = bottleneck.inside_from[Int(id)]
    while hour > 0 and zones[@node(id, hour - 1)] <= last_zone { hour -= 1 }
  }
}
