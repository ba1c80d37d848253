// Writes the report that planners read.
import printf
import unicode { Align }
import ./boats
import ./cut_offs
import ./districts { District, PlaceId }
import ./plans { Group, Leg, Outcome }
import ./rules
import ./validation { Violation }

type Column { heading: Text, align: Align }
type Row = List<Text>

fn left(heading: Str) -> Column { Column { heading, align: :left } }
fn right(heading: Str) -> Column { Column { heading, align: :right } }

fn section(title: Str, columns: [Column], rows: [Row]) -> Text {
  if rows.is_empty() { return "{title}: none\n" }

  headings = columns.map(column => column.heading)
  aligned = unicode.format_table([headings] + rows, columns.map(column => column.align))
  "{title}\n" + aligned.lines().map(line => "  {line}\n").join("")
}

// `violation` is what's wrong with the old plan as written, if anything.
pub fn comparison(
  district: District,
  violation: Violation?,
  old_outcome: Outcome,
  new_outcome: Outcome,
) -> Text {
  proved require rules.keeps_every_rule(district, old_outcome)
  proved require rules.keeps_every_rule(district, new_outcome)
  proved require rules.no_plan_shelters_more(district, rules.headcount(new_outcome.sheltered))
  proved require rules.headcount(new_outcome.sheltered) >= rules.headcount(old_outcome.sheltered)

  title = "Plans for {district.population().with_noun("person", "people")}"
  columns = [left("Plan"), right("Sheltered"), right("Need a boat"), right("Last arrival")]
  rows = [totals("Old", district, old_outcome), totals("New", district, new_outcome)]
  [
    section(title, columns, rows),
    closings(district),
    cut_off_villages(district, old_outcome, new_outcome),
    old_plan(district, violation, old_outcome),
    new_plan(district, new_outcome, boats.requests(district, new_outcome)),
  ].join("\n")
}

fn totals(plan: Str, district: District, outcome: Outcome) -> Row {
  last_hour = outcome.sheltered.map(group => arrival_hour(district, group)).max()
  last_arrival = last_hour.map(hour => "hour {hour}") else "none"
  [
    plan,
    outcome.sheltered_count().with_commas(),
    outcome.stranded_count().with_commas(),
    last_arrival,
  ]
}

fn arrival_hour(district: District, sheltered: Group) -> Int {
  last_leg = sheltered.legs.last() else panic("a village is never a shelter")
  last_leg.end_hour(district)
}

fn closings(district: District) -> Text {
  var rows = List<Row>()
  for road in district.roads.sorted_by(road => district.open_until(road)) {
    if district.listed_closing(road) is some(hour) { rows.push(["{hour}", road.name]) }
  }

  section("Roads that close by hour {district.last_hour}", [right("Hour"), left("Road")], rows)
}

fn cut_off_villages(district: District, old_outcome: Outcome, new_outcome: Outcome) -> Text {
  var villages = List<(Int, Size)>()
  for id, cut_off_at in cut_offs.hours(district) {
    if cut_off_at is some(hour) and district.places[id].residents > 0 { villages.push((hour, id)) }
  }

  by_old = old_outcome.sheltered_by_village(district)
  by_new = new_outcome.sheltered_by_village(district)
  rows: List<Row> = villages.sorted().map(((hour, id)) => {
    village = district.places[id]
    people = village.residents.with_commas()
    ["{hour}", village.name, people, by_old[id].with_commas(), by_new[id].with_commas()]
  })

  columns = [
    right("Hour"),
    left("Village"),
    right("People"),
    right("Sheltered (old)"),
    right("Sheltered (new)"),
  ]
  section("Villages cut off by hour {district.last_hour}", columns, rows)
}

fn old_plan(district: District, violation: Violation?, outcome: Outcome) -> Text {
  verdict = match violation {
    none => "It is valid as written.\n"
    some(broken) => "It isn't valid as written: {printf.replace_control_chars(broken.message())}.\n"
      + "In this replay people queue for roads, and stop at a closed road or a full shelter.\n"
  }

  "OLD PLAN: everyone to the nearest shelter at once\n{verdict}\n"
    + details(district, outcome, old_plan_boats(district, outcome))
}

fn new_plan(district: District, outcome: Outcome, requests: [boats.Request]) -> Text {
  "NEW PLAN: departures spread across roads and hours\n\n"
    + details(district, outcome, new_plan_boats(district, requests))
}

fn details(district: District, outcome: Outcome, boat_list: Text) -> Text {
  [departures(district, outcome), arrivals(district, outcome), boat_list].join("\n")
}

// Lists everyone who sets out, including those who are stranded on the way.
fn departures(district: District, outcome: Outcome) -> Text {
  var journeys = outcome.sheltered.map(group => (group, route(district, group)))
  for stranded in outcome.stranded {
    if stranded.group.legs.is_empty() { continue }
    journeys.push((stranded.group, route(district, stranded.group) + ", stranded"))
  }

  journeys.sort_by(((group, _)) => (group.village, group.legs[0].hour))
  rows: List<Row> = journeys.map(((group, directions)) => {
    village = district.places[group.village].name
    [village, "{group.legs[0].hour}", group.people.with_commas(), directions]
  })

  section("Departures", [left("Village"), right("Hour"), right("People"), left("Route")], rows)
}

fn route(district: District, group: Group) -> Text {
  var steps = List<Text>()
  for at, leg in group.legs {
    if at > 0 and leg.hour > group.legs[at - 1].end_hour(district) {
      steps.push("wait until hour {leg.hour}")
    }

    steps.push(step(district, leg))
  }

  steps.join(", ")
}

fn step(district: District, leg: Leg) -> Text {
  claim result
    == "{district.roads[leg.road].name} to {district.places[leg.to].name}"
      + if rules.misses_margin(district, leg) { " (tight)" } else { "" }

  way = "{district.roads[leg.road].name} to {district.places[leg.to].name}"
  if leg.is_tight(district) { way + " (tight)" } else { way }
}

fn arrivals(district: District, outcome: Outcome) -> Text {
  var arriving = Map<(PlaceId, Int, PlaceId), Int>()
  for group in outcome.sheltered {
    key = (group.destination(), arrival_hour(district, group), group.village)
    arriving.get_or_insert(key, 0) += group.people
  }

  var occupants = SideTable<PlaceId, Int>.filled(district.places, 0), rows = List<Row>()
  for entry in arriving.entry_list().sorted_by(entry => entry.key) {
    (id, hour, village) = entry.key
    shelter = district.places[id]
    occupants[id] += entry.value
    filled = "{occupants[id].with_commas()} of {shelter.capacity.with_commas()}"
    from = district.places[village].name
    rows.push([shelter.name, "{hour}", entry.value.with_commas(), from, filled])
  }

  columns = [left("Shelter"), right("Hour"), right("People"), left("From"), right("Filled")]
  section("Arrivals", columns, rows)
}

fn old_plan_boats(district: District, outcome: Outcome) -> Text {
  var waiting = Map<(PlaceId, PlaceId, Text), Int>()
  for stranded in outcome.stranded {
    group = stranded.group
    reason = match stranded.obstacle {
      :not_sent => "not in the plan"
      :road_closed(id) =>
        "not through {district.roads[id].name} by hour {district.open_until(district.roads[id])}"
      :shelter_full => "the shelter is full"
    }

    waiting.get_or_insert((group.village, group.destination(), reason), 0) += group.people
  }

  var rows = List<Row>()
  for entry in waiting.entry_list().sorted_by(entry => entry.key) {
    (id, place, reason) = entry.key
    village = district.places[id]
    people = "{entry.value.with_commas()} of {village.residents.with_commas()}"
    rows.push([village.name, people, district.places[place].name, reason])
  }

  columns = [left("Village"), right("People"), left("Waiting at"), left("Why")]
  section("Villages that need boats", columns, rows)
}

fn new_plan_boats(district: District, requests: [boats.Request]) -> Text {
  by_danger = requests.sorted_by(request => (request.cut_off_at is none, request.cut_off_at else 0))
  rows: List<Row> = by_danger.map(request => {
    village = district.places[request.village]
    people = "{request.people.with_commas()} of {village.residents.with_commas()}"
    cut_off = request.cut_off_at.map(hour => "hour {hour}") else "no"
    reason = match request.reason {
      :no_route => "no route in time"
      :shelter_full(shelter) => "{district.places[shelter].name} is full"
      :roads_full => "the roads are full"
    }

    [village.name, people, request.vulnerable.with_commas(), cut_off, reason]
  })

  columns = [left("Village"), right("People"), right("Vulnerable"), left("Cut off"), left("Why")]
  section("Villages that need boats", columns, rows)
}
