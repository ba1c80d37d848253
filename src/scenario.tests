import ./districts

const lane: Str = embed "../examples/one-lane.json"

fn parse_with(before: Str, after: Str) -> Scenario { parse(lane.replace(before, after)) }

test "a scenario is read" {
  parsed = parse(lane)
  expect parsed.villages == [Village { name: "Char", people: 250 }]
  expect parsed.forecast[1] == Reading { hour: 6, level_m: 20.20 }
  expect parsed.junctions.is_empty()
}

test "the forecast starts at hour 0 and moves forward" {
  expect parse(`{"forecast":[],"villages":[],"shelters":[],"roads":[]}`) fails :no_reading_at_start
  expect parse_with(`"hour": 0`, `"hour": 1`) fails :no_reading_at_start
  expect parse_with(`"hour": 6`, `"hour": 0`) fails :reading_out_of_order(0)
}

test "names are unique, and a road joins two listed places" {
  expect parse_with(`"name": "School"`, `"name": "Char"`) fails :repeated_place("Char")
  expect parse_with(`"roads"`, `"junctions": ["School"], "roads"`) fails :repeated_place("School")
  expect parse_with(`"from": "Char"`, `"from": "Chor"`) fails :unknown_place("Lane", "Chor")
  expect parse_with(`"to": "School"`, `"to": "school"`) fails :unknown_place("Lane", "school")
  expect parse_with(`"to": "School"`, `"to": "Char"`) fails :road_to_itself("Lane")

  var doubled = parse(lane)
  doubled.roads.push(doubled.roads[0])
  expect parse(json.encode(doubled)) fails :repeated_road("Lane")
}

test "a village's vulnerable are a whole number of its people, and none if left out" {
  expect parse(lane).villages[0].vulnerable == 0

  all_of_them = parse_with("250", `250, "vulnerable": 250`)
  expect districts.District(all_of_them, [none]).places[0].vulnerable == 250
  expect parse_with(
    "250",
    `250, "vulnerable": ` + each("251", "4294967296"),
  ) fails :too_many_vulnerable("Char")
  expect parse_with("250", `250, "vulnerable": ` + each("-1", "1.5")) fails json.Error {
    path: "villages[0].vulnerable",
    ..,
  }
}

fn parse_margin(margin: Str) -> Scenario {
  parse_with(`"forecast"`, `"margin_hours": ` + margin + `, "forecast"`)
}

test "the margin is a whole number of hours up to 65,535, and 0 if left out" {
  expect parse(lane) == parse_margin("0")

  hours = each(0, 1, 65_535)
  expect districts.District(parse_margin("{hours}"), [none]).margin_hours == hours
}

test "any other margin is refused by name" {
  margin = each("-1", "0.5", "65536", "1e30", "null", "true", `"1"`, "[1]")
  expect parse_margin(margin) fails json.Error { path: "margin_hours", .. }
}

// Some Bangla keyboards type the ড় of পাড়া as one character, and others as ড and a dot.
const para_as_one = "পা\u{9dc}া"
const para_with_dot = "পা\u{9a1}\u{9bc}া"

test "a shelter that's listed twice is refused, even if it's typed in two ways" {
  (first, second) = each((para_as_one, para_with_dot), ("School", "School "))
  twice = lane
    .replace("School", first)
    .replace("400", `400 }, { "capacity": 400, "name": ` + json.quote(second))
  expect parse(twice) fails :repeated_place(_)
}

test "a road finds a village whose name was typed on another keyboard" {
  mixed = lane.replace(`"from": "Char`, `"from": "` + para_as_one).replace("Char", para_with_dot)
  parsed = parse(mixed)
  expect parsed.roads[0].from == parsed.villages[0].name
}

test "any name that isn't blank is accepted, and reads alike however it's typed" (name: Text) {
  if name.is_blank() { return }

  retyped = each(unicode.nfc(name), unicode.nfd(name), " {name}\u{a0}")
  expect parse_with(`"Lane"`, json.quote(retyped)) == parse_with(`"Lane"`, json.quote(name))
}

test "a value out of range or a misspelled field is refused" {
  expect parse_with("250", "-1") fails json.Error { path: "villages[0].people", .. }
  expect parse_with(`"hours": 1`, `"hours": 0`) fails json.Error { path: "roads[0].hours", .. }
  expect parse_with(`"Lane"`, `" "`) fails json.Error { path: "roads[0].name", .. }
  expect parse_with("19.50", "19.505") fails json.Error { path: "roads[0].floods_at_m", .. }
  expect parse_with(`"roads"`, `"junction": [], "roads"`) fails json.Error { .. }
  expect parse_with("250", `4294967295 }, { "name": "Para", "people": 1`) fails :too_many_people
}

test "damaged input is refused, or else makes a district" (position: u16, new_byte: u8?) {
  var input = copy lane.bytes
  index = Int(position) % input.size
  if new_byte is some(byte) { input[index] = byte } else { input.truncate(index) }

  parsed = parse(input) catch _ { return }
  expect districts.District(parsed, [none]).roads.size == 1
}
