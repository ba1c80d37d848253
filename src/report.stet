// Writes the report that planners read.
import unicode { Align }
import ./districts { District }

type Row = List<Text>

fn section(title: Str, columns: [(Str, Align)], rows: [Row]) -> Text {
  if rows.is_empty() { return "{title}: none\n" }

  headings: Row = columns.map(((heading, _)) => copy heading)
  lines = unicode.format_table([headings] + rows, columns.map(((_, align)) => align))
  "{title}\n" + lines.lines().map(line => "  {line}\n").join("")
}

pub fn closings(district: District) -> Text {
  var rows = List<Row>()
  for road in district.roads.sorted_by(road => district.open_until(road)) {
    if road.closes_at is some(hour) { rows.push(["{hour}", road.name]) }
  }

  section(
    "Roads that close by hour {district.last_hour}",
    [("Hour", :right), ("Road", :left)],
    rows,
  )
}
