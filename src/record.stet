// The readable form of a lot, which has one line for each field:
//
//     Crop: squash
//     Variety: Delicata
//     Harvest year: 2026
//     Pollen: known Delicata, possible Acorn, unknown
//     Isolation: distance
//     Distance: 200 m
//     Purity: not claimed
//
// No line has a default, so a line that's been lost can't be mistaken for "nothing to report".
import ./distance { Distance }
import ./lot { BadField, Field, Lot, Source }

// `at` is a line's position in the record, from 0.
pub type BadLayout = unknown_heading(at: Size) | repeated(at: Size, field: Field) | missing(Field)

pub fn write(lot: Lot) -> List<Text> {
  [
    write_line(:crop, lot.crop),
    write_line(:variety, lot.variety),
    write_line(:year, "{lot.year}"),
    write_line(:pollen, write_pollen(lot.pollen)),
    write_line(:method, lot.method),
    write_line(:distance, write_distance(lot.distance)),
    write_line(:purity, if lot.is_claimed_pure { "claimed" } else { "not claimed" }),
  ]
}

// The lines may come in any order.
pub fn read(lines: [Text]) -> Lot {
  check_headings(lines)

  Lot {
    crop: lot.read_name(value_of(lines, :crop), :crop),
    variety: lot.read_name(value_of(lines, :variety), :variety),
    year: lot.read_year(value_of(lines, :year)),
    pollen: read_pollen(value_of(lines, :pollen)),
    method: lot.read_name(value_of(lines, :method), :method),
    distance: read_distance(value_of(lines, :distance)),
    is_claimed_pure: read_purity(value_of(lines, :purity)),
  }
}

// Returns the position of the first line that gives this field.
pub fn find_line(lines: [Text], field: Field) -> Size? {
  lines.find_where(line => field_of(line) == field)
}

fn write_line(field: Field, value: Str) -> Text { "{field.heading}: {value}" }

fn field_of(line: Str) -> Field? {
  (heading, some(_)) = line.cut(':') else return none
  Field.all.first_where(field => heading.trim().equals_no_case_ascii(field.heading))
}

fn check_headings(lines: [Text]) {
  for at, line in lines {
    field = field_of(line) else fail BadLayout.unknown_heading(at)
    if find_line(lines, field) != at { fail BadLayout.repeated(at, field) }
  }
}

fn value_of(lines: [Text], field: Field) -> Str {
  at = find_line(lines, field) else fail BadLayout.missing(field)
  (lines[at].cut(':').1 else panic("a line with a heading has a colon")).trim()
}

fn write_pollen(pollen: [Source]) -> Text {
  if pollen.is_empty() { "none recorded" } else { pollen.map(write_source).join(", ") }
}

fn read_pollen(text: Str) -> List<Source> {
  if text == "none recorded" { return [] }
  text.split(',').list().map(item => read_source(item.trim()))
}

fn write_source(source: Source) -> Text {
  match source {
    :known(name) => "known {name}"
    :possible(name) => "possible {name}"
    :unknown => "unknown"
  }
}

fn read_source(text: Str) -> Source {
  match text.cut(' ') {
    ("known", some(name)) => :known(lot.read_source_name(name.trim()))
    ("possible", some(name)) => :possible(lot.read_source_name(name.trim()))
    ("unknown", none) => :unknown
    else => fail BadField { field: :pollen }
  }
}

fn write_distance(distance: Distance?) -> Text {
  if distance is some(recorded) { recorded.readable() } else { "not recorded" }
}

fn read_distance(text: Str) -> Distance? {
  if text == "not recorded" { none } else { lot.read_distance(text) }
}

fn read_purity(text: Str) -> Bool {
  match text {
    "claimed" => true
    "not claimed" => false
    else => fail BadField { field: :purity }
  }
}
