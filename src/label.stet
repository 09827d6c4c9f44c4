// The packet notation, which is one line of seven fields:
//
//     squash|Delicata|2026|+Delicata,?Acorn,??|distance|200m|-
//
// Every field has to be there, and every source has a mark. So if a label is cut short or loses a
// "?", it becomes malformed, and not more certain.
import ./distance { Distance }
import ./lot { BadField, Field, Lot, Source }

pub data WrongFieldCount { found: Size }

pub fn write(lot: Lot) -> Text {
  pollen = write_pollen(lot.pollen)
  distance = write_distance(lot.distance)
  purity = if lot.is_claimed_pure { "pure" } else { "-" }
  "{lot.crop}|{lot.variety}|{lot.year}|{pollen}|{lot.method}|{distance}|{purity}"
}

pub fn read(label: Str) -> Lot {
  fields = label.split('|').list()
  if fields.size != 7 { fail WrongFieldCount { found: fields.size } }

  Lot {
    crop: lot.read_name(fields[0].trim(), :crop),
    variety: lot.read_name(fields[1].trim(), :variety),
    year: lot.read_year(fields[2].trim()),
    pollen: read_pollen(fields[3].trim()),
    method: lot.read_name(fields[4].trim(), :method),
    distance: read_distance(fields[5].trim()),
    is_claimed_pure: read_purity(fields[6].trim()),
  }
}

fn write_pollen(pollen: [Source]) -> Text {
  if pollen.is_empty() { "-" } else { pollen.map(write_source).join(",") }
}

fn read_pollen(text: Str) -> List<Source> {
  if text == "-" { return [] }
  text.split(',').list().map(item => read_source(item.trim()))
}

fn write_source(source: Source) -> Text {
  match source {
    :known(name) => "+{name}"
    :possible(name) => "?{name}"
    :unknown => "??"
  }
}

fn read_source(text: Str) -> Source {
  if text == "??" { return :unknown }
  if text.strip_prefix("+") is some(name) { return :known(lot.read_source_name(name.trim())) }
  if text.strip_prefix("?") is some(name) { return :possible(lot.read_source_name(name.trim())) }
  fail BadField { field: :pollen }
}

fn write_distance(distance: Distance?) -> Text {
  if distance is some(recorded) { recorded.compact() } else { "-" }
}

fn read_distance(text: Str) -> Distance? {
  if text == "-" { none } else { lot.read_distance(text) }
}

fn read_purity(text: Str) -> Bool {
  match text {
    "pure" => true
    "-" => false
    else => fail BadField { field: :purity }
  }
}
