// The readable form of a lot, which has one line for each field:
//
//     Crop: squash
//     Variety: Delicata
//     Harvest year: 2026
//     Lot: 26-1
//     Parents: 25-1, 25-2
//     Pollen: known Delicata, possible Acorn, unknown
//     Isolation: distance
//     Distance: 200 m
//     Purity: not claimed
//
// No line has a default, so a line that's been lost can't be mistaken for "nothing to report".
// Lot and Parents may be left out, but only together.
import ./distance { Distance, readable_text, spells, spells_itself }
import ./lineage { Lineage, listing, lists, lists_itself, write_parents }
import ./lot { BadField, Field, Lot, Source, SourceName, has_no_word, layout }
import ./separated {
  is_item, is_line, is_trimmed, joins_into_item, offset_after, splits_back, survives_trim,
}

// `at` is a line's position in the record, from 0.
pub type BadLayout = unknown_heading(at: Size) | repeated(at: Size, field: Field) | missing(Field)

pub fn write(lot: Lot) -> List<Text> {
  claim result == record_lines(lot)

  layout(has_lineage: lot.lineage is not none).map(field => write_field(lot, field))
}

// The lines may come in any order.
pub fn read(lines: [Text]) -> Lot {
  claim every written: Lot {
    if lines == record_lines(written) { succeeds and result == written }
  }

  // However it's spaced or ordered, a record is read as just what it says, or else it's malformed.
  claim if succeeds { says(lines, result) }
  claim every meant: Lot {
    if says(lines, meant) { succeeds and result == meant }
  }

  // A line that's pointed at is one of these.
  claim if fails BadLayout(problem) { points_into(lines, problem) }

  prove every written: Lot {
    if lines == record_lines(written) { says(lines, written) }
  } by {
    says_itself(written)
  }

  check_headings(lines)

  crop = lot.read_name(value_of(lines, :crop), :crop)
  variety = lot.read_name(value_of(lines, :variety), :variety)
  year = lot.read_year(value_of(lines, :year))
  lineage = read_lineage(lines)
  pollen = read_pollen(value_of(lines, :pollen))
  if lot.has_source_named_like_ditto(pollen, variety) { fail BadField.source_named_like_ditto }

  Lot {
    crop,
    variety,
    year,
    lineage,
    pollen,
    method: lot.read_name(value_of(lines, :method), :method),
    distance: read_distance(value_of(lines, :distance)),
    is_claimed_pure: read_purity(value_of(lines, :purity)),
  }
}

// Returns the position of the first line that gives this field.
pub fn find_line(lines: [Text], field: Field) -> Size? {
  claim result == lines.find_where(line => gives(line, field))

  lines.find_where(line => heading_of(line) is some(heading) and is_heading_for(heading, field))
}

fn write_field(lot: Lot, field: Field) -> Text {
  claim result == line_text(field, value_text(lot, field))

  match field {
    :crop => write_line(field, lot.crop)
    :variety => write_line(field, lot.variety)
    :year => write_line(field, "{lot.year}")
    :number => write_line(field, lineage_of(lot).number)
    :parents => write_line(field, write_parents(lineage_of(lot).parents, :in_record))
    :pollen => write_line(field, write_pollen(lot.pollen))
    :method => write_line(field, lot.method)
    :distance => write_line(field, write_distance(lot.distance))
    :purity => write_line(field, if lot.is_claimed_pure { "claimed" } else { "not claimed" })
  }
}

fn lineage_of(lot: Lot) -> read Lineage {
  lot.lineage else panic("only a lot with a lineage has these lines")
}

inline fn write_line(field: Field, value: Str) -> Text {
  claim result == line_text(field, value)

  "{field.heading}: {value}"
}

fn field_of(line: Str) -> Field? {
  claim every field: Field {
    if has_heading(line, field) { result == field }
  }

  claim every field: Field { (result == field) == gives(line, field) }

  heading = try heading_of(line)
  Field.all.first_where(field => is_heading_for(heading, field))
}

fn heading_of(line: Str) -> Str? {
  (heading, some(_)) = line.cut(':') else return none
  heading.trim()
}

fn is_heading_for(heading: Str, field: Field) -> Bool {
  heading.equals_no_case_ascii(field.heading)
}

fn check_headings(lines: [Text]) {
  claim succeeds == has_distinct_headings(lines)
  claim if fails BadLayout(problem) { points_into(lines, problem) }

  for at, line in lines {
    field = field_of(line) else fail BadLayout.unknown_heading(at)
    if find_line(lines, field) != at { fail BadLayout.repeated(at, field) }
  }
}

fn value_of(lines: [Text], field: Field) -> Str {
  claim if given_value(lines, field) is some(text) { succeeds and result == text } else { fails }

  at = find_line(lines, field) else fail BadLayout.missing(field)
  (lines[at].cut(':').1 else panic("a line with a heading has a colon")).trim()
}

fn read_lineage(lines: [Text]) -> Lineage? {
  claim if succeeds { says_lineage(lines, result) }
  claim every meant: Lineage? {
    if says_lineage(lines, meant) { succeeds and result == meant }
  }

  if find_line(lines, :number) is none and find_line(lines, :parents) is none { return none }
  Lineage.read(value_of(lines, :number), value_of(lines, :parents), :in_record)
}

pub fn write_pollen(pollen: [Source]) -> Text {
  claim result == pollen_text(pollen)

  if pollen.is_empty() { "none recorded" } else { pollen.map(write_source).join(", ") }
}

fn read_pollen(text: Str) -> List<Source> {
  claim if succeeds { says_pollen(text, result) }
  claim every pollen: List<Source> {
    if says_pollen(text, pollen) { succeeds and result == pollen }
  }

  if text == "none recorded" { return [] }
  text.split(',').list().map(item => read_source(item.trim()))
}

fn write_source(source: Source) -> Text {
  claim result == source_text(source)

  match source {
    :known(name) => "known {name}"
    :possible(name) => "possible {name}"
    :unknown => "unknown"
  }
}

fn read_source(text: Str) -> Source {
  claim if succeeds { says_source(text, result) }
  claim every source: Source {
    if says_source(text, source) { succeeds and result == source }
  }

  match text.cut(' ') {
    ("known", some(name)) => :known(lot.read_source_name(name.trim()))
    ("possible", some(name)) => :possible(lot.read_source_name(name.trim()))
    ("unknown", none) => :unknown
    else => fail BadField.breaks_notation(:pollen)
  }
}

fn write_distance(distance: Distance?) -> Text {
  claim result == distance_text(distance)

  if distance is some(recorded) { recorded.readable() } else { "not recorded" }
}

fn read_distance(text: Str) -> Distance? {
  claim if succeeds { says_distance(text, result) }
  claim every distance: Distance? {
    if says_distance(text, distance) { succeeds and result == distance }
  }

  if text == "not recorded" { none } else { lot.read_distance(text) }
}

fn read_purity(text: Str) -> Bool {
  match text {
    "claimed" => true
    "not claimed" => false
    else => fail BadField.breaks_notation(:purity)
  }
}

// ## What a handwritten record says, for the proofs

// Each line gives a field of its own, and each of the lot's fields has a line that says what it
// holds.
pub spec fn says(lines: [[u8]], lot: Lot) -> Bool {
  opaque

  has_distinct_headings(lines)
    and says_field(lines, lot, :crop)
    and says_field(lines, lot, :variety)
    and says_field(lines, lot, :year)
    and says_lineage(lines, lot.lineage)
    and says_field(lines, lot, :pollen)
    and says_field(lines, lot, :method)
    and says_field(lines, lot, :distance)
    and says_field(lines, lot, :purity)
}

spec fn says_field(lines: [[u8]], lot: Lot, field: Field) -> Bool {
  given_value(lines, field) is some(text) and says_value(text, lot, field)
}

spec fn says_lineage(lines: [[u8]], meant: Lineage?) -> Bool {
  number = given_value(lines, :number)
  parents = given_value(lines, :parents)
  own = meant else return number is none and parents is none
  number == own.number.bytes and parents is some(text) and lists(text, own.parents, :in_record)
}

spec fn has_distinct_headings(lines: [[u8]]) -> Bool {
  every at, line in lines {
    any field: Field {
      gives(line, field) and every i in 0..at { not gives(lines[i], field) }
    }
  }
}

spec fn points_into(lines: [Text], problem: BadLayout) -> Bool {
  if problem is :unknown_heading(at) | :repeated(at, _) { at < lines.size } else { true }
}

spec fn gives(line: [u8], field: Field) -> Bool {
  line.cut(':').1 is not none and line.cut(':').0.trim().equals_no_case_ascii(field.heading)
}

spec fn given_value(lines: [[u8]], field: Field) -> [u8]? {
  at = try lines.find_where(line => gives(line, field))
  (try lines[at].cut(':').1).trim()
}

spec fn says_value(text: [u8], lot: Lot, field: Field) -> Bool {
  match field {
    :pollen => says_pollen(text, lot.pollen)
    :distance => says_distance(text, lot.distance)
    else => text == value_text(lot, field)
  }
}

// There's one source for each item between commas, in the same order.
spec fn says_pollen(text: [u8], pollen: [Source]) -> Bool {
  if pollen.is_empty() { return text == "none recorded" }
  items = text.parts(',')
  items.size == pollen.size and every i, source in pollen { says_source(items[i].trim(), source) }
}

spec fn says_source(text: [u8], source: Source) -> Bool {
  match source {
    :known(name) => text.strip_prefix("known ") is some(rest) and rest.trim() == name
    :possible(name) => text.strip_prefix("possible ") is some(rest) and rest.trim() == name
    :unknown => text == "unknown"
  }
}

spec fn says_distance(text: [u8], distance: Distance?) -> Bool {
  if distance is some(recorded) { spells(text, recorded) } else { text == "not recorded" }
}

// Two sources that have only a space between them never pass for one.
pub proof fn never_merges(first: [u8], gap: [u8], second: [u8], a: Source, b: Source, one: Source) {
  require says_source(first, a), says_source(second, b), gap.ends_with(" ")

  claim not says_source(first + gap + second, one)

  // The whole begins as the first source does, and is longer.
  spec whole = first + gap + second
  prove first.size > 0 and whole[0] == first[0] and whole.size > first.size

  if a is not :unknown {
    start = if a is :known(_) { "known ".size } else { "possible ".size }
    word: [u8] = match b {
      :known(_) => "known"
      :possible(_) => "possible"
      :unknown => "unknown"
    }

    prove second.starts_with(word)
    prove first[start..].trim() != "" by { cases a }
    survives_trim(first[start..], gap, second, word.size)
    name = (first[start..] + gap + second).trim()
    at = offset_after(first[start..], gap)
    prove every source_name: SourceName { source_name != name } by { has_no_word(source_name, at) }
  }
}

// ## The program's own spelling, for the proofs

// Reading a record gives back the lot that it was written from, with every source as it was.
pub proof fn reads_back(lot: Lot) { claim read(write(lot)) == lot }

pub spec fn record_lines(lot: Lot) -> [[u8]] {
  fields_of(lot).map(field => line_text(field, value_text(lot, field)))
}

spec fn fields_of(lot: Lot) -> [Field] {
  if lot.lineage is none {
    [:crop, :variety, :year, :pollen, :method, :distance, :purity]
  } else {
    [:crop, :variety, :year, :number, :parents, :pollen, :method, :distance, :purity]
  }
}

spec fn line_text(field: Field, value: [u8]) -> [u8] { field.heading + ": " + value }

spec fn value_text(lot: Lot, field: Field) -> [u8] {
  match field {
    :crop => lot.crop.bytes
    :variety => lot.variety.bytes
    :year => decimal(lot.year)
    :number => if lot.lineage is some(own) { own.number.bytes } else { "" }
    :parents => if lot.lineage is some(own) { listing(own.parents, :in_record) } else { "" }
    :pollen => pollen_text(lot.pollen)
    :method => lot.method.bytes
    :distance => distance_text(lot.distance)
    :purity => if lot.is_claimed_pure { "claimed" } else { "not claimed" }
  }
}

pub spec fn pollen_text(pollen: [Source]) -> [u8] {
  if pollen.is_empty() { "none recorded" } else { pollen.map(source_text).join(", ") }
}

spec fn source_text(source: Source) -> [u8] {
  match source {
    :known(name) => "known " + name
    :possible(name) => "possible " + name
    :unknown => "unknown"
  }
}

spec fn distance_text(distance: Distance?) -> [u8] {
  if distance is some(recorded) { readable_text(recorded) } else { "not recorded" }
}

spec fn has_heading(line: [u8], field: Field) -> Bool {
  line.cut(':').0 == field.heading and line.cut(':').1 is not none
}

spec fn has_value(line: [u8], value: [u8]) -> Bool {
  line.cut(':').1 is some(rest) and rest.trim() == value
}

proof fn cuts_at_heading(lot: Lot, field: Field) {
  require fields_of(lot).has(field)

  spec value = value_text(lot, field)
  claim has_heading(line_text(field, value), field) and has_value(line_text(field, value), value)

  splits_into_sources(lot.pollen)
  if lot.lineage is some(own) { lists_itself(own, :in_record) }
  prove is_trimmed(value)
}

spec fn has_its_sources(pollen: [Source]) -> Bool {
  text = pollen_text(pollen)
  items = text.parts(',')
  pollen.is_empty()
    or (text != "none recorded"
      and items.size == pollen.size
      and every i, source in pollen { items[i].trim() == source_text(source) })
}

proof fn splits_into_sources(pollen: [Source]) {
  claim has_its_sources(pollen) and is_trimmed(pollen_text(pollen))

  if pollen.size > 0 {
    prove every source in pollen {
      is_item(source_text(source), ',') and is_item(source_text(source), '|')
    }

    splits_back(pollen.map(source_text), ',', " ")
    joins_into_item(pollen.map(source_text), ", ", '|')
  }
}

proof fn source_says_itself(source: Source) { claim says_source(source_text(source), source) }

pub proof fn says_itself(lot: Lot) {
  claim says(record_lines(lot), lot)

  lines = record_lines(lot)
  fields = fields_of(lot)
  prove every at, field in fields {
    has_value(lines[at], value_text(lot, field))
      and every other: Field { gives(lines[at], other) == (other == field) }
  } by {
    cuts_at_heading(lot, field)
  }

  prove has_distinct_headings(lines)
  prove every field: Field {
    given_value(lines, field) == if fields.has(field) { value_text(lot, field) } else { none }
  }

  if lot.lineage is some(own) { lists_itself(own, :in_record) }
  splits_into_sources(lot.pollen)
  prove every source in lot.pollen { says_source(source_text(source), source) } by {
    source_says_itself(source)
  }

  prove says_pollen(pollen_text(lot.pollen), lot.pollen)
  if lot.distance is some(recorded) { spells_itself(recorded) }
}

pub proof fn is_whole_lines(lot: Lot) {
  claim record_lines(lot).size == if lot.lineage is none { 7 } else { 9 }
  claim record_lines(lot)[0].starts_with("Crop")
  claim every line in record_lines(lot) { is_line(line) }

  if lot.pollen.size > 0 {
    prove every source in lot.pollen { is_line(source_text(source)) }
    joins_into_item(lot.pollen.map(source_text), ", ", '\n')
  }

  if lot.lineage is some(own) { lists_itself(own, :in_record) }
  prove every field in fields_of(lot) { is_line(value_text(lot, field)) }
}
