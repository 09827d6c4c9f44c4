// The packet notation, which is one line of seven fields, or nine with a number and parents:
//
//     squash|Delicata|2026|+Delicata,?Acorn,??|distance|200m|-
//     squash|Delicata|2027|27-1|26-1,26-2|-|hand pollination|-|pure
//
// Every other field has to be there, and every source has a mark. So if a label is cut short or
// loses a "?", it becomes malformed, and not more certain. A source's name may be the ditto mark,
// as in "+=", which stands for the lot's own variety.
import ./distance { Distance, compact_text, spells, spells_itself }
import ./lineage { Lineage, listing, lists, lists_itself, lists_just_one, write_parents }
import ./lot {
  BadField, Field, Lot, Name, Source, SourceName, ditto, is_ditto, layout, looks_like_ditto,
}
import ./separated {
  is_in_a_part, is_not_trimmed_off, is_item, is_line, joins_into_item, joins_no_longer,
  offset_after, parts_around, splits_back, survives_trim, trim_keeps_parts,
}

pub type BadLabel = wrong_field_count(found: Size) | bad_field(BadField)

// Whether a source that's the lot's own variety is written by name, or as a ditto mark.
pub type Style = full | short

pub fn write(lot: Lot, style: Style = :full) -> Text {
  claim result == label_text(lot, style)

  pollen = write_pollen(lot, style)
  distance = write_distance(lot.distance)
  purity = if lot.is_claimed_pure { "pure" } else { "-" }
  numbers: Text = if lot.lineage is some(own) {
    "{own.number}|{write_parents(own.parents, :on_label)}|"
  } else {
    ""
  }

  "{lot.crop}|{lot.variety}|{lot.year}|{numbers}{pollen}|{lot.method}|{distance}|{purity}"
}

pub fn read(label: Str) -> Lot {
  claim every written: Lot {
    every style: Style {
      if label == label_text(written, style) { succeeds and result == written }
    }
  }

  // However it's spaced, a label is read as just what it says, or else it's malformed.
  claim if succeeds { says(label, result) }
  claim every meant: Lot {
    if says(label, meant) { succeeds and result == meant }
  }

  prove every written: Lot {
    every style: Style { says(label_text(written, style), written) }
  } by {
    says_itself(written, style)
  }

  fields = label.split('|').list()
  if fields.size != layout(has_lineage(fields)).size {
    fail BadLabel.wrong_field_count(fields.size)
  }

  read_fields(fields) catch bad { fail BadLabel.bad_field(bad) }
}

inline fn read_fields(fields: [Str]) -> Lot {
  require fields.size == layout(has_lineage(fields)).size

  claim if succeeds { says_fields(fields, result) }
  claim every meant: Lot {
    if says_fields(fields, meant) { succeeds and result == meant }
  }

  crop = lot.read_name(text_of(fields, :crop), :crop)
  variety = lot.read_name(text_of(fields, :variety), :variety)
  year = lot.read_year(text_of(fields, :year))
  lineage = read_lineage(fields)
  pollen = read_pollen(text_of(fields, :pollen), variety)

  // So building the lot can't panic.
  prove not lot.has_source_named_like_ditto(pollen, variety)

  Lot {
    crop,
    variety,
    year,
    lineage,
    pollen,
    method: lot.read_name(text_of(fields, :method), :method),
    distance: read_distance(text_of(fields, :distance)),
    is_claimed_pure: read_purity(text_of(fields, :purity)),
  }
}

fn has_lineage(fields: [Str]) -> Bool { fields.size == Field.all.size }

inline fn text_of(fields: [Str], field: Field) -> Str {
  fields[field.position(has_lineage(fields))].trim()
}

fn read_lineage(fields: [Str]) -> Lineage? {
  if not has_lineage(fields) { return none }
  Lineage.read(text_of(fields, :number), text_of(fields, :parents), :on_label)
}

fn write_pollen(lot: Lot, style: Style) -> Text {
  claim result == pollen_text(lot, style)

  if lot.pollen.is_empty() { return "-" }
  lot.pollen.map(source => write_source(source, lot.variety, style)).join(",")
}

fn read_pollen(text: Str, variety: Name) -> List<Source> {
  claim if succeeds { says_pollen(text, result, variety) }
  claim every pollen: List<Source> {
    if says_pollen(text, pollen, variety) { succeeds and result == pollen }
  }

  if text == "-" { return [] }
  text.split(',').list().map(item => read_source(item.trim(), variety))
}

fn write_source(source: Source, variety: Name, style: Style) -> Text {
  claim result == source_text(source, variety, style)

  match source {
    :known(name) => "+{write_name(name, variety, style)}"
    :possible(name) => "?{write_name(name, variety, style)}"
    :unknown => "??"
  }
}

fn read_source(text: Str, variety: Name) -> Source {
  claim if succeeds { says_source(text, result, variety) }
  claim every source: Source {
    if says_source(text, source, variety) { succeeds and result == source }
  }

  if text == "??" { return :unknown }
  if text.strip_prefix("+") is some(name) { return :known(read_name(name.trim(), variety)) }
  if text.strip_prefix("?") is some(name) { return :possible(read_name(name.trim(), variety)) }
  fail BadField.breaks_notation(:pollen)
}

// A name that only matches the variety stays in full, or it would come back in another spelling.
fn write_name(name: Str, variety: Str, style: Style) -> Str {
  if style == :short and name == variety { ditto } else { name }
}

fn read_name(text: Str, variety: Name) -> SourceName {
  if is_ditto(text) { variety_as_source(variety) } else { lot.read_source_name(text) }
}

fn variety_as_source(variety: Name) -> SourceName {
  lot.read_source_name(variety) catch :breaks_notation(_) { fail BadField.ditto_for_forbidden_name }
}

fn write_distance(distance: Distance?) -> Text {
  claim result == distance_text(distance)

  if distance is some(recorded) { recorded.compact() } else { "-" }
}

fn read_distance(text: Str) -> Distance? {
  claim if succeeds { says_distance(text, result) }
  claim every distance: Distance? {
    if says_distance(text, distance) { succeeds and result == distance }
  }

  if text == "-" { none } else { lot.read_distance(text) }
}

fn read_purity(text: Str) -> Bool {
  match text {
    "pure" => true
    "-" => false
    else => fail BadField.breaks_notation(:purity)
  }
}

// ## What a handwritten label says, for the proofs

pub spec fn says(label: [u8], lot: Lot) -> Bool { says_fields(label.parts('|'), lot) }

spec fn says_fields(fields: [[u8]], lot: Lot) -> Bool {
  at = pollen_position(lot)
  fields.size == at + 4
    and fields[0].trim() == lot.crop
    and fields[1].trim() == lot.variety
    and fields[2].trim() == decimal(lot.year)
    and (if lot.lineage is some(own) {
      fields[3].trim() == own.number and lists(fields[4].trim(), own.parents, :on_label)
    })
    and says_pollen(fields[at].trim(), lot.pollen, lot.variety)
    and fields[at + 1].trim() == lot.method
    and says_distance(fields[at + 2].trim(), lot.distance)
    and fields[at + 3].trim() == purity_text(lot)
}

// How many fields come before the pollen.
spec fn pollen_position(lot: Lot) -> Int {
  if lot.lineage is none { 3 } else { 5 }
}

// There's one source for each item between commas, in the same order.
spec fn says_pollen(text: [u8], pollen: [Source], variety: Name) -> Bool {
  if pollen.is_empty() { return text == "-" }
  items = text.parts(',')
  items.size == pollen.size
    and every i, source in pollen { says_source(items[i].trim(), source, variety) }
}

spec fn says_source(text: [u8], source: Source, variety: Name) -> Bool {
  match source {
    :known(name) => text.starts_with("+") and says_name(text[1..].trim(), name, variety)
    :possible(name) => text.starts_with("?") and says_name(text[1..].trim(), name, variety)
    :unknown => text == "??"
  }
}

spec fn says_name(text: [u8], name: SourceName, variety: Name) -> Bool {
  if says_ditto(text) { name == variety } else { text == name }
}

spec fn says_ditto(text: [u8]) -> Bool {
  opaque

  claim if result {
    text != "" and text != "-" and not text.has('?') and not text.has('+')
  }

  text == "=" or any typed: SourceName { typed == text and looks_like_ditto(typed) }
}

spec fn says_distance(text: [u8], distance: Distance?) -> Bool {
  if distance is some(recorded) { spells(text, recorded) } else { text == "-" }
}

// A label isn't blank, and says just one lot.
pub proof fn says_one_lot(label: [u8], a: Lot, b: Lot) {
  require says(label, a), says(label, b)

  claim identical(a, b) and not label.trim().is_empty()

  fields = label.parts('|')
  at = pollen_position(a)
  if a.lineage is some(first) and b.lineage is some(second) {
    lists_just_one(fields[4].trim(), first.parents, second.parents, :on_label)
  }

  says_one_pollen(fields[at].trim(), a.pollen, b.pollen, a.variety)
}

proof fn says_one_pollen(text: [u8], a: [Source], b: [Source], variety: Name) {
  require says_pollen(text, a, variety), says_pollen(text, b, variety)

  claim a == b

  prove a.size == b.size
  prove every i in 0..a.size { a[i] == b[i] }
}

// Pollen that was written with a "?" anywhere in it never comes out as all known.
pub proof fn keeps_a_doubt(text: [u8], pollen: List<Source>, variety: Name) {
  require says_pollen(text, pollen, variety), text.has('?')

  claim any source in pollen { source is not :known(_) }

  is_in_a_part(text, ',', '?')

  // Neither a known source's mark nor its name can hold the "?".
  prove every i, item in text.parts(',') {
    if item.has('?') { pollen[i] is not :known(_) }
  } by {
    is_not_trimmed_off(item, '?')
    is_not_trimmed_off(item.trim()[1..], '?')
  }
}

// A good label that loses any one "?" from its pollen says no lot.
pub proof fn shows_a_lost_doubt(before: [u8], after: [u8], lot: Lot, other: Lot) {
  require says(before + "?" + after, lot), before.parts('|').size == pollen_position(lot) + 1

  claim not says(before + after, other)

  parts_around(before, "?", after, '|')
  parts_around(before, "", after, '|')
  start = before.parts('|')[pollen_position(lot)]
  pollen_needs_its_doubt(start, after.parts('|')[0], lot, other)
}

proof fn pollen_needs_its_doubt(before: [u8], after: [u8], lot: Lot, other: Lot) {
  require says_pollen((before + "?" + after).trim(), lot.pollen, lot.variety)

  claim not says_pollen((before + after).trim(), other.pollen, other.variety)

  whole = before + "?" + after
  worn = before + after
  prove lot.pollen.size > 0
  trim_keeps_parts(whole, ',')
  trim_keeps_parts(worn, ',')
  parts_around(before, "?", after, ',')
  parts_around(before, "", after, ',')

  at = before.parts(',').size - 1
  start = before.parts(',')[at]
  end = after.parts(',')[0]
  source_needs_its_doubt(start, end, lot.pollen[at], lot.variety)
  prove worn.trim().parts(',')[at].trim() == (start + end).trim()
  prove if worn.trim() == "-" { worn.trim().parts(',') == ["-"] }
}

proof fn source_needs_its_doubt(before: [u8], after: [u8], source: Source, variety: Name) {
  require says_source((before + "?" + after).trim(), source, variety)

  spec worn = (before + after).trim()
  claim worn != "-" and every other: Source {
    every any_variety: Name { not says_source(worn, other, any_variety) }
  }

  // What's left is a possible source's bare name or ditto mark, or half of "??".
  whole = (before + "?" + after).trim()
  at = offset_after(before, "")
  prove at < whole.size and whole[at] == '?'
  is_not_trimmed_off(whole[1..], '?')
  match source {
    :known(_) => { prove false }  // It has no "?" to lose.
    :possible(name) => {
      prove at == 0
      prove worn == whole[1..].trim()
    }
    :unknown => { prove worn == "?" }
  }
}

// Two sources that have lost the comma between them never pass for one.
pub proof fn never_merges(
  first: [u8],
  gap: [u8],
  second: [u8],
  a: Source,
  b: Source,
  one: Source,
  variety: Name,
) {
  require says_source(first, a, variety), says_source(second, b, variety)

  claim not says_source(first + gap + second, one, variety)

  prove (first + gap + second)[1..] == first[1..] + gap + second
  prove first[1..].trim() != ""

  survives_trim(first[1..], gap, second, 1)

  // The second source's mark is inside what would be the name.
  name = (first[1..] + gap + second).trim()
  prove name[offset_after(first[1..], gap)] == second[0]
  prove name.has('+') or name.has('?')
}

// ## The program's own spelling, for the proofs

// Reading a label gives back the lot that it was written from, with every source as it was.
pub proof fn reads_back(lot: Lot, style: Style) { claim read(write(lot, style)) == lot }

pub spec fn label_text(lot: Lot, style: Style) -> [u8] { field_texts(lot, style).join("|") }

spec fn field_texts(lot: Lot, style: Style) -> [[u8]] {
  [lot.crop.bytes, lot.variety.bytes, decimal(lot.year)]
    + lineage_texts(lot)
    + [pollen_text(lot, style), lot.method.bytes, distance_text(lot.distance), purity_text(lot)]
}

spec fn lineage_texts(lot: Lot) -> [[u8]] {
  if lot.lineage is some(own) { [own.number.bytes, listing(own.parents, :on_label)] } else { [] }
}

spec fn pollen_text(lot: Lot, style: Style) -> [u8] {
  if lot.pollen.is_empty() { "-" } else { source_texts(lot, style).join(",") }
}

spec fn source_texts(lot: Lot, style: Style) -> [[u8]] {
  lot.pollen.map(source => source_text(source, lot.variety, style))
}

spec fn source_text(source: Source, variety: Name, style: Style) -> [u8] {
  match source {
    :known(name) if style == :short and name == variety => "+="
    :possible(name) if style == :short and name == variety => "?="
    :known(name) => "+" + name
    :possible(name) => "?" + name
    :unknown => "??"
  }
}

spec fn distance_text(distance: Distance?) -> [u8] {
  if distance is some(recorded) { compact_text(recorded) } else { "-" }
}

spec fn purity_text(lot: Lot) -> [u8] {
  if lot.is_claimed_pure { "pure" } else { "-" }
}

spec fn has_its_fields(lot: Lot, style: Style) -> Bool {
  fields = label_text(lot, style).parts('|')
  fields.size == field_texts(lot, style).size
    and every i, text in field_texts(lot, style) { fields[i].trim() == text }
}

proof fn splits_into_fields(lot: Lot, style: Style) {
  claim has_its_fields(lot, style)

  splits_into_sources(lot, style)
  if lot.lineage is some(own) { lists_itself(own, :on_label) }
  splits_back(field_texts(lot, style), '|', "")
}

spec fn has_its_sources(lot: Lot, style: Style) -> Bool {
  text = pollen_text(lot, style)
  items = text.parts(',')
  lot.pollen.is_empty()
    or (text != "-"
      and items.size == lot.pollen.size
      and every i, item in source_texts(lot, style) { items[i].trim() == item })
}

proof fn splits_into_sources(lot: Lot, style: Style) {
  claim has_its_sources(lot, style) and is_item(pollen_text(lot, style), '|')

  if lot.pollen.size > 0 {
    prove every item in source_texts(lot, style) { is_item(item, ',') and is_item(item, '|') }

    splits_back(source_texts(lot, style), ',', "")
    joins_into_item(source_texts(lot, style), ",", '|')
  }
}

proof fn source_says_itself(source: Source, variety: Name, style: Style) {
  require if source is :known(name) | :possible(name) and looks_like_ditto(name) { name == variety }

  claim says_source(source_text(source, variety, style), source, variety)
}

pub proof fn says_itself(lot: Lot, style: Style) {
  claim says(label_text(lot, style), lot)

  splits_into_fields(lot, style)
  splits_into_sources(lot, style)
  prove every source in lot.pollen {
    says_source(source_text(source, lot.variety, style), source, lot.variety)
  } by {
    source_says_itself(source, lot.variety, style)
  }

  prove says_pollen(pollen_text(lot, style), lot.pollen, lot.variety)
  if lot.lineage is some(own) { lists_itself(own, :on_label) }
  if lot.distance is some(recorded) { spells_itself(recorded) }
}

pub proof fn is_one_line(lot: Lot, style: Style) {
  claim is_line(label_text(lot, style)) and label_text(lot, style).starts_with(lot.crop + "|")

  if lot.pollen.size > 0 {
    prove every item in source_texts(lot, style) { is_line(item) }
    joins_into_item(source_texts(lot, style), ",", '\n')
  }

  if lot.lineage is some(own) { lists_itself(own, :on_label) }
  joins_into_item(field_texts(lot, style), "|", '\n')
}

// Ditto marks never make a label longer.
pub proof fn is_never_longer(lot: Lot) {
  claim write(lot, :short).size <= write(lot, :full).size

  joins_no_longer(source_texts(lot, :short), source_texts(lot, :full), ",")
}
