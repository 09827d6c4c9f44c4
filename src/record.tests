import random
import ./label

const doubtful: List<Text> = [
  "Crop: squash",
  "Variety: Delicata",
  "Harvest year: 2026",
  "Pollen: known Delicata, possible Table Queen, unknown",
  "Isolation: distance",
  "Distance: 200 m",
  "Purity: not claimed",
]

const numbered: List<Text> = doubtful[..3] + ["Lot: 26-b", "Parents: 25-2, A25"] + doubtful[3..]

fn with_line(at: Size, line: Str) -> List<Text> {
  var lines = doubtful
  lines[at] = line
  lines
}

test "the format, worked by hand" {
  squash = Lot {
    crop: "squash",
    variety: "Delicata",
    year: 2026,
    pollen: [:known("Delicata"), :possible("Table Queen"), :unknown],
    method: "distance",
    distance: Distance { amount: 200, unit: :meters },
    is_claimed_pure: false,
  }

  expect write(squash) == doubtful
  expect read(doubtful) == squash

  bagged = Lot { ..squash, pollen: [], method: "bag", distance: none, is_claimed_pure: true }
  expect write(bagged)[3..].join("\n")
    == "Pollen: none recorded\nIsolation: bag\nDistance: not recorded\nPurity: claimed"
}

test "every lot reads back" (written: Lot) { expect read(write(written)) == written }

test "the order of lines, the case of headings and spare spaces don't matter" {
  expect read(doubtful.reversed()) == read(doubtful)
  expect read(with_line(2, "  harvest YEAR :2026 ")) == read(doubtful)
  expect read(with_line(3, "Pollen:known  Delicata ,possible Table Queen,unknown"))
    == read(doubtful)
}

test "every lot reads back, however it's spaced and ordered" (
  written: Lot,
  gaps: [u8; 4],
  seed: Int,
) {
  gap = gaps.map(n => ["", " ", "  ", "\t"][n % 4])
  var lines = write(written)
  at = lines.size - 4
  lines[at] = lines[at].replace(", ", "{gap[0]},{gap[1]}")
  for edit line in lines {
    (heading, some(value)) = line.cut_text(": ") else panic("a written line has a heading")
    line = "{gap[2]}{heading.upper_ascii()}{gap[3]}:{gap[1]}{value}{gap[0]}"
  }

  var rng = random.new(seed)
  rng.shuffle(edit lines)
  expect read(lines) == written
}

test "a name may have a colon" {
  expect read(with_line(1, "Variety: Crop: No. 5")).variety == "Crop: No. 5"
}

test "every line is needed, just once" {
  lines = each(doubtful, numbered)
  at = each(0..lines.size)
  field = field_of(lines[at]) else panic("these lines have headings")
  expect read(lines[..at] + lines[at + 1..]) fails BadLayout.missing(field)
  expect read(lines + [lines[at]]) fails BadLayout.repeated(lines.size, field)
}

test "a line that isn't understood is never skipped" {
  line = each("Polen: unknown", "possible Acorn", "Pollen", ": x")
  expect read(doubtful + [line]) fails BadLayout.unknown_heading(7)
}

test "a source has to say how certain it is" {
  pollen = each(
    "",
    "Acorn",
    "known",
    "maybe Acorn",
    "unknown Acorn",
    "known Acorn?",
    "known Acorn,",
    "known Acorn, Delicata",
    "known Acorn; possible Delicata",
    "none recorded, unknown",
  )

  expect read(with_line(3, "Pollen: {pollen}")) fails :breaks_notation(:pollen)
}

test "a source may be called = only if the variety is too" {
  var lines = with_line(3, "Pollen: unknown, {each("known", "possible")} =")
  expect read(lines) fails :source_named_like_ditto

  lines[1] = "Variety: ="
  expect write(read(lines)) == lines
}

test "a source that matches = has to be spelled just like the variety, and then comes back" {
  spellings = ["=", "=\u{a0}", "\u{200b}=", "=\u{200b}"]
  (variety, source) = (each(spellings), each(spellings))
  var lines = with_line(3, "Pollen: unknown, {each("known", "possible")} {source}")
  lines[1] = "Variety: {variety}"
  if source == variety {
    expect write(label.read(label.write(read(lines), each(label.Style.all)))) == lines
  } else {
    expect read(lines) fails :source_named_like_ditto
  }
}

test "a record that loses a comma is malformed" {
  first = each("known Delicata", "possible Delicata", "unknown")
  second = each("known Acorn", "possible Acorn", "unknown")
  pollen = "{first}{each(" ", "", "\u{a0}", ". ", " and ")}{second}"
  expect read(with_line(3, "Pollen: {pollen}")) fails :breaks_notation(:pollen)
}

test "no value may be blank or hold a label's separator" {
  var lines = each(doubtful, numbered)
  at = each(0..lines.size)
  field = field_of(lines[at]) else panic("these lines have headings")
  lines[at] = "{field.heading}: {each("", "a|b")}"
  expect read(lines) fails :breaks_notation(field)
}

test "a number and parents come after the year, and are written back as typed" {
  expect read(numbered).lineage == Lineage { number: "26-b", parents: ["25-2", "A25"] }
  expect write(read(numbered.reversed())) == numbered

  first = Lot { ..read(doubtful), lineage: Lineage { number: "26-1", parents: [] } }
  expect write(first)[3..5] == ["Lot: 26-1", "Parents: none recorded"]
  expect read(write(first)) == first
}
