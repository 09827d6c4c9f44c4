import random
import ./blanks { space_runs, unseen_runs }
import ./label

const table_text = """
  crop,method,min_distance
  squash,bag,any
  squash,distance,381 m
  mâche,cage,any
  """

fn lacking(text: Str) -> List<Shortfall> { shortfalls(Table.read(table_text), label.read(text)) }

const needed = Distance { amount: 381, unit: :meters }

test "isolation that meets the table supports a claim" {
  isolation = each("bag|-", "bag|0m", "distance|381m", "distance|382m", "distance|1250ft")
  expect lacking("squash|Delicata|2026|-|{isolation}|pure") == []
}

test "a distance that's short or missing doesn't" {
  expect lacking("squash|Delicata|2026|-|distance|-|pure") == [:no_distance(needed)]
  expect lacking("squash|Delicata|2026|-|distance|380m|pure")
    == [:too_close(Distance { amount: 380, unit: :meters }, needed)]

  expect lacking("squash|Delicata|2026|-|distance|1249ft|pure")
    == [:too_close(Distance { amount: 1249, unit: :feet }, needed)]
}

test "no distance makes up for a crop or a method that the table leaves out" {
  expect lacking("okra|Burgundy|2026|-|bag|9999m|pure") == [:crop_not_covered]
  expect lacking("squash|Delicata|2026|-|{each("cage", "none", "bags")}|9999m|pure")
    == [:method_not_covered(["bag", "distance"])]
}

test "capitals, and how an accent was typed, don't matter" {
  expect lacking("MA\u{302}CHE|Vit|2026|+VIT|Cage|-|pure") == []
}

test "only the lot's own variety may be a source" {
  expect lacking("squash|Delicata|2026|+Delicata,?Delicata|bag|-|pure") == []
  expect lacking("squash|Delicata|2026|+Acorn|bag|-|pure") == [:foreign_pollen(:known("Acorn"))]
  expect lacking("squash|Delicata|2026|?Acorn|bag|-|pure") == [:foreign_pollen(:possible("Acorn"))]
  expect lacking("squash|unknown|2026|??|bag|-|pure") == [:foreign_pollen(:unknown)]
}

test "everything that's lacking is listed" {
  expect lacking("okra|Burgundy|2026|??,+Burgundy,?Clemson|bag|-|pure")
    == [:crop_not_covered, :foreign_pollen(:unknown), :foreign_pollen(:possible("Clemson"))]
}

test "a lot that makes no claim lacks nothing" {
  expect lacking("okra|Burgundy|2026|??,+Clemson|none|-|-") == []
}

// With so few of each, generated rows and lots often match.
table Crop | spellings: [Str; 2] {
  pea      | ["pea", "PEA"]
  mache    | ["mâche", "MA\u{302}CHE"]
  bean     | ["bean, runner", "Bean, Runner"]
}

type Method = bag | cage

table Length | text: Str | mm: Int {
  short      | "380m"    | 380_000
  exact      | "381 m"   | 381_000
  same       | "1250 ft" | 381_000
  long       | "1251ft"  | 381_304
}

data Row { crop: Crop, method: Method, length: Length?, is_upper: Bool }
type Rows = List<Row> where it.size <= 4

test "a claim stands exactly when a row of the file supports it" (rows: Rows, grown: Row) {
  var text = "crop,method,min_distance\n"
  for row in rows {
    text.add(
      "\"{row.crop.spellings[Int(row.is_upper)]}\", {row.method.name}, {row.length?.text else "any"}\n"
    )
  }

  if Set.of(rows.map(row => (row.crop, row.method))).size < rows.size {
    expect Table.read(text) fails isolation.BadTable { problem: :repeated, .. }
    return
  }

  crop = grown.crop.spellings[Int(grown.is_upper)]
  claimed = label.read("{crop}|V|2026|-|{grown.method.name}|{grown.length?.text else "-"}|pure")
  expect shortfalls(Table.read(text), claimed).is_empty() == rows.any(row => {
    (row.crop, row.method) == (grown.crop, grown.method)
      and (row.length?.mm else 0) <= (grown.length?.mm else 0)
  })
}

// ## Names that look alike

fn allowed_in_names(runs: [List<Char>]) -> List<List<Char>> {
  runs.map(run => run.filter(char => not char.is_unsafe_to_print())).filter(run => run.size > 0)
}

const spaces = allowed_in_names(space_runs)
const unseen = allowed_in_names(unseen_runs)

test "every kind of space is a space, and every invisible character is nothing" {
  for space in spaces.flatten() {
    expect lacking("squash{space}|A B|2026|+A{space}B|{space}bag|-|pure") == []
    expect lacking("squash|A B|2026|+A{space}{space}B|bag|-|pure") == []
    expect lacking("squash|AB|2026|+A{space}B|bag|-|pure").size == 1
  }

  for char in unseen.flatten() {
    expect lacking("ma{char}\u{302}che|AB|2026|+A{char}B|cage{char}|-|pure") == []
    expect lacking("squash|A B|2026|+A{char}B|bag|-|pure").size == 1
  }
}

// Up to two characters from these runs.
fn a_few(runs: [List<Char>], edit rng: random.Rng) -> Text {
  var text = ""
  for _ in 0..rng.below(3) {
    run = runs[rng.below(runs.size)]
    text.push_char(run[rng.below(run.size)])
  }

  text
}

// The same name, with invisible characters anywhere, and other spaces around its words.
fn disguised(name: Str, edit rng: random.Rng) -> Text {
  var text = a_few(spaces, edit rng)
  for char in name.chars {
    text.add(a_few(unseen, edit rng))
    if char == ' ' {
      text.add("{a_few(spaces, edit rng)}\u{a0}{a_few(unseen + spaces, edit rng)}")
    } else {
      text.push_char(char)
    }
  }

  text.add(a_few(unseen + spaces, edit rng))

  // A name that begins with a byte-order mark is malformed, so that never comes first.
  if text.trim().starts_with("\u{feff}") { "\u{200b}{text}" } else { text }
}

// Each of these is a different name.
table Word | text: Str {
  spaced   | "pe\u{302}che de vigne"
  joined   | "pe\u{302}chede vigne"
  plain    | "peche de vigne"
}

data Grown { crop: Word, method: Word, variety: Word, source: Word, is_known: Bool }
type Covered = List<(Word, Word)> where it.size <= 4

test "what can't be seen never decides a claim, in the lot or in the table" (
  rows: Covered,
  grown: Grown,
  seed: Int,
) {
  var rng = random.new(seed), text = "crop,method,min_distance\n"
  for (crop, method) in rows {
    text.add("{disguised(crop.text, edit rng)},{disguised(method.text, edit rng)},any\n")
  }

  if Set.of(rows).size < rows.size {
    expect Table.read(text) fails isolation.BadTable { problem: :repeated, .. }
    return
  }

  crop = disguised(grown.crop.text, edit rng)
  variety = disguised(grown.variety.text, edit rng)
  source = "{if grown.is_known { "+" } else { "?" }}{disguised(grown.source.text, edit rng)}"
  method = disguised(grown.method.text, edit rng)
  found = shortfalls(Table.read(text), label.read("{crop}|{variety}|2026|{source}|{method}|-|pure"))
  expect found.any(shortfall => shortfall is :foreign_pollen(_)) == (grown.source != grown.variety)
  expect found.all(shortfall => shortfall is :foreign_pollen(_))
    == rows.has((grown.crop, grown.method))
}
