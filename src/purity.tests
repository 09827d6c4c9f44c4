import ./label

const table_text = """
  crop,method,min_distance
  squash,bag,any
  squash,distance,381 m
  mâche,cage,any
  """

fn lacking(text: Str) -> List<Shortfall> { shortfalls(Table.read(table_text), label.read(text)) }

const needed = Distance { amount: 381, unit: :meters }

test "isolation that meets the table supports a claim" {
  isolation = each("bag|-", "bag|0m", "distance|381m", "distance|382m", "distance|1250ft")
  expect lacking("squash|Delicata|2026|-|{isolation}|pure") == []
}

test "a distance that's short or missing doesn't" {
  expect lacking("squash|Delicata|2026|-|distance|-|pure") == [:no_distance(needed)]
  expect lacking("squash|Delicata|2026|-|distance|380m|pure")
    == [:too_close(Distance { amount: 380, unit: :meters }, needed)]

  expect lacking("squash|Delicata|2026|-|distance|1249ft|pure")
    == [:too_close(Distance { amount: 1249, unit: :feet }, needed)]
}

test "no distance makes up for a crop or a method that the table leaves out" {
  expect lacking("okra|Burgundy|2026|-|bag|9999m|pure") == [:crop_not_covered]
  expect lacking("squash|Delicata|2026|-|{each("cage", "none", "bags")}|9999m|pure")
    == [:method_not_covered(["bag", "distance"])]
}

test "capitals, and how an accent was typed, don't matter" {
  expect lacking("MA\u{302}CHE|Vit|2026|+VIT|Cage|-|pure") == []
}

test "only the lot's own variety may be a source" {
  expect lacking("squash|Delicata|2026|+Delicata,?Delicata|bag|-|pure") == []
  expect lacking("squash|Delicata|2026|+Acorn|bag|-|pure") == [:foreign_pollen(:known("Acorn"))]
  expect lacking("squash|Delicata|2026|?Acorn|bag|-|pure") == [:foreign_pollen(:possible("Acorn"))]
  expect lacking("squash|unknown|2026|??|bag|-|pure") == [:foreign_pollen(:unknown)]
}

test "everything that's lacking is listed" {
  expect lacking("okra|Burgundy|2026|??,+Burgundy,?Clemson|bag|-|pure")
    == [:crop_not_covered, :foreign_pollen(:unknown), :foreign_pollen(:possible("Clemson"))]
}

test "a lot that makes no claim lacks nothing" {
  expect lacking("okra|Burgundy|2026|??,+Clemson|none|-|-") == []
}

// With so few of each, generated rows and lots often match.
table Crop | spellings: [Str; 2] {
  pea      | ["pea", "PEA"]
  mache    | ["mâche", "MA\u{302}CHE"]
  bean     | ["bean, runner", "Bean, Runner"]
}

type Method = bag | cage

table Length | text: Str | mm: Int {
  short      | "380m"    | 380_000
  exact      | "381 m"   | 381_000
  same       | "1250 ft" | 381_000
  long       | "1251ft"  | 381_304
}

data Row { crop: Crop, method: Method, length: Length?, is_upper: Bool }
type Rows = List<Row> where it.size <= 4

test "a claim stands exactly when a row of the file supports it" (rows: Rows, grown: Row) {
  var text = "crop,method,min_distance\n"
  for row in rows {
    text.add(
      "\"{row.crop.spellings[Int(row.is_upper)]}\", {row.method.name}, {row.length?.text else "any"}\n"
    )
  }

  if Set.of(rows.map(row => (row.crop, row.method))).size < rows.size {
    expect Table.read(text) fails isolation.BadTable { problem: :repeated, .. }
    return
  }

  crop = grown.crop.spellings[Int(grown.is_upper)]
  claimed = label.read("{crop}|V|2026|-|{grown.method.name}|{grown.length?.text else "-"}|pure")
  expect shortfalls(Table.read(text), claimed).is_empty() == rows.any(row => {
    (row.crop, row.method) == (grown.crop, grown.method)
      and (row.length?.mm else 0) <= (grown.length?.mm else 0)
  })
}
