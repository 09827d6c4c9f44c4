import ./label

const table_text = """
  crop,method,min_distance
  squash,bag,any
  squash,distance,381 m
  mâche,cage,any
  """

fn lacking(text: Str) -> List<Shortfall> { shortfalls(Table.read(table_text), label.read(text)) }

const needed = Distance { amount: 381, unit: :meters }

test "isolation that meets the table supports a claim" {
  isolation = each("bag|-", "bag|0m", "distance|381m", "distance|382m", "distance|1250ft")
  expect lacking("squash|Delicata|2026|-|{isolation}|pure") == []
}

test "a distance that's short or missing doesn't" {
  expect lacking("squash|Delicata|2026|-|distance|-|pure") == [:no_distance(needed)]
  expect lacking("squash|Delicata|2026|-|distance|380m|pure")
    == [:too_close(Distance { amount: 380, unit: :meters }, needed)]

  expect lacking("squash|Delicata|2026|-|distance|1249ft|pure")
    == [:too_close(Distance { amount: 1249, unit: :feet }, needed)]
}

test "no distance makes up for a crop or a method that the table leaves out" {
  expect lacking("okra|Burgundy|2026|-|bag|9999m|pure") == [:crop_not_covered]
  expect lacking("squash|Delicata|2026|-|{each("cage", "none", "bags")}|9999m|pure")
    == [:method_not_covered(["bag", "distance"])]
}

test "capitals, and how an accent was typed, don't matter" {
  expect lacking("MA\u{302}CHE|Vit|2026|+VIT|Cage|-|pure") == []
}

test "only the lot's own variety may be a source" {
  expect lacking("squash|Delicata|2026|+Delicata,?Delicata|bag|-|pure") == []
  expect lacking("squash|Delicata|2026|+Acorn|bag|-|pure") == [:foreign_pollen(:known("Acorn"))]
  expect lacking("squash|Delicata|2026|?Acorn|bag|-|pure") == [:foreign_pollen(:possible("Acorn"))]
  expect lacking("squash|unknown|2026|??|bag|-|pure") == [:foreign_pollen(:unknown)]
}

test "everything that's lacking is listed" {
  expect lacking("okra|Burgundy|2026|??,+Burgundy,?Clemson|bag|-|pure")
    == [:crop_not_covered, :foreign_pollen(:unknown), :foreign_pollen(:possible("Clemson"))]
}

test "a lot that makes no claim lacks nothing" {
  expect lacking("okra|Burgundy|2026|??,+Clemson|none|-|-") == []
}
