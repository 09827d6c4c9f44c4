fn read_with_header(rows: Str) -> Table { Table.read("crop,method,min_distance\n{rows}") }

test "each row gives a crop's method its minimum" {
  rules = read_with_header("squash,bag,any\nSquash, Distance, 800 m\n\"bean, runner\",cage,10ft\n")
  expect rules.crops.keys() == ["squash", "bean, runner"]
  expect rules.crops.get("squash") == Map.of_pairs([
    ("bag", Minimum.any_distance),
    ("distance", :at_least(Distance { amount: 800, unit: :meters })),
  ])

  expect rules.crops.get("bean, runner")
    == Map.of_pairs([("cage", Minimum.at_least(Distance { amount: 10, unit: :feet }))])
}

test "a spreadsheet's byte-order mark, line endings and capitals are accepted" {
  expect Table.read("\u{feff}Crop, Method, Min_Distance\r\n\r\npea,none,any\r\n")
    == read_with_header("pea,none,any")
}

test "a table may have no rows, but needs its header" {
  expect read_with_header("").crops.is_empty()
  text = each("", "pea,none,any\n", "crop,method\n", "method,crop,min_distance\n")
  expect Table.read(text) fails BadTable { line: 1, problem: :bad_header }
}

test "a minimum is never guessed" {
  minimum = each("", "800", "-1 m", "1.5 m", "far")
  expect read_with_header("pea,none,any\nsquash,distance,{minimum}") fails BadTable {
    line: 3,
    problem: :bad_minimum,
  }
}

test "a row needs its three cells" {
  expect read_with_header(each(",bag,any", "pea, ,any")) fails BadTable {
    line: 2,
    problem: :bad_name,
  }

  expect read_with_header(each("pea,bag", "pea,distance,1,000 m")) fails BadTable {
    line: 2,
    problem: :not_csv(:wrong_cell_count),
  }
}

test "two rows for one crop and method are refused, however they're capitalized" {
  expect read_with_header("squash,distance,800 m\n\nSQUASH,Distance,5 m") fails BadTable {
    line: 4,
    problem: :repeated,
  }
}

test "a bad row is named by the line that it starts on" {
  rows = "\n\npea,none,\"any\n\"\r\n\r\nbean,bag,\"far\naway\"\n"
  expect read_with_header(rows) fails BadTable { line: 7, problem: :bad_minimum }
  expect Table.read("\n\ncrop,crop,crop") fails BadTable { line: 3, problem: :bad_header }
  expect read_with_header("pea,none,any\nbean,\"bag,any") fails BadTable {
    line: 3,
    problem: :not_csv(:unclosed_quote),
  }
}
