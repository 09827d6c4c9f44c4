fn read_with_header(rows: Str) -> Table { Table.read("crop,method,min_distance\n{rows}") }

test "each row gives a crop's method its minimum" {
  rules = read_with_header("squash,bag,any\nSquash, Distance, 800 m\n\"bean, runner\",cage,10ft\n")
  expect rules.crops.keys() == ["squash", "bean, runner"]
  expect rules.crops.get("squash") == Map.of_pairs([
    ("bag", Minimum.any_distance),
    ("distance", :at_least(Distance { amount: 800, unit: :meters })),
  ])

  expect rules.crops.get("bean, runner")
    == Map.of_pairs([("cage", Minimum.at_least(Distance { amount: 10, unit: :feet }))])
}

test "a spreadsheet's byte-order mark, line endings and capitals are accepted" {
  expect Table.read("\u{feff}Crop, Method, Min_Distance\r\n\r\npea,none,any\r\n")
    == read_with_header("pea,none,any")
}

test "a table may have no rows, but needs its header" {
  expect read_with_header("").crops.is_empty()
  text = each("", "pea,none,any\n", "crop,method\n", "method,crop,min_distance\n")
  expect Table.read(text) fails BadTable { line: 1, problem: :bad_header }
}

test "a minimum is never guessed" {
  minimum = each("", "800", "-1 m", "1.5 m", "far")
  expect read_with_header("pea,none,any\nsquash,distance,{minimum}") fails BadTable {
    line: 3,
    problem: :bad_minimum,
  }
}

test "a row needs its three cells" {
  expect read_with_header(each(",bag,any", "pea, ,any")) fails BadTable {
    line: 2,
    problem: :bad_name,
  }

  expect read_with_header(each("pea,bag", "pea,distance,1,000 m")) fails BadTable {
    line: 2,
    problem: :not_csv(:wrong_cell_count),
  }
}

test "two rows for one crop and method are refused, however they're capitalized" {
  expect read_with_header("squash,distance,800 m\n\nSQUASH,Distance,5 m") fails BadTable {
    line: 4,
    problem: :repeated,
  }
}

test "a bad row is named by the line that it starts on" {
  rows = "\n\npea,none,\"any\n\"\r\n\r\nbean,bag,\"far\naway\"\n"
  expect read_with_header(rows) fails BadTable { line: 7, problem: :bad_minimum }
  expect Table.read("\n\ncrop,crop,crop") fails BadTable { line: 3, problem: :bad_header }
  expect read_with_header("pea,none,any\nbean,\"bag,any") fails BadTable {
    line: 3,
    problem: :not_csv(:unclosed_quote),
  }
}

// ## Empty rows

test "a row that's only partly empty, or has other blanks, still spoils the table" {
  row = each("pea,,", ",bag,", ",,any", "\u{a0},,", ",\u{200b},", ",,\u{c}", "\"\n\",,", ",\"\r\",")
  expect read_with_header(row) fails BadTable { line: 2, problem: :bad_name }
}

test "an empty row needs its three cells too" {
  expect read_with_header(each(" ", ",", ",,,")) fails BadTable {
    line: 2,
    problem: :not_csv(:wrong_cell_count),
  }
}

const empty_cells: List<Text> = ["", " ", "\t ", `""`, "\" \t\""]
const some_rows: List<Text> = ["pea,none,any", "squash,distance,800 m", "bean,bag,", "kale,cage"]

type Line = empty([u8; 3]) | filled(u8)
type Lines = List<Line> where it.size <= 6

fn outcome(lines: [Text]) -> Text {
  rules = Table.read(lines.map(line => "{line}\n").join("")) catch bad { return "{bad}" }
  "{rules}"
}

test "an empty row is just like a blank line, in a good table or a bad one" (
  lines: Lines,
  has_header: Bool,
) {
  var with_rows = lines.map(line => match line {
    :empty(cells) => cells.map(n => copy empty_cells[n % empty_cells.size]).join(",")
    :filled(n) => copy some_rows[n % some_rows.size]
  })

  var with_blanks = with_rows.map(row => if some_rows.has(row) { copy row } else { "" })
  if has_header {
    at = lines.find_where(line => line is :filled(_)) else lines.size
    with_rows.insert(at, "crop,method,min_distance")
    with_blanks.insert(at, "crop,method,min_distance")
  }

  expect outcome(with_rows) == outcome(with_blanks)
}
