// The user's table of the methods and distances that support purity for each crop.
import csv
import ./distance { Distance, spells }
import ./lot { Name, match_key }

// Crops and methods are keyed by `match_key`, so names that look alike share a row.
pub data Table { crops: Map<Text, Map<Text, Minimum>> }

pub type Minimum = any_distance | at_least(Distance)

pub data BadTable { line: Size, problem: Problem }

pub type Problem = not_csv(csv.ErrorKind) | bad_header | bad_name | bad_minimum | repeated

const columns: List<Text> = ["crop", "method", "min_distance"]

// One bad row spoils the whole table, since it's unclear what its author meant to allow.
pub fn Table.read(text: Str) -> Table {
  // A file is accepted exactly when it's well formed without its empty rows. The table has the rest
  // of its rows, and no others.
  claim if succeeds {
    csv.rows(text, ',') returns file
      and is_well_formed(filled_rows(file))
      and holds_rows(result, filled_rows(file)[1..])
  }

  claim if csv.rows(text, ',') returns file and is_well_formed(filled_rows(file)) { succeeds }

  file = csv.rows(text, ',') catch e { fail BadTable { line: e.line, problem: :not_csv(e.kind) } }
  rows = filled_rows(file)
  if rows.is_empty() { fail BadTable { line: 1, problem: :bad_header } }
  if rows[0].map(name => name.trim().lower_ascii()) != columns {
    fail BadTable { line: line_of_row(text, 0), problem: :bad_header }
  }

  table_of(rows[1..]) catch BadRow(bad) {
    fail BadTable { line: line_of_row(text, bad.at + 1), problem: bad.problem }
  }
}

fn filled_rows(file: [List<Text>]) -> List<List<Text>> {
  claim result == file.filter(row => is_filled(row))

  file.filter(row => not is_empty_row(row))
}

// A spreadsheet saves a row with nothing in it as ",,".
fn is_empty_row(row: [Text]) -> Bool {
  row.size == columns.size and row.all(cell => cell.bytes.all(byte => byte is ' ' | '\t'))
}

data BadRow { at: Size, problem: Problem }

fn table_of(rows: [List<Text>]) -> Table {
  claim succeeds == are_good_rows(rows)
  claim if succeeds { holds_rows(result, rows) }

  var rules = Table { crops: Map() }
  for at, row in rows {
    invariant are_good_rows(rows[..at]) and holds_rows(rules, rows[..at])

    rules.add_row(row) catch problem { fail BadRow { at, problem } }
  }

  rules
}

// A row's position isn't its line, since blank lines and empty rows are skipped, and a cell may
// span lines.
fn line_of_row(text: Str, at: Int) -> Size {
  var reader = csv.reader(text, ','), rows_read = 0
  while rows_read <= at {
    has_row = reader.next() catch _ { panic("this text has been read before") }
    if not has_row { panic("this text has that many rows") }
    if not is_empty_row(reader.row) { rows_read += 1 }
  }

  reader.line
}

fn Table.add_row(edit self, row: [Text]) {
  claim succeeds
    == (is_good_row(row) and (old self).minimum(key_of(row[0]), key_of(row[1])) is none)
  claim if succeeds {
    @minimum(key_of(row[0]), key_of(row[1])) is some(added) and says_minimum(row[2].trim(), added)
  }

  claim if succeeds {
    every crop: Text {
      every method: Text {
        is_for(row, crop, method) or @minimum(crop, method) == (old self).minimum(crop, method)
      }
    }
  }

  claim if succeeds {
    every crop: Text {
      @crops.has(crop) == ((old @crops).has(crop) or crop == key_of(row[0]))
    }
  }

  if row.size != columns.size { fail Problem.not_csv(:wrong_cell_count) }
  crop = row[0].trim()
  method = row[1].trim()
  if Name.of(crop) is none or Name.of(method) is none { fail Problem.bad_name }
  required = read_minimum(row[2].trim())

  edit methods = @crops.get_or_insert(match_key(crop), Map())
  key = match_key(method)
  if methods.has(key) { fail Problem.repeated }
  methods[key] = required
}

// A blank cell isn't read as "any", since it may be a distance that nobody has filled in yet.
fn read_minimum(text: Str) -> Minimum {
  claim if succeeds { says_minimum(text, result) }
  claim every minimum: Minimum {
    if says_minimum(text, minimum) { succeeds and result == minimum }
  }

  if text == "any" { return :any_distance }
  :at_least(Distance.read(text) else fail Problem.bad_minimum)
}

// ## The user's file, for the proofs

spec fn is_filled(row: [Text]) -> Bool {
  row.size != 3 or any cell in row {
    any byte in cell.bytes { byte != ' ' and byte != '\t' }
  }
}

pub spec fn is_well_formed(file: [List<Text>]) -> Bool {
  file.size > 0 and is_header(file[0]) and are_good_rows(file[1..])
}

spec fn is_header(row: [Text]) -> Bool {
  row.size == 3
    and row[0].trim().lower_ascii() == "crop"
    and row[1].trim().lower_ascii() == "method"
    and row[2].trim().lower_ascii() == "min_distance"
}

spec fn are_good_rows(rows: [List<Text>]) -> Bool {
  every at, row in rows {
    is_good_row(row)
      and every earlier in rows[..at] { not is_for(earlier, key_of(row[0]), key_of(row[1])) }
  }
}

spec fn is_good_row(row: [Text]) -> Bool {
  row.size == 3
    and Name.of(row[0].trim()) is not none
    and Name.of(row[1].trim()) is not none
    and any minimum: Minimum { says_minimum(row[2].trim(), minimum) }
}

pub spec fn holds_rows(rules: Table, rows: [List<Text>]) -> Bool {
  has_each_row(rules, rows) and has_no_other_row(rules, rows)
}

spec fn has_each_row(rules: Table, rows: [List<Text>]) -> Bool {
  every row in rows {
    row.size == 3
      and rules.minimum(key_of(row[0]), key_of(row[1])) is some(minimum)
      and says_minimum(row[2].trim(), minimum)
  }
}

spec fn has_no_other_row(rules: Table, rows: [List<Text>]) -> Bool {
  every crop: Text {
    not rules.crops.has(crop) or any row in rows { row.size == 3 and key_of(row[0]) == crop }
  }
    and every crop: Text {
      every method: Text {
        rules.minimum(crop, method) is none or any row in rows { is_for(row, crop, method) }
      }
    }
}

pub spec fn Table.minimum(self, crop_key: Text, method_key: Text) -> Minimum? {
  (try @crops.get(crop_key)).get(method_key)
}

pub spec fn is_for(row: [Text], crop_key: Text, method_key: Text) -> Bool {
  row.size == 3 and key_of(row[0]) == crop_key and key_of(row[1]) == method_key
}

spec fn key_of(cell: Str) -> Text { match_key(cell.trim()) }

pub spec fn says_minimum(text: [u8], minimum: Minimum) -> Bool {
  match minimum {
    :any_distance => text == "any"
    :at_least(needed) => spells(text, needed)
  }
}
