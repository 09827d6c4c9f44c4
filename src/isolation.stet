// The user's table of the methods and distances that support purity for each crop.
import csv
import unicode
import ./distance { Distance }
import ./lot { Name }

// Crops and methods are keyed by `unicode.name_key`, so capitals don't matter.
pub data Table { crops: Map<Text, Map<Text, Minimum>> }

pub type Minimum = any_distance | at_least(Distance)

pub data BadTable { line: Size, problem: Problem }

pub type Problem = not_csv(csv.ErrorKind) | bad_header | bad_name | bad_minimum | repeated

const columns: List<Text> = ["crop", "method", "min_distance"]

// One bad row spoils the whole table, since it's unclear what its author meant to allow.
pub fn Table.read(text: Str) -> Table {
  read_rows(text) catch csv.ParseError(e) {
    fail BadTable { line: e.line, problem: :not_csv(e.kind) }
  }
}

fn read_rows(text: Str) -> Table {
  var rows = csv.named_reader(text, ',')
  if rows.names.map(name => name.trim().lower_ascii()) != columns {
    fail BadTable { line: rows.line, problem: :bad_header }
  }

  var rules = Table { crops: Map() }
  while rows.next() {
    rules.add_row(rows.row[0].trim(), rows.row[1].trim(), rows.row[2].trim()) catch problem {
      fail BadTable { line: rows.line, problem }
    }
  }

  rules
}

fn Table.add_row(edit self, crop: Str, method: Str, minimum: Str) {
  if Name.of(crop) is none or Name.of(method) is none { fail Problem.bad_name }
  required = read_minimum(minimum)

  edit methods = @crops.get_or_insert(unicode.name_key(crop), Map())
  key = unicode.name_key(method)
  if methods.has(key) { fail Problem.repeated }
  methods[key] = required
}

// A blank cell isn't read as "any", since it may be a distance that nobody has filled in yet.
fn read_minimum(text: Str) -> Minimum {
  if text == "any" { return :any_distance }
  :at_least(Distance.read(text) else fail Problem.bad_minimum)
}
