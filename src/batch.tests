import tasks
import ./isolation { Table }
import ./register { Register }

const good_label = "kale|Lacinato|2025|+Lacinato,?Red Russian,??|distance|50ft|-"

const good_record = """
  Crop: kale
  Variety: Lacinato
  Harvest year: 2025
  Pollen: known Lacinato, possible Red Russian, unknown
  Isolation: distance
  Distance: 50 ft
  Purity: not claimed
  """

fn entries(form: Form, input: [u8]) -> List<Entry> {
  var splitter = Splitter.new(form), found = List<Entry>()
  for line in input.split('\n') {
    if splitter.add(line) is some(entry) { found.push(entry) }
  }

  if splitter.finish() is some(entry) { found.push(entry) }
  found
}

// What becomes of each entry: its other form, or the line that's complained of.
fn outcomes(direction: Direction, input: [u8]) -> List<Text> {
  judge = Judge.new(Table { crops: Map() }, Register.empty())
  entries(direction.input_form(), input).map(entry => {
    entry.converted(direction, judge) catch complaint { "line {complaint.line}" }
  })
}

test "each line is a label, and blank lines separate records" {
  input = "\na\nb\n \t\n\nc"
  expect entries(:labels, input).map(entry => (entry.first_line, entry.lines.size))
    == [(2, 1), (3, 1), (6, 1)]
  expect entries(:records, input).map(entry => (entry.first_line, entry.lines.size))
    == [(2, 2), (6, 1)]
}

test "a bad label is reported by its line" {
  input = concat(["a\n{good_label}\n\n", [0xff], "\na|b|26|-|c|-|-\na|b|2026|-|c|-|pure"])
  expect outcomes(:to_records, input) == ["line 1", good_record, "line 4", "line 5", "line 6"]
}

test "a bad record is reported by the line that's at fault, or else by its first" {
  (from, to, line) = each(
    ("2025", "25", 11),
    ("Pollen", "Polen", 12),
    ("Isolation", "Crop", 13),
    ("\nDistance: 50 ft", "", 9),
    ("not claimed", "claimed", 9),
  )

  expect outcomes(:to_labels(:full), "{good_record}\n\n{good_record.replace(from, to)}")
    == [good_label, "line {line}"]
}

test "a record with a line that isn't text is refused whole" {
  expect outcomes(:to_labels(:full), concat(["{good_record}\n", [0xff]])) == ["line 8"]
}

test "damaged input never panics or hangs" (direction: Direction, damage: List<(u16, u8?)>) {
  var input = copy (if direction is :to_records { good_label } else { good_record }).bytes
  for (position, new_byte) in damage.first_items(4) {
    at = Int(position) % input.size
    if new_byte is some(byte) { input[at] = byte } else { _ = input.remove(at) }
  }

  _ = tasks.isolated(
    limits: tasks.Limits { cpu: :total(1s), memory: 1 << 28 },
    () => outcomes(direction, input).size,
  )
}
