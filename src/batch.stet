// Splits the input into entries of one lot each, so that a bad one doesn't hold up the rest.
import ./convert { Refusal }
import ./isolation { Table }
import ./label { WrongFieldCount }
import ./lot { BadField }
import ./messages
import ./record { BadLayout }

pub type Form = labels | records

// A label's one line, or a record's lines. Lines are numbered from 1.
pub data Entry { first_line: Int, lines: List<List<u8>> }

// Why an entry wasn't converted.
pub data Complaint { line: Int, message: Text }

pub type Splitter { form: Form, lines_read: Int = 0, pending: List<List<u8>> = [] }

pub fn Splitter.new(form: Form) -> Splitter { Splitter { form } }

// Takes the next line, and returns the entry that it completes.
pub fn Splitter.add(edit self, line: [u8]) -> Entry? {
  if line.trim().is_empty() {
    ended = @finish()
    @lines_read += 1
    return ended
  }

  @lines_read += 1
  @pending.push(line)
  if @form == :labels { @finish() } else { none }
}

// Returns the entry that's been begun, if there is one.
pub fn Splitter.finish(edit self) -> Entry? {
  if @pending.is_empty() { return none }
  lines = replace(edit @pending, [])
  Entry { first_line: @lines_read - lines.size + 1, lines }
}

// Returns the entry in the other form, with no newline at the end.
pub fn Entry.converted(self, form: Form, rules: Table) -> Text {
  var lines = List<Text>()
  for at, line in @lines {
    lines.push(line.utf8()
      else fail Complaint { line: @first_line + at, message: messages.not_utf8 })
  }

  match form {
    :labels => convert_label(rules, lines[0], @first_line)
    :records => convert_record(rules, lines, @first_line)
  }
}

fn convert_label(rules: Table, text: Str, line: Int) -> Text {
  lines = convert.to_record(rules, text) catch e {
    message = match e {
      Refusal(refused) => messages.refusal(refused)
      WrongFieldCount(count) => messages.wrong_field_count(text, count.found)
      BadField(bad) => messages.bad_label_field(text, bad.field)
    }

    fail Complaint { line, message }
  }

  lines.join("\n")
}

fn convert_record(rules: Table, lines: [Text], first_line: Int) -> Text {
  convert.to_label(rules, lines) catch e {
    (at, message) = match e {
      Refusal(refused) => (0, messages.refusal(refused))
      BadLayout(problem) => (position_of(problem), messages.bad_layout(lines, problem))
      BadField(bad) => {
        found = record.find_line(lines, bad.field) else panic("a bad value has a line")
        (found, messages.bad_record_field(lines[found], bad.field))
      }
    }

    fail Complaint { line: first_line + at, message }
  }
}

fn position_of(problem: BadLayout) -> Size {
  match problem {
    :unknown_heading(at) | :repeated(at, _) => at
    :missing(_) => 0
  }
}
