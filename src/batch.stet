// Splits the input into entries of one lot each, so that a bad one doesn't hold up the rest.
import ./convert { Refusal }
import ./descent { Judge }
import ./label { BadLabel, Style }
import ./lot { BadField, Lot }
import ./messages
import ./record { BadLayout }

pub type Form = labels | records

pub type Direction = to_records | to_labels(Style)

pub fn Direction.input_form(self) -> Form {
  match self {
    :to_records => :labels
    :to_labels(_) => :records
  }
}

// A label's one line, or a record's lines. Lines are numbered from 1.
pub data Entry { first_line: Int, lines: List<List<u8>> }

// What's wrong at one line of a file: why an entry wasn't converted, or why a register is rejected.
pub data Complaint { line: Int, message: Text }

pub type Splitter {
  pub readonly form: Form,
  lines_read: Int = 0,
  pending: List<List<u8>> = [],
  pub readonly seen: ProofOnly<List<List<u8>>> = proof_only([]),
}
  claim @lines_read == @seen.size
  claim @pending.is_empty() == not is_in_record(@form, @seen)
  claim if not @pending.is_empty() {
    entries_in(@form, @seen).last()
      == Excerpt { first_line: @lines_read - @pending.size + 1, lines: @pending }
  }

pub fn Splitter.new(form: Form) -> Splitter {
  claim result.form == form and result.seen == [] and result.completed() == []

  Splitter { form }
}

// Takes the next line, and returns the entry that it completes.
pub fn Splitter.add(edit self, take line: List<u8>) -> Entry? {
  claim @form == old @form and @seen == old @seen + [old line]
  claim @completed() == (old self).completed() + excerpts(result)

  @seen = proof_only(@seen + [line])
  @lines_read += 1
  if line.trim().is_empty() {
    return entry_ending_at(@lines_read - 1, replace(edit @pending, []))
  }

  if @form == :labels { return entry_ending_at(@lines_read, [line]) }
  @pending.push(line)
  none
}

// Returns the entry that's been begun, if there is one.
pub fn Splitter.finish(take self) -> Entry? {
  claim entries_in(@form, @seen) == @completed() + excerpts(result)

  entry_ending_at(@lines_read, @pending)
}

fn entry_ending_at(last_line: Int, take lines: List<List<u8>>) -> Entry? {
  if lines.is_empty() { none } else { Entry { first_line: last_line - lines.size + 1, lines } }
}

// Returns the entry in the other form, with no newline at the end.
pub fn Entry.converted(self, direction: Direction, judge: Judge) -> Text {
  require @lines.size > 0 and (direction is :to_labels(_) or @lines.size == 1)

  spec form = direction.input_form()
  claim if succeeds {
    is_convertible(form, judge, @lines) and is_converted(direction, @lines, result)
  }

  claim if fails Complaint(complaint) {
    not is_convertible(form, judge, @lines)
      and @first_line <= complaint.line < @first_line + @lines.size
  }

  var lines = List<Text>()
  for at, line in @lines {
    invariant lines == @lines[..at]

    lines.push(line.utf8()
      else fail Complaint { line: @first_line + at, message: messages.not_utf8 })
  }

  match direction {
    :to_records => convert_label(judge, lines[0], @first_line)
    :to_labels(style) => convert_record(judge, lines, @first_line, style)
  }
}

fn convert_label(judge: Judge, text: Str, line: Int) -> Text {
  claim if succeeds {
    is_convertible(:labels, judge, [text]) and is_converted(:to_records, [text], result)
  }

  claim if fails Complaint(complaint) {
    not is_convertible(:labels, judge, [text]) and complaint.line == line
  }

  lines = convert.to_record(judge, text) catch e {
    message = match e {
      Refusal(refused) => messages.refusal(refused)
      BadLabel(problem) => messages.bad_label(text, problem)
    }

    fail Complaint { line, message }
  }

  lines.join("\n")
}

fn convert_record(judge: Judge, lines: [Text], first_line: Int, style: Style) -> Text {
  proved require lines.size > 0

  claim if succeeds {
    is_convertible(:records, judge, lines) and is_converted(:to_labels(style), lines, result)
  }

  claim if fails Complaint(complaint) {
    not is_convertible(:records, judge, lines)
      and first_line <= complaint.line < first_line + lines.size
  }

  convert.to_label(judge, lines, style) catch e {
    (at, message) = match e {
      Refusal(refused) => (0, messages.refusal(refused))
      BadLayout(problem) => (position_of(problem), messages.bad_layout(lines, problem))
      BadField(bad) => {
        found = record.find_line(lines, bad.field()) else panic("a bad value has a line")
        (found, messages.bad_record_field(lines[found], bad))
      }
    }

    fail Complaint { line: first_line + at, message }
  }
}

fn position_of(problem: BadLayout) -> Size {
  match problem {
    :unknown_heading(at) | :repeated(at, _) => at
    :missing(_) => 0
  }
}

// ## The entries of an input, for the proofs

// An Entry, without the limits of a machine.
pub spec data Excerpt { first_line: Int, lines: [[u8]] }

pub spec fn entries_in(form: Form, lines: [[u8]]) -> [Excerpt] {
  decreases lines.size

  // Every line that isn't blank is in exactly one entry, in order.
  claim result.flat_map(entry => entry.lines) == lines.filter(line => not is_blank(line))
  claim every entry in result { is_entry_of(form, lines, entry) }
  claim if is_in_record(form, lines) {
    result.last() is some(entry) and entry.first_line + entry.lines.size == lines.size + 1
  }

  line = lines.last() else return []
  earlier = entries_in(form, lines[..lines.size - 1])
  if is_blank(line) { return earlier }
  if is_in_record(form, lines[..lines.size - 1]) and earlier.last() is some(begun) {
    earlier[..earlier.size - 1] + [Excerpt { ..begun, lines: begun.lines + [line] }]
  } else {
    earlier + [Excerpt { first_line: lines.size, lines: [line] }]
  }
}

// It's the lines that it says it is: one for a label, or all those between two blanks for a record.
spec fn is_entry_of(form: Form, lines: [[u8]], entry: Excerpt) -> Bool {
  start = entry.first_line - 1
  end = start + entry.lines.size
  0 <= start < end <= lines.size and entry.lines == lines[start..end] and match form {
    :labels => entry.lines.size == 1
    :records =>
      (start == 0 or is_blank(lines[start - 1])) and (end == lines.size or is_blank(lines[end]))
  }
}

pub spec fn is_in_record(form: Form, lines: [[u8]]) -> Bool {
  form == :records and lines.last() is some(line) and not is_blank(line)
}

pub spec fn is_blank(line: [u8]) -> Bool { line.trim().is_empty() }

// The entries that `add` has returned so far.
pub spec fn Splitter.completed(self) -> [Excerpt] {
  entries = entries_in(@form, @seen)
  if is_in_record(@form, @seen) { entries[..entries.size - 1] } else { entries }
}

pub spec fn excerpts(found: Entry?) -> [Excerpt] {
  if found is some(entry) {
    [Excerpt { first_line: entry.first_line, lines: entry.lines }]
  } else {
    []
  }
}

// ## What becomes of an entry, for the proofs

// The text is the program's spelling, in the other form, of the lot that these lines give.
pub spec fn is_converted(direction: Direction, lines: [[u8]], text: [u8]) -> Bool {
  any lot: Lot {
    says(direction.input_form(), lines, lot) and text == lines_of(direction, lot).join("\n")
  }
}

// These lines are text, and give a well-formed lot that makes no unsupported claim.
pub spec fn is_convertible(form: Form, judge: Judge, lines: [[u8]]) -> Bool {
  (every line in lines { is_utf8(line) })
    and any lot: Lot { says(form, lines, lot) and judge.accepts(lot) }
}

pub spec fn says(form: Form, lines: [[u8]], lot: Lot) -> Bool {
  match form {
    :labels => lines.size == 1 and label.says(lines[0], lot)
    :records => record.says(lines, lot)
  }
}

pub spec fn lines_of(direction: Direction, lot: Lot) -> [[u8]] {
  match direction {
    :to_labels(style) => [label.label_text(lot, style)]
    :to_records => record.record_lines(lot)
  }
}

pub spec fn other(form: Form) -> Form {
  if form == :labels { :records } else { :labels }
}

// Which records are converted doesn't depend on the style (see `is_convertible`). Nor does the
// complaint about one that isn't.
pub proof fn style_changes_no_complaint(judge: Judge, lines: [Text], first_line: Int) {
  require lines.size > 0

  claim if convert_record(judge, lines, first_line, :full) fails Complaint(full)
      and convert_record(judge, lines, first_line, :short) fails Complaint(short) {
    short == full
  }

  convert.fails_in_any_style(judge, lines)
}
