// Prints each lot of the input in the other form, or complains of it.
import io
import system { Stdout }
import ./batch {
  Complaint, Direction, Entry, Excerpt, Form, Splitter, entries_in, excerpts, is_blank,
  is_converted, is_convertible, is_in_record, lines_of, other, says,
}
import ./descent { Judge }
import ./label
import ./lot { Lot, byte_order_mark }
import ./record
import ./separated { is_line, lines_append, lines_split_back }

pub port Complaints {
  add(complaint: Complaint)
}

// Returns whether every lot was converted.
pub fn convert_all(direction: Direction, judge: Judge, take input: io.Reader) -> Bool {
  spec form = direction.input_form()

  // The lots that can be converted are printed, once each and in order, and nothing else is.
  claim if succeeds {
    io.printed() is some(output)
      and is_printout(form, convertible(form, judge, entries_read(form)), output)
  }

  // Each of the others gets one complaint, in order, at one of its own lines.
  claim if succeeds {
    are_complaints_of(inconvertible(form, judge, entries_read(form)), complaints_made())
  }

  claim if succeeds {
    result == inconvertible(form, judge, entries_read(form)).is_empty()
  }

  // It reads to the end, and only a failure to read or to write stops it.
  claim if succeeds { last io.Reader.read_line returned none }
  claim if fails {
    io.Reader.read_line failed or Stdout.flush returned :failed(_)
  }

  // No output was lost.
  claim if succeeds {
    last Stdout.flush returned :done
      and after Stdout.write returned _ { Stdout.flush returned :done }
  }

  var splitter = Splitter.new(direction.input_form())
  var printer = Printer { direction, form: splitter.form, judge }
  while input.read_line() is some(line) {
    invariant splitter.form == form and splitter.seen == lines_read()
    invariant printer.form == form and identical(printer.judge, judge)
    invariant printer.handled == splitter.completed()
    invariant io.printed() == printer.output and complaints_made() == printer.complaints

    if splitter.add(line) is some(entry) { printer.handle(entry) }

    // The next line may be a long time coming, so a loss is reported now. Flushing after every
    // lot would do that too, but takes a system call for each.
    if not input.buffered().has('\n') { flush_output() }
  }

  if splitter.finish() is some(entry) { printer.handle(entry) }
  prove printer.handled == entries_read(form)
  flush_output()
  not printer.has_complained
}

pub fn flush_output() {
  if Stdout.flush() is :failed(reason) { fail io.Error { path: "standard output", reason } }
}

type Printer {
  direction: Direction,
  form: Form,  // The proof of `convert_all` only goes through with this in a field of its own.
  judge: Judge,
  has_printed: Bool = false,
  has_complained: Bool = false,
  handled: ProofOnly<[Excerpt]> = proof_only([]),
  output: ProofOnly<List<u8>> = proof_only([]),
  complaints: ProofOnly<List<Complaint>> = proof_only([]),
}
  claim @form == @direction.input_form()
  claim is_printout(@form, convertible(@form, @judge, @handled), @output)
  claim are_complaints_of(inconvertible(@form, @judge, @handled), @complaints)
  claim @has_printed == (@output != "") and @has_complained == (@complaints.size > 0)

fn Printer.handle(edit self, entry: Entry) {
  claim @form == old @form and identical(@judge, old @judge)
  claim @handled == old @handled + excerpts(entry)
  claim io.printed() is some(added) and @output == old @output + added
  claim @complaints == old @complaints + complaints_made()

  spec excerpt = excerpts(entry)[0]
  spec earlier = convertible(@form, @judge, @handled)
  proof sorts_one_more(@form, @judge, @handled, excerpt)
  @handled = proof_only(@handled + [excerpt])
  text = entry.converted(@direction, @judge) catch complaint {
    Complaints.add(complaint)
    @has_complained = true
    @complaints = proof_only(@complaints + [complaint])
    prove identical(convertible(@form, @judge, @handled), earlier)
    return
  }

  proof one_more(@direction, earlier, @output, excerpt, text)
  prove identical(convertible(@form, @judge, @handled), earlier + [excerpt])

  // A blank line separates records.
  if @has_printed and @direction is :to_records { Stdout.write("\n") }
  Stdout.write("{text}\n")
  @has_printed = true
  @output = proof_only(@output + gap(@form, @output) + text + "\n")
}

// ## What goes in and out, for the proofs

spec fn entries_read(form: Form) -> [Excerpt] { entries_in(form, lines_read()) }

spec fn lines_read() -> [[u8]] {
  io.Reader.read_line.calls.flat_map(call => if call.result is some(some(line)) {
    [line]
  } else {
    []
  })
}

spec fn convertible(form: Form, judge: Judge, entries: [Excerpt]) -> [Excerpt] {
  entries.filter(entry => is_convertible(form, judge, entry.lines))
}

spec fn inconvertible(form: Form, judge: Judge, entries: [Excerpt]) -> [Excerpt] {
  entries.filter(entry => not is_convertible(form, judge, entry.lines))
}

spec fn complaints_made() -> [Complaint] { Complaints.add.calls.map(call => call.args.complaint) }

spec fn are_complaints_of(entries: [Excerpt], complaints: [Complaint]) -> Bool {
  complaints.size == entries.size and every i, entry in entries {
    entry.first_line <= complaints[i].line < entry.first_line + entry.lines.size
  }
}

// Read as the other form, the output has one entry for each of these, with the same lot.
spec fn is_printout(form: Form, converted: [Excerpt], output: [u8]) -> Bool {
  printed = entries_in(other(form), output.line_list())
  not output.starts_with(byte_order_mark)
    and (if converted.is_empty() { output == "" } else { output.ends_with("\n") })
    and printed.size == converted.size
    and every i, entry in converted { has_same_lot(form, entry.lines, printed[i].lines) }
}

spec fn has_same_lot(form: Form, given: [[u8]], printed: [[u8]]) -> Bool {
  any lot: Lot { says(form, given, lot) and says(other(form), printed, lot) }
}

// What goes between the output so far and the next lot.
spec fn gap(form: Form, output: [u8]) -> [u8] {
  if form == :labels and output != "" { "\n" } else { "" }
}

proof fn sorts_one_more(form: Form, judge: Judge, entries: [Excerpt], entry: Excerpt) {
  spec is_good = is_convertible(form, judge, entry.lines)
  claim identical(
    convertible(form, judge, entries + [entry]),
    convertible(form, judge, entries) + if is_good { [entry] } else { [] },
  )
  claim identical(
    inconvertible(form, judge, entries + [entry]),
    inconvertible(form, judge, entries) + if is_good { [] } else { [entry] },
  )
}

proof fn one_more(
  direction: Direction,
  converted: [Excerpt],
  output: [u8],
  entry: Excerpt,
  text: [u8],
) {
  require is_printout(direction.input_form(), converted, output)
  require is_converted(direction, entry.lines, text)

  spec form = direction.input_form()
  spec longer = output + gap(form, output) + text + "\n"
  claim is_printout(form, converted + [entry], longer)

  prove every lot: Lot {
    if says(form, entry.lines, lot) and text == lines_of(direction, lot).join("\n") {
      is_printout(form, converted + [entry], longer)
    }
  } by {
    adds_its_entry(direction, output, lot)
    prove has_same_lot(form, entry.lines, lines_of(direction, lot))
  }
}

proof fn adds_its_entry(direction: Direction, output: [u8], lot: Lot) {
  require output == "" or output.ends_with("\n"), not output.starts_with(byte_order_mark)

  spec form = direction.input_form()
  spec lines = lines_of(direction, lot)
  spec longer = output + gap(form, output) + lines.join("\n") + "\n"
  spec before = entries_in(other(form), output.line_list())
  spec after = entries_in(other(form), longer.line_list())
  claim after.size == before.size + 1
    and after[..before.size] == before
    and after[before.size].lines == lines
  claim says(other(form), lines, lot) and not longer.starts_with(byte_order_mark)

  if direction is :to_labels(style) {
    label.says_itself(lot, style)
    label.is_one_line(lot, style)
  } else {
    record.says_itself(lot)
    record.is_whole_lines(lot)
  }

  lines_split_back(lines)
  lines_append(output, gap(form, output))
  lines_append(output + gap(form, output), lines.join("\n") + "\n")
  earlier = output.line_list() + gap(form, output).line_list()
  prove longer.line_list() == earlier + lines
  prove entries_in(other(form), earlier) == before and not is_in_record(other(form), earlier)
  is_one_entry(other(form), earlier, lines)
}

proof fn is_one_entry(form: Form, earlier: [[u8]], lines: [[u8]]) {
  require lines.size > 0, form == :records or lines.size == 1, not is_in_record(form, earlier)
  require every line in lines { not is_blank(line) }
  decreases lines.size

  claim entries_in(form, earlier + lines)
    == entries_in(form, earlier) + [Excerpt { first_line: earlier.size + 1, lines }]

  if lines.size > 1 { is_one_entry(form, earlier, lines[..lines.size - 1]) }
}
