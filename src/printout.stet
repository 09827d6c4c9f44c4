// What the command prints, and the proof that it splits back into the same lots.
import ./batch {
  Excerpt, Form, entries_in, is_blank, is_converted, is_in_record, lines_of, other, says,
}
import ./label
import ./lot { Lot, byte_order_mark }
import ./record
import ./separated { is_line, lines_append, lines_split_back }

// Read as the other form, the output has one entry for each of these, with the same lot.
pub spec fn is_printout(form: Form, converted: [Excerpt], output: [u8]) -> Bool {
  printed = entries_in(other(form), output.line_list())
  not output.starts_with(byte_order_mark)
    and (if converted.is_empty() { output == "" } else { output.ends_with("\n") })
    and printed.size == converted.size
    and every i, entry in converted { has_same_lot(form, entry.lines, printed[i].lines) }
}

spec fn has_same_lot(form: Form, given: [[u8]], printed: [[u8]]) -> Bool {
  any lot: Lot { says(form, given, lot) and says(other(form), printed, lot) }
}

// What goes between the output so far and the next lot.
pub spec fn gap(form: Form, output: [u8]) -> [u8] {
  if form == :labels and output != "" { "\n" } else { "" }
}

pub proof fn one_more(form: Form, converted: [Excerpt], output: [u8], entry: Excerpt, text: [u8]) {
  require is_printout(form, converted, output), is_converted(form, entry.lines, text)

  spec longer = output + gap(form, output) + text + "\n"
  claim is_printout(form, converted + [entry], longer)

  prove every lot: Lot {
    if says(form, entry.lines, lot) and text == lines_of(other(form), lot).join("\n") {
      is_printout(form, converted + [entry], longer)
    }
  } by {
    adds_its_entry(form, output, lot)
    prove has_same_lot(form, entry.lines, lines_of(other(form), lot))
  }
}

proof fn adds_its_entry(form: Form, output: [u8], lot: Lot) {
  require output == "" or output.ends_with("\n"), not output.starts_with(byte_order_mark)

  spec lines = lines_of(other(form), lot)
  spec longer = output + gap(form, output) + lines.join("\n") + "\n"
  spec before = entries_in(other(form), output.line_list())
  spec after = entries_in(other(form), longer.line_list())
  claim after.size == before.size + 1
    and after[..before.size] == before
    and after[before.size].lines == lines
  claim says(other(form), lines, lot) and not longer.starts_with(byte_order_mark)

  label.says_itself(lot)
  record.says_itself(lot)
  label.is_one_line(lot)
  record.is_whole_lines(lot)
  lines_split_back(lines)
  lines_append(output, gap(form, output))
  lines_append(output + gap(form, output), lines.join("\n") + "\n")
  earlier = output.line_list() + gap(form, output).line_list()
  prove longer.line_list() == earlier + lines
  prove entries_in(other(form), earlier) == before and not is_in_record(other(form), earlier)
  is_one_entry(other(form), earlier, lines)
}

proof fn is_one_entry(form: Form, earlier: [[u8]], lines: [[u8]]) {
  require lines.size > 0, form == :records or lines.size == 1, not is_in_record(form, earlier)
  require every line in lines { not is_blank(line) }
  decreases lines.size

  claim entries_in(form, earlier + lines)
    == entries_in(form, earlier) + [Excerpt { first_line: earlier.size + 1, lines }]

  prove (earlier + lines)[..earlier.size + lines.size - 1] == earlier + lines[..lines.size - 1]

  if lines.size > 1 { is_one_entry(form, earlier, lines[..lines.size - 1]) }
}
