// Puts each kind of problem into words.
import printf
import unicode
import ./convert { Refusal }
import ./descent { Flaw, Lack, Role }
import ./isolation
import ./label { BadLabel }
import ./lot { BadField, Field, Lot }
import ./purity { Shortfall }
import ./record { BadLayout }

// ## Refused claims

pub fn refusal(refused: Refusal) -> Text {
  // It ends with a line for each reason, so that none is left out.
  claim result.ends_with(
    refused.shortfalls.flat_map(shortfall => reason_line(refused.lot, shortfall).bytes)
      + refused.flaws.flat_map(flaw => flaw_line(refused.lot, flaw).bytes)
  )

  lot = refused.lot
  var message = "purity claim refused for {lot.crop} \"{lot.variety}\", {lot.year}"
  for shortfall in refused.shortfalls { message.add(reason_line(lot, shortfall)) }
  for flaw in refused.flaws { message.add(flaw_line(lot, flaw)) }
  message
}

fn reason_line(lot: Lot, shortfall: Shortfall) -> Text { "\n  - {what_is_lacking(lot, shortfall)}" }

fn what_is_lacking(lot: Lot, shortfall: Shortfall) -> Text {
  match shortfall {
    :crop_not_covered => "the table doesn't cover the crop \"{lot.crop}\""
    :method_not_covered(covered) => {
      others = covered.map(method => "\"{method}\"").join(", ")
      "the table doesn't cover the method \"{lot.method}\" for {lot.crop}, only {others}"
    }
    :no_distance(needed) =>
      "\"{lot.method}\" needs at least {needed.readable()}, but no distance is recorded"
    :too_close(recorded, needed) =>
      "\"{lot.method}\" needs at least {needed.readable()}, but the lot had {recorded.readable()}"
    :foreign_pollen(:known(name)) => "\"{name}\" is a known pollen source, and another variety"
    :foreign_pollen(:possible(name)) =>
      "\"{name}\" is a possible pollen source, and another variety"
    :foreign_pollen(:unknown) => "a pollen source is unknown, so it may be another variety"
  }
}

fn flaw_line(lot: Lot, flaw: Flaw) -> Text {
  match flaw {
    :pooled_doubtful_variety =>
      "\n  - the variety is unknown, so its parents needn't be of one variety"
    :lacking(:parent, number, lack) => "\n  - parent {number} {what_it_lacks(lot, :parent, lack)}"
    :lacking(:own_label, number, lack) =>
      "\n  - lot {number} in the register {what_it_lacks(lot, :own_label, lack)}"
  }
}

fn what_it_lacks(lot: Lot, role: Role, lack: Lack) -> Text {
  match lack {
    :missing => "is not in the register"
    :other_crop(crop) => "is another crop, \"{crop}\""
    :other_variety(variety) => "is another variety, \"{variety}\""
    :wrong_year(year) => match role {
      :parent => "was harvested in {year}, after {lot.year}"
      :own_label => "was harvested in {year}, not {lot.year}"
    }
    :unclaimed => "doesn't claim purity"
    :refused => "claims purity, but that claim is refused"
  }
}

// ## Malformed labels and records

pub const not_utf8 = "this line isn't UTF-8 text"

const a_name = "a name, with no | or control characters"
const a_year = "four digits, such as 2026"
const a_number = "ASCII letters, digits and -, with no - at the start, such as 27-1"
const parent_numbers = "(of lot numbers, with none twice, and not the lot's own)"
const source_names = `(a name can't contain , ; ? + | "known" or "possible", or be just "-")`

table expected_in_label(field: Field) -> Text {
  :crop or :variety or :method => a_name
  :year                        => a_year
  :number                      => a_number
  :parents                     => "\"-\" or a list like \"26-1,26-2\" {parent_numbers}"
  :pollen                      => "\"-\" or a list like \"+Known,?Possible,??\" {source_names}"
  :distance                    => "\"-\" or a whole number of m or ft, such as 800m"
  :purity                      => `"pure" or "-"`
}

table expected_in_record(field: Field) -> Text {
  :crop or :variety or :method => a_name
  :year                        => a_year
  :number                      => a_number
  :parents                     => "\"none recorded\" or a list like \"26-1, 26-2\" {parent_numbers}"
  :pollen                      => "\"none recorded\" or a list like {example_sources} {source_names}"
  :distance                    => "\"not recorded\" or a whole number of m or ft, such as 800 m"
  :purity                      => "\"claimed\" or \"not claimed\""
}

const example_sources = `"known Acorn, possible Delicata, unknown"`

fn what_is_wrong(bad: BadField, expected: fn(Field) -> Text) -> Text {
  match bad {
    :breaks_notation(field) => "{field.heading} should be {expected(field)}"
    :source_named_unknown =>
      `a source can't be named "unknown" (write ?? on a label, or just unknown in a record)`
    :source_named_like_ditto =>
      `a source can't be named "=", which on a label means the lot's own variety `
        + "(write the name in full)"
    :ditto_for_forbidden_name =>
      "= stands for the lot's variety, which can't be a source's name {source_names}"
  }
}

pub fn bad_label(label: Str, problem: BadLabel) -> Text {
  match problem {
    :wrong_field_count(found) =>
      "malformed label: it has {found.with_noun("field", "fields")}, but needs these 7: "
        + "crop|variety|year|pollen|isolation|distance|purity, "
        + "or 9 with lot|parents after the year\n{quoted(label)}"
    :bad_field(bad) =>
      "malformed label: {what_is_wrong(bad, expected_in_label)}\n{underlined(label, bad.field())}"
  }
}

// The label has to have all of its fields.
fn underlined(label: Str, field: Field) -> Text {
  widths = printf.replace_control_chars(label).split('|').map(text => unicode.display_width(text))
  at = field.position(has_lineage: widths.size == Field.all.size)
  indent = " ".repeat(widths[..at].sum(width => width + 1))
  underline = "^".repeat(max(widths[at], 1))
  "{quoted(label)}\n{quoted(indent + underline)}"
}

pub fn bad_record_field(line: Str, bad: BadField) -> Text {
  "malformed record: {what_is_wrong(bad, expected_in_record)}\n{quoted(line)}"
}

pub fn bad_layout(lines: [Text], problem: BadLayout) -> Text {
  match problem {
    :unknown_heading(at) => {
      headings = Field.all.map(field => "{field.heading}:").join(" ")
      "malformed record: each line should begin with one of {headings}\n{quoted(lines[at])}"
    }
    :repeated(at, field) =>
      "malformed record: {field.heading} is given twice (a blank line separates records)\n"
        + quoted(lines[at])
    :missing(field) => "malformed record: it has no \"{field.heading}:\" line"
  }
}

// Shows the user's own text, indented below a message.
fn quoted(line: Str) -> Text { "  {printf.replace_control_chars(line)}" }

// ## Malformed tables

pub fn bad_table(problem: isolation.Problem) -> Text {
  reason: Text = match problem {
    :not_csv(kind) => "{kind.message()}"
    :bad_header => "the first line should be crop,method,min_distance"
    :bad_name => "the crop and the method should each be {a_name}"
    :bad_minimum => "min_distance should be \"any\" or a whole number of m or ft, such as 800 m"
    :repeated => "an earlier row has the same crop and method"
  }

  "malformed table: {reason}"
}

// ## Bad registers

pub fn repeated_number(number: Str, earlier_line: Int) -> Text {
  "bad register: lot {number} has the same number as the lot on line {earlier_line}"
}

pub fn own_ancestor(number: Str) -> Text { "bad register: lot {number} is its own ancestor" }
