// The two conversions. Each one refuses a purity claim that the lot's record, its parents or its
// own label in the register don't support.
import ./descent { Flaw, Judge }
import ./label { Style }
import ./lot { Lot }
import ./purity { Shortfall }
import ./record

pub data Refusal { lot: Lot, shortfalls: List<Shortfall>, flaws: List<Flaw> = [] }

pub fn to_record(judge: Judge, text: Str) -> List<Text> {
  // The record holds the same lot as the label, and never an unsupported claim.
  claim if succeeds { record.read(result) == label.read(text) }
  claim if succeeds { judge.accepts(record.read(result)) }
  claim if succeeds {
    label.read(text) returns lot
      and label.says(text, lot)
      and judge.accepts(lot)
      and result == record.record_lines(lot)
  }

  // A well-formed label is refused only for its claim, and with all of the reasons.
  claim if label.read(text) returns lot {
    if judge.accepts(lot) {
      succeeds
    } else {
      fails Refusal(refused)
        and refused.lot == lot
        and refused.shortfalls == purity.shortfalls(judge.rules, lot)
        and refused.flaws == judge.flaws(lot)
    }
  }

  lot = label.read(text)
  check_claim(judge, lot)
  record.write(lot)
}

pub fn to_label(judge: Judge, lines: [Text], style: Style = :full) -> Text {
  // The label holds the same lot as the record, and never an unsupported claim.
  claim if succeeds { label.read(result) == record.read(lines) }
  claim if succeeds { judge.accepts(label.read(result)) }
  claim if succeeds {
    record.read(lines) returns lot
      and record.says(lines, lot)
      and judge.accepts(lot)
      and result == label.label_text(lot, style)
  }

  // A well-formed record is refused only for its claim, and with all of the reasons.
  claim if record.read(lines) returns lot {
    if judge.accepts(lot) {
      succeeds
    } else {
      fails Refusal(refused)
        and refused.lot == lot
        and refused.shortfalls == purity.shortfalls(judge.rules, lot)
        and refused.flaws == judge.flaws(lot)
    }
  }

  lot = record.read(lines)
  check_claim(judge, lot)
  label.write(lot, style)
}

fn check_claim(judge: Judge, lot: Lot) {
  claim succeeds == judge.accepts(lot)
  claim if fails Refusal(refused) {
    refused.lot == lot
      and refused.shortfalls == purity.shortfalls(judge.rules, lot)
      and refused.flaws == judge.flaws(lot)
  }

  shortfalls = purity.shortfalls(judge.rules, lot)
  flaws = judge.flaws(lot)
  if not (shortfalls.is_empty() and flaws.is_empty()) { fail Refusal { lot, shortfalls, flaws } }
}

// A lot that's been written once comes back as the very same label, in the style that's asked for,
// so any number of further conversions changes nothing.
pub proof fn there_and_back(judge: Judge, lot: Lot, first: Style, again: Style) {
  require judge.accepts(lot)

  claim to_label(judge, to_record(judge, label.write(lot, first)), again) == label.write(lot, again)
}

// A record that can't be written in full can't be written short either, and for the same reason.
pub proof fn fails_in_any_style(judge: Judge, lines: [Text]) {
  claim if to_label(judge, lines, :full) fails record.BadLayout(a) {
    to_label(judge, lines, :short) fails record.BadLayout(b) and a == b
  }

  claim if to_label(judge, lines, :full) fails lot.BadField(a) {
    to_label(judge, lines, :short) fails lot.BadField(b) and a == b
  }

  claim if to_label(judge, lines, :full) fails Refusal(a) {
    to_label(judge, lines, :short) fails Refusal(b) and identical(a, b)
  }
}
