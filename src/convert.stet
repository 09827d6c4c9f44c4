// The two conversions. Each one refuses a purity claim that the lot's record doesn't support.
import ./isolation { Table }
import ./label
import ./lot { Lot }
import ./purity { Shortfall, is_honest }
import ./record

pub data Refusal { lot: Lot, shortfalls: List<Shortfall> }

pub fn to_record(rules: Table, text: Str) -> List<Text> {
  // The record holds the same lot as the label, and never an unsupported claim.
  claim if succeeds { record.read(result) == label.read(text) }
  claim if succeeds { is_honest(rules, record.read(result)) }
  claim if succeeds {
    label.read(text) returns lot
      and label.says(text, lot)
      and is_honest(rules, lot)
      and result == record.record_lines(lot)
  }

  // A well-formed label is refused only for its claim, and with all of the reasons.
  claim if label.read(text) returns lot {
    if is_honest(rules, lot) {
      succeeds
    } else {
      fails Refusal(refused)
        and refused.lot == lot
        and refused.shortfalls == purity.shortfalls(rules, lot)
    }
  }

  lot = label.read(text)
  check_claim(rules, lot)
  record.write(lot)
}

pub fn to_label(rules: Table, lines: [Text]) -> Text {
  // The label holds the same lot as the record, and never an unsupported claim.
  claim if succeeds { label.read(result) == record.read(lines) }
  claim if succeeds { is_honest(rules, label.read(result)) }
  claim if succeeds {
    record.read(lines) returns lot
      and record.says(lines, lot)
      and is_honest(rules, lot)
      and result == label.label_text(lot)
  }

  // A well-formed record is refused only for its claim, and with all of the reasons.
  claim if record.read(lines) returns lot {
    if is_honest(rules, lot) {
      succeeds
    } else {
      fails Refusal(refused)
        and refused.lot == lot
        and refused.shortfalls == purity.shortfalls(rules, lot)
    }
  }

  lot = record.read(lines)
  check_claim(rules, lot)
  label.write(lot)
}

fn check_claim(rules: Table, lot: Lot) {
  shortfalls = purity.shortfalls(rules, lot)
  if not shortfalls.is_empty() { fail Refusal { lot, shortfalls } }
}

// A lot that's been written once comes back as the very same label, so any number of further
// conversions changes nothing.
pub proof fn there_and_back(rules: Table, lot: Lot) {
  require is_honest(rules, lot)

  claim to_label(rules, to_record(rules, label.write(lot))) == label.write(lot)
}
