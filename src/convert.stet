// The two conversions. Each one refuses a purity claim that the lot's record doesn't support.
import ./isolation { Table }
import ./label
import ./lot { Lot }
import ./purity { Shortfall }
import ./record

pub data Refusal { lot: Lot, shortfalls: List<Shortfall> }

pub fn to_record(rules: Table, text: Str) -> List<Text> {
  lot = label.read(text)
  check_claim(rules, lot)
  record.write(lot)
}

pub fn to_label(rules: Table, lines: [Text]) -> Text {
  lot = record.read(lines)
  check_claim(rules, lot)
  label.write(lot)
}

fn check_claim(rules: Table, lot: Lot) {
  shortfalls = purity.shortfalls(rules, lot)
  if not shortfalls.is_empty() { fail Refusal { lot, shortfalls } }
}
