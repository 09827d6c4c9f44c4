// How far a lot grew from other varieties. A distance keeps the unit that it was measured in, so
// that no conversion ever rounds it.

pub table Unit | symbol: Str | tenths_of_mm: u16 {
  meters       | "m"         | 10_000
  feet         | "ft"        | 3_048
}

pub type Amount = Int where it >= 0
pub data Distance { amount: Amount, unit: Unit }

// Reads "800m" or "800 m".
pub fn Distance.read(text: Str) -> Distance? {
  if text.strip_suffix(Unit.meters.symbol) is some(number) { return measured(number, :meters) }
  measured(try text.strip_suffix(Unit.feet.symbol), :feet)
}

fn measured(number: Str, unit: Unit) -> Distance? {
  Distance { amount: try number.trim_suffix(" ").parse_digits(10), unit }
}

pub fn Distance.compact(self) -> Text { "{@amount}{@unit.symbol}" }

pub fn Distance.readable(self) -> Text { "{@amount} {@unit.symbol}" }

pub fn Distance.is_at_least(self, other: Distance) -> Bool { @length() >= other.length() }

fn Distance.length(self) -> i128 { i128(@amount) * i128(@unit.tenths_of_mm) }
