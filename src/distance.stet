// How far a lot grew from other varieties. A distance keeps the unit that it was measured in, so
// that no conversion ever rounds it.

pub table Unit | symbol: Str | tenths_of_mm: u16 {
  meters       | "m"         | 10_000
  feet         | "ft"        | 3_048
}

// The claims spell a distance by this table, so they'd all hold with the symbols swapped.
claim Unit.meters.symbol == "m" and Unit.feet.symbol == "ft"

pub type Amount = Int where it >= 0
pub data Distance { amount: Amount, unit: Unit }

// Reads "800m" or "800 m".
pub fn Distance.read(text: Str) -> Distance? {
  claim every distance: Distance {
    if text == compact_text(distance) or text == readable_text(distance) { result == distance }
  }

  claim every distance: Distance { (result == distance) == spells(text, distance) }

  if text.strip_suffix(Unit.meters.symbol) is some(number) { return measured(number, :meters) }
  measured(try text.strip_suffix(Unit.feet.symbol), :feet)
}

fn measured(number: Str, unit: Unit) -> Distance? {
  claim every amount: Amount {
    if number == decimal(amount) or number == decimal(amount) + " " {
      result == Distance { amount, unit }
    }
  }

  Distance { amount: try number.trim_suffix(" ").parse_digits(10), unit }
}

pub fn Distance.compact(self) -> Text {
  claim result == compact_text(self)

  "{@amount}{@unit.symbol}"
}

pub fn Distance.readable(self) -> Text {
  claim result == readable_text(self)

  "{@amount} {@unit.symbol}"
}

pub fn Distance.is_at_least(self, other: Distance) -> Bool { @length() >= other.length() }

fn Distance.length(self) -> i128 { i128(@amount) * i128(@unit.tenths_of_mm) }

// ## The spellings, for the proofs

// Digits, perhaps a space, and then the unit.
pub spec fn spells(text: [u8], distance: Distance) -> Bool {
  text.strip_suffix(distance.unit.symbol) is some(number)
    and (number.strip_suffix(" ") else number).parse_digits(10) == distance.amount
}

pub spec fn compact_text(distance: Distance) -> [u8] {
  decimal(distance.amount) + distance.unit.symbol
}

pub spec fn readable_text(distance: Distance) -> [u8] {
  decimal(distance.amount) + " " + distance.unit.symbol
}

pub proof fn spells_itself(distance: Distance) {
  claim spells(compact_text(distance), distance) and spells(readable_text(distance), distance)
}
