// How far a lot grew from other varieties. A distance keeps the unit that it was measured in, so
// that no conversion ever rounds it.
import unicode

pub table Unit | symbol: Str | tenths_of_mm: u16 {
  meters       | "m"         | 10_000
  feet         | "ft"        | 3_048
}

// The claims spell a distance by this table, so they'd all hold with the symbols swapped.
claim Unit.meters.symbol == "m" and Unit.feet.symbol == "ft"

pub type Amount = Int where it >= 0
pub data Distance { amount: Amount, unit: Unit }

// Reads "800m" or "800 m", whose space may be of any kind.
pub fn Distance.read(text: Str) -> Distance? {
  claim every distance: Distance {
    if text == compact_text(distance) or text == readable_text(distance) { result == distance }
  }

  claim every distance: Distance { (result == distance) == spells(text, distance) }

  if text.strip_suffix(Unit.meters.symbol) is some(number) { return measured(number, :meters) }
  measured(try text.strip_suffix(Unit.feet.symbol), :feet)
}

fn measured(number: Str, unit: Unit) -> Distance? {
  claim every amount: Amount {
    if number == decimal(amount) or number == decimal(amount) + " " {
      result == Distance { amount, unit }
    }
  }

  end = number.skip(0, digits)
  if not is_gap(number.bytes[end..]) { return none }
  Distance { amount: try number.bytes[..end].parse_digits(10), unit }
}

const digits = ascii_set("0123456789")

// Nothing, or one space of any kind.
fn is_gap(text: [u8]) -> Bool {
  if text == "" or text == " " { return true }
  (char, size) = text.decode_char(0) else return false
  size == text.size and unicode.category(char) == :space_separator
}

pub fn Distance.compact(self) -> Text {
  claim result == compact_text(self)

  "{@amount}{@unit.symbol}"
}

pub fn Distance.readable(self) -> Text {
  claim result == readable_text(self)

  "{@amount} {@unit.symbol}"
}

pub fn Distance.is_at_least(self, other: Distance) -> Bool { @length() >= other.length() }

fn Distance.length(self) -> i128 { i128(@amount) * i128(@unit.tenths_of_mm) }

// ## The spellings, for the proofs

// Digits, perhaps one space of any kind, and then the unit.
pub spec fn spells(text: [u8], distance: Distance) -> Bool {
  number = text.strip_suffix(distance.unit.symbol) else return false
  end = number.skip(0, digits)
  number[..end].parse_digits(10) == distance.amount
    and (end == number.size or is_one_space(number[end..]))
}

spec fn is_one_space(text: [u8]) -> Bool {
  text == " "
    or (text.size <= 4  // No character is longer, and `decode_char` needs some limit.
      and text.decode_char(0) is some((char, size))
      and size == text.size
      and unicode.category(char) == :space_separator)
}

pub spec fn compact_text(distance: Distance) -> [u8] {
  decimal(distance.amount) + distance.unit.symbol
}

pub spec fn readable_text(distance: Distance) -> [u8] {
  decimal(distance.amount) + " " + distance.unit.symbol
}

pub proof fn spells_itself(distance: Distance) {
  claim spells(compact_text(distance), distance) and spells(readable_text(distance), distance)
}
