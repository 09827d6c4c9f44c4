// A lot's number, and the numbers of the lots that were sown to grow it.
import ./lot { BadField }
import ./separated { is_item, is_line, joins_into_item, splits_back }

pub type Number = Text where is_number(it)

// The parents are in their written order, and there are none if none was recorded.
pub data Lineage { number: Number, parents: List<Number> } where has_no_repeat(number, parents)

// How a list of parents is spelled.
pub table Notation | no_parents: Str | after_comma: Str {
  on_label         | "-"             | ""
  in_record        | "none recorded" | " "
}

fn is_number(text: Str) -> Bool {
  not text.is_empty()
    and text[0] != '-'
    and text.bytes.all(byte => byte is 'a'..='z' | 'A'..='Z' | '0'..='9' | '-')
}

// Two numbers match when they have the same key.
pub fn number_key(number: Str) -> Text { number.lower_ascii() }

fn has_no_repeat(number: Str, parents: [Number]) -> Bool {
  claim result == every at, parent in parents {
    number_key(parent) != number_key(number)
      and every earlier in parents[..at] { number_key(earlier) != number_key(parent) }
  }

  keys = Set.of(parents.map(parent => number_key(parent)))
  keys.size == parents.size and not keys.has(number_key(number))
}

pub fn Lineage.read(number_text: Str, parents_text: Str, notation: Notation) -> Lineage {
  claim if succeeds {
    number_text == result.number and lists(parents_text, result.parents, notation)
  }

  claim every meant: Lineage {
    if number_text == meant.number and lists(parents_text, meant.parents, notation) {
      succeeds and result == meant
    }
  }

  number = Number.of(number_text) else fail BadField.breaks_notation(:number)
  parents = read_parents(parents_text, notation)
  if not has_no_repeat(number, parents) { fail BadField.breaks_notation(:parents) }
  Lineage { number, parents }
}

fn read_parents(text: Str, notation: Notation) -> List<Number> {
  claim if succeeds { lists(text, result, notation) }
  claim every meant: List<Number> {
    if lists(text, meant, notation) { succeeds and result == meant }
  }

  if text == notation.no_parents { return [] }
  text.split(',').list().map(item => read_parent(item.trim()))
}

fn read_parent(text: Str) -> Number { Number.of(text) else fail BadField.breaks_notation(:parents) }

pub fn write_parents(parents: [Number], notation: Notation) -> Text {
  claim result == listing(parents, notation)

  if parents.is_empty() { notation.no_parents } else { parents.join(",{notation.after_comma}") }
}

// ## The spellings, for the proofs

// There's one parent for each item between commas, in the same order.
pub spec fn lists(text: [u8], parents: [Number], notation: Notation) -> Bool {
  if parents.is_empty() { return text == notation.no_parents }
  items = text.parts(',')
  items.size == parents.size and every i, parent in parents { items[i].trim() == parent }
}

pub spec fn listing(parents: [Number], notation: Notation) -> [u8] {
  if parents.is_empty() { notation.no_parents } else { parents.join("," + notation.after_comma) }
}

pub proof fn lists_itself(lineage: Lineage, notation: Notation) {
  spec text = listing(lineage.parents, notation)
  claim lists(text, lineage.parents, notation)
  claim is_item(text, '|') and is_line(text)
  claim is_item(lineage.number, '|') and is_line(lineage.number)

  if lineage.parents.size > 0 {
    splits_back(lineage.parents, ',', notation.after_comma)
    joins_into_item(lineage.parents, "," + notation.after_comma, '|')
    joins_into_item(lineage.parents, "," + notation.after_comma, '\n')
  }
}

pub proof fn lists_just_one(text: [u8], a: [Number], b: [Number], notation: Notation) {
  require lists(text, a, notation), lists(text, b, notation)

  claim a == b
}
