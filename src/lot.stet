// What's known about one batch of saved seed. A label and a record are two ways to write it down.
import unicode
import ./distance { Distance }
import ./lineage { Lineage, Number }

pub data Lot {
  crop: Name,
  variety: Name,
  year: Year,
  lineage: Lineage? = none,
  pollen: List<Source>,  // It's empty if no source was recorded.
  method: Name,
  distance: Distance?,
  is_claimed_pure: Bool,
} where not has_source_named_like_ditto(pollen, variety)

pub fn Lot.parents(self) -> [Number] {
  claim if @lineage is some(own) { result == own.parents } else { result.is_empty() }

  if @lineage is some(own) { own.parents } else { [] }
}

pub type Source = known(SourceName) | possible(SourceName) | unknown

// On a label, this stands in a source's name for the lot's own variety.
pub const ditto = "="

// Whether a label takes this for the mark. What's malformed in a name is malformed beside the mark
// too, though matching passes over it.
pub fn is_ditto(text: Str) -> Bool {
  text == ditto or (looks_like_ditto(text) and SourceName.of(text) is not none)
}

// For a source's name, this is the same as having the mark's `match_key`, as a test checks. It
// avoids `match_key` because every source is asked about, and a key is a new copy of the name.
pub fn looks_like_ditto(name: Str) -> Bool {
  name == ditto or unicode.trim_where(name, char => not is_visible(char)) == ditto
}

// Whether a source has a name that a label would take for the lot's variety, though it isn't.
pub fn has_source_named_like_ditto(pollen: [Source], variety: Str) -> Bool {
  pollen.any(source => {
    source is :known(name) | :possible(name) and name != variety and looks_like_ditto(name)
  })
}

pub type Year = Int where 1000 <= it <= 9999

pub type Name = Text where is_name(it)

// Refusing these marks stops "Acorn?", "Acorn+Delicata" or "Acorn possible Delicata" from passing
// for the name of one known source. A name goes into both forms, so it may have neither's marks.
// Nor may it be "-", which "?-" would wear down to, or "unknown", which names no variety.
pub type SourceName = Text
  where is_name(it),
    not it.has(','),
    not it.has(';'),
    not it.has('?'),
    not it.has('+'),
    it != "-",
    not has_source_mark(it),
    not has_mark_of_another_script(it),
    not is_called_unknown(it)

// A reader drops this from the start of a file, which is where the first label's crop goes.
pub const byte_order_mark = "\u{feff}"

fn is_name(text: Str) -> Bool {
  not text.is_empty()
    and text.trim() == text
    and not text.has('|')
    and not text.has('\n')  // The last test implies this, but the prover can't see that.
    and not text.starts_with(byte_order_mark)
    and text.char_list().any(is_visible)
    and not text.char_list().any(char => char.is_unsafe_to_print())
}

fn is_visible(char: Char) -> Bool {
  not char.is_space() and not unicode.is_default_ignorable(char)
}

// Two names match when they have the same key. What can't be seen is left out first, since it may
// come between two spaces, or between a letter and its accent.
pub fn match_key(name: Str) -> Text {
  // Most names have nothing to leave out, and this saves copying them.
  if name.bytes.all(byte => byte is ' '..='~') and not name.contains("  ") {
    return unicode.name_key(name)
  }

  var seen = ""
  for char in name.chars {
    if not unicode.is_default_ignorable(char) { seen.push_char(char) }
  }

  unicode.name_key(unicode.words(seen).join(" "))
}

fn is_called_unknown(name: Str) -> Bool { match_key(name) == "unknown" }

// Whether a second source could begin inside this name, after a comma that's been lost. The space
// may have been lost too, so the words needn't stand alone. A name may still begin with
// "unknown", and have the word "Unknown" or "Impossible".
fn has_source_mark(name: [u8]) -> Bool {
  any at in 0..name.size {
    match name[at] {
      'k' => name[at..].starts_with("known")
        and name[..at] != "un"
        and not name[..at].ends_with("Un")
      'p' => name[at..].starts_with("possible") and not name[..at].ends_with("Im")
      else => false
    }
  }
}

// A reader takes "Acorn？" for a doubt just as much as "Acorn?". Normalizing turns the full-width,
// small and doubled forms of a mark into the plain one, and the Greek question mark into ";".
fn has_mark_of_another_script(name: Str) -> Bool {
  name.char_list().any(char => {
    Int(char) > 127 and unicode.nfkc("{char}").char_list().any(is_mark)
  })
}

fn is_mark(char: Char) -> Bool {
  match char {
    '?' | ',' | ';' | '+' => true
    '¿' | '、' | '❓' | '❔' | '➕' => true
    '\u{55e}' | '\u{55d}' => true                 // Armenian ? and ,
    '\u{61f}' | '\u{60c}' | '\u{61b}' => true     // Arabic ? , and ;
    '\u{1367}' | '\u{1363}' | '\u{1364}' => true  // Ethiopic ? , and ;
    else => false
  }
}

// The parts of a lot, in the order that labels and records give them.
pub table Field | heading: Str {
  crop          | "Crop"
  variety       | "Variety"
  year          | "Harvest year"
  number        | "Lot"
  parents       | "Parents"
  pollen        | "Pollen"
  method        | "Isolation"
  distance      | "Distance"
  purity        | "Purity"
}

const fields_without_lineage = Field.all.filter(field => field is not :number | :parents)

// The fields of a label or a record, in order.
pub fn layout(has_lineage: Bool) -> [Field] {
  if has_lineage { Field.all } else { fields_without_lineage }
}

// This is worked out when the program is built, which saves a search for each field of each label.
const positions_without_lineage = Field.all.map(field => fields_without_lineage.find(field))

// Where this field comes in the layout, from 0.
pub inline fn Field.position(self, has_lineage: Bool) -> Size {
  if has_lineage { return Int(self) }
  positions_without_lineage[Int(self)] else panic("only a lot with a lineage has this field")
}

// What's wrong with the text of one field.
pub type BadField =
  | breaks_notation(Field)
  // A known or a possible source has "unknown" for its name.
  | source_named_unknown
  // In a record, a source's name matches "=", which its label would turn into the lot's variety.
  | source_named_like_ditto
  // On a label, "=" stands for a variety that no source may be called, so no record could hold it.
  | ditto_for_forbidden_name

pub fn BadField.field(self) -> Field {
  match self {
    :breaks_notation(field) => field
    :source_named_unknown | :source_named_like_ditto | :ditto_for_forbidden_name => :pollen
  }
}

pub fn read_name(text: Str, field: Field) -> Name {
  claim every name: Name {
    if text == name { succeeds and result == name }
  }

  claim if succeeds { result == text }

  Name.of(text) else fail BadField.breaks_notation(field)
}

pub fn read_source_name(text: Str) -> SourceName {
  claim every name: SourceName {
    if text == name { succeeds and result == name }
  }

  claim if succeeds { result == text }

  if SourceName.of(text) is some(name) { return name }
  if is_called_unknown(text) { fail BadField.source_named_unknown }
  fail BadField.breaks_notation(:pollen)
}

pub fn read_year(text: Str) -> Year {
  claim every year: Year {
    if text == decimal(year) { succeeds and result == year }
  }

  // A year has just one spelling, so it's written back as it was recorded.
  claim if succeeds { text == decimal(result) }

  if text.starts_with("0") { fail BadField.breaks_notation(:year) }
  number = text.parse_digits(10) else fail BadField.breaks_notation(:year)
  proof one_decimal(text)
  Year.of(number) else fail BadField.breaks_notation(:year)
}

pub fn read_distance(text: Str) -> Distance {
  Distance.read(text) else fail BadField.breaks_notation(:distance)
}

// However it's spelled, pollen that nobody can name never passes for a known or a possible source.
pub proof fn is_never_named_unknown(source: Source) {
  claim if source is :known(name) | :possible(name) { match_key(name) != "unknown" }
}

// A word of the record's notation never follows a space in a source's name.
pub proof fn has_no_word(name: SourceName, at: Int) {
  claim if 0 < at < name.size and name[at - 1] == ' ' {
    rest = name.bytes[at..]
    not (rest.starts_with("known") or rest.starts_with("possible") or rest.starts_with("unknown"))
  }
}
