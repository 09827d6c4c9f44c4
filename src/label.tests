import ./blanks { blank_chars }

const doubtful = "squash|Delicata|2026|+Delicata,?Acorn,??|distance|200m|-"
const numbered = "squash|Delicata|2027|27-b|26-2,A26|?Acorn,??|bag|-|-"

test "the notation, worked by hand" {
  squash = Lot {
    crop: "squash",
    variety: "Delicata",
    year: 2026,
    pollen: [:known("Delicata"), :possible("Acorn"), :unknown],
    method: "distance",
    distance: Distance { amount: 200, unit: :meters },
    is_claimed_pure: false,
  }

  expect write(squash) == doubtful
  expect read(doubtful) == squash

  bagged = Lot { ..squash, pollen: [], method: "bag", distance: none, is_claimed_pure: true }
  expect write(bagged) == "squash|Delicata|2026|-|bag|-|pure"
  expect read("squash|Delicata|2026|-|bag|-|pure") == bagged
}

test "every lot reads back" (written: Lot) { expect read(write(written)) == written }

test "spaces around fields and sources are ignored" {
  spaced = " squash | Delicata | 2026 | + Delicata, ?Acorn , ?? | distance | 200 m | - "
  expect write(read(spaced)) == doubtful
}

test "every lot reads back, however it's spaced" (written: Lot, gaps: [u8; 5]) {
  gap = gaps.map(n => ["", " ", "  ", "\t"][n % 4])
  sources = written.pollen.map(source => match source {
    :known(name) => "+{gap[0]}{name}"
    :possible(name) => "?{gap[0]}{name}"
    :unknown => "??"
  })

  var fields = write(written).split('|').map(field => "{gap[1]}{field}{gap[2]}")
  if not sources.is_empty() { fields[fields.size - 4] = sources.join("{gap[3]},{gap[4]}") }
  expect read(fields.join("|")) == written
}

test "repeated and conflicting sources are kept as they are" {
  label = "kale|Lacinato|2025|??,?A,+A,?A,??,?-B,+--,+unknown bean|none|-|-"
  expect write(read(label)) == label
}

test "a label that's cut short is malformed" {
  label = each(doubtful, numbered, "tomato|Brandywine|2026|-|bag|-|pure")
  expect read(label[..each(0..label.size)]) fails _
}

test "a label that loses one mark of doubt is malformed" {
  label = each(doubtful, numbered, "squash|Delicata|2026|?=,+=, ? = |bag|-|-")
  for at, byte in label.bytes {
    if byte != '?' { continue }
    expect read(label[..at] + label[at + 1..]) fails :bad_field(:breaks_notation(:pollen))
  }
}

test "no good pollen of up to five signs is still good once it loses a ?" {
  var texts: List<Text> = [""]
  for _ in 0..5 {
    texts = texts.flat_map(text => "?+-, A=".char_list().map(sign => "{text}{sign}"))
    for pollen in texts {
      _ = read("squash|Delicata|2026|{pollen}|bag|-|-") catch _ { continue }
      for at, byte in pollen.bytes {
        if byte != '?' { continue }
        worn = pollen[..at] + pollen[at + 1..]
        expect read("squash|Delicata|2026|{worn}|bag|-|-") fails :bad_field(
          :breaks_notation(:pollen)
        )
      }
    }
  }
}

test "a label that loses a comma is malformed" {
  first = each("+Delicata", "?Delicata", "??", "+=", "?=")
  second = each("+Acorn", "?Acorn", "??", "+=", "?=")
  expect read("squash|Delicata|2026|{first}{each("", " ")}{second}|bag|-|-") fails :bad_field(
    :breaks_notation(:pollen)
  )
}

test "a source needs a mark and a name" {
  pollen = each("", "Acorn", "?", "+", "???", "+Acorn?", "+?Acorn", "+A,", "+A,-", "+A;?B", "+A ?B")
  expect read("squash|Delicata|2026|{pollen}|bag|-|-") fails :bad_field(:breaks_notation(:pollen))
}

test "the faulty field is named" {
  expect read("|b|2026|-|c|-|-") fails :bad_field(:breaks_notation(:crop))
  expect read("a||2026|-|c|-|-") fails :bad_field(:breaks_notation(:variety))
  expect read("a|b|26|-|c|-|-") fails :bad_field(:breaks_notation(:year))
  expect read("a|b|2026|-||-|-") fails :bad_field(:breaks_notation(:method))
  expect read("a|b|2026|-|c|800|-") fails :bad_field(:breaks_notation(:distance))
  expect read("a|b|2026|-|c|-|pure?") fails :bad_field(:breaks_notation(:purity))
  expect read("a|b|2026|-|c|-|-|") fails :wrong_field_count(8)
}

test "a number and parents come after the year, and are written back as typed" {
  expect read(numbered).lineage == Lineage { number: "27-b", parents: ["26-2", "A26"] }
  expect write(read(numbered.replace("27-b|26-2,", " 27-b | 26-2 , "))) == numbered

  first = "squash|Delicata|2026|26-1|-|-|bag|-|pure"
  expect read(first).lineage == Lineage { number: "26-1", parents: [] }
  expect write(read(first)) == first
}

// ## The ditto mark

test "a ditto mark is the variety as the label spells it" {
  expect read("tomato| green  ZEBRA |2026|+=,?Roma, ?\t= ,+=|bag|-|-").pollen == [
    :known("green  ZEBRA"),
    :possible("Roma"),
    :possible("green  ZEBRA"),
    :known("green  ZEBRA"),
  ]
}

test "a ditto mark needs its + or ?" {
  pollen = each("=", "+A,=", "=+", "=?", "??=", "+?=", "+=?")
  expect read("squash|Delicata|2026|{pollen}|bag|-|-") fails :bad_field(:breaks_notation(:pollen))
}

test "a longer name, or one that only looks like the mark, is an ordinary name" {
  name = each("=A", "F2=B", "==", "= =", "＝", "＝\u{a0}", "=\u{200b}=", "=\u{338}")
  label = "squash|Delicata|2026|+{name},?{name}|bag|-|-"
  expect write(read(label)) == label
}

// It's none if the label is malformed.
fn pollen_named(name: Str) -> List<Source>? {
  squash = read("squash|Delicata|2026|+{name},?{name}|bag|-|-") catch _ { return none }
  squash.pollen
}

test "no blank changes a ditto mark, unless it would make any name malformed" {
  own: List<Source> = [:known("Delicata"), :possible("Delicata")]
  for blank in blank_chars {
    for name in ["={blank}", "{blank}=", "\u{a0}{blank} = {blank}\u{200b}"] {
      is_allowed = pollen_named(name.replace("=", "A")) is not none
      expect pollen_named(name) == if is_allowed { own } else { none }
    }
  }
}

test "the mark means nothing special in other fields" {
  label = each("=|Delicata|2026|-|=|-|-", "squash|=|2026|+=,?=|bag|-|-")
  expect write(read(label)) == label
  expect read("squash|Delicata|2026|7|=|-|bag|-|-") fails :bad_field(:breaks_notation(:parents))
}

test "a ditto mark can't give a source a name that's ruled out" {
  rest = "2026|{each("+=", "??,?=")}|bag|-|-"
  for variety in ["Unknown", "UN\u{200b}known"] {
    expect read("squash|{variety}|{rest}") fails :bad_field(:source_named_unknown)
  }

  for variety in ["Acorn?", "Acorn？", "Sugar+", "Red, possible Blue", "A;B", "well-known", "-"] {
    expect read("squash|{variety}|{rest}") fails :bad_field(:ditto_for_forbidden_name)
  }
}

test "a short label has the mark only where it would come back as the same spelling" {
  label =
    "squash|Blue Kuri|2026|?Blue Kuri,+blue kuri,??,+Blue  Kuri,+Blue Kuri,?Blue Kuri 2|bag|-|-"
  expect write(read(label), :short)
    == "squash|Blue Kuri|2026|?=,+blue kuri,??,+Blue  Kuri,+=,?Blue Kuri 2|bag|-|-"
}

// With so few names, a source is often the variety, or nearly so.
const few_names: List<Text> = ["A", "a", "A\u{200b}", "A B", "A\u{a0}B", "=A", "聖護院"]

test "a short label reads back, and is no longer" (
  generated: Lot,
  variety: u8,
  sources: List<(Bool, u8)>,
) {
  name = few_names[variety % few_names.size]
  var full: List<Text> = ["??"], short: List<Text> = ["??"]
  for (is_known, pick) in sources {
    mark = if is_known { "+" } else { "?" }
    source = few_names[pick % few_names.size]
    full.push("{mark}{source}")
    short.push(if source == name { "{mark}=" } else { "{mark}{source}" })
  }

  label = "{generated.crop}|{name}|2026|{full.join(",")}|{generated.method}|-|-"
  expect write(read(label), :short)
    == "{generated.crop}|{name}|2026|{short.join(",")}|{generated.method}|-|-"

  for written in [read(label), generated] {
    expect read(write(written, :short)) == written
    expect write(written, :short).size <= write(written).size
    expect write(written, :short).char_count() <= write(written).char_count()
  }
}
