import ./blanks { blank_chars }

test "names may have accents, punctuation and any script" {
  name = each("Rouge Vif d'Étampes", "squash, winter", "Hopi/Navajo #2", "Brandywine?", "聖護院")
  expect read_name(name, :variety) == name
}

test "a name can't be blank, split a label or disturb a terminal" {
  name = each("", " ", "\u{a0}", " kale", "a|b", "a\nb", "a\tb", "\u{1b}[2J", "a\u{202e}b")
  expect read_name(name, :crop) fails :breaks_notation(:crop)
  expect read_source_name(name) fails :breaks_notation(:pollen)
}

test "a name has to have something that can be seen" {
  for blank in blank_chars {
    for name in ["{blank}", "{blank} \u{a0}{blank}"] {
      expect read_name(name, :variety) fails :breaks_notation(:variety)
      expect read_source_name(name) fails :breaks_notation(:pollen)
    }
  }
}

test "a name may have an invisible joiner among its letters, as Persian needs" {
  name = "گوجه\u{200c}فرنگی"
  expect read_name(name, :crop) == name
}

test "a source's name can't hide a doubt or a second source" {
  name = each(
    "Acorn?",
    "Acorn; possible Delicata",
    "Acorn, unknown",
    "Acorn+Delicata",
    "Acorn possible Delicata",
    "Acorn/known Delicata",
    "Acorn unknown",
    "Acorn (possible)",
    "possible Acorn",
    "well-known Acorn",
  )

  expect read_source_name(name) fails :breaks_notation(:pollen)
}

// Every character that Unicode counts as a form of one of these, such as "？" or "⁇" for "?".
fn forms_of(marks: Str) -> List<Char> {
  plain = marks.char_list()
  var forms = List<Char>()
  for code in u32(0)..0x2_0000 {
    char = Char.of(code) else continue
    if unicode.nfkc("{char}").char_list().any(part => plain.has(part)) { forms.push(char) }
  }

  forms
}

test "a source's name can't hold a mark, on whichever keyboard it's typed" {
  spanish = "¿"
  armenian = "՞՝"
  arabic = "؟،؛"
  ethiopic = "፧፣፤"
  japanese = "、"
  emoji = "❓❔➕"
  for mark in forms_of(",;?+" + spanish + armenian + arabic + ethiopic + japanese + emoji) {
    for name in ["Acorn{mark}", "Acorn{mark}Delicata", "聖護院 {mark} 桜島"] {
      expect read_source_name(name) fails :breaks_notation(:pollen)
    }
  }
}

test "a source's name can't have a + anywhere, or be just -" {
  expect read_source_name(each("+Acorn", "+", "Sugar+", "-")) fails :breaks_notation(:pollen)
}

test "a source's name may be in any script, with its other punctuation" {
  name =
    each("Rouge Vif d’Étampes", "聖護院・丸（早生）", "Jalapeño ¡Olé!", "ملوخية", "ጤፍ", "Ծիրան")
  expect read_source_name(name) == name
}

test "a source's name may resemble a mark" {
  name =
    each("Unknown Red", "Great Unknown Red", "unknown bean", "Mission Impossible", "Well-Known")
  expect read_source_name(name) == name
}

test "a doubt in other words is part of the name" {
  name = each("Acorn (maybe)", "Delicata Possible Acorn")
  expect read_source_name(name) == name
}

test "a year is written in full" {
  expect read_year("1000") == 1000 and read_year("9999") == 9999
  expect read_year(each("", "26", "999", "0026", "20266", "+2026", "2O26")) fails :breaks_notation(
    :year
  )
}

test "a year with a leading zero is malformed, and isn't rewritten" {
  expect read_year(each("02026", "002026")) fails :breaks_notation(:year)
}

test "no spelling of unknown is a source's name" (letters: [(Bool, u8); 7], ends: [u8; 2]) {
  unseen = ["", "\u{200b}", "\u{ad}", "\u{2060}\u{fe0f}"]
  padding = ["", "\u{a0}", "\u{3000} \u{200b}", "\u{200d}"]
  var name: Text = padding[ends[0] % 4]
  for at, (is_upper, after) in letters {
    name.push(if is_upper { "UNKNOWN"[at] } else { "unknown"[at] })
    name.add(unseen[after % 4])
  }

  name.add(padding[ends[1] % 4])
  expect read_source_name(name) fails :source_named_unknown
  expect read_name(name, :variety) == name
}

test "a name is the ditto mark exactly when it matches =" {
  // These planes have all of Unicode's signs, spaces and invisible characters.
  plane = each(0, 1, 14)
  for code in plane * 0x1_0000..(plane + 1) * 0x1_0000 {
    char = Char.of(u32(code)) else continue
    for text in ["{char}", "={char}", "{char}="] {
      expect is_ditto(text)
        == (SourceName.of(text) is not none and match_key(text) == match_key("="))
    }
  }
}

test "a field's position is its place in the layout" {
  has_lineage = each(false, true)
  for at, field in layout(has_lineage) { expect field.position(has_lineage) == at }
}
