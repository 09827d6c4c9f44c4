test "names may have accents, punctuation and any script" {
  name = each("Rouge Vif d'Étampes", "squash, winter", "Hopi/Navajo #2", "Brandywine?", "聖護院")
  expect read_name(name, :variety) == name
}

test "a name can't be blank, split a label or disturb a terminal" {
  name = each("", " ", "\u{a0}", " kale", "a|b", "a\nb", "a\tb", "\u{1b}[2J", "a\u{202e}b")
  expect read_name(name, :crop) fails BadField { field: :crop }
  expect read_source_name(name) fails BadField { field: :pollen }
}

test "a source's name can't hide a doubt or a second source" {
  name = each(
    "Acorn?",
    "Acorn; possible Delicata",
    "Acorn, unknown",
    "Acorn+Delicata",
    "Acorn possible Delicata",
    "Acorn/known Delicata",
    "Acorn unknown",
    "Acorn (possible)",
    "possible Acorn",
  )

  expect read_source_name(name) fails BadField { field: :pollen }
}

test "a source's name may resemble a mark" {
  name = each("Unknown", "Great Unknown Red", "unknown bean", "Mission Impossible", "Well-Known")
  expect read_source_name(name) == name
}

test "a year is written in full" {
  expect read_year("1000") == 1000 and read_year("9999") == 9999
  expect read_year(each("", "26", "999", "0026", "20266", "+2026", "2O26")) fails BadField {
    field: :year,
  }
}

test "a year with a leading zero is malformed, and isn't rewritten" {
  expect read_year(each("02026", "002026")) fails BadField { field: :year }
}
