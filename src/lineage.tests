test "a number is ASCII letters, digits and -, and doesn't begin with -" {
  good = each("7", "27-1", "027-b", "A--", "none")
  expect Lineage.read(good, "-", :on_label).number == good
  expect Lineage.read("x", good, each(Notation.all)).parents == [good]
}

test "anything else is malformed, as a number or as a parent" {
  bad = each("", "-", "-7", "27 1", "27_1", "27.1", "?27", "é", "２７", "27–1", "27\u{200b}")
  expect Lineage.read(bad, "-", :on_label) fails :breaks_notation(:number)
  expect Lineage.read("x", "y,{bad}", each(Notation.all)) fails :breaks_notation(:parents)
}

test "a lot can't name itself, or one parent twice, whatever the capitals" {
  parents = each("a7", "A7", "b,c,A7", "b,b", "b,c, B")
  expect Lineage.read("a7", parents, each(Notation.all)) fails :breaks_notation(:parents)
}

test "each form has its own way to say that no parents are recorded" {
  expect Lineage.read("7", "-", :on_label).parents == []
  expect Lineage.read("7", "none recorded", :in_record).parents == []
  expect Lineage.read("7", each("", "none recorded"), :on_label) fails :breaks_notation(:parents)
  expect Lineage.read("7", each("", "-"), :in_record) fails :breaks_notation(:parents)
}

test "parents keep their order and their capitals, but not their spaces" {
  parents = Lineage.read("7", "b ,\tA,07", each(Notation.all)).parents
  expect write_parents(parents, :on_label) == "b,A,07"
  expect write_parents(parents, :in_record) == "b, A, 07"
}
