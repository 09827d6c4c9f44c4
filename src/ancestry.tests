import ./descent { Family, is_pure_in, parents_in, shuffled_judge }

// The model works out each generation whole, from the one after it.
test "a trace has each ancestor once, with its doubts, however the register is ordered" (
  family: Family,
  seed: Int,
) {
  var expected = List<Int>(), generation: List<Int> = [family.size - 1]
  while not generation.is_empty() {
    expected.extend(generation)
    parents =
      generation.filter(at => not family[at].has(:missing)).flat_map(at => parents_in(family, at))
    generation = Set.of(parents).keys().filter(at => not expected.has(at))
  }

  judge = shuffled_judge(family, "Delicata", seed)
  lines = lots_met(judge.register, "N{family.size - 1}").map(number => line_for(judge, number))
  expect lines.size == expected.size
  for i, at in expected {
    sown = family[at]
    if sown.has(:missing) {
      expect lines[i] == "N{at}: not in the register\n"
      continue
    }

    pollen = if sown.has(:doubtful) { "unknown" } else { "none recorded" }
    verdict = if is_pure_in(family, at, "Delicata") { "upheld" } else { "refused" }
    purity = if sown.has(:unclaimed) { "not claimed" } else { verdict }
    expect lines[i].starts_with("n{at}: ")
    expect lines[i].ends_with("; pollen: {pollen}; purity: {purity}\n")
  }
}
