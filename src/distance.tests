fn meters(amount: Amount) -> Distance { Distance { amount, unit: :meters } }
fn feet(amount: Amount) -> Distance { Distance { amount, unit: :feet } }

test "a distance is a whole number and a unit" {
  expect Distance.read(each("800m", "800 m", "0800m")) == meters(800)
  expect Distance.read(each("25ft", "25 ft")) == feet(25)
  expect meters(800).compact() == "800m"
  expect feet(25).readable() == "25 ft"
}

test "anything else isn't guessed at" {
  text = each("", "m", "800", "-5m", "+5m", "1.5m", "1,000m", "1km", "5mm", "1 mi", "8 00m", "5M")
  expect Distance.read(text) is none
  expect Distance.read("9223372036854775808m") is none
}

// Unicode's category Zs, written out.
fn is_a_space(char: Char) -> Bool {
  char is ' ' | '\u{a0}' | '\u{1680}' | '\u{2000}'..='\u{200a}' | '\u{202f}' | '\u{205f}'
    | '\u{3000}'
}

test "one space of any kind may come before the unit, and nothing else may" {
  for code in u32(0)..0x1_0000 {
    char = Char.of(code) else continue
    if char is '0'..='9' { continue }
    expect Distance.read("800{char}m") == if is_a_space(char) { meters(800) } else { none }
    expect Distance.read("25{char}ft") == if is_a_space(char) { feet(25) } else { none }
    for text in ["8 {char}m", "8{char} m", "8{char}{char}m", "8{char}0m", "{char}8m", "{char}m"] {
      expect Distance.read(text) is none
    }
  }
}

test "both spellings read back" (distance: Distance) {
  expect Distance.read(distance.compact()) == distance
  expect Distance.read(distance.readable()) == distance
}

test "feet and meters compare exactly" {
  // 1,250 feet is exactly 381 meters.
  expect feet(1250).is_at_least(meters(381)) and meters(381).is_at_least(feet(1250))
  expect not feet(1249).is_at_least(meters(381))
  expect not meters(380).is_at_least(feet(1250))
  expect meters(Int.max_value()).is_at_least(feet(Int.max_value()))
  expect not feet(Int.max_value()).is_at_least(meters(Int.max_value()))
}
