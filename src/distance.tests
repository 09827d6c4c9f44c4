fn meters(amount: Amount) -> Distance { Distance { amount, unit: :meters } }
fn feet(amount: Amount) -> Distance { Distance { amount, unit: :feet } }

test "a distance is a whole number and a unit" {
  expect Distance.read(each("800m", "800 m", "0800m")) == meters(800)
  expect Distance.read(each("25ft", "25 ft")) == feet(25)
  expect meters(800).compact() == "800m"
  expect feet(25).readable() == "25 ft"
}

test "anything else isn't guessed at" {
  text = each("", "m", "800", "-5m", "+5m", "1.5m", "1,000m", "1km", "5mm", "1 mi", "8 00m", "5M")
  expect Distance.read(text) is none
  expect Distance.read("9223372036854775808m") is none
}

test "both spellings read back" (distance: Distance) {
  expect Distance.read(distance.compact()) == distance
  expect Distance.read(distance.readable()) == distance
}

test "feet and meters compare exactly" {
  // 1,250 feet is exactly 381 meters.
  expect feet(1250).is_at_least(meters(381)) and meters(381).is_at_least(feet(1250))
  expect not feet(1249).is_at_least(meters(381))
  expect not meters(380).is_at_least(feet(1250))
  expect meters(Int.max_value()).is_at_least(feet(Int.max_value()))
  expect not feet(Int.max_value()).is_at_least(meters(Int.max_value()))
}
