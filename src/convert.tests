import ./isolation { Table }
import ./register { Register }

fn squash_rules() -> Judge {
  Judge.new(Table.read("crop,method,min_distance\nsquash,distance,800 m"), Register.empty())
}

test "doubts survive conversion after conversion" (generated: Lot) {
  original = Lot { ..generated, is_claimed_pure: false }
  var text = label.write(original)
  for _ in 0..3 {
    text = to_label(squash_rules(), to_record(squash_rules(), text))
  }

  expect label.read(text) == original
}

test "a supported claim passes in both directions" {
  text = "squash|Delicata|2026|+Delicata|distance|800m|pure"
  expect to_label(squash_rules(), to_record(squash_rules(), text)) == text
}

test "an unsupported claim is refused in both directions, for the same reasons" {
  text = "squash|Delicata|2026|{each("-|distance|799m", "-|bag|-", "??|distance|800m")}|pure"
  claimed = label.read(text)
  shortfalls = purity.shortfalls(squash_rules().rules, claimed)
  expect to_record(squash_rules(), text) fails Refusal { lot: claimed, shortfalls, flaws: [] }
  expect to_label(squash_rules(), record.write(claimed)) fails Refusal {
    lot: claimed,
    shortfalls,
    flaws: [],
  }
}
