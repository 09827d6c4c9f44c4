// What the tests in end_to_end/ share. They run the real main on a simulated machine.
import server/scenarios { CommandResult, run_command, write_file }

pub const table_text = "crop,method,min_distance\nsquash,distance,800 m\ntomato,bag,any\n"

pub const labels = """
  squash|Delicata|2026|+Delicata,?Acorn,??|distance|200m|-
  tomato|Brandywine|2025|-|bag|-|pure

  """

pub const records = """
  Crop: squash
  Variety: Delicata
  Harvest year: 2026
  Pollen: known Delicata, possible Acorn, unknown
  Isolation: distance
  Distance: 200 m
  Purity: not claimed

  Crop: tomato
  Variety: Brandywine
  Harvest year: 2025
  Pollen: none recorded
  Isolation: bag
  Distance: not recorded
  Purity: claimed

  """

// The machine starts with those three as its files t.csv, labels and records.
pub fn with_tool(scene: fn()) {
  files = [("t.csv", table_text), ("labels", labels), ("records", records)]
  scenarios.run(main, autostart: false, files: files.map(x => (x.0, x.1.bytes)), scene)
}

pub const squash_rows = "squash,distance,800 m\nsquash,hand pollination,any\n"
pub const tomato_rows = "tomato,bag,any\ntomato,distance,50 ft\n"

// Runs a command with these rows as its table, in rows.csv, and with any register in lots.txt.
pub fn run_tool(
  command: Str,
  input: Str = "",
  rows: Str = squash_rows,
  register: Str? = none,
) -> CommandResult {
  write_file("rows.csv", "crop,method,min_distance\n{rows}")
  var arguments = "{command} -t rows.csv"
  if register is some(text) {
    write_file("lots.txt", text)
    arguments.add(" --register lots.txt")
  }

  run_command(arguments, input: input)
}

// The record of a pure, hand-pollinated squash, apart from the lines that are given.
pub fn record_of(
  crop: Str = "squash",
  variety: Str = "Delicata",
  year: Int = 2026,
  number: Str? = none,
  parents: Str = "none recorded",
  pollen: Str = "none recorded",
  method: Str = "hand pollination",
  distance: Str = "not recorded",
  purity: Str = "claimed",
) -> Text {
  lineage: Text = if number is some(own) { "Lot: {own}\nParents: {parents}\n" } else { "" }
  "Crop: {crop}\nVariety: {variety}\nHarvest year: {year}\n{lineage}"
    + "Pollen: {pollen}\nIsolation: {method}\nDistance: {distance}\nPurity: {purity}\n"
}

// A register in which 26-1 descends from a doubtful lot, and 26-2 and B26 from a pure one.
pub const library = """
  squash|Delicata|2026|26-1|25-1|-|hand pollination|-|pure
  squash|Delicata|2026|26-2|25-2|+Delicata|hand pollination|-|pure

  squash|Delicata|2025|25-1|-|?Acorn,??|distance|200m|-
  Squash|DELICATA|2025|25-2|-|-|distance|800m|pure
  squash|Delicata|2026|B26|25-2|-|hand pollination|-|pure
  kale|Lacinato|2024|??|none|-|pure

  """

// A register with a lot that makes no claim, one whose claim is refused, and a pure one.
pub const registered = """
  squash|Delicata|2026|26-1|-|?Acorn,??|distance|200m|-
  squash|Delicata|2027|27-1|26-1,26-2|-|hand pollination|-|pure
  squash|Delicata|2026|A-3|-|-|distance|900m|pure

  """

pub const how_to_say_unknown =
  `a source can't be named "unknown" (write ?? on a label, or just unknown in a record)`
