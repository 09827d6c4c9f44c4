// These tests run the real main on a simulated machine.
import server/scenarios { CommandResult, run_command, start_command, write_file }

const table_text = "crop,method,min_distance\nsquash,distance,800 m\ntomato,bag,any\n"

const labels = """
  squash|Delicata|2026|+Delicata,?Acorn,??|distance|200m|-
  tomato|Brandywine|2025|-|bag|-|pure

  """

const records = """
  Crop: squash
  Variety: Delicata
  Harvest year: 2026
  Pollen: known Delicata, possible Acorn, unknown
  Isolation: distance
  Distance: 200 m
  Purity: not claimed

  Crop: tomato
  Variety: Brandywine
  Harvest year: 2025
  Pollen: none recorded
  Isolation: bag
  Distance: not recorded
  Purity: claimed

  """

fn with_tool(scene: fn()) {
  files = [("t.csv", table_text), ("labels", labels), ("records", records)]
  scenarios.run(main, autostart: false, files: files.map(x => (x.0, x.1.bytes)), scene)
}

const squash_rows = "squash,distance,800 m\nsquash,hand pollination,any\n"
const tomato_rows = "tomato,bag,any\ntomato,distance,50 ft\n"

// Runs a command with these rows as its table, in rows.csv, and with any register in lots.txt.
fn run_tool(
  command: Str,
  input: Str = "",
  rows: Str = squash_rows,
  register: Str? = none,
) -> CommandResult {
  write_file("rows.csv", "crop,method,min_distance\n{rows}")
  var arguments = "{command} -t rows.csv"
  if register is some(text) {
    write_file("lots.txt", text)
    arguments.add(" --register lots.txt")
  }

  run_command(arguments, input: input)
}

// The record of a pure, hand-pollinated squash, apart from the lines that are given.
fn record_of(
  crop: Str = "squash",
  variety: Str = "Delicata",
  year: Int = 2026,
  number: Str? = none,
  parents: Str = "none recorded",
  pollen: Str = "none recorded",
  method: Str = "hand pollination",
  distance: Str = "not recorded",
  purity: Str = "claimed",
) -> Text {
  lineage: Text = if number is some(own) { "Lot: {own}\nParents: {parents}\n" } else { "" }
  "Crop: {crop}\nVariety: {variety}\nHarvest year: {year}\n{lineage}"
    + "Pollen: {pollen}\nIsolation: {method}\nDistance: {distance}\nPurity: {purity}\n"
}

test "labels become records and records become labels" with scenarios {
  with_tool(() => {
    expect run_command("read --table t.csv labels") == CommandResult { stdout: records }
    expect run_command("write --table t.csv records") == CommandResult { stdout: labels }
    expect run_command("read -t t.csv", input: labels) == CommandResult { stdout: records }
    expect run_command("write -t t.csv", input: records) == CommandResult { stdout: labels }
    expect run_command("read -t t.csv", input: "") == CommandResult {}
  })
}

test "files from Windows are read, with or without a last newline" with scenarios {
  with_tool(() => {
    input = "\u{feff}{records.trim().replace("\n", "\r\n")}"
    expect run_command("write -t t.csv", input: input) == CommandResult { stdout: labels }
  })
}

test "a byte-order mark never becomes part of a crop" with scenarios {
  with_tool(() => {
    run = run_command("write -t t.csv", input: records.replace("squash", "\u{feff}squash"))
    expect run == CommandResult {
      exit_code: 1,
      stdout: "{labels.lines()[1]}\n",
      stderr: "stdin:1: malformed record: Crop should be a name, with no | or control characters\n"
        + "  Crop: \u{feff}squash\n",
    }
  })
}

test "a doubt that's typed on a Japanese keyboard isn't read as a known source" with scenarios {
  with_tool(() => {
    read = run_command("read -t t.csv", input: "daikon|聖護院|2026|+聖護院，？桜島|bag|-|-")
    expect (read.exit_code, read.stdout) == (1, "")

    written = run_command("write -t t.csv", input: records.replace("n Delicata", "n Delicata？"))
    expect (written.exit_code, written.stdout) == (1, "{labels.lines()[1]}\n")
  })
}

test "a variety that's only a zero-width space is as malformed as an empty one" with scenarios {
  with_tool(() => {
    run = run_command("write -t t.csv", input: records.replace("Brandywine", "\u{200b}"))
    expect (run.exit_code, run.stdout) == (1, "{labels.lines()[0]}\n")
    expect run.stderr.starts_with("stdin:10: malformed record: Variety should be a name")
  })
}

test "a refused claim prints nothing for its lot, and the rest go on" with scenarios {
  reason = """
    purity claim refused for squash "Delicata", 2026
      - "distance" needs at least 800 m, but the lot had 200 m
      - "Acorn" is a possible pollen source, and another variety
      - a pollen source is unknown, so it may be another variety

    """

  with_tool(() => {
    write_file("claims", labels.replace("200m|-", "200m|pure"))
    expect run_command("read -t t.csv claims") == CommandResult {
      exit_code: 1,
      stdout: records.split_text("\n\n")[1],
      stderr: "claims:1: {reason}",
    }

    expect run_command("write -t t.csv", input: records.replace("not claimed", "claimed"))
      == CommandResult {
        exit_code: 1,
        stdout: "{labels.lines()[1]}\n",
        stderr: "stdin:1: {reason}",
      }
  })
}

test "a malformed label is pointed out" with scenarios {
  stderr = """
    stdin:3: malformed label: Pollen should be "-" or a list like "+Known,?Possible,??" (a name can't contain , ; ? + | "known" or "possible", or be just "-")
      kale|Lacinato|2025|Siberian|none|-|-
                         ^^^^^^^^
    stdin:4: malformed label: it has 2 fields, but needs these 7: crop|variety|year|pollen|isolation|distance|purity, or 9 with lot|parents after the year
      kale|Lacinato

    """

  with_tool(() => {
    input = "{labels}kale|Lacinato|2025|Siberian|none|-|-\nkale|Lacinato\n"
    expect run_command("read -t t.csv", input: input)
      == CommandResult { exit_code: 1, stdout: records, stderr }
  })
}

test "a malformed record is pointed out" with scenarios {
  (from, to, stderr) = each(
    ("Pollen: none recorded\n", "", `9: malformed record: it has no "Pollen:" line`),
    (
      "Purity: claimed",
      "Purity: yes",
      "15: malformed record: Purity should be \"claimed\" or \"not claimed\"\n  Purity: yes",
    ),
    (
      "Isolation: bag",
      "Pollen: unknown",
      "13: malformed record: Pollen is given twice (a blank line separates records)\n"
        + "  Pollen: unknown",
    ),
    (
      "Isolation: bag",
      "bag",
      "13: malformed record: each line should begin with one of Crop: Variety: Harvest year: "
        + "Lot: Parents: Pollen: Isolation: Distance: Purity:\n  bag",
    ),
  )

  with_tool(() => {
    expect run_command("write -t t.csv", input: records.replace(from, to))
      == CommandResult { exit_code: 1, stdout: "{labels.lines()[0]}\n", stderr: "stdin:{stderr}\n" }
  })
}

test "nothing is converted without a good table" with scenarios {
  with_tool(() => {
    write_file("bad.csv", "{table_text}Squash,distance,5 m\n")
    expect run_command("read -t bad.csv labels") == CommandResult {
      exit_code: 2,
      stderr: "bad.csv:4: malformed table: an earlier row has the same crop and method\n",
    }

    expect run_command("write records").exit_code == 2
  })
}

test "a spreadsheet's empty rows don't spoil the table" with scenarios {
  rows = ",,\r\ncrop,method,min_distance\r\nsquash,distance,800 m\r\n,,\r\n\"\",\"\",\"\"\r\n"
    + "tomato,bag,any\r\n , , \r\n"

  input = """
    tomato|Brandywine|2026|-|bag|-|pure
    squash|Delicata|2026|-|distance|799m|pure

    """

  stdout = records.split_text("\n\n")[1].replace("2025", "2026")
  stderr = """
    stdin:2: purity claim refused for squash "Delicata", 2026
      - "distance" needs at least 800 m, but the lot had 799 m

    """

  with_tool(() => {
    write_file("sheet.csv", rows)
    expect run_command("read -t sheet.csv", input: input)
      == CommandResult { exit_code: 1, stdout, stderr }
  })
}

test "a second table is a bad command line, however it's given" with scenarios {
  command = each("read", "write", "trace A-3")
  first = each("-t t.csv", "--table t.csv")
  second = each("--table lax.csv", "--table=t.csv", "-t lax.csv")
  with_tool(() => {
    write_file("lax.csv", "crop,method,min_distance\nsquash,distance,10 m\n")
    write_file("lots.txt", registered)
    input = "squash|Delicata|2026|-|distance|20m|pure\n"
    run = run_command("{command} {first} --register lots.txt {second}", input: input)
    expect (run.exit_code, run.stdout) == (2, "")
    expect run.stderr.contains("--table was given twice")
  })
}

test "a second register is a bad command line, even if it's the same file" with scenarios {
  command = each("read", "write", "trace A-3")
  with_tool(() => {
    run = run_tool("{command} --register {each("lots.txt", "labels")}", register: registered)
    expect (run.exit_code, run.stdout) == (2, "")
    expect run.stderr.contains("--register was given twice")
  })
}

test "a missing file is named" with scenarios {
  with_tool(() => {
    expect run_command(each("read -t x labels", "read -t t.csv x", "read -t t.csv --register x"))
      == CommandResult { exit_code: 2, stderr: "seedlabel: x: no such file or folder\n" }
  })
}

test "a reader that goes away ends the tool with 141" with scenarios {
  with_tool(() => {
    process = start_command("read -t t.csv labels")
    process.close_output()
    expect process.wait_for_exit(1m) == 141
  })
}

// ## Names that look alike

test "a label's claim isn't refused for a difference that can't be seen" with scenarios {
  input = """
    squash|Delicata|2026|-|hand\u{a0}pollination|-|pure
    squash\u{200b}|Blue Hubbard|2026|+Blue\u{a0}Hubbard,?blue  hub\u{ad}bard|distance|800m|pure

    """

  stdout = [
    record_of(method: "hand\u{a0}pollination"),
    record_of(
      crop: "squash\u{200b}",
      variety: "Blue Hubbard",
      pollen: "known Blue\u{a0}Hubbard, possible blue  hub\u{ad}bard",
      method: "distance",
      distance: "800 m",
    ),
  ].join("\n")

  with_tool(() => {
    expect run_tool("read", input) == CommandResult { stdout }
    expect run_tool("write", stdout) == CommandResult { stdout: input }
  })
}

test "a record is held to the row that looks like its crop and method" with scenarios {
  too_close = record_of(crop: "winter squash", method: "distance", distance: "799 m")

  far_enough = too_close.replace("799", "800").replace("winter", "winter \u{200b}")
  with_tool(() => {
    row = "Winter\u{a0}Squash,dis\u{ad}tance,800 m\n"
    expect run_tool("write", "{too_close}\n{far_enough}", row) == CommandResult {
      exit_code: 1,
      stdout: "winter \u{200b} squash|Delicata|2026|-|distance|800m|pure\n",
      stderr: "stdin:1: purity claim refused for winter squash \"Delicata\", 2026\n"
        + "  - \"distance\" needs at least 800 m, but the lot had 799 m\n",
    }
  })
}

test "words that are run together are another name" with scenarios {
  input = """
    squash|Delicata|2026|-|hand\u{200b}pollination|-|pure
    squash|Blue Hubbard|2026|+BlueHubbard|hand pollination|-|pure

    """

  stderr = """
    stdin:1: purity claim refused for squash "Delicata", 2026
      - the table doesn't cover the method "hand\u{200b}pollination" for squash, only "distance", "hand pollination"
    stdin:2: purity claim refused for squash "Blue Hubbard", 2026
      - "BlueHubbard" is a known pollen source, and another variety

    """

  with_tool(() => {
    expect run_tool("read", input) == CommandResult { exit_code: 1, stderr }
  })
}

test "two rows that look alike spoil the table" with scenarios {
  with_tool(() => {
    rows = "{squash_rows}squash,hand\u{a0}pollination,100 m\n"
    expect run_tool("read", "squash|Delicata|2026|-|distance|800m|pure\n", rows) == CommandResult {
      exit_code: 2,
      stderr: "rows.csv:4: malformed table: an earlier row has the same crop and method\n",
    }
  })
}

// ## Names that could hide a doubt

const how_to_say_unknown =
  `a source can't be named "unknown" (write ?? on a label, or just unknown in a record)`

test "a label's source can't be named Unknown, with or without a claim" with scenarios {
  input = """
    squash|Unknown|2026|+Unknown|distance|800m|pure
    squash|Unknown|2026|?UNKNOWN|distance|800m|pure
    squash|Delicata|2026|+Acorn,+Unknown\u{200b}|none|-|-
    squash|Unknown|2026|??,?Unknown Red|none|-|-

    """

  stdout = record_of(
    variety: "Unknown",
    pollen: "unknown, possible Unknown Red",
    method: "none",
    purity: "not claimed",
  )

  stderr = """
    stdin:1: malformed label: {how_to_say_unknown}
      squash|Unknown|2026|+Unknown|distance|800m|pure
                          ^^^^^^^^
    stdin:2: malformed label: {how_to_say_unknown}
      squash|Unknown|2026|?UNKNOWN|distance|800m|pure
                          ^^^^^^^^
    stdin:3: malformed label: {how_to_say_unknown}
      squash|Delicata|2026|+Acorn,+Unknown\u{200b}|none|-|-
                           ^^^^^^^^^^^^^^^

    """

  with_tool(() => {
    expect run_tool("read", input) == CommandResult { exit_code: 1, stdout, stderr }
  })
}

test "a record's source can't be named unknown, though its variety can" with scenarios {
  input = [
    record_of(pollen: "known unknown", method: "none", purity: "not claimed"),
    record_of(variety: "Unknown", method: "distance", distance: "800 m"),
  ].join("\n")

  with_tool(() => {
    expect run_tool("write", input) == CommandResult {
      exit_code: 1,
      stdout: "squash|Unknown|2026|-|distance|800m|pure\n",
      stderr: "stdin:4: malformed record: {how_to_say_unknown}\n  Pollen: known unknown\n",
    }
  })
}

test "a label that would be more certain without one of its ? is malformed" with scenarios {
  input = """
    squash|Delicata|2026|?+Acorn|none|-|-
    squash|Delicata|2026|?-|none|-|-
    squash|Delicata|2026|++Acorn|none|-|-
    squash|Delicata|2026|?-7,+Well-Known|none|-|-

    """

  stdout = record_of(pollen: "possible -7, known Well-Known", method: "none", purity: "not claimed")

  with_tool(() => {
    run = run_tool("read", input)
    expect (run.exit_code, run.stdout) == (1, stdout)
    for line in 1..=3 {
      expect run.stderr.contains("stdin:{line}: malformed label: Pollen should")
    }
  })
}

test "such a label is never written from a record" with scenarios {
  input = ["possible +Acorn", "known -", "known Acorn (maybe)"].map(
    pollen => record_of(pollen: pollen, method: "none", purity: "not claimed")
  )

  with_tool(() => {
    run = run_tool("write", input.join("\n"))
    expect (run.exit_code, run.stdout) == (1, "squash|Delicata|2026|+Acorn (maybe)|none|-|-\n")
    for line in [4, 12] {
      expect run.stderr.contains("stdin:{line}: malformed record: Pollen should")
    }
  })
}

// ## Lot numbers and parents

test "a number or a list of parents that breaks the notation is malformed" with scenarios {
  input = """
    squash|Delicata|2027|27-1|-|hand pollination|-|-
    squash|Delicata|2027|-|26-1|-|hand pollination|-|-
    squash|Delicata|2027|a7|A7|-|hand pollination|-|-
    squash|Delicata|2027|27-1|b6,B6|-|hand pollination|-|-
    squash|Delicata|2027|27-1|26-1 26-2|-|hand pollination|-|-
    squash|Delicata|2027|27-1|26-1,|-|hand pollination|-|-
    squash|Delicata|2027|27-1|?26-1|-|hand pollination|-|-
    squash|Delicata|2027|7|07|-|hand pollination|-|-

    """

  stdout = record_of(year: 2027, number: "7", parents: "07", purity: "not claimed")

  with_tool(() => {
    run = run_tool("read", input)
    expect (run.exit_code, run.stdout) == (1, stdout)
    expect run.stderr.contains("stdin:1: malformed label: it has 8 fields")
    expect run.stderr.contains("stdin:2: malformed label: Lot should")
    for line in 3..=7 {
      expect run.stderr.contains("stdin:{line}: malformed label: Parents should")
    }
  })
}

// ## The register

const library = """
  squash|Delicata|2026|26-1|25-1|-|hand pollination|-|pure
  squash|Delicata|2026|26-2|25-2|+Delicata|hand pollination|-|pure

  squash|Delicata|2025|25-1|-|?Acorn,??|distance|200m|-
  Squash|DELICATA|2025|25-2|-|-|distance|800m|pure
  squash|Delicata|2026|B26|25-2|-|hand pollination|-|pure
  kale|Lacinato|2024|??|none|-|pure

  """

test "a parent is never looked up among the lots that are being converted" with scenarios {
  input = """
    squash|Delicata|2026|26-1|-|-|hand pollination|-|pure
    squash|Delicata|2027|27-1|26-1|-|hand pollination|-|pure
    squash|Delicata|2027| 027-b | 26-2 , a26 |?Acorn,??|hand pollination|-|-
    squash|Delicata|2027|-|hand pollination|-|pure

    """

  stdout = [
    record_of(number: "26-1"),
    record_of(
      year: 2027,
      number: "027-b",
      parents: "26-2, a26",
      pollen: "possible Acorn, unknown",
      purity: "not claimed",
    ),
    record_of(year: 2027),
  ].join("\n")

  stderr = """
    stdin:2: purity claim refused for squash "Delicata", 2027
      - parent 26-1 is not in the register

    """

  with_tool(() => {
    expect run_tool("read", input) == CommandResult { exit_code: 1, stdout, stderr }
  })
}

test "a record's claim is refused for a doubt two generations back" with scenarios {
  input = [
    record_of(year: 2027, number: "27-1", parents: "26-2, 26-1"),
    record_of(year: 2027, number: "27-2", parents: "b26, 26-2"),
    record_of(year: 2027, number: "27-3", parents: "26-1", purity: "not claimed"),
    record_of(year: 2027, number: "27-4").replace("Parents: none recorded\n", ""),
  ].join("\n")

  stdout = """
    squash|Delicata|2027|27-2|b26,26-2|-|hand pollination|-|pure
    squash|Delicata|2027|27-3|26-1|-|hand pollination|-|-

    """

  stderr = """
    stdin:1: purity claim refused for squash "Delicata", 2027
      - parent 26-1 claims purity, but that claim is refused
    stdin:31: malformed record: it has no "Parents:" line

    """

  with_tool(() => {
    expect run_tool("write", input, register: library)
      == CommandResult { exit_code: 1, stdout, stderr }
  })
}

test "a refusal says what each parent lacks" with scenarios {
  register = """
    squash|Acorn|2026|acorn|-|-|hand pollination|-|pure
    squash|Delicata|2028|later|-|-|hand pollination|-|pure
    squash|Delicata|2026|quiet|-|-|hand pollination|-|-
    squash|Delicata|2026|close|-|-|distance|799m|pure
    squash|Delicata|2027|spring|-|-|hand pollination|-|pure
    squash|Unknown|2026|u1|-|-|hand pollination|-|pure
    squash|Unknown|2026|u2|-|-|hand pollination|-|pure

    """

  input = """
    squash|Delicata|2027|27-1|acorn|-|hand pollination|-|pure
    squash|Delicata|2027|27-2|later|-|hand pollination|-|pure
    squash|Delicata|2027|27-3|quiet|-|hand pollination|-|pure
    squash|Delicata|2027|27-4|close|-|hand pollination|-|pure
    squash|Delicata|2027|27-5|spring|-|hand pollination|-|pure
    squash|Unknown|2027|u3|u1,u2|-|hand pollination|-|pure
    squash|Unknown|2027|u4|u1|-|hand pollination|-|pure

    """

  stdout = [
    record_of(year: 2027, number: "27-5", parents: "spring"),
    record_of(variety: "Unknown", year: 2027, number: "u4", parents: "u1"),
  ].join("\n")

  stderr = """
    stdin:1: purity claim refused for squash "Delicata", 2027
      - parent acorn is another variety, "Acorn"
    stdin:2: purity claim refused for squash "Delicata", 2027
      - parent later was harvested in 2028, after 2027
    stdin:3: purity claim refused for squash "Delicata", 2027
      - parent quiet doesn't claim purity
    stdin:4: purity claim refused for squash "Delicata", 2027
      - parent close claims purity, but that claim is refused
    stdin:6: purity claim refused for squash "Unknown", 2027
      - the variety is unknown, so its parents needn't be of one variety

    """

  with_tool(() => {
    expect run_tool("read", input, register: register)
      == CommandResult { exit_code: 1, stdout, stderr }
  })
}

test "pooled lots of the variety ? aren't pure" with scenarios {
  register = """
    squash|?|2026|a|-|-|distance|800m|pure
    squash|?|2026|b|-|-|distance|800m|pure

    """

  stderr = """
    stdin:1: purity claim refused for squash "?", 2027
      - the variety is unknown, so its parents needn't be of one variety

    """

  with_tool(() => {
    expect run_tool("read", "squash|?|2027|c|a,b|-|distance|800m|pure\n", register: register)
      == CommandResult { exit_code: 1, stderr }
  })
}

test "nothing is converted if a lot in the register is its own ancestor" with scenarios {
  register = """
    squash|Delicata|2026|a|b|-|hand pollination|-|pure
    squash|Delicata|2026|b|c|-|hand pollination|-|-
    squash|Delicata|2026|c|A|-|hand pollination|-|pure

    """

  with_tool(() => {
    expect run_tool("read", "squash|Delicata|2027|-|hand pollination|-|pure\n", register: register)
      == CommandResult {
        exit_code: 2,
        stderr: "lots.txt:1: bad register: lot a is its own ancestor\n",
      }
  })
}

test "a register from Windows is read" with scenarios {
  input = "squash|Delicata|2027|27-1|26-2|-|hand pollination|-|pure\n"
  with_tool(() => {
    register = "\u{feff}{library.trim().replace("\n", "\r\n")}"
    run = run_tool("read", input, register: register)
    expect (run.exit_code, run.stderr) == (0, "")
  })
}

// ## A lot that's in the register itself

const registered = """
  squash|Delicata|2026|26-1|-|?Acorn,??|distance|200m|-
  squash|Delicata|2027|27-1|26-1,26-2|-|hand pollination|-|pure
  squash|Delicata|2026|A-3|-|-|distance|900m|pure

  """

test "a lot that the register doubts can't be relabeled as pure" with scenarios {
  input = """
    squash|Delicata|2026|26-1|-|-|hand pollination|-|pure
    squash|Delicata|2027|27-1|-|-|hand pollination|-|pure
    squash|Delicata|2026|26-1|-|-|hand pollination|-|-
    squash|Delicata|2026|26-9|-|-|hand pollination|-|pure

    """

  stdout = [record_of(number: "26-1", purity: "not claimed"), record_of(number: "26-9")].join("\n")
  stderr = """
    stdin:1: purity claim refused for squash "Delicata", 2026
      - lot 26-1 in the register doesn't claim purity
    stdin:2: purity claim refused for squash "Delicata", 2027
      - lot 27-1 in the register claims purity, but that claim is refused

    """

  with_tool(() => {
    expect run_tool("read", input, register: registered)
      == CommandResult { exit_code: 1, stdout, stderr }
  })
}

test "a record can't be relabeled with the number of another pure lot" with scenarios {
  input = [
    record_of(variety: "Acorn", number: "a-3"),
    record_of(year: 2027, number: "a-3"),
    record_of(crop: "tomato", number: "a-3", method: "bag"),
    record_of(variety: "DELICATA", number: "a-3", pollen: "known Delicata"),
  ]

  stdout = "squash|DELICATA|2026|a-3|-|+Delicata|hand pollination|-|pure\n"
  stderr = """
    stdin:1: purity claim refused for squash "Acorn", 2026
      - lot a-3 in the register is another variety, "Delicata"
    stdin:11: purity claim refused for squash "Delicata", 2027
      - lot a-3 in the register was harvested in 2026, not 2027
    stdin:21: purity claim refused for tomato "Delicata", 2026
      - lot a-3 in the register is another crop, "squash"

    """

  with_tool(() => {
    expect run_tool("write", input.join("\n"), squash_rows + tomato_rows, registered)
      == CommandResult { exit_code: 1, stdout, stderr }
  })
}

// ## Traces

test "a trace goes back a generation at a time, and shows each lot once" with scenarios {
  register = library + "squash|Delicata|2027|A27|26-2,26-1,b26|-|hand pollination|-|pure\n"
  stdout = """
    A27: Delicata squash, 2027; parents: 26-2, 26-1, b26; pollen: none recorded; purity: refused
    26-2: Delicata squash, 2026; parents: 25-2; pollen: known Delicata; purity: upheld
    26-1: Delicata squash, 2026; parents: 25-1; pollen: none recorded; purity: refused
    B26: Delicata squash, 2026; parents: 25-2; pollen: none recorded; purity: upheld
    25-2: DELICATA Squash, 2025; parents: none recorded; pollen: none recorded; purity: upheld
    25-1: Delicata squash, 2025; parents: none recorded; pollen: possible Acorn, unknown; purity: not claimed

    """

  with_tool(() => {
    for lines in [register, register.lines().reversed().join("\n")] {
      expect run_tool("trace a27", register: lines) == CommandResult { stdout }
    }
  })
}

test "a trace refuses a pooled lot of a doubtful variety, and what descends from it"
    with scenarios {
  register = """
    squash|Delicata?|2025|a|-|-|hand pollination|-|pure
    squash|Delicata?|2025|b|-|-|hand pollination|-|pure
    squash|Delicata?|2026|c|a,b|-|distance|800m|pure
    squash|Delicata?|2026|d|a|-|distance|800m|pure
    squash|Delicata?|2027|e|c|-|distance|800m|pure
    squash|Delicata?|2028|f|e,d|-|none|-|-

    """

  stdout = """
    f: Delicata? squash, 2028; parents: e, d; pollen: none recorded; purity: not claimed
    e: Delicata? squash, 2027; parents: c; pollen: none recorded; purity: refused
    d: Delicata? squash, 2026; parents: a; pollen: none recorded; purity: upheld
    c: Delicata? squash, 2026; parents: a, b; pollen: none recorded; purity: refused
    a: Delicata? squash, 2025; parents: none recorded; pollen: none recorded; purity: upheld
    b: Delicata? squash, 2025; parents: none recorded; pollen: none recorded; purity: upheld

    """

  with_tool(() => {
    expect run_tool("trace f", register: register) == CommandResult { stdout }
  })
}

test "a missing ancestor is shown as it's first met" with scenarios {
  register = """
    squash|Delicata|2026|26-1|GIFT,25-1|-|hand pollination|-|pure
    squash|Delicata|2027|27-1|26-1,gift|-|hand pollination|-|-
    squash|Delicata|2025|25-1|-|-|hand pollination|-|pure

    """

  stdout = """
    27-1: Delicata squash, 2027; parents: 26-1, gift; pollen: none recorded; purity: not claimed
    26-1: Delicata squash, 2026; parents: GIFT, 25-1; pollen: none recorded; purity: refused
    gift: not in the register
    25-1: Delicata squash, 2025; parents: none recorded; pollen: none recorded; purity: upheld

    """

  with_tool(() => {
    expect run_tool("trace 27-1", register: register) == CommandResult { exit_code: 1, stdout }
  })
}

test "the lot that's asked for may be missing, and may have spaces around it" with scenarios {
  with_tool(() => {
    expect run_tool("trace {each("Gift", "' Gift '")}", register: library)
      == CommandResult { exit_code: 1, stdout: "Gift: not in the register\n" }
  })
}

test "a trace needs a register and a well-formed number" with scenarios {
  with_tool(() => {
    run = run_tool("trace {each("", "''", "-7", "26_1", "26-1,26-2", "'26 1'")}", register: library)
    expect (run.exit_code, run.stdout) == (2, "")
    expect run_command("trace -t t.csv 26-1").exit_code == 2
  })
}

test "nothing is traced if two lots in the register have one number" with scenarios {
  register = """
    squash|Delicata|2025|25-1|-|-|hand pollination|-|pure
    squash|Delicata|2026|b26|-|-|hand pollination|-|pure
    squash|Delicata|2026|B26|-|??|hand pollination|-|-

    """

  with_tool(() => {
    expect run_tool("trace 25-1", register: register) == CommandResult {
      exit_code: 2,
      stderr: "lots.txt:3: bad register: lot B26 has the same number as the lot on line 2\n",
    }
  })
}

// ## The ditto mark

// The record of a Cherokee Purple tomato that makes no claim.
fn purple_record(pollen: Str, method: Str = "bag") -> Text {
  record_of("tomato", "Cherokee Purple", pollen: pollen, method: method, purity: "not claimed")
}

test "a record spells out a label's ditto marks" with scenarios {
  input = """
    tomato|Cherokee Purple|2026|+=,?Brandywine,??|bag|-|-
    tomato|Green Zebra|2026| ? = , +=|distance|50ft|pure

    """

  stdout = [
    purple_record("known Cherokee Purple, possible Brandywine, unknown"),
    record_of(
      crop: "tomato",
      variety: "Green Zebra",
      pollen: "possible Green Zebra, known Green Zebra",
      method: "distance",
      distance: "50 ft",
    ),
  ].join("\n")

  with_tool(() => {
    expect run_tool("read", input, tomato_rows) == CommandResult { stdout }
  })
}

test "= is a ditto mark only as the whole of a source's name" with scenarios {
  input = """
    tomato|Cherokee Purple|2026|=|bag|-|-
    tomato|Cherokee Purple|2026|+=A,?F2=B|=|-|-

    """

  stdout = purple_record("known =A, possible F2=B", method: "=")

  with_tool(() => {
    run = run_tool("read", input, tomato_rows)
    expect (run.exit_code, run.stdout) == (1, stdout)
    expect run.stderr.starts_with("stdin:1: malformed label: Pollen should")
  })
}

test "a ditto mark doesn't excuse another variety" with scenarios {
  stderr = """
    stdin:1: purity claim refused for tomato "Cherokee Purple", 2026
      - "Brandywine" is a possible pollen source, and another variety

    """

  with_tool(() => {
    input = "tomato|Cherokee Purple|2026|+=,?Brandywine|bag|-|pure\n"
    expect run_tool("read", input, tomato_rows) == CommandResult { exit_code: 1, stderr }
  })
}

const tomato_register = """
  tomato|Cherokee Purple|2025|25-1|-|+=|bag|-|pure
  tomato|Cherokee Purple|2025|25-2|-|?=,?Brandywine|none|-|-
  tomato|Cherokee Purple|2026|26-1|25-1,25-2|+=|bag|-|pure

  """

test "a trace spells out the register's ditto marks" with scenarios {
  stdout = """
    26-1: Cherokee Purple tomato, 2026; parents: 25-1, 25-2; pollen: known Cherokee Purple; purity: refused
    25-1: Cherokee Purple tomato, 2025; parents: none recorded; pollen: known Cherokee Purple; purity: upheld
    25-2: Cherokee Purple tomato, 2025; parents: none recorded; pollen: possible Cherokee Purple, possible Brandywine; purity: not claimed

    """

  with_tool(() => {
    expect run_tool("trace 26-1", rows: tomato_rows, register: tomato_register)
      == CommandResult { stdout }
  })
}

test "a ditto mark for a name that's ruled out is pointed out, in a register too" with scenarios {
  (variety, reason) = each(
    ("Unknown", how_to_say_unknown),
    (
      "Romano?",
      "= stands for the lot's variety, which can't be a source's name "
        + `(a name can't contain , ; ? + | "known" or "possible", or be just "-")`,
    ),
  )

  label = "tomato|{variety}|2026|+=|bag|-|pure"
  message = "1: malformed label: {reason}\n  {label}\n{" ".repeat(22)}^^\n"
  with_tool(() => {
    expect run_tool("read", label, tomato_rows)
      == CommandResult { exit_code: 1, stderr: "stdin:{message}" }
    expect run_tool("trace 7", register: label)
      == CommandResult { exit_code: 2, stderr: "lots.txt:{message}" }
  })
}

test "a record's source can't be named =" with scenarios {
  stderr = """
    stdin:4: malformed record: a source can't be named "=", which on a label means the lot's own variety (write the name in full)
      Pollen: known Delicata, possible =, unknown

    """

  with_tool(() => {
    expect run_command("write -t t.csv {each("", "--short")}", input: records.replace("Acorn", "="))
      == CommandResult { exit_code: 1, stdout: "{labels.lines()[1]}\n", stderr }
  })
}

test "the lot's own variety is a ditto mark with --short, and in full without" with scenarios {
  input = [
    purple_record("known Cherokee Purple, possible Brandywine, possible Cherokee Purple, unknown"),
    record_of(
      crop: "tomato",
      variety: "Brandywine",
      pollen: "possible Brandywine",
      method: "distance",
      distance: "60 ft",
    ),
    purple_record("none recorded"),
  ].join("\n")

  short = """
    tomato|Cherokee Purple|2026|+=,?Brandywine,?=,??|bag|-|-
    tomato|Brandywine|2026|?=|distance|60ft|pure
    tomato|Cherokee Purple|2026|-|bag|-|-

    """

  full = """
    tomato|Cherokee Purple|2026|+Cherokee Purple,?Brandywine,?Cherokee Purple,??|bag|-|-
    tomato|Brandywine|2026|?Brandywine|distance|60ft|pure
    tomato|Cherokee Purple|2026|-|bag|-|-

    """

  with_tool(() => {
    expect run_tool("write --short", input, tomato_rows) == CommandResult { stdout: short }
    expect run_tool("write", input, tomato_rows) == CommandResult { stdout: full }
  })
}

test "a short label is judged by its parents" with scenarios {
  input = [("26-2", "25-1"), ("26-3", "25-2")].map(
    ((number, parent)) => record_of(
      crop: "tomato",
      variety: "Cherokee Purple",
      number: number,
      parents: parent,
      pollen: "known Cherokee Purple",
      method: "bag",
    )
  )

  with_tool(() => {
    expect run_tool("write --short", input.join("\n"), tomato_rows, tomato_register)
      == CommandResult {
        exit_code: 1,
        stdout: "tomato|Cherokee Purple|2026|26-2|25-1|+=|bag|-|pure\n",
        stderr: "stdin:11: purity claim refused for tomato \"Cherokee Purple\", 2026\n"
          + "  - parent 25-2 doesn't claim purity\n",
      }
  })
}

test "--short changes no complaint, and no lot that's read back" with scenarios {
  names = ["Roma", "ROMA", "Roma?", "Unknown", "=", "=\u{200b}", "-"]
  var lots = List<Text>()
  for variety in names {
    for source in names {
      for purity in ["claimed", "not claimed"] {
        lots.push(
          record_of(
            crop: "tomato",
            variety: variety,
            pollen: "known {source}, possible {source}",
            method: "bag",
            purity: purity,
          )
        )
      }
    }
  }

  with_tool(() => {
    full = run_command("write -t t.csv", input: lots.join("\n"))
    short = run_command("write -t t.csv --short", input: lots.join("\n"))
    expect (short.exit_code, short.stderr) == (full.exit_code, full.stderr)
    expect short.stdout.size < full.stdout.size

    again = run_command("read -t t.csv", input: short.stdout)
    expect again == run_command("read -t t.csv", input: full.stdout)
    expect again.exit_code == 0
    expect again.stdout.trim().split_text("\n\n").all(lot => lots.has("{lot}\n"))
  })
}

test "--short may be given twice" with scenarios {
  with_tool(() => {
    expect run_command("write --short -t t.csv --short records")
      == CommandResult { stdout: labels.replace("+Delicata", "+=") }
  })
}

test "only write takes --short" with scenarios {
  with_tool(() => {
    command = each("read", "trace 26-1 --register labels")
    run = run_tool("{command} --short", "tomato|Cherokee Purple|2026|+=|bag|-|-\n", tomato_rows)
    expect (run.exit_code, run.stdout) == (2, "")
    expect run.stderr.contains("--short")
  })
}

test "the help shows the ditto mark and --short" with scenarios {
  with_tool(() => {
    help = run_command("--help").stdout
    expect help.contains("+=") and help.contains("--short")
    expect run_command("write --help").stdout.contains("--short")
  })
}

// ## Pasted spaces

test "a pasted space spoils neither a label's ditto mark nor its distance" with scenarios {
  input = """
    squash|Delicata|2026|+=\u{a0},?\u{200b}=|distance|800\u{a0}m|pure
    squash|Delicata|2026|+＝|none|50\u{202f}ft|-

    """

  stdout = [
    record_of(pollen: "known Delicata, possible Delicata", method: "distance", distance: "800 m"),
    record_of(pollen: "known ＝", method: "none", distance: "50 ft", purity: "not claimed"),
  ].join("\n")

  with_tool(() => { expect run_tool("read", input) == CommandResult { stdout } })
}

test "a pasted space doesn't hide = in a record, or spoil its distance or the table's"
    with scenarios {
  input = [
    record_of(pollen: "known =\u{a0}", method: "none", purity: "not claimed"),
    record_of(pollen: "known Delicata", method: "distance", distance: "800\u{a0}m"),
  ].join("\n")

  stdout = "squash|Delicata|2026|+Delicata|distance|800m|pure\n"
  stderr = """
    stdin:4: malformed record: a source can't be named "=", which on a label means the lot's own variety (write the name in full)
      Pollen: known =\u{a0}

    """

  with_tool(() => {
    expect run_tool("write", input, "squash,distance,800\u{a0}m\n")
      == CommandResult { exit_code: 1, stdout, stderr }
  })
}

// ## Whole runs against a model

type Kind = doubtful | pure | unsupported | lost_comma | padded_year
data Written { kind: Kind, blank_lines_after: u8 }
type Batch = List<Written> where it.size <= 8

// The lot's fields as a label and as a record spell them. Its number tells it from the others.
fn fields_of(kind: Kind, number: Int) -> List<(Text, Text)> {
  year: Text = if kind == :padded_year { "02026" } else { "2026" }
  pollen: (Text, Text) = match kind {
    :doubtful => ("?Acorn,??,+Acorn", "possible Acorn, unknown, known Acorn")
    :lost_comma => ("?Acorn+Dumpling", "possible Acorn known Dumpling")
    :pure | :unsupported | :padded_year => ("-", "none recorded")
  }

  meters = if kind == :unsupported { 799 } else { 800 }
  [
    ("squash", "Crop: squash"),
    ("No. {number}", "Variety: No. {number}"),
    (year, "Harvest year: {year}"),
    (pollen.0, "Pollen: {pollen.1}"),
    ("distance", "Isolation: distance"),
    ("{meters}m", "Distance: {meters} m"),
    if kind is :pure | :unsupported {
      ("pure", "Purity: claimed")
    } else {
      ("-", "Purity: not claimed")
    },
  ]
}

test "each lot is printed or complained of, once and in order" (
  lots: Batch,
  is_reading: Bool,
  is_crlf: Bool,
) with scenarios {
  var lines = List<Text>(), printed = List<Text>(), faulty_lines = List<Text>()
  for number, lot in lots {
    fields = fields_of(lot.kind, number)
    label = fields.map(field => field.0).join("|")
    record = fields.map(field => field.1)
    if lot.kind is :doubtful | :pure {
      printed.push(if is_reading { "{record.join("\n")}\n" } else { "{label}\n" })
    } else {
      offset = match lot.kind {
        :padded_year if not is_reading => 2
        :lost_comma if not is_reading => 3
        else => 0
      }

      faulty_lines.push("{lines.size + 1 + offset}")
    }

    if is_reading { lines.push(label) } else { lines.append(record + [""]) }
    lines.grow_by(lot.blank_lines_after % 3, " \t")
  }

  with_tool(() => {
    input = lines.join(if is_crlf { "\r\n" } else { "\n" })
    ran = run_command(if is_reading { "read -t t.csv" } else { "write -t t.csv" }, input: input)
    expect ran.stdout == printed.join(if is_reading { "\n" } else { "" })
    expect ran.stderr.lines().filter_map(line => copy (try line.strip_prefix("stdin:")).cut(':').0)
      == faulty_lines
    expect ran.exit_code == if faulty_lines.is_empty() { 0 } else { 1 }
  })
}
