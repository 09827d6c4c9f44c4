// What a name may be, and which names match.
import server/scenarios { CommandResult, run_command }
import /src/main { how_to_say_unknown, labels, record_of, records, run_tool, with_tool }

// ## What can't be seen

test "a byte-order mark never becomes part of a crop" with scenarios {
  with_tool(() => {
    run = run_command("write -t t.csv", input: records.replace("squash", "\u{feff}squash"))
    expect run == CommandResult {
      exit_code: 1,
      stdout: "{labels.lines()[1]}\n",
      stderr: "stdin:1: malformed record: Crop should be a name, with no | or control characters\n"
        + "  Crop: \u{feff}squash\n",
    }
  })
}

test "a variety that's only a zero-width space is as malformed as an empty one" with scenarios {
  with_tool(() => {
    run = run_command("write -t t.csv", input: records.replace("Brandywine", "\u{200b}"))
    expect (run.exit_code, run.stdout) == (1, "{labels.lines()[0]}\n")
    expect run.stderr.starts_with("stdin:10: malformed record: Variety should be a name")
  })
}

test "a label's claim isn't refused for a difference that can't be seen" with scenarios {
  input = """
    squash|Delicata|2026|-|hand\u{a0}pollination|-|pure
    squash\u{200b}|Blue Hubbard|2026|+Blue\u{a0}Hubbard,?blue  hub\u{ad}bard|distance|800m|pure

    """

  stdout = [
    record_of(method: "hand\u{a0}pollination"),
    record_of(
      crop: "squash\u{200b}",
      variety: "Blue Hubbard",
      pollen: "known Blue\u{a0}Hubbard, possible blue  hub\u{ad}bard",
      method: "distance",
      distance: "800 m",
    ),
  ].join("\n")

  with_tool(() => {
    expect run_tool("read", input) == CommandResult { stdout }
    expect run_tool("write", stdout) == CommandResult { stdout: input }
  })
}

test "words that are run together are another name" with scenarios {
  input = """
    squash|Delicata|2026|-|hand\u{200b}pollination|-|pure
    squash|Blue Hubbard|2026|+BlueHubbard|hand pollination|-|pure

    """

  stderr = """
    stdin:1: purity claim refused for squash "Delicata", 2026
      - the table doesn't cover the method "hand\u{200b}pollination" for squash, only "distance", "hand pollination"
    stdin:2: purity claim refused for squash "Blue Hubbard", 2026
      - "BlueHubbard" is a known pollen source, and another variety

    """

  with_tool(() => {
    expect run_tool("read", input) == CommandResult { exit_code: 1, stderr }
  })
}

// ## Names that could hide a doubt

test "a doubt that's typed on a Japanese keyboard isn't read as a known source" with scenarios {
  with_tool(() => {
    read = run_command("read -t t.csv", input: "daikon|聖護院|2026|+聖護院，？桜島|bag|-|-")
    expect (read.exit_code, read.stdout) == (1, "")

    written = run_command("write -t t.csv", input: records.replace("n Delicata", "n Delicata？"))
    expect (written.exit_code, written.stdout) == (1, "{labels.lines()[1]}\n")
  })
}

test "a label's source can't be named Unknown, with or without a claim" with scenarios {
  input = """
    squash|Unknown|2026|+Unknown|distance|800m|pure
    squash|Unknown|2026|?UNKNOWN|distance|800m|pure
    squash|Delicata|2026|+Acorn,+Unknown\u{200b}|none|-|-
    squash|Unknown|2026|??,?Unknown Red|none|-|-

    """

  stdout = record_of(
    variety: "Unknown",
    pollen: "unknown, possible Unknown Red",
    method: "none",
    purity: "not claimed",
  )

  stderr = """
    stdin:1: malformed label: {how_to_say_unknown}
      squash|Unknown|2026|+Unknown|distance|800m|pure
                          ^^^^^^^^
    stdin:2: malformed label: {how_to_say_unknown}
      squash|Unknown|2026|?UNKNOWN|distance|800m|pure
                          ^^^^^^^^
    stdin:3: malformed label: {how_to_say_unknown}
      squash|Delicata|2026|+Acorn,+Unknown\u{200b}|none|-|-
                           ^^^^^^^^^^^^^^^

    """

  with_tool(() => {
    expect run_tool("read", input) == CommandResult { exit_code: 1, stdout, stderr }
  })
}

test "a record's source can't be named unknown, though its variety can" with scenarios {
  input = [
    record_of(pollen: "known unknown", method: "none", purity: "not claimed"),
    record_of(variety: "Unknown", method: "distance", distance: "800 m"),
  ].join("\n")

  with_tool(() => {
    expect run_tool("write", input) == CommandResult {
      exit_code: 1,
      stdout: "squash|Unknown|2026|-|distance|800m|pure\n",
      stderr: "stdin:4: malformed record: {how_to_say_unknown}\n  Pollen: known unknown\n",
    }
  })
}

test "a label that would be more certain without one of its ? is malformed" with scenarios {
  input = """
    squash|Delicata|2026|?+Acorn|none|-|-
    squash|Delicata|2026|?-|none|-|-
    squash|Delicata|2026|++Acorn|none|-|-
    squash|Delicata|2026|?-7,+Well-Known|none|-|-

    """

  stdout = record_of(pollen: "possible -7, known Well-Known", method: "none", purity: "not claimed")

  with_tool(() => {
    run = run_tool("read", input)
    expect (run.exit_code, run.stdout) == (1, stdout)
    for line in 1..=3 {
      expect run.stderr.contains("stdin:{line}: malformed label: Pollen should")
    }
  })
}

test "such a label is never written from a record" with scenarios {
  input = ["possible +Acorn", "known -", "known Acorn (maybe)"].map(
    pollen => record_of(pollen: pollen, method: "none", purity: "not claimed")
  )

  with_tool(() => {
    run = run_tool("write", input.join("\n"))
    expect (run.exit_code, run.stdout) == (1, "squash|Delicata|2026|+Acorn (maybe)|none|-|-\n")
    for line in [4, 12] {
      expect run.stderr.contains("stdin:{line}: malformed record: Pollen should")
    }
  })
}
