// Whole runs of `read` and `write`, with good, refused and malformed lots.
import server/scenarios { CommandResult, run_command, start_command, write_file }
import /src/main { labels, record_of, records, run_tool, with_tool }

test "labels become records and records become labels" with scenarios {
  with_tool(() => {
    expect run_command("read --table t.csv labels") == CommandResult { stdout: records }
    expect run_command("write --table t.csv records") == CommandResult { stdout: labels }
    expect run_command("read -t t.csv", input: labels) == CommandResult { stdout: records }
    expect run_command("write -t t.csv", input: records) == CommandResult { stdout: labels }
    expect run_command("read -t t.csv", input: "") == CommandResult {}
  })
}

test "files from Windows are read, with or without a last newline" with scenarios {
  with_tool(() => {
    input = "\u{feff}{records.trim().replace("\n", "\r\n")}"
    expect run_command("write -t t.csv", input: input) == CommandResult { stdout: labels }
  })
}

test "a handwritten record may have its own order, spacing and capitals" with scenarios {
  input = """
    \u{feff}PURITY: not claimed
    parents: 26-2 ,A26
    Distance: 0200 m
    Pollen: unknown, possible Acorn, known Acorn, unknown
    crop: squash
    Isolation: distance
    Lot: 27-b
    harvest YEAR : 2027
    Variety: No. 5: striped
    """

  stdout = "squash|No. 5: striped|2027|27-b|26-2,A26|??,?Acorn,+Acorn,??|distance|200m|-\n"
  with_tool(() => {
    expect run_tool("write", input.replace("\n", "\r\n")) == CommandResult { stdout }
  })
}

test "a refused claim prints nothing for its lot, and the rest go on" with scenarios {
  reason = """
    purity claim refused for squash "Delicata", 2026
      - "distance" needs at least 800 m, but the lot had 200 m
      - "Acorn" is a possible pollen source, and another variety
      - a pollen source is unknown, so it may be another variety

    """

  with_tool(() => {
    write_file("claims", labels.replace("200m|-", "200m|pure"))
    expect run_command("read -t t.csv claims") == CommandResult {
      exit_code: 1,
      stdout: records.split_text("\n\n")[1],
      stderr: "claims:1: {reason}",
    }

    expect run_command("write -t t.csv", input: records.replace("not claimed", "claimed"))
      == CommandResult {
        exit_code: 1,
        stdout: "{labels.lines()[1]}\n",
        stderr: "stdin:1: {reason}",
      }
  })
}

test "a reader that goes away ends the tool with 141" with scenarios {
  with_tool(() => {
    process = start_command("read -t t.csv labels")
    process.close_output()
    expect process.wait_for_exit(1m) == 141
  })
}

// ## Malformed lots

test "a malformed label is pointed out" with scenarios {
  stderr = """
    stdin:3: malformed label: Pollen should be "-" or a list like "+Known,?Possible,??" (a name can't contain , ; ? + | "known" or "possible", or be just "-")
      kale|Lacinato|2025|Siberian|none|-|-
                         ^^^^^^^^
    stdin:4: malformed label: it has 2 fields, but needs these 7: crop|variety|year|pollen|isolation|distance|purity, or 9 with lot|parents after the year
      kale|Lacinato

    """

  with_tool(() => {
    input = "{labels}kale|Lacinato|2025|Siberian|none|-|-\nkale|Lacinato\n"
    expect run_command("read -t t.csv", input: input)
      == CommandResult { exit_code: 1, stdout: records, stderr }
  })
}

test "a malformed record is pointed out" with scenarios {
  (from, to, stderr) = each(
    ("Pollen: none recorded\n", "", `9: malformed record: it has no "Pollen:" line`),
    (
      "Purity: claimed",
      "Purity: yes",
      "15: malformed record: Purity should be \"claimed\" or \"not claimed\"\n  Purity: yes",
    ),
    (
      "Isolation: bag",
      "Pollen: unknown",
      "13: malformed record: Pollen is given twice (a blank line separates records)\n"
        + "  Pollen: unknown",
    ),
    (
      "Isolation: bag",
      "bag",
      "13: malformed record: each line should begin with one of Crop: Variety: Harvest year: "
        + "Lot: Parents: Pollen: Isolation: Distance: Purity:\n  bag",
    ),
  )

  with_tool(() => {
    expect run_command("write -t t.csv", input: records.replace(from, to))
      == CommandResult { exit_code: 1, stdout: "{labels.lines()[0]}\n", stderr: "stdin:{stderr}\n" }
  })
}

test "a faulty line is found after a record's number and parents" with scenarios {
  input = [
    record_of("tomato", "Roma", pollen: "unknown", method: "bag", purity: "not claimed"),
    record_of(
      year: 2027,
      number: "27-1",
      parents: "26-1",
      method: "distance",
      distance: "1.5 km",
      purity: "not claimed",
    ),
  ].join("\n")

  stderr = """
    stdin:16: malformed record: Distance should be "not recorded" or a whole number of m or ft, such as 800 m
      Distance: 1.5 km

    """

  with_tool(() => {
    expect run_tool("write", input)
      == CommandResult { exit_code: 1, stdout: "tomato|Roma|2026|??|bag|-|-\n", stderr }
  })
}

test "a number or a list of parents that breaks the notation is malformed" with scenarios {
  input = """
    squash|Delicata|2027|27-1|-|hand pollination|-|-
    squash|Delicata|2027|-|26-1|-|hand pollination|-|-
    squash|Delicata|2027|a7|A7|-|hand pollination|-|-
    squash|Delicata|2027|27-1|b6,B6|-|hand pollination|-|-
    squash|Delicata|2027|27-1|26-1 26-2|-|hand pollination|-|-
    squash|Delicata|2027|27-1|26-1,|-|hand pollination|-|-
    squash|Delicata|2027|27-1|?26-1|-|hand pollination|-|-
    squash|Delicata|2027|7|07|-|hand pollination|-|-

    """

  stdout = record_of(year: 2027, number: "7", parents: "07", purity: "not claimed")

  with_tool(() => {
    run = run_tool("read", input)
    expect (run.exit_code, run.stdout) == (1, stdout)
    expect run.stderr.contains("stdin:1: malformed label: it has 8 fields")
    expect run.stderr.contains("stdin:2: malformed label: Lot should")
    for line in 3..=7 {
      expect run.stderr.contains("stdin:{line}: malformed label: Parents should")
    }
  })
}

// ## Whole runs against a model

type Kind = doubtful | pure | unsupported | lost_comma | padded_year
data Written { kind: Kind, blank_lines_after: u8 }
type Batch = List<Written> where it.size <= 8

// The lot's fields as a label and as a record spell them. Its number tells it from the others.
fn fields_of(kind: Kind, number: Int) -> List<(Text, Text)> {
  year: Text = if kind == :padded_year { "02026" } else { "2026" }
  pollen: (Text, Text) = match kind {
    :doubtful => ("?Acorn,??,+Acorn", "possible Acorn, unknown, known Acorn")
    :lost_comma => ("?Acorn+Dumpling", "possible Acorn known Dumpling")
    :pure | :unsupported | :padded_year => ("-", "none recorded")
  }

  meters = if kind == :unsupported { 799 } else { 800 }
  [
    ("squash", "Crop: squash"),
    ("No. {number}", "Variety: No. {number}"),
    (year, "Harvest year: {year}"),
    (pollen.0, "Pollen: {pollen.1}"),
    ("distance", "Isolation: distance"),
    ("{meters}m", "Distance: {meters} m"),
    if kind is :pure | :unsupported {
      ("pure", "Purity: claimed")
    } else {
      ("-", "Purity: not claimed")
    },
  ]
}

test "each lot is printed or complained of, once and in order" (
  lots: Batch,
  is_reading: Bool,
  is_crlf: Bool,
) with scenarios {
  var lines = List<Text>(), printed = List<Text>(), faulty_lines = List<Text>()
  for number, lot in lots {
    fields = fields_of(lot.kind, number)
    label = fields.map(field => field.0).join("|")
    record = fields.map(field => field.1)
    if lot.kind is :doubtful | :pure {
      printed.push(if is_reading { "{record.join("\n")}\n" } else { "{label}\n" })
    } else {
      offset = match lot.kind {
        :padded_year if not is_reading => 2
        :lost_comma if not is_reading => 3
        else => 0
      }

      faulty_lines.push("{lines.size + 1 + offset}")
    }

    if is_reading { lines.push(label) } else { lines.append(record + [""]) }
    lines.grow_by(lot.blank_lines_after % 3, " \t")
  }

  with_tool(() => {
    input = lines.join(if is_crlf { "\r\n" } else { "\n" })
    ran = run_command(if is_reading { "read -t t.csv" } else { "write -t t.csv" }, input: input)
    expect ran.stdout == printed.join(if is_reading { "\n" } else { "" })
    expect ran.stderr.lines().filter_map(line => copy (try line.strip_prefix("stdin:")).cut(':').0)
      == faulty_lines
    expect ran.exit_code == if faulty_lines.is_empty() { 0 } else { 1 }
  })
}
