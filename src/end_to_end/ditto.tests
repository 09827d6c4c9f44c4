// The ditto mark, and `write --short`.
import server/scenarios { CommandResult, run_command }
import /src/main {
  how_to_say_unknown, labels, record_of, records, run_tool, tomato_rows, with_tool,
}

// The record of a Cherokee Purple tomato that makes no claim.
fn purple_record(pollen: Str, method: Str = "bag") -> Text {
  record_of("tomato", "Cherokee Purple", pollen: pollen, method: method, purity: "not claimed")
}

const tomato_register = """
  tomato|Cherokee Purple|2025|25-1|-|+=|bag|-|pure
  tomato|Cherokee Purple|2025|25-2|-|?=,?Brandywine|none|-|-
  tomato|Cherokee Purple|2026|26-1|25-1,25-2|+=|bag|-|pure

  """

// ## Reading the mark

test "a record spells out a label's ditto marks" with scenarios {
  input = """
    tomato|Cherokee Purple|2026|+=,?Brandywine,??|bag|-|-
    tomato|Green Zebra|2026| ? = , +=|distance|50ft|pure

    """

  stdout = [
    purple_record("known Cherokee Purple, possible Brandywine, unknown"),
    record_of(
      crop: "tomato",
      variety: "Green Zebra",
      pollen: "possible Green Zebra, known Green Zebra",
      method: "distance",
      distance: "50 ft",
    ),
  ].join("\n")

  with_tool(() => {
    expect run_tool("read", input, tomato_rows) == CommandResult { stdout }
  })
}

test "a trace spells out the register's ditto marks" with scenarios {
  stdout = """
    26-1: Cherokee Purple tomato, 2026; parents: 25-1, 25-2; pollen: known Cherokee Purple; purity: refused
    25-1: Cherokee Purple tomato, 2025; parents: none recorded; pollen: known Cherokee Purple; purity: upheld
    25-2: Cherokee Purple tomato, 2025; parents: none recorded; pollen: possible Cherokee Purple, possible Brandywine; purity: not claimed

    """

  with_tool(() => {
    expect run_tool("trace 26-1", rows: tomato_rows, register: tomato_register)
      == CommandResult { stdout }
  })
}

test "= is a ditto mark only as the whole of a source's name" with scenarios {
  input = """
    tomato|Cherokee Purple|2026|=|bag|-|-
    tomato|Cherokee Purple|2026|+=A,?F2=B|=|-|-

    """

  stdout = purple_record("known =A, possible F2=B", method: "=")

  with_tool(() => {
    run = run_tool("read", input, tomato_rows)
    expect (run.exit_code, run.stdout) == (1, stdout)
    expect run.stderr.starts_with("stdin:1: malformed label: Pollen should")
  })
}

test "a ditto mark doesn't excuse another variety" with scenarios {
  stderr = """
    stdin:1: purity claim refused for tomato "Cherokee Purple", 2026
      - "Brandywine" is a possible pollen source, and another variety

    """

  with_tool(() => {
    input = "tomato|Cherokee Purple|2026|+=,?Brandywine|bag|-|pure\n"
    expect run_tool("read", input, tomato_rows) == CommandResult { exit_code: 1, stderr }
  })
}

test "a ditto mark for a name that's ruled out is pointed out, in a register too" with scenarios {
  (variety, reason) = each(
    ("Unknown", how_to_say_unknown),
    (
      "Romano?",
      "= stands for the lot's variety, which can't be a source's name "
        + `(a name can't contain , ; ? + | "known" or "possible", or be just "-")`,
    ),
  )

  label = "tomato|{variety}|2026|+=|bag|-|pure"
  message = "1: malformed label: {reason}\n  {label}\n{" ".repeat(22)}^^\n"
  with_tool(() => {
    expect run_tool("read", label, tomato_rows)
      == CommandResult { exit_code: 1, stderr: "stdin:{message}" }
    expect run_tool("trace 7", register: label)
      == CommandResult { exit_code: 2, stderr: "lots.txt:{message}" }
  })
}

test "a variety that no source may be called is only malformed with a ditto mark" with scenarios {
  input = """
    tomato|Unknown|2026|+=|bag|-|pure
    tomato|Sugar+|2026|?=|bag|-|-
    tomato|Roma?|2026|+=|bag|-|-
    tomato|Sugar+|2026|??|bag|-|-

    """

  stdout = record_of("tomato", "Sugar+", pollen: "unknown", method: "bag", purity: "not claimed")
  with_tool(() => {
    run = run_tool("read", input, tomato_rows)
    expect (run.exit_code, run.stdout) == (1, stdout)
    expect run.stderr.starts_with("stdin:1: malformed label: {how_to_say_unknown}")
    for line in 2..=3 {
      expect run.stderr.contains("stdin:{line}: malformed label: = stands for")
    }
  })
}

test "a pasted space spoils neither a label's ditto mark nor its distance" with scenarios {
  input = """
    squash|Delicata|2026|+=\u{a0},?\u{200b}=|distance|800\u{a0}m|pure
    squash|Delicata|2026|+＝|none|50\u{202f}ft|-

    """

  stdout = [
    record_of(pollen: "known Delicata, possible Delicata", method: "distance", distance: "800 m"),
    record_of(pollen: "known ＝", method: "none", distance: "50 ft", purity: "not claimed"),
  ].join("\n")

  with_tool(() => { expect run_tool("read", input) == CommandResult { stdout } })
}

// ## A source that a label would take for the mark

test "a record's source can't be named =" with scenarios {
  stderr = """
    stdin:4: malformed record: a source can't be named "=", which on a label means the lot's own variety (write the name in full)
      Pollen: known Delicata, possible =, unknown

    """

  with_tool(() => {
    expect run_command("write -t t.csv {each("", "--short")}", input: records.replace("Acorn", "="))
      == CommandResult { exit_code: 1, stdout: "{labels.lines()[1]}\n", stderr }
  })
}

test "a pasted space doesn't hide = in a record, or spoil its distance or the table's"
    with scenarios {
  input = [
    record_of(pollen: "known =\u{a0}", method: "none", purity: "not claimed"),
    record_of(pollen: "known Delicata", method: "distance", distance: "800\u{a0}m"),
  ].join("\n")

  stdout = "squash|Delicata|2026|+Delicata|distance|800m|pure\n"
  stderr = """
    stdin:4: malformed record: a source can't be named "=", which on a label means the lot's own variety (write the name in full)
      Pollen: known =\u{a0}

    """

  with_tool(() => {
    expect run_tool("write", input, "squash,distance,800\u{a0}m\n")
      == CommandResult { exit_code: 1, stdout, stderr }
  })
}

// ## Writing the mark

test "the lot's own variety is a ditto mark with --short, and in full without" with scenarios {
  input = [
    purple_record("known Cherokee Purple, possible Brandywine, possible Cherokee Purple, unknown"),
    record_of(
      crop: "tomato",
      variety: "Brandywine",
      pollen: "possible Brandywine",
      method: "distance",
      distance: "60 ft",
    ),
    purple_record("none recorded"),
  ].join("\n")

  short = """
    tomato|Cherokee Purple|2026|+=,?Brandywine,?=,??|bag|-|-
    tomato|Brandywine|2026|?=|distance|60ft|pure
    tomato|Cherokee Purple|2026|-|bag|-|-

    """

  full = """
    tomato|Cherokee Purple|2026|+Cherokee Purple,?Brandywine,?Cherokee Purple,??|bag|-|-
    tomato|Brandywine|2026|?Brandywine|distance|60ft|pure
    tomato|Cherokee Purple|2026|-|bag|-|-

    """

  with_tool(() => {
    expect run_tool("write --short", input, tomato_rows) == CommandResult { stdout: short }
    expect run_tool("write", input, tomato_rows) == CommandResult { stdout: full }
  })
}

test "a short label is judged by its parents" with scenarios {
  input = [("26-2", "25-1"), ("26-3", "25-2")].map(
    ((number, parent)) => record_of(
      crop: "tomato",
      variety: "Cherokee Purple",
      number: number,
      parents: parent,
      pollen: "known Cherokee Purple",
      method: "bag",
    )
  )

  with_tool(() => {
    expect run_tool("write --short", input.join("\n"), tomato_rows, tomato_register)
      == CommandResult {
        exit_code: 1,
        stdout: "tomato|Cherokee Purple|2026|26-2|25-1|+=|bag|-|pure\n",
        stderr: "stdin:11: purity claim refused for tomato \"Cherokee Purple\", 2026\n"
          + "  - parent 25-2 doesn't claim purity\n",
      }
  })
}

test "--short changes no complaint, and no lot that's read back" with scenarios {
  names = ["Roma", "ROMA", "Roma?", "Unknown", "=", "=\u{200b}", "-"]
  var lots = List<Text>()
  for variety in names {
    for source in names {
      for purity in ["claimed", "not claimed"] {
        lots.push(
          record_of(
            crop: "tomato",
            variety: variety,
            pollen: "known {source}, possible {source}",
            method: "bag",
            purity: purity,
          )
        )
      }
    }
  }

  with_tool(() => {
    full = run_command("write -t t.csv", input: lots.join("\n"))
    short = run_command("write -t t.csv --short", input: lots.join("\n"))
    expect (short.exit_code, short.stderr) == (full.exit_code, full.stderr)
    expect short.stdout.size < full.stdout.size

    again = run_command("read -t t.csv", input: short.stdout)
    expect again == run_command("read -t t.csv", input: full.stdout)
    expect again.exit_code == 0
    expect again.stdout.trim().split_text("\n\n").all(lot => lots.has("{lot}\n"))
  })
}
