// Claims that depend on a lot's parents, or on its own label in the register.
import server/scenarios { CommandResult }
import /src/main { library, record_of, registered, run_tool, squash_rows, tomato_rows, with_tool }

// 25-1 is pure, and its child grew a meter too close.
const near_miss = """
  squash|Delicata|2025|25-1|-|-|hand pollination|-|pure
  squash|Delicata|2026|26-1|25-1|+=|distance|799m|pure

  """

// ## The register's file

test "a register from Windows is read" with scenarios {
  input = "squash|Delicata|2027|27-1|26-2|-|hand pollination|-|pure\n"
  with_tool(() => {
    register = "\u{feff}{library.trim().replace("\n", "\r\n")}"
    run = run_tool("read", input, register: register)
    expect (run.exit_code, run.stderr) == (0, "")
  })
}

test "nothing is converted if a lot in the register is its own ancestor" with scenarios {
  register = """
    squash|Delicata|2026|a|b|-|hand pollination|-|pure
    squash|Delicata|2026|b|c|-|hand pollination|-|-
    squash|Delicata|2026|c|A|-|hand pollination|-|pure

    """

  with_tool(() => {
    expect run_tool("read", "squash|Delicata|2027|-|hand pollination|-|pure\n", register: register)
      == CommandResult {
        exit_code: 2,
        stderr: "lots.txt:1: bad register: lot a is its own ancestor\n",
      }
  })
}

test "nothing is traced if two lots in the register have one number" with scenarios {
  register = """
    squash|Delicata|2025|25-1|-|-|hand pollination|-|pure
    squash|Delicata|2026|b26|-|-|hand pollination|-|pure
    squash|Delicata|2026|B26|-|??|hand pollination|-|-

    """

  with_tool(() => {
    expect run_tool("trace 25-1", register: register) == CommandResult {
      exit_code: 2,
      stderr: "lots.txt:3: bad register: lot B26 has the same number as the lot on line 2\n",
    }
  })
}

test "a malformed label stops a trace, even if it has no number" with scenarios {
  stdout =
    "25-1: Delicata squash, 2025; parents: none recorded; pollen: none recorded; purity: upheld\n"
  with_tool(() => {
    expect run_tool("trace 25-1", register: near_miss) == CommandResult { stdout }
    expect run_tool("trace Gift", register: near_miss)
      == CommandResult { exit_code: 1, stdout: "Gift: not in the register\n" }

    run = run_tool("trace 25-1", register: near_miss + "tomato|Sugar+|2026|+=|bag|-|-\n")
    expect (run.exit_code, run.stdout) == (2, "")
    expect run.stderr.starts_with("lots.txt:3: malformed label: = stands for")
  })
}

// ## Parents

test "a parent is never looked up among the lots that are being converted" with scenarios {
  input = """
    squash|Delicata|2026|26-1|-|-|hand pollination|-|pure
    squash|Delicata|2027|27-1|26-1|-|hand pollination|-|pure
    squash|Delicata|2027| 027-b | 26-2 , a26 |?Acorn,??|hand pollination|-|-
    squash|Delicata|2027|-|hand pollination|-|pure

    """

  stdout = [
    record_of(number: "26-1"),
    record_of(
      year: 2027,
      number: "027-b",
      parents: "26-2, a26",
      pollen: "possible Acorn, unknown",
      purity: "not claimed",
    ),
    record_of(year: 2027),
  ].join("\n")

  stderr = """
    stdin:2: purity claim refused for squash "Delicata", 2027
      - parent 26-1 is not in the register

    """

  with_tool(() => {
    expect run_tool("read", input) == CommandResult { exit_code: 1, stdout, stderr }
  })
}

test "a record's claim is refused for a doubt two generations back" with scenarios {
  input = [
    record_of(year: 2027, number: "27-1", parents: "26-2, 26-1"),
    record_of(year: 2027, number: "27-2", parents: "b26, 26-2"),
    record_of(year: 2027, number: "27-3", parents: "26-1", purity: "not claimed"),
    record_of(year: 2027, number: "27-4").replace("Parents: none recorded\n", ""),
  ].join("\n")

  stdout = """
    squash|Delicata|2027|27-2|b26,26-2|-|hand pollination|-|pure
    squash|Delicata|2027|27-3|26-1|-|hand pollination|-|-

    """

  stderr = """
    stdin:1: purity claim refused for squash "Delicata", 2027
      - parent 26-1 claims purity, but that claim is refused
    stdin:31: malformed record: it has no "Parents:" line

    """

  with_tool(() => {
    expect run_tool("write", input, register: library)
      == CommandResult { exit_code: 1, stdout, stderr }
  })
}

test "a refusal says what each parent lacks" with scenarios {
  register = """
    squash|Acorn|2026|acorn|-|-|hand pollination|-|pure
    squash|Delicata|2028|later|-|-|hand pollination|-|pure
    squash|Delicata|2026|quiet|-|-|hand pollination|-|-
    squash|Delicata|2026|close|-|-|distance|799m|pure
    squash|Delicata|2027|spring|-|-|hand pollination|-|pure
    squash|Unknown|2026|u1|-|-|hand pollination|-|pure
    squash|Unknown|2026|u2|-|-|hand pollination|-|pure

    """

  input = """
    squash|Delicata|2027|27-1|acorn|-|hand pollination|-|pure
    squash|Delicata|2027|27-2|later|-|hand pollination|-|pure
    squash|Delicata|2027|27-3|quiet|-|hand pollination|-|pure
    squash|Delicata|2027|27-4|close|-|hand pollination|-|pure
    squash|Delicata|2027|27-5|spring|-|hand pollination|-|pure
    squash|Unknown|2027|u3|u1,u2|-|hand pollination|-|pure
    squash|Unknown|2027|u4|u1|-|hand pollination|-|pure

    """

  stdout = [
    record_of(year: 2027, number: "27-5", parents: "spring"),
    record_of(variety: "Unknown", year: 2027, number: "u4", parents: "u1"),
  ].join("\n")

  stderr = """
    stdin:1: purity claim refused for squash "Delicata", 2027
      - parent acorn is another variety, "Acorn"
    stdin:2: purity claim refused for squash "Delicata", 2027
      - parent later was harvested in 2028, after 2027
    stdin:3: purity claim refused for squash "Delicata", 2027
      - parent quiet doesn't claim purity
    stdin:4: purity claim refused for squash "Delicata", 2027
      - parent close claims purity, but that claim is refused
    stdin:6: purity claim refused for squash "Unknown", 2027
      - the variety is unknown, so its parents needn't be of one variety

    """

  with_tool(() => {
    expect run_tool("read", input, register: register)
      == CommandResult { exit_code: 1, stdout, stderr }
  })
}

test "pooled lots of the variety ? aren't pure" with scenarios {
  register = """
    squash|?|2026|a|-|-|distance|800m|pure
    squash|?|2026|b|-|-|distance|800m|pure

    """

  stderr = """
    stdin:1: purity claim refused for squash "?", 2027
      - the variety is unknown, so its parents needn't be of one variety

    """

  with_tool(() => {
    expect run_tool("read", "squash|?|2027|c|a,b|-|distance|800m|pure\n", register: register)
      == CommandResult { exit_code: 1, stderr }
  })
}

// ## A lot that's in the register itself

test "a lot that the register doubts can't be relabeled as pure" with scenarios {
  input = """
    squash|Delicata|2026|26-1|-|-|hand pollination|-|pure
    squash|Delicata|2027|27-1|-|-|hand pollination|-|pure
    squash|Delicata|2026|26-1|-|-|hand pollination|-|-
    squash|Delicata|2026|26-9|-|-|hand pollination|-|pure

    """

  stdout = [record_of(number: "26-1", purity: "not claimed"), record_of(number: "26-9")].join("\n")
  stderr = """
    stdin:1: purity claim refused for squash "Delicata", 2026
      - lot 26-1 in the register doesn't claim purity
    stdin:2: purity claim refused for squash "Delicata", 2027
      - lot 27-1 in the register claims purity, but that claim is refused

    """

  with_tool(() => {
    expect run_tool("read", input, register: registered)
      == CommandResult { exit_code: 1, stdout, stderr }
  })
}

test "a record can't be relabeled with the number of another pure lot" with scenarios {
  input = [
    record_of(variety: "Acorn", number: "a-3"),
    record_of(year: 2027, number: "a-3"),
    record_of(crop: "tomato", number: "a-3", method: "bag"),
    record_of(variety: "DELICATA", number: "a-3", pollen: "known Delicata"),
  ]

  stdout = "squash|DELICATA|2026|a-3|-|+Delicata|hand pollination|-|pure\n"
  stderr = """
    stdin:1: purity claim refused for squash "Acorn", 2026
      - lot a-3 in the register is another variety, "Delicata"
    stdin:11: purity claim refused for squash "Delicata", 2027
      - lot a-3 in the register was harvested in 2026, not 2027
    stdin:21: purity claim refused for tomato "Delicata", 2026
      - lot a-3 in the register is another crop, "squash"

    """

  with_tool(() => {
    expect run_tool("write", input.join("\n"), squash_rows + tomato_rows, registered)
      == CommandResult { exit_code: 1, stdout, stderr }
  })
}

test "a parent may be of another year, but a lot's own label may not" with scenarios {
  input = """
    squash|Delicata|2026|26-2|25-1|-|hand pollination|-|pure
    squash|Delicata|2024|25-1|-|-|hand pollination|-|pure
    squash|Delicata|2026|26-1|25-1|+=|distance|799m|pure

    """

  stdout = record_of(number: "26-2", parents: "25-1")
  stderr = """
    stdin:2: purity claim refused for squash "Delicata", 2024
      - lot 25-1 in the register was harvested in 2025, not 2024
    stdin:3: purity claim refused for squash "Delicata", 2026
      - "distance" needs at least 800 m, but the lot had 799 m
      - lot 26-1 in the register claims purity, but that claim is refused

    """

  with_tool(() => {
    expect run_tool("read", input, register: near_miss)
      == CommandResult { exit_code: 1, stdout, stderr }
  })
}
