// Options, operands and the help.
import server/scenarios { CommandResult, run_command, write_file }
import /src/main { labels, library, registered, run_tool, tomato_rows, with_tool }

test "a missing file is named" with scenarios {
  with_tool(() => {
    expect run_command(each("read -t x labels", "read -t t.csv x", "read -t t.csv --register x"))
      == CommandResult { exit_code: 2, stderr: "seedlabel: x: no such file or folder\n" }
  })
}

test "a second table is a bad command line, however it's given" with scenarios {
  command = each("read", "write", "trace A-3")
  first = each("-t t.csv", "--table t.csv")
  second = each("--table lax.csv", "--table=t.csv", "-t lax.csv")
  with_tool(() => {
    write_file("lax.csv", "crop,method,min_distance\nsquash,distance,10 m\n")
    write_file("lots.txt", registered)
    input = "squash|Delicata|2026|-|distance|20m|pure\n"
    run = run_command("{command} {first} --register lots.txt {second}", input: input)
    expect (run.exit_code, run.stdout) == (2, "")
    expect run.stderr.contains("--table was given twice")
  })
}

test "a second register is a bad command line, even if it's the same file" with scenarios {
  command = each("read", "write", "trace A-3")
  with_tool(() => {
    run = run_tool("{command} --register {each("lots.txt", "labels")}", register: registered)
    expect (run.exit_code, run.stdout) == (2, "")
    expect run.stderr.contains("--register was given twice")
  })
}

test "--short may be given twice" with scenarios {
  with_tool(() => {
    expect run_command("write --short -t t.csv --short records")
      == CommandResult { stdout: labels.replace("+Delicata", "+=") }
  })
}

test "only write takes --short" with scenarios {
  with_tool(() => {
    command = each("read", "trace 26-1 --register labels")
    run = run_tool("{command} --short", "tomato|Cherokee Purple|2026|+=|bag|-|-\n", tomato_rows)
    expect (run.exit_code, run.stdout) == (2, "")
    expect run.stderr.contains("--short")
  })
}

test "a trace needs a register and a well-formed number" with scenarios {
  with_tool(() => {
    run = run_tool("trace {each("", "''", "-7", "26_1", "26-1,26-2", "'26 1'")}", register: library)
    expect (run.exit_code, run.stdout) == (2, "")
    expect run_command("trace -t t.csv 26-1").exit_code == 2
  })
}

test "the help shows the ditto mark and --short" with scenarios {
  with_tool(() => {
    help = run_command("--help").stdout
    expect help.contains("+=") and help.contains("--short")
    expect run_command("write --help").stdout.contains("--short")
  })
}
