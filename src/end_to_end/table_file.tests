// The user's table of what supports purity.
import server/scenarios { CommandResult, run_command, write_file }
import /src/main { record_of, records, run_tool, squash_rows, table_text, tomato_rows, with_tool }

test "nothing is converted without a good table" with scenarios {
  with_tool(() => {
    write_file("bad.csv", "{table_text}Squash,distance,5 m\n")
    expect run_command("read -t bad.csv labels") == CommandResult {
      exit_code: 2,
      stderr: "bad.csv:4: malformed table: an earlier row has the same crop and method\n",
    }

    expect run_command("write records").exit_code == 2
  })
}

test "two rows that look alike spoil the table" with scenarios {
  with_tool(() => {
    rows = "{squash_rows}squash,hand\u{a0}pollination,100 m\n"
    expect run_tool("read", "squash|Delicata|2026|-|distance|800m|pure\n", rows) == CommandResult {
      exit_code: 2,
      stderr: "rows.csv:4: malformed table: an earlier row has the same crop and method\n",
    }
  })
}

test "a spreadsheet's empty rows don't spoil the table" with scenarios {
  rows = ",,\r\ncrop,method,min_distance\r\nsquash,distance,800 m\r\n,,\r\n\"\",\"\",\"\"\r\n"
    + "tomato,bag,any\r\n , , \r\n"

  input = """
    tomato|Brandywine|2026|-|bag|-|pure
    squash|Delicata|2026|-|distance|799m|pure

    """

  stdout = records.split_text("\n\n")[1].replace("2025", "2026")
  stderr = """
    stdin:2: purity claim refused for squash "Delicata", 2026
      - "distance" needs at least 800 m, but the lot had 799 m

    """

  with_tool(() => {
    write_file("sheet.csv", rows)
    expect run_command("read -t sheet.csv", input: input)
      == CommandResult { exit_code: 1, stdout, stderr }
  })
}

test "a record is held to the row that looks like its crop and method" with scenarios {
  too_close = record_of(crop: "winter squash", method: "distance", distance: "799 m")

  far_enough = too_close.replace("799", "800").replace("winter", "winter \u{200b}")
  with_tool(() => {
    row = "Winter\u{a0}Squash,dis\u{ad}tance,800 m\n"
    expect run_tool("write", "{too_close}\n{far_enough}", row) == CommandResult {
      exit_code: 1,
      stdout: "winter \u{200b} squash|Delicata|2026|-|distance|800m|pure\n",
      stderr: "stdin:1: purity claim refused for winter squash \"Delicata\", 2026\n"
        + "  - \"distance\" needs at least 800 m, but the lot had 799 m\n",
    }
  })
}

test "a lot is held to its row's minimum, whichever unit each is in" with scenarios {
  input = """
    squash|Delicata|2026|-|distance|2624ft|pure
    squash|Delicata|2026|-|distance|02625ft|pure
    tomato|Roma|2026|-|distance|15m|pure
    tomato|Roma|2026|-|distance|16m|pure
    squash|Delicata|2026|-|distance|-|pure
    okra|Burgundy|2026|-|bag|-|pure

    """

  stdout = [
    record_of(method: "distance", distance: "2625 ft"),
    record_of("tomato", "Roma", method: "distance", distance: "16 m"),
  ].join("\n")

  stderr = """
    stdin:1: purity claim refused for squash "Delicata", 2026
      - "distance" needs at least 800 m, but the lot had 2624 ft
    stdin:3: purity claim refused for tomato "Roma", 2026
      - "distance" needs at least 50 ft, but the lot had 15 m
    stdin:5: purity claim refused for squash "Delicata", 2026
      - "distance" needs at least 800 m, but no distance is recorded
    stdin:6: purity claim refused for okra "Burgundy", 2026
      - the table doesn't cover the crop "okra"

    """

  with_tool(() => {
    expect run_tool("read", input, squash_rows + tomato_rows)
      == CommandResult { exit_code: 1, stdout, stderr }
  })
}
