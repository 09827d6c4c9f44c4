// What `trace` prints.
import server/scenarios { CommandResult }
import /src/main { library, run_tool, with_tool }

test "a trace goes back a generation at a time, and shows each lot once" with scenarios {
  register = library + "squash|Delicata|2027|A27|26-2,26-1,b26|-|hand pollination|-|pure\n"
  stdout = """
    A27: Delicata squash, 2027; parents: 26-2, 26-1, b26; pollen: none recorded; purity: refused
    26-2: Delicata squash, 2026; parents: 25-2; pollen: known Delicata; purity: upheld
    26-1: Delicata squash, 2026; parents: 25-1; pollen: none recorded; purity: refused
    B26: Delicata squash, 2026; parents: 25-2; pollen: none recorded; purity: upheld
    25-2: DELICATA Squash, 2025; parents: none recorded; pollen: none recorded; purity: upheld
    25-1: Delicata squash, 2025; parents: none recorded; pollen: possible Acorn, unknown; purity: not claimed

    """

  with_tool(() => {
    for lines in [register, register.lines().reversed().join("\n")] {
      expect run_tool("trace a27", register: lines) == CommandResult { stdout }
    }
  })
}

test "a trace refuses a pooled lot of a doubtful variety, and what descends from it"
    with scenarios {
  register = """
    squash|Delicata?|2025|a|-|-|hand pollination|-|pure
    squash|Delicata?|2025|b|-|-|hand pollination|-|pure
    squash|Delicata?|2026|c|a,b|-|distance|800m|pure
    squash|Delicata?|2026|d|a|-|distance|800m|pure
    squash|Delicata?|2027|e|c|-|distance|800m|pure
    squash|Delicata?|2028|f|e,d|-|none|-|-

    """

  stdout = """
    f: Delicata? squash, 2028; parents: e, d; pollen: none recorded; purity: not claimed
    e: Delicata? squash, 2027; parents: c; pollen: none recorded; purity: refused
    d: Delicata? squash, 2026; parents: a; pollen: none recorded; purity: upheld
    c: Delicata? squash, 2026; parents: a, b; pollen: none recorded; purity: refused
    a: Delicata? squash, 2025; parents: none recorded; pollen: none recorded; purity: upheld
    b: Delicata? squash, 2025; parents: none recorded; pollen: none recorded; purity: upheld

    """

  with_tool(() => {
    expect run_tool("trace f", register: register) == CommandResult { stdout }
  })
}

test "a missing ancestor is shown as it's first met" with scenarios {
  register = """
    squash|Delicata|2026|26-1|GIFT,25-1|-|hand pollination|-|pure
    squash|Delicata|2027|27-1|26-1,gift|-|hand pollination|-|-
    squash|Delicata|2025|25-1|-|-|hand pollination|-|pure

    """

  stdout = """
    27-1: Delicata squash, 2027; parents: 26-1, gift; pollen: none recorded; purity: not claimed
    26-1: Delicata squash, 2026; parents: GIFT, 25-1; pollen: none recorded; purity: refused
    gift: not in the register
    25-1: Delicata squash, 2025; parents: none recorded; pollen: none recorded; purity: upheld

    """

  with_tool(() => {
    expect run_tool("trace 27-1", register: register) == CommandResult { exit_code: 1, stdout }
  })
}

test "the lot that's asked for may be missing, and may have spaces around it" with scenarios {
  with_tool(() => {
    expect run_tool("trace {each("Gift", "' Gift '")}", register: library)
      == CommandResult { exit_code: 1, stdout: "Gift: not in the register\n" }
  })
}
