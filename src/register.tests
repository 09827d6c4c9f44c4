// A register of squash lots, each given as its number and parents, such as "b|a".
fn lots_of(lineages: [Str]) -> List<List<u8>> {
  lineages.map(lineage => concat(["squash|Delicata|2026|{lineage}|-|bag|-|-"]))
}

test "a lot is found whatever the capitals of its number" {
  register = Register.read(lots_of(["B26|gift,a25", "A25|-"]))
  expect register.find(each("b26", "B26")).map(number_of) == "B26"
  expect register.find(each("gift", "B026")) is none
  expect register.order == ["a25", "b26"]
}

test "blank lines and labels without a number are passed over" {
  others = ["", " \t", "kale|Lacinato|2024|??|none|-|pure"].map(line => copy line.bytes)
  expect Register.read(others + lots_of(["a|-"]) + others).lots.keys() == ["a"]
}

test "a malformed label spoils the register, with or without a number" {
  (line, start) = each(
    (concat(["kale|Lacinato"]), "malformed label: it has 2 fields"),
    (concat(["kale|Lacinato|24|??|none|-|-"]), "malformed label: Harvest year should"),
    (concat(["kale|Lacinato|2024|k|K|??|none|-|-"]), "malformed label: Parents should"),
    (concat(["kale|Lacinato|2024|k|-|+Unknown|none|-|-"]), "malformed label: a source can't"),
    ([0xff], "this line isn't UTF-8"),
  )

  _ = Register.read(lots_of(["a|-"]) + [[], line]) catch complaint {
    expect complaint.line == 3 and complaint.message.starts_with(start)
    return
  }

  expect false
}

test "two lots with one number spoil it, even if their labels are the same" {
  again = each("b26", "B26")
  expect Register.read([[]] + lots_of(["b26|-", "c|-", "{again}|-"])) fails Complaint {
    line: 4,
    message: "bad register: lot {again} has the same number as the lot on line 2",
  }
}

test "a lot that's its own ancestor is named, and not one that only descends from it" {
  expect Register.read([[]] + lots_of(["child|a", "A|root,b", "b|a", "root|-"])) fails Complaint {
    line: 3,
    message: "bad register: lot A is its own ancestor",
  }
}

type Node = Int where 0 <= it < 6
type Links = List<(Node, Node)> where it.size <= 10

fn is_own_ancestor(links: [(Node, Node)], node: Int) -> Bool {
  var ancestors = Set.of(links.filter(link => link.0 == node).map(link => link.1))
  for _ in 0..6 {
    for (child, parent) in links {
      if ancestors.has(child) { ancestors.add(parent) }
    }
  }

  Node.of(node) is some(own) and ancestors.has(own)
}

// Lots 0 to 4 are in the register, a line each, and lot 5 is missing.
test "a register is spoiled exactly when a lot is its own ancestor" (drawn: Links) {
  links = Set.of(drawn).keys().filter(link => link.0 < 5)
  lineages = List.filled_by(5, node => {
    parents = links.filter(link => link.0 == node).map(link => "N{link.1}")
    "n{node}|{if parents.is_empty() { "-" } else { parents.join(",") }}"
  })

  register = Register.read(lots_of(lineages.map(text => text[..]))) catch complaint {
    expect is_own_ancestor(links, complaint.line - 1)
    return
  }

  expect register.lots.size == 5
  for node in 0..5 { expect not is_own_ancestor(links, node) }
}
