// The library's labels, which is where a lot's parents are looked up.
import graph { Graph }
import ./batch { Complaint, is_blank }
import ./label
import ./lineage { Number, number_key }
import ./lot { Lot }
import ./messages

pub type Register {
  // Each lot that has a number, by that number's key.
  pub readonly lots: Map<Text, Lot> = Map(),

  // The same keys, with parents before their children. So no lot is its own ancestor.
  pub readonly order: List<Text> = [],
}
  claim is_keyed_by_number(@lots)
  claim has_parents_first(@lots, @order)

pub fn Register.empty() -> Register {
  claim result.lots.is_empty()

  Register {}
}

// One bad label spoils the whole register, since any lot might descend from it.
pub fn Register.read(lines: [List<u8>]) -> Register {
  // It has the numbered lots of these lines, and no others.
  claim if succeeds { holds_lines(result.lots, lines) }

  var lots = Map<Text, Lot>(), line_numbers = List<Int>()
  for at, line in lines {
    invariant is_keyed_by_number(lots) and holds_lines(lots, lines[..at])

    if line.trim().is_empty() { continue }
    lot = read_label(line, at + 1)
    number = (lot.lineage else continue).number
    key = number_key(number)
    if lots.position(key) is some(earlier) {
      message = messages.repeated_number(number, line_numbers[earlier])
      fail Complaint { line: at + 1, message }
    }

    lots[key] = lot
    line_numbers.push(at + 1)
  }

  order = parents_first(lots) catch graph.Cycle(cycle) {
    at = Int(cycle.nodes[0])
    message = messages.own_ancestor(number_of(lots.value_at(at)))
    fail Complaint { line: line_numbers[at], message }
  }

  Register { lots, order }
}

pub fn Register.find(self, number: Str) -> read Lot? { @lots.get(number_key(number)) }

// A registered lot's number, as its own label spells it.
pub fn number_of(lot: Lot) -> Number {
  (lot.lineage else panic("a registered lot has a number")).number
}

fn read_label(bytes: [u8], line: Int) -> Lot {
  claim if succeeds { label.says(bytes, result) }

  text = bytes.utf8() else fail Complaint { line, message: messages.not_utf8 }
  label.read(text) catch problem {
    fail Complaint { line, message: messages.bad_label(text, problem) }
  }
}

// The nodes of a cycle that it fails with are positions in `lots`.
fn parents_first(lots: Map<Text, Lot>) -> List<Text> {
  claim if succeeds { has_parents_first(lots, result) }

  var edges = List<(Int, Int)>()
  for child in 0..lots.size {
    invariant every done in 0..child {
      are_linked(lots, edges, done, lots.value_at(done).parents())
    }

    parents = lots.value_at(child).parents()
    for i, parent in parents {
      invariant every done in 0..child {
        are_linked(lots, edges, done, lots.value_at(done).parents())
      }

      invariant are_linked(lots, edges, child, parents[..i])

      if lots.position(number_key(parent)) is some(at) { edges.push((child, at)) }
    }
  }

  descent = Graph.from_edges(lots.size, edges) else panic("a register has under 2^30 links")
  sorted = descent.reverse_toposort()

  // Each parent has an edge to it, so it's sorted before its child.
  prove every i, child in sorted {
    every parent in lots.value_at(child).parents() {
      if lots.position(number_key(parent)) is some(at) {
        any earlier in 0..i { sorted[earlier] == at }
      }
    }
  }

  sorted.map(at => copy lots.key_at(at))
}

// ## For the proofs

spec fn is_keyed_by_number(lots: Map<Text, Lot>) -> Bool {
  every key, lot in lots { lot.lineage is some(own) and key == number_key(own.number) }
}

spec fn has_parents_first(lots: Map<Text, Lot>, order: [Text]) -> Bool {
  (every key, _ in lots { order.has(key) }) and every at, key in order {
    lots.get(key) is some(lot) and every parent in lot.parents() {
      not lots.has(number_key(parent)) or order[..at].has(number_key(parent))
    }
  }
}

spec fn are_linked(
  lots: Map<Text, Lot>,
  edges: [(Int, Int)],
  child: Int,
  parents: [Number],
) -> Bool {
  every parent in parents {
    if lots.position(number_key(parent)) is some(at) {
      any edge in edges { edge.0 == child and edge.1 == at }
    }
  }
}

pub spec fn holds_lines(lots: Map<Text, Lot>, lines: [[u8]]) -> Bool {
  (every line in lines {
    is_blank(line) or any lot: Lot { label.says(line, lot) and is_held(lots, lot) }
  })
    and every _, lot in lots {
      any line in lines { label.says(line, lot) }
    }
}

spec fn is_held(lots: Map<Text, Lot>, lot: Lot) -> Bool {
  if lot.lineage is some(own) { lots.get(number_key(own.number)) == lot } else { true }
}

// The order of a register's lines doesn't change which lot has which number.
pub proof fn same_lots(a: Register, b: Register, lines: [[u8]], reordered: [[u8]]) {
  require holds_lines(a.lots, lines), holds_lines(b.lots, reordered)
  require is_permutation(lines, reordered)

  claim every key: Text { a.lots.get(key) == b.lots.get(key) }

  prove every key, lot in a.lots { b.lots.get(key) == lot } by { is_also_held(b, reordered, lot) }
  prove every key, lot in b.lots { a.lots.get(key) == lot } by { is_also_held(a, lines, lot) }
}

proof fn is_also_held(register: Register, lines: [[u8]], lot: Lot) {
  require holds_lines(register.lots, lines), any line in lines { label.says(line, lot) }

  claim is_held(register.lots, lot)

  prove every line in lines {
    every other: Lot {
      if label.says(line, lot) and label.says(line, other) {
        not is_blank(line) and identical(lot, other)
      }
    }
  } by {
    label.says_one_lot(line, lot, other)
  }
}
