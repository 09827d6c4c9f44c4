// Traces a lot back through the register.
import io
import system { Stdout }
import ./descent { Judge, is_line_of_descent }
import ./lineage { Number, number_key, write_parents }
import ./lot { Lot }
import ./printout { flush_output }
import ./record { pollen_text, write_pollen }
import ./register { Register, number_of }

// Prints a line for the lot and for each ancestor, and returns whether all are in the register.
pub fn print_trace(judge: Judge, start: Number) -> Bool {
  spec numbers = lots_met(judge.register, start)
  claim if succeeds {
    io.printed() == numbers.flat_map(number => line_for(judge, number).bytes)
  }

  claim if succeeds {
    result == every number in numbers { judge.register.find(number) is not none }
  }

  // No output was lost.
  claim if succeeds { last Stdout.flush returned :done }

  met = lots_met(judge.register, start)
  for number in met { Stdout.write(line_for(judge, number)) }
  flush_output()
  met.all(number => judge.register.find(number) is not none)
}

// Returns the lot and its ancestors, a generation at a time, each spelled as it's first met.
fn lots_met(register: Register, start: Number) -> List<Number> {
  claim result.size > 0 and result[0] == start

  // Every ancestor is there, just once, and no other lot is.
  claim has_parents_of(register, result, result.size)
  claim are_distinct(result) and are_ancestors(register, result)

  var met: List<Number> = [start], keys = Set.of([number_key(start)]), done = 0
  while done < met.size {
    // The start stays first, and `keys` mirrors `met`.
    invariant 0 <= done <= met.size and met.size > 0 and met[0] == start and are_keys_of(keys, met)

    // The lots before `done` have had their parents added, and the rest are waiting their turn.
    invariant has_parents_of(register, met, done)

    // Only ancestors have been met, and none twice.
    invariant are_distinct(met) and are_ancestors(register, met)

    child = copy met[done]
    meet(parents_of(register, child), edit met, edit keys)
    done += 1
  }

  met
}

// Adds those of the parents that haven't been met yet.
fn meet(parents: [Number], edit met: List<Number>, edit keys: Set<Text>) {
  proved require are_keys_of(keys, met), are_distinct(met)

  claim are_keys_of(keys, met) and are_distinct(met)
  claim adds_from(parents, old met, met)
  claim every parent in parents { is_among(met, parent) }

  for parent in parents {
    if keys.add(number_key(parent)) { met.push(parent) }
  }
}

fn parents_of(register: Register, number: Str) -> [Number] {
  if register.find(number) is some(lot) { lot.parents() } else { [] }
}

fn line_for(judge: Judge, number: Number) -> Text {
  // The pollen is spelled just as in the lot's record, and the verdict is the one that `read`
  // gives.
  claim if judge.register.find(number) is some(lot) {
    result.ends_with(
      "; pollen: " + pollen_text(lot.pollen) + "; purity: " + verdict(judge, lot) + "\n"
    )
  } else {
    result == number + ": not in the register\n"
  }

  lot = judge.register.find(number) else return "{number}: not in the register\n"
  parents = write_parents(lot.parents(), :in_record)
  purity = if judge.upholds(number) {
    "upheld"
  } else if lot.is_claimed_pure {
    "refused"
  } else {
    "not claimed"
  }

  "{number_of(lot)}: {lot.variety} {lot.crop}, {lot.year}; parents: {parents}"
    + "; pollen: {write_pollen(lot.pollen)}; purity: {purity}\n"
}

// ## For the proofs

spec fn verdict(judge: Judge, lot: Lot) -> [u8] {
  if not lot.is_claimed_pure { return "not claimed" }
  if judge.accepts(lot) { "upheld" } else { "refused" }
}

// However far back a line of descent goes, the trace has the lot at its end.
pub proof fn misses_no_ancestor(register: Register, start: Number, lot: Lot, line: [Number]) {
  require register.find(start) == lot, is_line_of_descent(register, lot, line)
  decreases line.size

  claim if lots_met(register, start) returns met { is_among(met, line[line.size - 1]) }

  if line.size > 1 {
    misses_no_ancestor(register, start, lot, line[..line.size - 1])
  }
}

// The list has every parent of its first `count` lots.
spec fn has_parents_of(register: Register, met: [Number], count: Int) -> Bool {
  every at, child in met {
    at >= count or every parent in parents_of(register, child) { is_among(met, parent) }
  }
}

spec fn is_among(met: [Number], number: Number) -> Bool {
  any other in met { number_key(other) == number_key(number) }
}

spec fn are_distinct(met: [Number]) -> Bool {
  every at, number in met { not is_among(met[..at], number) }
}

// Each lot after the first is a parent of an earlier one.
spec fn are_ancestors(register: Register, met: [Number]) -> Bool {
  every at in 1..met.size {
    any child in met[..at] { parents_of(register, child).has(met[at]) }
  }
}

spec fn are_keys_of(keys: Set<Text>, met: [Number]) -> Bool {
  (every number in met { keys.has(number_key(number)) }) and every key in keys {
    any number in met { number_key(number) == key }
  }
}

spec fn adds_from(parents: [Number], before: [Number], after: [Number]) -> Bool {
  before.is_prefix_of(after) and every at in before.size..after.size { parents.has(after[at]) }
}
