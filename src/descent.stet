// Decides whether a lot's parents, and its own label in the register, support its claim to be pure.
import ./isolation { Table }
import ./lineage { Number, number_key }
import ./lot { Lot, Name, Year, match_key }
import ./purity
import ./register { Register, holds_lines, same_lots }

// One thing that's wrong with a lot's descent, or with the register's label of its own number.
pub type Flaw = pooled_doubtful_variety | lacking(Role, Number, Lack)

// Why a label is looked up in the register. Either way, it needs the lot's crop and variety, and a
// claim that stands. The roles differ only in which years fit, and in whether it may be missing.
pub type Role = parent | own_label

// One way in which that label fails the lot. A name or a year is the registered label's.
pub type Lack =
  | missing
  | other_crop(Name)
  | other_variety(Name)
  | wrong_year(Year)
  | unclaimed
  | refused

// All that a claim is judged by.
pub type Judge {
  pub readonly rules: Table,
  pub readonly register: Register,

  // The keys of the registered lots whose claims stand, so that no ancestor is judged twice.
  upheld: Set<Text>,
}
  claim every key, lot in @register.lots {
    @upheld.has(key) == stands(@rules, @register, @upheld, lot)
  }

pub fn Judge.new(take rules: Table, take register: Register) -> Judge {
  claim identical(result.rules, old rules) and identical(result.register, old register)

  var upheld = Set<Text>()
  for at, key in register.order {
    invariant every other in upheld { register.order[..at].has(other) }
    invariant every other in register.order[..at] {
      upheld.has(other) == stands(rules, register, upheld, register.lots[other])
    }

    spec before = upheld
    lot = register.lots[key]
    if lot.is_claimed_pure
        and purity.shortfalls(rules, lot).is_empty()
        and descent_flaws(register, upheld, lot).is_empty() {
      upheld.add(key)
    }

    // The lots so far have their parents before this one, so it changes none of their verdicts.
    prove every i in 0..=at {
      earlier = register.lots[register.order[i]]
      is_well_bred(register, upheld, earlier) == is_well_bred(register, before, earlier)
    }
  }

  Judge { rules, register, upheld }
}

// Whether the registered lot with this number makes a claim that stands.
pub fn Judge.upholds(self, number: Str) -> Bool {
  claim if @register.find(number) is some(lot) { result == (lot.is_claimed_pure and @accepts(lot)) }

  @upheld.has(number_key(number))
}

// Returns everything in the register that stands against the lot's claim, if it makes one.
pub fn Judge.flaws(self, lot: Lot) -> List<Flaw> {
  claim result.is_empty()
    == (not lot.is_claimed_pure
      or (is_well_bred(@register, @upheld, lot) and is_as_registered(@register, @upheld, lot)))

  // Every flaw that the lot has is given, and no other.
  claim if lot.is_claimed_pure {
    every flaw: Flaw { result.has(flaw) == has_flaw(@register, @upheld, lot, flaw) }
  }

  if not lot.is_claimed_pure { return [] }
  own = lot.lineage else return []
  lacks = lacks_of(@register, @upheld, lot, :own_label, own.number)
  descent_flaws(@register, @upheld, lot)
    + lacks.map(lack => Flaw.lacking(:own_label, own.number, lack))
}

fn descent_flaws(register: Register, upheld: Set<Text>, lot: Lot) -> List<Flaw> {
  claim result.is_empty() == is_well_bred(register, upheld, lot)
  claim every flaw: Flaw {
    result.has(flaw)
      == (flaw is not :lacking(:own_label, _, _) and has_flaw(register, upheld, lot, flaw))
  }

  var found = List<Flaw>()

  // Two lots that nobody can name for sure needn't be of one variety.
  if lot.parents().size >= 2 and is_doubtful(lot.variety) { found.push(:pooled_doubtful_variety) }
  for at, number in lot.parents() {
    invariant every flaw in found { flaw is not :lacking(:own_label, _, _) }
    invariant found.has(:pooled_doubtful_variety) == pools_doubtful_variety(lot)
    invariant every parent: Number {
      every lack: Lack {
        found.has(:lacking(:parent, parent, lack))
          == (lot.parents()[..at].has(parent)
            and has_lack(register, upheld, lot, :parent, parent, lack))
      }
    }

    lacks = lacks_of(register, upheld, lot, :parent, number)
    found.append(lacks.map(lack => Flaw.lacking(:parent, number, lack)))
  }

  found
}

fn is_doubtful(variety: Str) -> Bool { variety.has('?') or match_key(variety) == "unknown" }

inline fn lacks_of(
  register: Register,
  upheld: Set<Text>,
  lot: Lot,
  role: Role,
  number: Number,
) -> List<Lack> {
  claim result.is_empty() == bears_out(register, upheld, lot, role, number)
  claim every lack: Lack {
    result.has(lack) == has_lack(register, upheld, lot, role, number, lack)
  }

  key = number_key(number)
  entry = register.lots.get(key) else return match role {
    :parent => [:missing]
    :own_label => []  // A new lot isn't registered yet.
  }

  does_year_fit = match role {
    :parent => entry.year <= lot.year
    :own_label => entry.year == lot.year
  }

  var found = List<Lack>()
  if not names_match(entry.crop, lot.crop) { found.push(:other_crop(entry.crop)) }
  if not names_match(entry.variety, lot.variety) { found.push(:other_variety(entry.variety)) }
  if not does_year_fit { found.push(:wrong_year(entry.year)) }
  if not entry.is_claimed_pure {
    found.push(:unclaimed)
  } else if not upheld.has(key) {
    found.push(:refused)
  }

  found
}

// The register usually spells a name just as the lot does, which saves making their keys.
fn names_match(a: Str, b: Str) -> Bool { a == b or match_key(a) == match_key(b) }

// ## When a claim stands, for the proofs

// The lot makes no claim, or one that stands and that its own label in the register bears out.
pub spec fn Judge.accepts(self, lot: Lot) -> Bool {
  opaque

  not lot.is_claimed_pure
    or (stands(@rules, @register, @upheld, lot) and is_as_registered(@register, @upheld, lot))
}

// The lot claims purity, and both its own record and its parents support that.
spec fn stands(rules: Table, register: Register, upheld: Set<Text>, lot: Lot) -> Bool {
  lot.is_claimed_pure and purity.is_honest(rules, lot) and is_well_bred(register, upheld, lot)
}

spec fn is_well_bred(register: Register, upheld: Set<Text>, lot: Lot) -> Bool {
  not pools_doubtful_variety(lot)
    and every number in lot.parents() { bears_out(register, upheld, lot, :parent, number) }
}

spec fn pools_doubtful_variety(lot: Lot) -> Bool {
  (lot.variety.has('?') or match_key(lot.variety) == "unknown") and lot.parents().size > 1
}

spec fn is_as_registered(register: Register, upheld: Set<Text>, lot: Lot) -> Bool {
  own = lot.lineage else return true
  bears_out(register, upheld, lot, :own_label, own.number)
}

// What the register says of this number is no bar to the lot's claim.
spec fn bears_out(
  register: Register,
  upheld: Set<Text>,
  lot: Lot,
  role: Role,
  number: Number,
) -> Bool {
  entry = register.lots.get(number_key(number)) else return role == :own_label
  match_key(entry.crop) == match_key(lot.crop)
    and match_key(entry.variety) == match_key(lot.variety)
    and (entry.year == lot.year or (role == :parent and entry.year < lot.year))
    and entry.is_claimed_pure
    and upheld.has(number_key(number))
}

spec fn has_flaw(register: Register, upheld: Set<Text>, lot: Lot, flaw: Flaw) -> Bool {
  match flaw {
    :pooled_doubtful_variety => pools_doubtful_variety(lot)
    :lacking(role, number, lack) =>
      has_role(lot, role, number) and has_lack(register, upheld, lot, role, number, lack)
  }
}

spec fn has_role(lot: Lot, role: Role, number: Number) -> Bool {
  match role {
    :parent => lot.parents().has(number)
    :own_label => lot.lineage is some(own) and own.number == number
  }
}

spec fn has_lack(
  register: Register,
  upheld: Set<Text>,
  lot: Lot,
  role: Role,
  number: Number,
  lack: Lack,
) -> Bool {
  entry = register.lots.get(number_key(number)) else return role == :parent and lack is :missing
  match lack {
    :missing => false
    :other_crop(name) => name == entry.crop and match_key(name) != match_key(lot.crop)
    :other_variety(name) => name == entry.variety and match_key(name) != match_key(lot.variety)
    :wrong_year(year) =>
      year == entry.year and (year > lot.year or (role == :own_label and year < lot.year))
    :unclaimed => not entry.is_claimed_pure
    :refused => entry.is_claimed_pure and not upheld.has(number_key(number))
  }
}

// ## What must never happen

// However a lot is relabeled, it's only called pure if the register's label of its number, should
// there be one, is of the same harvest and would be called pure too.
pub proof fn is_never_purer_than_registered(judge: Judge, lot: Lot) {
  require lot.is_claimed_pure, judge.accepts(lot)

  claim if lot.lineage is some(own) and judge.register.find(own.number) is some(registered) {
    registered.is_claimed_pure
      and judge.accepts(registered)
      and match_key(registered.crop) == match_key(lot.crop)
      and match_key(registered.variety) == match_key(lot.variety)
      and registered.year == lot.year
  }

  if lot.lineage is some(own) and judge.register.find(own.number) is not none {
    is_its_own_entry(judge, own.number)
  }
}

// Follow any line of descent back from a lot that's called pure, as far as you like. The lot at its
// end is in the register, is of the same kind, and has a record that supports its own claim.
pub proof fn descends_from_pure(judge: Judge, lot: Lot, line: [Number]) {
  require lot.is_claimed_pure, judge.accepts(lot), is_line_of_descent(judge.register, lot, line)

  // These only rule out a name that's too long for any memory.
  require match_key(lot.crop) returns _, match_key(lot.variety) returns _
  require every _, other in judge.register.lots {
    match_key(other.crop) returns _ and match_key(other.variety) returns _
  }

  decreases line.size

  claim is_pure_forebear(judge, lot, line[line.size - 1])

  last = line[line.size - 1]
  if line.size == 1 {
    has_pure_parent(judge, lot, last)
  } else {
    descends_from_pure(judge, lot, line[..line.size - 1])
    if judge.register.find(line[line.size - 2]) is some(child) {
      has_pure_parent(judge, child, last)
    }
  }
}

proof fn has_pure_parent(judge: Judge, lot: Lot, number: Number) {
  require lot.is_claimed_pure, judge.accepts(lot), lot.parents().has(number)

  claim is_pure_forebear(judge, lot, number)

  prove bears_out(judge.register, judge.upheld, lot, :parent, number)

  parent = judge.register.lots[number_key(number)]
  prove judge.upheld.has(number_key(number))
    == stands(judge.rules, judge.register, judge.upheld, parent)
  is_its_own_entry(judge, number)
  prove judge.accepts(parent)
}

// A registered lot is its own label in the register, so it's accepted if its claim stands.
proof fn is_its_own_entry(judge: Judge, number: Number) {
  require judge.upheld.has(number_key(number))

  claim if judge.register.find(number) is some(lot) { judge.accepts(lot) }
}

spec fn is_pure_forebear(judge: Judge, lot: Lot, number: Number) -> Bool {
  judge.register.find(number) is some(ancestor)
    and ancestor.is_claimed_pure
    and judge.accepts(ancestor)
    and purity.is_honest(judge.rules, ancestor)
    and match_key(ancestor.crop) == match_key(lot.crop)
    and match_key(ancestor.variety) == match_key(lot.variety)
    and ancestor.year <= lot.year
}

// A parent of the lot, then a parent of that one, and so on. The last needn't be in the register.
pub spec fn is_line_of_descent(register: Register, lot: Lot, line: [Number]) -> Bool {
  line.size > 0 and lot.parents().has(line[0]) and every at in 1..line.size {
    register.find(line[at - 1]) is some(child) and child.parents().has(line[at])
  }
}

// Two registers that were read from the same lines, in any order, agree about every claim and every
// flaw. `Register.read` claims `holds_lines` of each register that it returns.
pub proof fn ignores_order(a: Judge, b: Judge, lines: [[u8]], reordered: [[u8]], lot: Lot) {
  require identical(a.rules, b.rules), is_permutation(lines, reordered)
  require holds_lines(a.register.lots, lines), holds_lines(b.register.lots, reordered)

  claim a.accepts(lot) == b.accepts(lot)
  claim every flaw: Flaw {
    has_flaw(a.register, a.upheld, lot, flaw) == has_flaw(b.register, b.upheld, lot, flaw)
  }

  same_lots(a.register, b.register, lines, reordered)
  agree_on_first(a, b, a.register.order.size)
  prove every key, _ in a.register.lots { a.upheld.has(key) == b.upheld.has(key) }
}

proof fn agree_on_first(a: Judge, b: Judge, count: Int) {
  require identical(a.rules, b.rules), 0 <= count <= a.register.order.size
  require every key: Text { a.register.lots.get(key) == b.register.lots.get(key) }
  decreases count

  claim every key in a.register.order[..count] { a.upheld.has(key) == b.upheld.has(key) }

  if count > 0 {
    agree_on_first(a, b, count - 1)
    key = a.register.order[count - 1]
    lot = a.register.lots[key]
    prove every number in lot.parents() {
      bears_out(a.register, a.upheld, lot, :parent, number)
        == bears_out(b.register, b.upheld, lot, :parent, number)
    }

    prove is_well_bred(a.register, a.upheld, lot) == is_well_bred(b.register, b.upheld, lot)
    prove b.register.lots.get(key) == lot
    prove a.upheld.has(key) == stands(a.rules, a.register, a.upheld, lot)
    prove b.upheld.has(key) == stands(b.rules, b.register, b.upheld, lot)
    prove a.upheld.has(key) == b.upheld.has(key)
  }
}
