// Decides whether a lot's parents support its claim to be pure.
import ./isolation { Table }
import ./lineage { Number, number_key }
import ./lot { Lot, Name, Year, match_key }
import ./purity
import ./register { Register }

// One thing that's wrong with a lot's descent.
pub type Flaw = pooled_unknown | parent(Number, Lack)

pub type Lack = missing | other_crop(Name) | other_variety(Name) | later(Year) | unclaimed | refused

// All that a claim is judged by.
pub type Judge {
  pub readonly rules: Table,
  pub readonly register: Register,

  // The keys of the registered lots whose claims stand, so that no ancestor is judged twice.
  upheld: Set<Text>,
}
  claim every key, lot in @register.lots {
    @upheld.has(key) == stands(@rules, @register, @upheld, lot)
  }

pub fn Judge.new(take rules: Table, take register: Register) -> Judge {
  claim identical(result.rules, old rules) and identical(result.register, old register)

  var upheld = Set<Text>()
  for at, key in register.order {
    invariant every other in upheld { register.order[..at].has(other) }
    invariant every other in register.order[..at] {
      upheld.has(other) == stands(rules, register, upheld, register.lots[other])
    }

    spec before = upheld
    lot = register.lots[key]
    if lot.is_claimed_pure
        and purity.shortfalls(rules, lot).is_empty()
        and flaws_of(register, upheld, lot).is_empty() {
      upheld.add(key)
    }

    // The lots so far have their parents before this one, so it changes none of their verdicts.
    prove every i in 0..=at {
      earlier = register.lots[register.order[i]]
      is_well_bred(register, upheld, earlier) == is_well_bred(register, before, earlier)
    }
  }

  Judge { rules, register, upheld }
}

// Whether the registered lot with this number makes a claim that stands.
pub fn Judge.upholds(self, number: Str) -> Bool {
  claim if @register.find(number) is some(lot) { result == (lot.is_claimed_pure and @accepts(lot)) }

  @upheld.has(number_key(number))
}

// Returns everything in the lot's descent that stands against its claim, if it makes one.
pub fn Judge.flaws(self, lot: Lot) -> List<Flaw> {
  claim result.is_empty() == (not lot.is_claimed_pure or is_well_bred(@register, @upheld, lot))

  // Every flaw that the lot has is given, and no other.
  claim if lot.is_claimed_pure {
    every flaw: Flaw { result.has(flaw) == has_flaw(@register, @upheld, lot, flaw) }
  }

  if lot.is_claimed_pure { flaws_of(@register, @upheld, lot) } else { [] }
}

fn flaws_of(register: Register, upheld: Set<Text>, lot: Lot) -> List<Flaw> {
  claim result.is_empty() == is_well_bred(register, upheld, lot)
  claim every flaw: Flaw { result.has(flaw) == has_flaw(register, upheld, lot, flaw) }

  var found = List<Flaw>()

  // Two lots that nobody can name needn't be of one variety.
  if lot.parents().size >= 2 and match_key(lot.variety) == "unknown" { found.push(:pooled_unknown) }
  for at, number in lot.parents() {
    invariant found.has(:pooled_unknown) == is_pooled_unknown(lot)
    invariant every parent: Number {
      every lack: Lack {
        found.has(:parent(parent, lack))
          == (lot.parents()[..at].has(parent) and has_lack(register, upheld, lot, parent, lack))
      }
    }

    found.append(lacks_of(register, upheld, lot, number).map(lack => Flaw.parent(number, lack)))
  }

  found
}

fn lacks_of(register: Register, upheld: Set<Text>, lot: Lot, number: Number) -> List<Lack> {
  claim result.is_empty() == is_good_parent(register, upheld, lot, number)
  claim every lack: Lack {
    result.has(lack) == has_lack(register, upheld, lot, number, lack)
  }

  key = number_key(number)
  parent = register.lots.get(key) else return [:missing]

  var found = List<Lack>()
  if not names_match(parent.crop, lot.crop) { found.push(:other_crop(parent.crop)) }
  if not names_match(parent.variety, lot.variety) { found.push(:other_variety(parent.variety)) }
  if parent.year > lot.year { found.push(:later(parent.year)) }
  if not parent.is_claimed_pure {
    found.push(:unclaimed)
  } else if not upheld.has(key) {
    found.push(:refused)
  }

  found
}

// A parent's names are usually spelled as its child's are, which saves making their keys.
fn names_match(a: Str, b: Str) -> Bool { a == b or match_key(a) == match_key(b) }

// ## The rule in the ticket's terms, for the proofs

// The lot makes no claim, or one that stands.
pub spec fn Judge.accepts(self, lot: Lot) -> Bool {
  not lot.is_claimed_pure or stands(@rules, @register, @upheld, lot)
}

// The lot claims purity, and both its own record and its parents support that.
spec fn stands(rules: Table, register: Register, upheld: Set<Text>, lot: Lot) -> Bool {
  lot.is_claimed_pure and purity.is_honest(rules, lot) and is_well_bred(register, upheld, lot)
}

spec fn is_well_bred(register: Register, upheld: Set<Text>, lot: Lot) -> Bool {
  not is_pooled_unknown(lot)
    and every number in lot.parents() { is_good_parent(register, upheld, lot, number) }
}

spec fn is_pooled_unknown(lot: Lot) -> Bool {
  match_key(lot.variety) == "unknown" and lot.parents().size > 1
}

spec fn is_good_parent(register: Register, upheld: Set<Text>, lot: Lot, number: Number) -> Bool {
  register.lots.get(number_key(number)) is some(parent)
    and match_key(parent.crop) == match_key(lot.crop)
    and match_key(parent.variety) == match_key(lot.variety)
    and parent.year <= lot.year
    and parent.is_claimed_pure
    and upheld.has(number_key(number))
}

spec fn has_flaw(register: Register, upheld: Set<Text>, lot: Lot, flaw: Flaw) -> Bool {
  match flaw {
    :pooled_unknown => is_pooled_unknown(lot)
    :parent(number, lack) =>
      lot.parents().has(number) and has_lack(register, upheld, lot, number, lack)
  }
}

spec fn has_lack(
  register: Register,
  upheld: Set<Text>,
  lot: Lot,
  number: Number,
  lack: Lack,
) -> Bool {
  parent = register.lots.get(number_key(number)) else return lack is :missing
  match lack {
    :missing => false
    :other_crop(name) => name == parent.crop and match_key(name) != match_key(lot.crop)
    :other_variety(name) => name == parent.variety and match_key(name) != match_key(lot.variety)
    :later(year) => year == parent.year and year > lot.year
    :unclaimed => not parent.is_claimed_pure
    :refused => parent.is_claimed_pure and not upheld.has(number_key(number))
  }
}
