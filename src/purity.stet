// Decides whether a lot's growing record supports its claim to be pure.
import ./distance { Distance, spells }
import ./isolation { Table, holds_rows, is_for }
import ./lot { Lot, Source, match_key }

// One thing that's lacking.
pub type Shortfall =
  | crop_not_covered
  | method_not_covered(covered: List<Text>)
  | no_distance(needed: Distance)
  | too_close(recorded: Distance, needed: Distance)
  | foreign_pollen(Source)

// Returns everything that stands against the lot's claim, which is nothing if it makes no claim.
pub fn shortfalls(rules: Table, lot: Lot) -> List<Shortfall> {
  // A claim is refused exactly when the record doesn't support it.
  claim result.is_empty() == is_honest(rules, lot)

  // Every source that stands against the claim is named, and so is a lack of isolation.
  claim if lot.is_claimed_pure {
    every source in lot.pollen {
      result.has(:foreign_pollen(source)) == not is_own_variety(lot, source)
    }
  }

  claim if lot.is_claimed_pure and not is_isolated(rules, lot) {
    result.size > 0 and result[0] is not :foreign_pollen(_)
  }

  // Each reason that's given is true.
  claim every shortfall in result { is_true(rules, lot, shortfall) }

  if not lot.is_claimed_pure { return [] }

  variety = match_key(lot.variety)
  foreign = lot.pollen.filter(source => is_foreign(source, variety))
  var found = foreign.map(source => Shortfall.foreign_pollen(source))
  if isolation_shortfall(rules, lot) is some(shortfall) { found.insert(0, shortfall) }
  found
}

fn isolation_shortfall(rules: Table, lot: Lot) -> Shortfall? {
  methods = rules.crops.get(match_key(lot.crop)) else return :crop_not_covered
  minimum = methods.get(match_key(lot.method)) else return :method_not_covered(methods.keys())

  :at_least(needed) = minimum else return none
  recorded = lot.distance else return :no_distance(needed)
  if recorded.is_at_least(needed) { none } else { :too_close(recorded, needed) }
}

// Whether this pollen was, or may have been, from another variety.
fn is_foreign(source: Source, variety_key: Str) -> Bool {
  match source {
    :known(name) | :possible(name) => match_key(name) != variety_key
    :unknown => true
  }
}

// ## The rule in the spec's terms, for the proofs

// The lot makes no claim, or one that its record supports.
pub spec fn is_honest(rules: Table, lot: Lot) -> Bool {
  not lot.is_claimed_pure
    or (is_isolated(rules, lot) and every source in lot.pollen { is_own_variety(lot, source) })
}

spec fn is_isolated(rules: Table, lot: Lot) -> Bool {
  match row_for(rules, lot) {
    none => false
    some(:any_distance) => true
    some(:at_least(needed)) =>
      lot.distance is some(recorded) and microns(recorded) >= microns(needed)
  }
}

spec fn row_for(rules: Table, lot: Lot) -> isolation.Minimum? {
  (try rules.crops.get(match_key(lot.crop))).get(match_key(lot.method))
}

spec fn microns(distance: Distance) -> Int {
  match distance.unit {
    :meters => distance.amount * 1_000_000
    :feet => distance.amount * 12 * 25_400
  }
}

spec fn is_own_variety(lot: Lot, source: Source) -> Bool {
  match source {
    :known(name) | :possible(name) => match_key(name) == match_key(lot.variety)
    :unknown => false
  }
}

spec fn is_true(rules: Table, lot: Lot, shortfall: Shortfall) -> Bool {
  match shortfall {
    :crop_not_covered => not rules.crops.has(match_key(lot.crop))
    :method_not_covered(covered) => row_for(rules, lot) is none
      and rules.crops.get(match_key(lot.crop)) is some(methods)
      and covered == methods.keys()
    :no_distance(needed) => row_for(rules, lot) == :at_least(needed) and lot.distance is none
    :too_close(recorded, needed) => row_for(rules, lot) == :at_least(needed)
      and lot.distance == recorded
      and microns(recorded) < microns(needed)
    :foreign_pollen(source) => lot.pollen.has(source) and not is_own_variety(lot, source)
  }
}

// Two plants that nobody can name needn't be of one variety, so no source is such a lot's own.
pub proof fn unknown_is_no_variety(lot: Lot, source: Source) {
  claim if match_key(lot.variety) == "unknown" { not is_own_variety(lot, source) }
}

// ## The same rule, in terms of the user's file

// A lot counts as isolated exactly when some row of the file says that it is. `Table.read`
// claims `holds_rows` of every table that it returns.
pub proof fn follows_the_file(rules: Table, rows: List<List<Text>>, lot: Lot) {
  require holds_rows(rules, rows)

  // These only rule out a name that's too long for any memory.
  require match_key(lot.crop) returns _, match_key(lot.method) returns _
  require every row in rows {
    every cell in row { match_key(cell.trim()) returns _ }
  }

  claim is_isolated(rules, lot) == any row in rows { supports(row, lot) }

  crop = match_key(lot.crop)
  method = match_key(lot.method)
  prove row_for(rules, lot) == rules.minimum(crop, method)
  prove if row_for(rules, lot) is not none {
    any row in rows { is_for(row, crop, method) }
  }

  prove every row in rows {
    if is_for(row, crop, method) { supports(row, lot) == is_isolated(rules, lot) }
  }
}

spec fn supports(row: [Text], lot: Lot) -> Bool {
  is_for(row, match_key(lot.crop), match_key(lot.method))
    and (row[2].trim() == "any" or any needed: Distance {
      spells(row[2].trim(), needed)
        and lot.distance is some(recorded)
        and microns(recorded) >= microns(needed)
    })
}
