// Decides whether a lot's growing record supports its claim to be pure.
import unicode
import ./distance { Distance }
import ./isolation { Table }
import ./lot { Lot, Source }

// One thing that's lacking.
pub type Shortfall =
  | crop_not_covered
  | method_not_covered(covered: List<Text>)
  | no_distance(needed: Distance)
  | too_close(recorded: Distance, needed: Distance)
  | foreign_pollen(Source)

// Returns everything that stands against the lot's claim, which is nothing if it makes no claim.
pub fn shortfalls(rules: Table, lot: Lot) -> List<Shortfall> {
  if not lot.is_claimed_pure { return [] }

  variety = unicode.name_key(lot.variety)
  foreign = lot.pollen.filter(source => is_foreign(source, variety))
  var found = foreign.map(source => Shortfall.foreign_pollen(source))
  if isolation_shortfall(rules, lot) is some(shortfall) { found.insert(0, shortfall) }
  found
}

fn isolation_shortfall(rules: Table, lot: Lot) -> Shortfall? {
  methods = rules.crops.get(unicode.name_key(lot.crop)) else return :crop_not_covered
  minimum =
    methods.get(unicode.name_key(lot.method)) else return :method_not_covered(methods.keys())

  :at_least(needed) = minimum else return none
  recorded = lot.distance else return :no_distance(needed)
  if recorded.is_at_least(needed) { none } else { :too_close(recorded, needed) }
}

// Whether this pollen was, or may have been, from another variety.
fn is_foreign(source: Source, variety_key: Str) -> Bool {
  match source {
    :known(name) | :possible(name) => unicode.name_key(name) != variety_key
    :unknown => true
  }
}
