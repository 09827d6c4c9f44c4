// Unicode's spaces and invisible characters, for the tests that try every one of them.
import unicode

// These come in runs of neighbors, so that a test can draw from a short run as often as a long one.
pub const space_runs = runs_of("White_Space")
pub const unseen_runs = runs_of("Default_Ignorable_Code_Point")

pub const blank_chars = (space_runs + unseen_runs).flatten()

fn runs_of(property: Str) -> List<List<Char>> {
  ranges = unicode.property_ranges(property) else panic("Unicode has this property")
  var runs = List<List<Char>>()
  for range in ranges.chunks(2) {
    var run = List<Char>()
    for code in range[0]..=range[1] {
      run.push(Char.of(u32(code)) else panic("these ranges have no surrogates"))
    }

    runs.push(run)
  }

  runs
}
