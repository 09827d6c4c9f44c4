import random
import ./label

fn judge_of(labels: [Text]) -> Judge {
  rules = Table.read("crop,method,min_distance\nsquash,bag,any\npea,bag,any")
  Judge.new(rules, Register.read(labels.map(text => copy text.bytes)))
}

const library: List<Text> = [
  "squash|Delicata|2027|good|-|-|bag|-|pure",
  "SQUASH\u{200b}|deli\u{ad}cata|2020|alike|-|-|bag|-|pure",
  "pea|Alaska|2028|wrong|-|-|bag|-|-",
  "squash|Delicata|2026|child|crossed|-|bag|-|pure",
  "squash|Delicata|2025|crossed|-|?Acorn|bag|-|pure",
  "squash|Unknown|2026|u1|-|-|bag|-|pure",
  "squash|Unknown|2026|u2|-|-|bag|-|pure",
  "squash|Unknown|2026|pooled|u1,u2|-|bag|-|pure",
]

fn flaws_with(variety: Str, parents: Str, claim_text: Str = "pure") -> List<Flaw> {
  judge_of(library).flaws(label.read("squash|{variety}|2027|new|{parents}|-|bag|-|{claim_text}"))
}

test "a claim needs no parents, or pure ones of its own kind that are no younger" {
  expect flaws_with("Delicata", each("-", "good", "GOOD,alike")) == []
}

test "each thing that each parent lacks is listed, in the parents' order" {
  expect flaws_with("Delicata", "Gift,good,wrong,crossed") == [
    :lacking(:parent, "Gift", :missing),
    :lacking(:parent, "wrong", :other_crop("pea")),
    :lacking(:parent, "wrong", :other_variety("Alaska")),
    :lacking(:parent, "wrong", :wrong_year(2028)),
    :lacking(:parent, "wrong", :unclaimed),
    :lacking(:parent, "crossed", :refused),
  ]
}

test "a doubt is handed down through a lot whose own record is clean" {
  expect flaws_with("Delicata", "child") == [:lacking(:parent, "child", :refused)]
}

test "an unknown variety may have one parent, but not two" {
  unknown = each("Unknown", "UN\u{ad}KNOWN\u{a0}")
  expect flaws_with(unknown, "u1") == []
  expect flaws_with(unknown, "u1,u2") == [:pooled_doubtful_variety]
  expect flaws_with(unknown, "pooled") == [:lacking(:parent, "pooled", :refused)]
}

test "a lot that makes no claim has no flaws" {
  expect flaws_with("Unknown", "gift,wrong,crossed", claim_text: "-") == []
}

fn flaws_in(text: Str) -> List<Flaw> { judge_of(library).flaws(label.read(text)) }

test "each conflict with the lot's own label in the register is listed, after its parents' lacks" {
  expect flaws_in("squash|Delicata|2027|WRONG|gift|-|bag|-|pure") == [
    :lacking(:parent, "gift", :missing),
    :lacking(:own_label, "WRONG", :other_crop("pea")),
    :lacking(:own_label, "WRONG", :other_variety("Alaska")),
    :lacking(:own_label, "WRONG", :wrong_year(2028)),
    :lacking(:own_label, "WRONG", :unclaimed),
  ]
}

test "a lot's spelling, parents, pollen and isolation needn't be as they're registered" {
  expect flaws_in("squash|Delicata|2020|Alike|-|-|bag|-|pure") == []
  expect flaws_in("squash|Delicata|2027|good|alike|+=|cage|5m|pure") == []
}

// ## Against a model

// Most lots are sound, so that long lines of pure descent come up.
pub type Oddity = pea | acorn | later | unclaimed | unbagged | doubtful | missing
pub data Sown { oddity: Oddity?, is_odd: Bool, parents: [u8; 2], parent_count: u8 }
pub type Family = List<Sown> where 1 <= it.size <= 8

pub fn Sown.has(self, oddity: Oddity) -> Bool { @is_odd and @oddity == oddity }

// A lot's parents come before it in its family.
pub fn parents_in(family: Family, at: Int) -> List<Int> {
  if at == 0 { return [] }
  drawn = family[at].parents.first_items(family[at].parent_count % 3)
  Set.of(drawn.map(n => at - 1 - Int(n) % at)).keys()
}

pub fn label_in(family: Family, at: Int, variety: Str) -> Text {
  sown = family[at]
  parents = parents_in(family, at).map(n => "N{n}")
  fields: List<Text> = [
    if sown.has(:pea) { "pea" } else { "squash" },
    if sown.has(:acorn) { "Acorn" } else { variety },
    if sown.has(:later) { "2027" } else { "2026" },
    "n{at}",
    if parents.is_empty() { "-" } else { parents.join(",") },
    if sown.has(:doubtful) { "??" } else { "-" },
    if sown.has(:unbagged) { "none" } else { "bag" },
    "-",
    if sown.has(:unclaimed) { "-" } else { "pure" },
  ]

  fields.join("|")
}

pub fn shuffled_judge(family: Family, variety: Str, seed: Int) -> Judge {
  var labels = List<Text>(), rng = random.new(seed)
  for at, sown in family {
    if not sown.has(:missing) { labels.push(label_in(family, at, variety)) }
  }

  rng.shuffle(edit labels)
  judge_of(labels)
}

// Follows every line of descent to its end.
pub fn is_pure_in(family: Family, at: Int, variety: Str) -> Bool {
  sown = family[at]
  parents = parents_in(family, at)
  if sown.has(:unclaimed) or sown.has(:unbagged) or sown.has(:doubtful) { return false }
  is_doubted = variety == "Unknown" or variety.contains("?")
  if is_doubted and not sown.has(:acorn) and parents.size > 1 { return false }
  parents.all(n => {
    parent = family[n]
    not parent.has(:missing)
      and parent.has(:pea) == sown.has(:pea)
      and parent.has(:acorn) == sown.has(:acorn)
      and (sown.has(:later) or not parent.has(:later))
      and is_pure_in(family, n, variety)
  })
}

test "a claim stands exactly when the model says so, however the register is ordered" (
  family: Family,
  seed: Int,
) {
  variety = each("Delicata", "Unknown")
  judge = shuffled_judge(family, variety, seed)
  for at, sown in family {
    lot = label.read(label_in(family, at, variety))
    has_no_fault = purity.shortfalls(judge.rules, lot).is_empty() and judge.flaws(lot).is_empty()
    expect has_no_fault == (sown.has(:unclaimed) or is_pure_in(family, at, variety))
  }
}

test "a clean label stands exactly when its number is free, or is that of the same pure lot" (
  family: Family,
  seed: Int,
) {
  judge = shuffled_judge(family, "Delicata", seed)
  for at, sown in family {
    clean = label.read("squash|Delicata|2026|N{at}|-|-|bag|-|pure")
    is_same = not (sown.has(:pea) or sown.has(:acorn) or sown.has(:later))
    expect judge.flaws(clean).is_empty()
      == (sown.has(:missing) or (is_same and is_pure_in(family, at, "Delicata")))
  }
}

// Any three of these make a name. Only the plain ? is a doubt.
const name_parts: List<Text> = ["?", "(?)", "Delicata", "Unknown variety", "聖護院", "？", "¿", "x"]

test "a doubt anywhere in a variety's name stops pooling, and nothing else" (
  family: Family,
  parts: [u8; 3],
  seed: Int,
) {
  variety = parts.map(n => copy name_parts[n % name_parts.size]).join(each("", " ", "\u{200b}"))
  judge = shuffled_judge(family, variety, seed)
  for at, sown in family {
    is_pure = is_pure_in(family, at, variety)
    expect judge.upholds("n{at}") == (is_pure and not sown.has(:missing))

    lot = label.read(label_in(family, at, variety))
    has_no_fault = purity.shortfalls(judge.rules, lot).is_empty() and judge.flaws(lot).is_empty()
    expect has_no_fault == (is_pure or sown.has(:unclaimed))
  }
}
