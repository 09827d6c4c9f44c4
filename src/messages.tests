import ./distance { Distance }
import ./label

fn lacking(shortfall: Shortfall) -> Text {
  what_is_lacking(label.read("squash|Delicata|2026|-|hedge|-|pure"), shortfall)
}

test "a refusal names the lot, and gives each reason a line" {
  okra = label.read("okra|Burgundy|2025|??|bag|-|pure")
  expect refusal(Refusal { lot: okra, shortfalls: [:crop_not_covered, :foreign_pollen(:unknown)] })
    == """
      purity claim refused for okra "Burgundy", 2025
        - the table doesn't cover the crop "okra"
        - a pollen source is unknown, so it may be another variety
      """
}

test "the lot's own reasons come before its parents'" {
  lot = label.read("okra|Unknown|2025|c|a,B|-|bag|-|pure")
  flaws: List<Flaw> = [
    :pooled_doubtful_variety,
    :lacking(:parent, "a", :other_crop("pea")),
    :lacking(:parent, "B", :missing),
  ]
  expect refusal(Refusal { lot, shortfalls: [:crop_not_covered], flaws }) == """
    purity claim refused for okra "Unknown", 2025
      - the table doesn't cover the crop "okra"
      - the variety is unknown, so its parents needn't be of one variety
      - parent a is another crop, "pea"
      - parent B is not in the register
    """
}

test "each reason says what was needed" {
  needed = Distance { amount: 800, unit: :meters }
  expect lacking(:method_not_covered(["bag", "distance"]))
    == `the table doesn't cover the method "hedge" for squash, only "bag", "distance"`
  expect lacking(:no_distance(needed))
    == `"hedge" needs at least 800 m, but no distance is recorded`
  expect lacking(:too_close(Distance { amount: 900, unit: :feet }, needed))
    == `"hedge" needs at least 800 m, but the lot had 900 ft`
  expect lacking(:foreign_pollen(:known("Acorn")))
    == `"Acorn" is a known pollen source, and another variety`
  expect lacking(:foreign_pollen(:possible("Acorn")))
    == `"Acorn" is a possible pollen source, and another variety`
}

fn bad_label_field(text: Str, field: Field) -> Text {
  bad_label(text, :bad_field(:breaks_notation(field)))
}

test "the faulty field is underlined, even after accents and wide characters" {
  expect bad_label_field("mâche|聖護院|26|-|bag|-|-", :year) == """
    malformed label: Harvest year should be four digits, such as 2026
      mâche|聖護院|26|-|bag|-|-
                   ^^
    """
}

test "the underline allows for a number and parents" {
  label = "a|b|2026|-7|x,X|Acorn|c|-|-"
  expect bad_label_field(label, :number).lines()[2] == "           ^^"
  expect bad_label_field(label, :parents).lines()[2] == "              ^^^"
  expect bad_label_field(label, :pollen).lines()[2] == "                  ^^^^^"
}

test "an empty field is still pointed at" {
  expect bad_label_field("a|b|2026|-|c|-|", :purity).lines()[1..]
    == ["  a|b|2026|-|c|-|", "                 ^"]
}

test "control characters aren't echoed" {
  expect bad_record_field("Crop: \u{1b}[31m", :breaks_notation(:crop)).lines()[1]
    == "  Crop: \u{fffd}[31m"
}

test "a bad table's message says what was expected" {
  (problem, reason) = each(
    (isolation.Problem.bad_header, "the first line should be crop,method,min_distance"),
    (:bad_name, "the crop and the method should each be a name, with no | or control characters"),
    (:bad_minimum, `min_distance should be "any" or a whole number of m or ft, such as 800 m`),
    (:not_csv(:unclosed_quote), "a quote isn't closed"),
  )

  expect bad_table(problem) == "malformed table: {reason}"
}
