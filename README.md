# seedlabel

Turns seed packet labels into readable records, and back. Doubts about pollen stay as they were
recorded, and a purity claim that the growing record doesn't support is refused.

    stet build -o tmp/seedlabel

    tmp/seedlabel read --table TABLE [FILE]     # labels, one to a line, into records
    tmp/seedlabel write --table TABLE [FILE]    # records, with blank lines between, into labels

With no FILE, it reads standard input. A lot that's malformed or refused is reported on standard
error and left out, and the rest are converted. It exits with 0 if every lot was converted, 1 if any
wasn't, and 2 for a bad table, file or command line.

    $ echo 'squash|Delicata|2026|+Delicata,?Acorn,??|distance|200m|-' |
        tmp/seedlabel read --table examples/isolation.csv
    Crop: squash
    Variety: Delicata
    Harvest year: 2026
    Pollen: known Delicata, possible Acorn, unknown
    Isolation: distance
    Distance: 200 m
    Purity: not claimed

Give that record to `write`, and the label comes back.

## Labels and records

A label has seven fields with `|` between them, and a record has a line for each. All are required.

| Field | On a label | In a record |
|-|-|-|
| Crop | `squash` | `Crop: squash` |
| Variety | `Delicata` | `Variety: Delicata` |
| Harvest year | `2026` | `Harvest year: 2026` |
| Pollen sources, with commas between | `+Acorn`, `?Acorn` or `??` | `Pollen: known Acorn`, `possible Acorn` or `unknown` |
| … or if none was recorded | `-` | `Pollen: none recorded` |
| Isolation method, in your own words | `bag`, `distance`, `none` | `Isolation: bag` |
| Distance, in whole meters or feet | `800m`, `50ft` or `-` | `Distance: 800 m`, `50 ft` or `not recorded` |
| Purity | `pure` or `-` | `Purity: claimed` or `not claimed` |

A name can't be blank, or contain `|` or control characters. A source's name can't contain `,`, `;`,
`?`, `+`, another keyboard's form of those such as `？`, `known` or `possible` either, so that a lost
comma or a misplaced doubt is noticed (NOTES.md has the exceptions). It can't be just `-`, or a
worn `?-` would say that none was recorded.

Nor can a source be named just "unknown", in any spelling that matches it, whether or not the lot
claims purity. Write `??` on a label, or `unknown` in a record. A variety may be called "Unknown",
and a source "Unknown Red".

Only the notation's own marks and words record a doubt. One in other words stays part of the name,
so `known Acorn (maybe)` is a known source called "Acorn (maybe)".

A malformed label is shown with the first faulty field underlined:

    $ echo 'kale|Lacinato|25|??|none|-|-' | tmp/seedlabel read --table examples/isolation.csv
    stdin:1: malformed label: Harvest year should be four digits, such as 2026
      kale|Lacinato|25|??|none|-|-
                    ^^

## The table

The table is a CSV file with a row for each method that supports purity for a crop. `any` means that
the method is enough at any distance. The figures in examples/isolation.csv only show the format, so
use your own.

    crop,method,min_distance
    squash,distance,800 m
    squash,hand pollination,any

A purity claim needs a row for the lot's crop and method, at least that row's distance, and no
pollen source that's unknown or of another variety, however good the isolation. Names match whatever
their capitals, the kind or number of spaces between their words, and any characters that can't be
seen.

    $ echo 'squash|Delicata|2026|?Acorn|distance|200m|pure' |
        tmp/seedlabel read --table examples/isolation.csv
    stdin:1: purity claim refused for squash "Delicata", 2026
      - "distance" needs at least 800 m, but the lot had 200 m
      - "Acorn" is a possible pollen source, and another variety

## What's proved, and what's tested

Proved, for every input and every table:
- **Reading.** A label or a record is accepted exactly when it follows the notation, whatever spaces
  are around its fields and sources, and however a record's lines are ordered or its headings
  capitalized. It's read as just what it says: one source for each that's written, as certain as
  it's marked and in the same order, and a purity claim only if it makes one. A label's pollen that
  has a plain `?` anywhere in it is never read as all known.
- **A lost comma.** Two sources on a label never pass for one. Nor do two in a record, if there's
  still a space between them.
- **A lost `?`.** A good label that loses any one `?` from its pollen is malformed.
- **Converting.** A label or a record, as this program writes it, reads back as exactly the same
  lot. So converting there and back gives the same label again, however often it's done.
- **The table.** A file is accepted exactly when it's CSV with the right header, good rows, and no
  crop and method twice. A lot's isolation is enough exactly when one of that file's rows says so.
  Feet and meters are compared exactly.
- **Purity.** In both directions, a well-formed lot is refused exactly when it claims purity without
  the support described above.
- **"Unknown".** No known or possible source has a name that matches "unknown". So a lot whose
  variety is "Unknown" is never pure if it lists any source.
- **Reasons.** Each reason for a refusal is true. They include the lack of isolation, if there is
  one, and every source that stands against the claim. The refusal's text has a line for each.
- **A whole run.** Only a bad table, or a failure to read or write, stops a run early. Otherwise
  each lot is either printed or complained of, once and in order. A complaint names one of that
  lot's own lines. What's printed splits back into the same lots, and nothing else. The exit code is
  0 exactly when every lot was converted and no output was lost.

The proofs start at the lines that Stet's library reads, and at the cells that its CSV reader finds.
They end at the bytes for standard output, and at the complaint that's handed over for standard
error. They don't rule out a panic, or running out of memory.

Only tested:
- Which characters a name may have, which spellings count as the same name, and which heading goes
  with which field. The proofs take the program's own word for those. So it's only tested that spaces
  and invisible characters never decide a claim, or disguise "unknown".
- A record that loses both a comma and the space after it. That goes unnoticed if it happens to
  spell "Unknown" or "Impossible", or a name that begins with "unknown".
- That a run stops soon after its output is lost.
- The command line, opening the right files, line endings, a file's byte-order mark, and the
  difference between exit codes 1 and 2.
- The wording of messages, that a complaint carries the right message to standard error, and which
  field or line of a malformed lot or table is pointed at.

Checked on every call: a label is converted from exactly one line, and a record from at least one.
