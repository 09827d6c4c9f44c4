# seedlabel

Turns seed packet labels into readable records, and back. Doubts about pollen stay as they were
recorded, and a purity claim that the growing record doesn't support is refused.

    stet build -o tmp/seedlabel

    tmp/seedlabel read --table TABLE [FILE]     # labels, one to a line, into records
    tmp/seedlabel write --table TABLE [FILE]    # records, with blank lines between, into labels

With no FILE, it reads standard input. A lot that's malformed or refused is reported on standard
error and left out, and the rest are converted. It exits with 0 if every lot was converted, 1 if any
wasn't, and 2 for a bad table, file or command line.

    $ echo 'squash|Delicata|2026|+Delicata,?Acorn,??|distance|200m|-' |
        tmp/seedlabel read --table examples/isolation.csv
    Crop: squash
    Variety: Delicata
    Harvest year: 2026
    Pollen: known Delicata, possible Acorn, unknown
    Isolation: distance
    Distance: 200 m
    Purity: not claimed

Give that record to `write`, and the label comes back.

## Labels and records

A label has seven fields with `|` between them, and a record has a line for each. All are required.

| Field | On a label | In a record |
|-|-|-|
| Crop | `squash` | `Crop: squash` |
| Variety | `Delicata` | `Variety: Delicata` |
| Harvest year | `2026` | `Harvest year: 2026` |
| Pollen sources, with commas between | `+Acorn`, `?Acorn` or `??` | `Pollen: known Acorn`, `possible Acorn` or `unknown` |
| … or if none was recorded | `-` | `Pollen: none recorded` |
| Isolation method, in your own words | `bag`, `distance`, `none` | `Isolation: bag` |
| Distance, in whole meters or feet | `800m`, `50ft` or `-` | `Distance: 800 m`, `50 ft` or `not recorded` |
| Purity | `pure` or `-` | `Purity: claimed` or `not claimed` |

A name can't contain `|` or control characters. A source's name can't contain `,`, `;`, `?`, `+`,
`known` or `possible` either, so that a lost comma is noticed (NOTES.md has the exceptions). A
malformed label is shown with the first faulty field underlined:

    $ echo 'kale|Lacinato|25|??|none|-|-' | tmp/seedlabel read --table examples/isolation.csv
    stdin:1: malformed label: Harvest year should be four digits, such as 2026
      kale|Lacinato|25|??|none|-|-
                    ^^

## The table

The table is a CSV file with a row for each method that supports purity for a crop. `any` means that
the method is enough at any distance. The figures in examples/isolation.csv only show the format, so
use your own.

    crop,method,min_distance
    squash,distance,800 m
    squash,hand pollination,any

A purity claim needs a row for the lot's crop and method, at least that row's distance, and no
pollen source that's unknown or of another variety.

    $ echo 'squash|Delicata|2026|?Acorn|distance|200m|pure' |
        tmp/seedlabel read --table examples/isolation.csv
    stdin:1: purity claim refused for squash "Delicata", 2026
      - "distance" needs at least 800 m, but the lot had 200 m
      - "Acorn" is a possible pollen source, and another variety

## What's proved, and what's tested

Proved, for every lot and every table:
- A label or a record, as this program writes it, reads back as exactly the same lot. That includes
  each pollen source, how certain it is, and their order.
- Each conversion's output holds the same lot that was read from its input. So converting there and
  back gives the same label again, however often it's done.
- In both directions, a well-formed lot is refused exactly when it claims purity without the support
  described above. Feet and meters are compared exactly.
- Each reason for a refusal is true. The reasons include the lack of isolation, if there is one, and
  every source that stands against the claim.

Only tested:
- Reading labels and records that are spaced, ordered or capitalized differently from the program's
  own, and rejecting malformed ones.
- Reading the table's CSV, and which spellings count as the same name.
- Splitting the input into lots, printing the results, and the exit codes.
- The wording of messages, including the list of methods that the table does cover.
