# seedlabel

Turns seed packet labels into readable records, and back. Doubts about pollen stay as they were
recorded, and a purity claim that the growing record or the parent lots don't support is refused.

    stet build -o tmp/seedlabel

    tmp/seedlabel read --table TABLE [FILE]     # labels, one to a line, into records
    tmp/seedlabel write --table TABLE [FILE]    # records, with blank lines between, into labels
    tmp/seedlabel write --table TABLE --short [FILE]    # the same, with ditto marks
    tmp/seedlabel trace --table TABLE --register FILE NUMBER    # a lot and its ancestors

With no FILE, `read` and `write` take standard input, and both look up parent lots in an optional
`--register FILE`. A lot that's malformed or refused is reported on standard error and left out, and
the rest are converted. They exit with 0 if every lot was converted, 1 if any wasn't, and 2 for a bad
table, register, file or command line. For every command, giving `--table` (or `-t`) or `--register`
twice is a bad command line.

    $ echo 'squash|Delicata|2026|+Delicata,?Acorn,??|distance|200m|-' |
        tmp/seedlabel read --table examples/isolation.csv
    Crop: squash
    Variety: Delicata
    Harvest year: 2026
    Pollen: known Delicata, possible Acorn, unknown
    Isolation: distance
    Distance: 200 m
    Purity: not claimed

Give that record to `write`, and the label comes back.

## Labels and records

A label has seven or nine fields with `|` between them, and a record has a line for each. A lot has
both a number and parents, or neither. All the rest are required.

| Field | On a label | In a record |
|-|-|-|
| Crop | `squash` | `Crop: squash` |
| Variety | `Delicata` | `Variety: Delicata` |
| Harvest year | `2026` | `Harvest year: 2026` |
| Lot number | `27-1` | `Lot: 27-1` |
| Parent lots, with commas between | `26-1,26-2` or `-` | `Parents: 26-1, 26-2` or `none recorded` |
| Pollen sources, with commas between | `+Acorn`, `?Acorn` or `??` | `Pollen: known Acorn`, `possible Acorn` or `unknown` |
| … or the lot's own variety | `+=` or `?=` | `Pollen: known Delicata` or `possible Delicata` |
| … or if none was recorded | `-` | `Pollen: none recorded` |
| Isolation method, in your own words | `bag`, `distance`, `none` | `Isolation: bag` |
| Distance, in whole meters or feet | `800m`, `50ft` or `-` | `Distance: 800 m`, `50 ft` or `not recorded` |
| Purity | `pure` or `-` | `Purity: claimed` or `not claimed` |

A number is ASCII letters, digits and `-`, and doesn't begin with `-`. Numbers match whatever their
capitals. A lot can't name itself as a parent, or one parent twice. Two parents that lose the comma
between them, as in `26-126-2`, are read as one number. That only shows as a parent that's not in the
register, and not at all if some lot does have that number.

A distance may have one space before its unit, on a label, in a record or in the table. It may be of
any kind (Unicode's category Zs), such as a no-break space, but not a tab. A distance is always
written back as `800m` on a label, and as `800 m` with a plain space in a record.

A name can't be blank, or contain `|` or control characters. A source's name can't contain `,`, `;`,
`?`, `+`, another keyboard's form of those such as `？`, `known` or `possible` either, so that a lost
comma or a misplaced doubt is noticed (NOTES.md has the exceptions). It can't be just `-`, or a
worn `?-` would say that none was recorded.

Nor can a source be named just "unknown", in any spelling that matches it, whether or not the lot
claims purity. Write `??` on a label, or `unknown` in a record. A variety may be called "Unknown",
and a source "Unknown Red".

Only the notation's own marks and words record a doubt. One in other words stays part of the name,
so `known Acorn (maybe)` is a known source called "Acorn (maybe)".

A malformed label is shown with the first faulty field underlined:

    $ echo 'kale|Lacinato|25|??|none|-|-' | tmp/seedlabel read --table examples/isolation.csv
    stdin:1: malformed label: Harvest year should be four digits, such as 2026
      kale|Lacinato|25|??|none|-|-
                    ^^

## The ditto mark

On a label, in the register too, `=` in place of a source's name means the lot's own variety. It needs
its `+` or `?`, and may come more than once. Records and traces spell it out, as the label's variety
is spelled.

Any name that matches `=` is the mark, so a space of any kind or an invisible character beside it
changes nothing, unless it would make any name malformed, as a change of direction does. `＝`, `=A`
and `F2=B` are ordinary names, and `=` means nothing special in the other fields.

`write` gives names in full, unless you add `--short`:

    $ echo 'tomato|Cherokee Purple|2026|+Cherokee Purple,?Brandywine,??|bag|-|-' |
        tmp/seedlabel read --table examples/isolation.csv |
        tmp/seedlabel write --table examples/isolation.csv --short
    tomato|Cherokee Purple|2026|+=,?Brandywine,??|bag|-|-

Only a source that's spelled exactly like the variety is shortened. "cherokee purple" stays in full,
so that it comes back as you typed it.

The mark is malformed if no source could have the variety's name, as with "Unknown" or "Sugar+". So
is a record with a source whose name matches `=`, unless it's spelled exactly like the variety.

## The table

The table is a CSV file with a row for each method that supports purity for a crop. `any` means that
the method is enough at any distance. The figures in examples/isolation.csv only show the format, so
use your own.

    crop,method,min_distance
    squash,distance,800 m
    squash,hand pollination,any

Blank lines and empty rows are passed over, even before the header. An empty row, such as `,,`, has
three cells with nothing in them but plain spaces and tabs, quoted or not. A row that's only partly
empty spoils the table.

A purity claim needs a row for the lot's crop and method, at least that row's distance, and no
pollen source that's unknown or of another variety, however good the isolation. Names match whatever
their capitals, the kind or number of spaces between their words, and any characters that can't be
seen.

    $ echo 'squash|Delicata|2026|?Acorn|distance|200m|pure' |
        tmp/seedlabel read --table examples/isolation.csv
    stdin:1: purity claim refused for squash "Delicata", 2026
      - "distance" needs at least 800 m, but the lot had 200 m
      - "Acorn" is a possible pollen source, and another variety

## The register

The register is a file of the library's labels, one to a line, in any order. Parents are looked up
there alone, never among the lots being converted, and without `--register` it's empty. Blank lines
and labels without a number are passed over. A malformed label, two lots with one number, or a lot
that's its own ancestor spoils it, and then nothing is printed.

A purity claim also needs each parent to be in the register, to have the same crop and variety, to
have been harvested in the same year or earlier, and to make a claim that stands by these same rules.
A lot can't be pure with two or more parents if its variety matches "unknown", or has a plain `?`
anywhere in it, as "Delicata?" does. Other words and marks, such as "Unknown variety" or `？`, are
ordinary names, so lots with those can be pooled and still be called pure. A claim needs no recorded
parents, and a lot with no claim converts whatever its parents are.

    $ echo 'squash|Delicata|2028|28-1|27-1|-|hand pollination|-|pure' |
        tmp/seedlabel read --table examples/isolation.csv --register examples/register.txt
    stdin:1: purity claim refused for squash "Delicata", 2028
      - parent 27-1 claims purity, but that claim is refused

`trace` shows why. It prints a lot, then its parents, then theirs, each just once. It exits with 1 if
any of them is missing, and otherwise with 0.

    $ tmp/seedlabel trace --table examples/isolation.csv --register examples/register.txt 27-1
    27-1: Delicata squash, 2027; parents: 26-1, 26-2; pollen: none recorded; purity: refused
    26-1: Delicata squash, 2026; parents: none recorded; pollen: possible Acorn, unknown; purity: not claimed
    26-2: not in the register

If a lot claims purity and its own number is in the register, the registered label has to have the
same crop, variety and year, and a claim that stands.

    $ echo 'squash|Delicata|2026|26-1|-|-|hand pollination|-|pure' |
        tmp/seedlabel read --table examples/isolation.csv --register examples/register.txt
    stdin:1: purity claim refused for squash "Delicata", 2026
      - lot 26-1 in the register doesn't claim purity

Nothing else is compared, so the two labels may differ in their parents, pollen, method and distance.
A lot with no claim converts whatever the register says of it. And a lot that's relabeled with a new
number, or with none, isn't recognized.

## What's proved, and what's tested

Proved, for every input, table and register:
- **Reading.** A label or a record is accepted exactly when it follows the notation. Spaces around
  fields and sources don't matter, nor do the order of a record's lines and its headings' capitals.
  It's read as just what it says: one source for each that's written, as certain as it's marked and
  in the same order, its number and parents as they're written, and a purity claim only if it makes
  one. A ditto mark is read as the label's own variety, in the same spelling. A label's pollen that
  has a plain `?` anywhere in it is never read as all known.
- **A lost comma between sources.** Two sources on a label never pass for one. Nor do two in a
  record, if there's still a space between them.
- **A lost `?`.** A good label that loses any one `?` from its pollen is malformed.
- **Converting.** A label or a record, as this program writes it, reads back as exactly the same
  lot, with or without `--short`. So no number of conversions changes a lot.
- **`--short`.** A short label has `=` for just those sources that are spelled exactly like its
  variety, and never has more bytes than the full one. The same records are converted either way,
  and one that's refused or breaks the notation gets the same complaint.
- **The table.** A file is accepted exactly when it's CSV that, without its empty rows, has the right
  header, good rows, and no crop and method twice. A lot's isolation is enough exactly when one of
  those rows says so. Feet and meters are compared exactly.
- **Purity.** In both directions, a well-formed lot is refused exactly when it claims purity without
  the support described above, from the table, its own pollen, its parents and its own label in the
  register.
- **Relabeling.** A lot whose number is in the register is only called pure if the registered label
  would be too, and has the same crop, variety and year.
- **Descent.** Every lot that a pure lot descends from, however far back, is in the register and is
  itself pure, of the same crop and variety, and harvested no later. This goes by the parents that
  the lot itself names, which aren't compared with those on the register's label of its number.
- **The register.** One that's accepted has no malformed label and no lot that's its own ancestor.
  It holds every numbered lot of its lines, and no other. If it's still accepted with its lines in
  another order, every claim gets the same verdict, and each parent lacks the same things.
- **A trace.** It prints a line for the lot, then one for each ancestor, just once, and nothing
  else. A line ends with the pollen as the lot's record spells it and the verdict that converting
  the lot would get, or else says that it's not in the register. The exit code is 0 only if none is
  missing and no output was lost.
- **"Unknown".** No known or possible source has a name that matches "unknown". So a lot whose
  variety is "Unknown" is never pure if it lists any source.
- **Reasons.** Each reason that's found for a refusal is true. They include the lack of isolation,
  if there is one, every source that stands against the claim, and everything that each parent, or
  the lot's own label in the register, lacks. That the message you see gives each of them, and gives
  it rightly, is only tested.
- **A whole conversion.** Only a rejected table or register, or a failure to read or write, stops it
  early. Otherwise each lot is either printed or complained of, once and in order. A complaint names
  one of that lot's own lines. What's printed splits back into the same lots, and nothing else. The
  exit code is 0 exactly when every lot was converted and no output was lost.

The proofs begin once the files have been split into lines, or the table into cells. They cover
what goes to standard output, and which lots are complained of, but not what appears on standard
error. They don't rule out a crash, or running out of memory.

Only tested:
- Which names and numbers are allowed, which count as the same, and which names are the ditto mark.
  Every rule above relies on the program's own test for those. So it's only tested that spaces and
  invisible characters never decide a claim, or disguise "unknown" or `=`.
- How a list of parents is spaced or says "none", and which heading goes with which field.
- That every line of the register's file is taken in, that a good register is always accepted, and
  that the same label twice spoils one.
- That a trace gives a registered lot's number, variety, crop, year and parents rightly.
- The order of a trace's ancestors, and of a refusal's lines about the register. So it's only tested
  that reordering a register leaves a trace as it was.
- Speed, with 100,000 lots in one line of descent, and pooled in every generation.
- That a record is malformed if it loses both the comma and the space between two sources. It isn't
  if the joined words spell "Unknown" or "Impossible", or a name that begins with "unknown".
- That a run stops soon after its output is lost.
- That `--short` on the command line is what chooses short labels, and that it leaves the whole of
  standard error as it was.
- The command line, opening the right files, line endings, a file's byte-order mark, and the
  difference between exit codes 1 and 2.
- The wording of messages, that a complaint carries the right message to standard error, and which
  field or line of a malformed lot, table or register is pointed at.

Checked on every call: a label is converted from exactly one line, and a record from at least one.
