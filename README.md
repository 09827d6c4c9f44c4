# seedlabel

seedlabel is a command for the volunteers at a seed library. It turns the one-line **label** on a
seed packet into a readable **record**, and back again. Any doubt about where the pollen came from
stays just as it was recorded.

Each label describes a **lot**, which is one batch of saved seed. It may claim that the lot is
**pure**, which means that it hasn't crossed with another variety. seedlabel refuses that claim
unless the way the lot was grown supports it, and says what was lacking. It judges by two files that
you supply:

- The **table** says which ways of keeping stray pollen out are enough for each crop, such as bagging
  the flowers or planting far apart. Every command needs it.
- The **register** lists the labels of the library's lots. It's where seedlabel looks up a lot's
  **parents**, the lots that were sown to grow it. You can begin without one.

## From label to record and back

Build the program in this folder, and give `read` a label. This squash had pollen from its own
variety (`+`), possibly from Acorn (`?`), and from a source that nobody knows (`??`). It grew 200 m
from other varieties, and makes no claim to be pure (`-`).

    stet build -o tmp/seedlabel

    $ echo 'squash|Delicata|2026|+Delicata,?Acorn,??|distance|200m|-' |
        tmp/seedlabel read --table examples/isolation.csv > tmp/record.txt
    $ cat tmp/record.txt
    Crop: squash
    Variety: Delicata
    Harvest year: 2026
    Pollen: known Delicata, possible Acorn, unknown
    Isolation: distance
    Distance: 200 m
    Purity: not claimed

Give that record to `write`, and the label comes back.

    $ tmp/seedlabel write --table examples/isolation.csv tmp/record.txt
    squash|Delicata|2026|+Delicata,?Acorn,??|distance|200m|-

If a lot like that does claim to be pure, it's refused.

    $ echo 'squash|Delicata|2026|?Acorn|distance|200m|pure' |
        tmp/seedlabel read --table examples/isolation.csv
    stdin:1: purity claim refused for squash "Delicata", 2026
      - "distance" needs at least 800 m, but the lot had 200 m
      - "Acorn" is a possible pollen source, and another variety

## The commands

    seedlabel read --table TABLE [--register FILE] [FILE]
    seedlabel write --table TABLE [--register FILE] [--short] [FILE]
    seedlabel trace --table TABLE --register FILE NUMBER

`read` takes labels, one to a line, and `write` takes records with blank lines between them. With no
FILE, both take standard input. A lot that's malformed or refused is reported on standard error and
left out, and the rest are converted. They exit with 0 if every lot was converted, and with 1 if any
wasn't.

`trace` lists a lot of the register and its ancestors. It exits with 1 if any of them is missing, and
otherwise with 0.

Every command exits with 2 for a bad table, register, file or command line. Giving `--table` (or
`-t`) or `--register` twice is a bad command line.

## Labels and records

A label has seven or nine fields with `|` between them, and a record has a line for each. A lot has
both a number and parents, or neither. All the rest are required.

| Field | On a label | In a record |
|-|-|-|
| Crop | `squash` | `Crop: squash` |
| Variety | `Delicata` | `Variety: Delicata` |
| Harvest year | `2026` | `Harvest year: 2026` |
| Lot number | `27-1` | `Lot: 27-1` |
| Parent lots, with commas between | `26-1,26-2` or `-` | `Parents: 26-1, 26-2` or `none recorded` |
| Pollen sources, with commas between | `+Acorn`, `?Acorn` or `??` | `Pollen: known Acorn`, `possible Acorn` or `unknown` |
| … or the lot's own variety | `+=` or `?=` | `Pollen: known Delicata` or `possible Delicata` |
| … or if none was recorded | `-` | `Pollen: none recorded` |
| Isolation method, in your own words | `bag`, `distance`, `none` | `Isolation: bag` |
| Distance, in whole meters or feet | `800m`, `50ft` or `-` | `Distance: 800 m`, `50 ft` or `not recorded` |
| Purity | `pure` or `-` | `Purity: claimed` or `not claimed` |

A lot's number is ASCII letters, digits and `-`, and doesn't begin with `-`. Numbers match whatever
their capitals. A lot can't name itself as a parent, or one parent twice.

A distance may have one space before its unit, on a label, in a record or in the table. It may be of
any kind (Unicode's category Zs), such as a no-break space, but not a tab. A distance is always
written back as `800m` on a label, and as `800 m` with a plain space in a record.

The name of a crop, a variety, a method or a source can't be blank, or contain `|` or control
characters. Names match whatever their capitals, the kind or number of spaces between their words,
and any characters that can't be seen.

A source's name has three more rules, so that a slip can't hide a doubt:
- It can't contain `,`, `;`, `?`, `+`, another keyboard's form of those such as `？`, `known` or
  `possible`, since that's how a lost comma or a misplaced doubt looks. NOTES.md has the exceptions.
- It can't be just `-`, or a worn `?-` would say that none was recorded.
- It can't be just "unknown", in any spelling that matches it, whether or not the lot claims purity.
  Write `??` on a label, or `unknown` in a record. A variety may be called "Unknown", and a source
  "Unknown Red".

A malformed label is shown with the first faulty field underlined:

    $ echo 'kale|Lacinato|25|??|none|-|-' | tmp/seedlabel read --table examples/isolation.csv
    stdin:1: malformed label: Harvest year should be four digits, such as 2026
      kale|Lacinato|25|??|none|-|-
                    ^^

## The ditto mark

On a label, in the register too, `=` in place of a source's name means the lot's own variety. It needs
its `+` or `?`, and may come more than once. Records and traces spell it out, as the label's variety
is spelled.

Any name that matches `=` is the mark, so a space of any kind or an invisible character beside it
changes nothing, unless it would make any name malformed, as a change of direction does. `＝`, `=A`
and `F2=B` are ordinary names, and `=` means nothing special in the other fields.

`write` gives names in full, unless you add `--short`:

    $ echo 'tomato|Cherokee Purple|2026|+Cherokee Purple,?Brandywine,??|bag|-|-' |
        tmp/seedlabel read --table examples/isolation.csv |
        tmp/seedlabel write --table examples/isolation.csv --short
    tomato|Cherokee Purple|2026|+=,?Brandywine,??|bag|-|-

Only a source that's spelled exactly like the variety is shortened. "cherokee purple" stays in full,
so that it comes back as you typed it.

The mark is malformed if no source could have the variety's name, as with "Unknown" or "Sugar+". So
is a record with a source whose name matches `=`, unless it's spelled exactly like the variety.

## The table

The table is a CSV file with a row for each method that supports purity for a crop. `any` means that
the method is enough at any distance. The figures in examples/isolation.csv only show the format, so
use your own.

    crop,method,min_distance
    squash,distance,800 m
    squash,hand pollination,any

Blank lines and empty rows are passed over, even before the header. An empty row, such as `,,`, has
three cells with nothing in them but plain spaces and tabs, quoted or not. A row that's only partly
empty spoils the table.

A purity claim needs a row for the lot's crop and method, and at least that row's distance. However
good the isolation, it also needs every pollen source to be the lot's own variety, so an unknown one
rules it out.

## The register

The register is a file of the library's labels, one to a line, in any order. Parents are looked up
there alone, never among the lots being converted, and without `--register` it's empty. Blank lines
and labels without a number are passed over. A malformed label, two lots with one number, or a lot
that's its own ancestor spoils it, and then nothing is converted or traced.

A purity claim needs each parent to be in the register, to have the same crop and variety, to have
been harvested in the same year or earlier, and to make a claim that stands by these same rules. A
claim needs no recorded parents. It can't have two or more if the variety is doubtful, which means
that it matches "unknown", or has a plain `?` anywhere in it, as "Delicata?" does.

    $ echo 'squash|Delicata|2028|28-1|27-1|-|hand pollination|-|pure' |
        tmp/seedlabel read --table examples/isolation.csv --register examples/register.txt
    stdin:1: purity claim refused for squash "Delicata", 2028
      - parent 27-1 claims purity, but that claim is refused

A trace shows which lot was refused. It prints a lot, then its parents, then theirs, each just once.

    $ tmp/seedlabel trace --table examples/isolation.csv --register examples/register.txt 27-1
    27-1: Delicata squash, 2027; parents: 26-1, 26-2; pollen: none recorded; purity: refused
    26-1: Delicata squash, 2026; parents: none recorded; pollen: possible Acorn, unknown; purity: not claimed
    26-2: not in the register

To get the reasons, give that lot's label to `read`.

    $ grep -F '|2027|27-1|' examples/register.txt |
        tmp/seedlabel read --table examples/isolation.csv --register examples/register.txt
    stdin:1: purity claim refused for squash "Delicata", 2027
      - parent 26-1 doesn't claim purity
      - parent 26-2 is not in the register
      - lot 27-1 in the register claims purity, but that claim is refused

That last line comes from a rule against relabeling. If a lot claims purity and its own number is in
the register, the registered label has to have the same crop, variety and year, and a claim that
stands. So 26-1 can't become pure by leaving its doubts off a new label:

    $ echo 'squash|Delicata|2026|26-1|-|-|hand pollination|-|pure' |
        tmp/seedlabel read --table examples/isolation.csv --register examples/register.txt
    stdin:1: purity claim refused for squash "Delicata", 2026
      - lot 26-1 in the register doesn't claim purity

A lot with no claim converts whatever the register says of it or its parents.

## Limits

You can lose lots, or miss a mistake:
- Piping a register through `read` and `write` drops the lots whose claims are refused, and the
  pipeline may still exit with 0. Look at standard error before you replace a register that way.
- Labels have no length limit and no check character, so that they can be written by hand. A typo
  that leaves a label well formed goes unnoticed.
- Two parents that lose the comma between them, as in `26-126-2`, are read as one number. That only
  shows as a parent that's not in the register, and not at all if some lot does have that number.
- Only the notation's own marks and words record a doubt. One in other words stays part of the name,
  so `known Acorn (maybe)` is a known source called "Acorn (maybe)".

Some lots that you might doubt can still be called pure:
- A doubtful variety, such as "Delicata?", may be called pure with one parent or none.
- A variety with other words or marks of doubt, such as "Unknown variety" or `？`, is an ordinary
  name, so it may be called pure even with several parents.
- A lot that's relabeled with a new number, or with none, isn't recognized. One that keeps its number
  may differ from its registered label in its parents, pollen, method and distance.

Some names aren't treated as you'd expect:
- Turkish dotted and dotless capitals don't match their small letters, so "KIRMIZI" isn't "Kırmızı".
  Nor does a straight apostrophe match a curly one.
- Rare marks such as `‽`, and the blank Braille cell (U+2800), are ordinary characters in a name.
- A refusal lists the table's methods as they're matched, so "Großer Abstand" appears as "grosser
  abstand".

## What's proved, and what's only tested

A proved rule holds for every input, table and register, while a tested one has only been tried on
some. `stet prove --thorough` checks the proofs, and `stet test --thorough --scripts` runs the tests.

The two main promises are proved. **No number of conversions changes a lot, and a well-formed lot is
refused exactly when it claims purity without the support described above.**

All of the proofs stop short in the same ways:
- They begin once the files have been split into lines, or the table into cells.
- They cover standard output, and which lots are complained of, but not what's on standard error.
- They don't rule out a crash, or running out of memory.
- They rely on the program to say which names and numbers are allowed, which count as the same, and
  which names are the ditto mark. Those are only tested. So it's only tested that spaces and
  invisible characters never decide a claim, or disguise "unknown" or `=`.

### Labels and records

These are proved:
- A label or a record is accepted exactly when it follows the notation, and is read as just what it
  says. Its sources keep their order and their certainty.
- What the program writes reads back as exactly the same lot, with or without `--short`.
- A label's pollen that has a plain `?` in it is never read as all known. A good label that loses any
  one `?` from its pollen is malformed.
- Two sources that lose their comma never pass for one on a label. Nor do they in a record, if
  there's still a space between them.
- No known or possible source has a name that matches "unknown". So a lot whose variety is "Unknown"
  is never pure if it lists any source.
- `--short` puts `=` for just those sources that are spelled exactly like the variety, and never adds
  bytes. The same records are converted either way, and one that's refused or breaks the notation
  gets the same complaint.

It's only tested how a list of parents is spaced or says "none", and which heading goes with which
field. It's also only tested that a record is malformed if two sources lose both their comma and
their space. It isn't malformed if they then spell "Unknown", "Impossible" or a name that begins with
"unknown".

### Purity claims

These are proved:
- A table is accepted exactly when it's CSV that, without its empty rows, has the right header, good
  rows, and no crop and method twice.
- A lot's isolation is enough exactly when a row says so. Feet and meters are compared exactly.
- Every ancestor of a pure lot, going by the parents that the lot itself names, is in the register,
  is pure, is of the same crop and variety, and was harvested no later.
- A lot whose number is in the register is only called pure if the registered label would be too, and
  has the same crop, variety and year.
- Each reason that's found for a refusal is true. They include any lack of isolation, every source
  that stands against the claim, and all that each parent or the lot's registered label lacks.

It's only tested that the message you see gives each of those reasons, rightly and in order.

### The register and traces

These are proved:
- A register that's accepted has no malformed label and no lot that's its own ancestor. It holds
  every numbered lot of its lines, and no other.
- If it's still accepted with its lines in another order, every claim gets the same verdict, and each
  parent lacks the same things.
- A trace has a line for the lot, then one for each ancestor, just once, and nothing else. Each ends
  with the lot's recorded pollen and the verdict that converting it would get, or says that it's
  missing. The exit code is 0 only if none is missing and no output was lost.

It's only tested that every line of the file is taken in, that a good register is always accepted,
and that the same label twice spoils one. The rest of a trace's line is only tested too, and so is
the order of its ancestors, including that reordering the register leaves it as it was.

### A whole run

These are proved:
- Only a rejected table or register, or a failure to read or write, stops a conversion early.
  Otherwise each lot is either printed, or complained of at one of its own lines, once and in order.
- What's printed splits back into the same lots, and nothing else.
- The exit code is 0 exactly when every lot was converted and no output was lost.

Only tests cover the command line, opening the right files, line endings, byte-order marks, and the
difference between exit codes 1 and 2. The same goes for the wording of messages, which message is
shown, and which field or line it points at. It's only tested that `--short` is what chooses short
labels and leaves standard error as it was, and that a run stops soon after its output is lost. Speed
is tested with 100,000 lots in one line of descent, and with several parents in every generation.

One rule is checked on every call: a label is converted from exactly one line, and a record from at
least one.
