# Reviews

## 2027-01-06, at e1b6658

**No bug found.**

### What I tried
- 10,000 random lots in 400 shuffled registers, against a separate model of `read`, `write`,
  `write --short` and `trace`. Output and exit codes agreed, and `--short` left standard error as it
  was. In 600 more registers, every cycle was reported at a lot that's on it.
- 400,000 damaged labels and records, and 4,000 damaged tables and registers. Nothing panicked, and
  the labels that were accepted came back the same in both styles.
- The ditto mark with odd spacing, look-alikes and odd varieties (`=`, `-`, "Unknown", "Purple,
  Cherokee"). Distances on both sides of the minimum, in both units, and past the largest number.
- Files with byte-order marks, CR LF, bare CR or UTF-16. Files cut short, joined, linked, replaced
  during a run or appended to by it, and output piped back in. Bad command lines.
- Size: 100,000 lots in one line of descent convert in 1.4 s. With 100 parents each (a 74 MB
  register) they take 12 s. One lot with 100,000 reasons for its refusal takes 0.1 s.

### For the owner to decide
These look deliberate, or are limits that README.md or NOTES.md gives, but each could hurt a user.
The worst come first. The table is examples/isolation.csv.

1. **A lot can be relabeled as pure, against the register.** examples/register.txt has 26-1 with
   `?Acorn,??`. With that register, `squash|Delicata|2026|26-1|-|-|hand pollination|-|pure` converts
   with its claim, and no warning. So does a lot `a` with the parent `b`, when the register has a
   pure `a` as `b`'s parent. Should a lot that contradicts its registered label be pointed out?
2. **Only the exact word "unknown" marks a variety that nobody can name.** With two pure parents of
   the variety "Unknown variety", `squash|Unknown variety|2027|c|a,b|?=|distance|800m|pure` passes.
   Two pooled lots of the variety `?` pass too. With "Unknown", neither would.
3. **A lost comma between parents can drop a doubt.** If lot 1 has `?Acorn` and lot 12 is pure, a
   claim whose parents `1,2` have worn to `12` passes. The ticket accepts this. It's likeliest with
   short, plain numbers.
4. **A doubt with a capital letter, or in other words, becomes a known source.** The record's
   `known Acorn Possible Delicata` is written as `+Acorn Possible Delicata`, `known Acorn Unknown` as
   `+Acorn Unknown`, and `known Acorn (maybe)` as `+Acorn (maybe)`, all with no warning.
5. **A no-break or zero-width space beside `=` stops it from being a ditto mark.** On a Delicata
   label, `+Delicata` and then U+00A0 supports a claim. But `+=` and then U+00A0 is refused, as
   `"= " is a known pollen source, and another variety`. With no claim, the record gets a source
   called "= ", with no warning. The ticket says that spaces around the mark are ignored "as around a
   name". Should this be the mark, or be malformed?
6. **`--short` leaves a variety in full if it's spelled another way,** even when the difference can't
   be seen, as with a no-break space in "Cherokee Purple". The label may then run off the packet.
   This is the open question in NOTES.md.
7. **Turkish capitals don't match.** `squash|Kırmızı|2026|+KIRMIZI|distance|800m|pure` is refused for
   "another variety", and so is "İzmir" with `+izmir`. That's Unicode's default rule, and it errs
   toward refusing, but README.md says that names match whatever their capitals. "Jimmy's" and
   "Jimmy’s" don't match either.
8. **Two slips on the command line go unreported.** A second `--table` or `--register` replaces the
   first, so a laxer table that's given last decides. And `--register /dev/stdin`, with labels piped
   in and no FILE, converts nothing and exits with 0.

## 2027-01-06, a second review, at 61bfbe1

**No bug found.**

### What I tried
- Standard error, against a separate model. 18,300 refusals, in both directions, gave the right
  reasons in the right order. 24,000 malformed labels and shuffled records each pointed at the right
  line and field.
- Every non-ASCII character inside a source's name, every default-ignorable character and kind of
  space, and 217,000 pairs of names that differ in capitals or in how their accents were typed.
  Matching followed NOTES.md, but for the Turkish capitals above, and each accepted label came back
  the same.
- Typing at a terminal, input that comes a byte at a time, pipes that are slow or don't block,
  standard error merged with the output, closed or full streams, and a file's name that isn't UTF-8.
- Tables as a spreadsheet saves them: quoted, with a cell that spans lines, with semicolons, or with
  an empty last row. The last two are rejected, at the right line.
- Other shapes of large input: a table of 200,000 rows, a lot with 200,000 parents, a cycle of
  200,000 lots, a name with 400,000 accents, and a 50 MB line. Each took under a second.

### For the owner to decide
These add to the eight above, worst first. The table is examples/isolation.csv, except in 13.

9. **Shortening the register through the program drops its refused lots.** A register may hold a
   refused claim, but `read` leaves that lot out. Piping examples/register.txt through `read` and
   `write --short` gives 26-1 alone. Standard error reports the refusal, but the pipeline exits with
   0, so a script that then replaces the register loses 27-1. Should README.md warn of this?
10. **A doubt about the variety itself doesn't stop a claim.**
    `squash|Delicata?|2026|-|distance|800m|pure` passes, and so does
    `squash|Delicata x Acorn F1|2026|+=|distance|800m|pure`.
11. **Some rare characters get past the rules for names.**
    - The blank Braille cell, U+2800, can't be seen, but is neither a space nor default-ignorable.
      With it after "Unknown", `squash|Unknown|2026|?=|distance|800m|pure` passes. With it after
      `+Delicata`, a good Delicata claim is refused. It also passes for a variety by itself.
    - `+Acorn⸮`, `+Acorn‽` and `+Acorn꘏` (the Vai question mark) are known sources.
      `+Acorn‚Delicata`, with U+201A for its comma, is one source. README.md rules out "another
      keyboard's form" of the marks, but NOTES.md's list doesn't name these.
12. **Four messages don't say enough to act on.**
    - README.md says that `trace` shows why a claim is refused. For a registered
      `squash|Delicata|2026|b|-|-|distance|799m|pure`, it shows no parents, no pollen and
      `purity: refused`, and nothing of the isolation. Only `read` on that label gives the reason.
    - A refusal doesn't give the lot's own number. Those of 27-5 and 27-6, of one variety and year,
      can differ only in their line numbers, which are of little use in a pipeline.
    - `+Acorn？` is told the marks that a name can't contain, and `？` isn't among them.
    - Joining two files that each begin with a byte-order mark makes the second one's first label
      malformed. Its crop "should be a name", and looks like one.
13. **A refusal respells the table's methods.** With rows for "Großer Abstand" and "Σάκος", a claim by
    another method is told `only "grosser abstand", "σάκοσ"`. Both spellings do work on a label. This
    is the nearest to a bug: NOTES.md says that names are written back as typed, which I took to be
    about labels and records.
