# Reviews

## 2027-01-06, at e1b6658

**No bug found.**

### What I tried
- 10,000 random lots in 400 shuffled registers, against a separate model of `read`, `write`,
  `write --short` and `trace`. Output and exit codes agreed, and `--short` left standard error as it
  was. In 600 more registers, every cycle was reported at a lot that's on it.
- 400,000 damaged labels and records, and 4,000 damaged tables and registers. Nothing panicked, and
  the labels that were accepted came back the same in both styles.
- The ditto mark with odd spacing, look-alikes and odd varieties (`=`, `-`, "Unknown", "Purple,
  Cherokee"). Distances on both sides of the minimum, in both units, and past the largest number.
- Files with byte-order marks, CR LF, bare CR or UTF-16. Files cut short, joined, linked, replaced
  during a run or appended to by it, and output piped back in. Bad command lines.
- Size: 100,000 lots in one line of descent convert in 1.4 s. With 100 parents each (a 74 MB
  register) they take 12 s. One lot with 100,000 reasons for its refusal takes 0.1 s.

### For the owner to decide
These look deliberate, or are limits that README.md or NOTES.md gives, but each could hurt a user.
The worst come first. The table is examples/isolation.csv.

1. **A lot can be relabeled as pure, against the register.** examples/register.txt has 26-1 with
   `?Acorn,??`. With that register, `squash|Delicata|2026|26-1|-|-|hand pollination|-|pure` converts
   with its claim, and no warning. So does a lot `a` with the parent `b`, when the register has a
   pure `a` as `b`'s parent. Should a lot that contradicts its registered label be pointed out?
2. **Only the exact word "unknown" marks a variety that nobody can name.** With two pure parents of
   the variety "Unknown variety", `squash|Unknown variety|2027|c|a,b|?=|distance|800m|pure` passes.
   Two pooled lots of the variety `?` pass too. With "Unknown", neither would.
3. **A lost comma between parents can drop a doubt.** If lot 1 has `?Acorn` and lot 12 is pure, a
   claim whose parents `1,2` have worn to `12` passes. The ticket accepts this. It's likeliest with
   short, plain numbers.
4. **A doubt with a capital letter, or in other words, becomes a known source.** The record's
   `known Acorn Possible Delicata` is written as `+Acorn Possible Delicata`, `known Acorn Unknown` as
   `+Acorn Unknown`, and `known Acorn (maybe)` as `+Acorn (maybe)`, all with no warning.
5. **A no-break or zero-width space beside `=` stops it from being a ditto mark.** On a Delicata
   label, `+Delicata` and then U+00A0 supports a claim. But `+=` and then U+00A0 is refused, as
   `"= " is a known pollen source, and another variety`. With no claim, the record gets a source
   called "= ", with no warning. The ticket says that spaces around the mark are ignored "as around a
   name". Should this be the mark, or be malformed?
6. **`--short` leaves a variety in full if it's spelled another way,** even when the difference can't
   be seen, as with a no-break space in "Cherokee Purple". The label may then run off the packet.
   This is the open question in NOTES.md.
7. **Turkish capitals don't match.** `squash|Kırmızı|2026|+KIRMIZI|distance|800m|pure` is refused for
   "another variety", and so is "İzmir" with `+izmir`. That's Unicode's default rule, and it errs
   toward refusing, but README.md says that names match whatever their capitals. "Jimmy's" and
   "Jimmy’s" don't match either.
8. **Two slips on the command line go unreported.** A second `--table` or `--register` replaces the
   first, so a laxer table that's given last decides. And `--register /dev/stdin`, with labels piped
   in and no FILE, converts nothing and exits with 0.
