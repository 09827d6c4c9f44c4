# Notes

## Open questions about the spec
None.

## Rules that must always hold
1. A pollen source that I recorded as known, possible or unknown stays exactly that, however often
   it's converted. None is dropped, added, merged or moved.
2. Everything else on my label comes back as I recorded it, too. A purity claim is never added, and
   never quietly taken off.
3. No lot is read or written as pure unless the table covers its crop and its method, and it was
   grown at least as far away as the table asks.
4. No lot is called pure when its own record says that it crossed, or may have.
5. No lot is called pure unless every lot that it descends from, however far back, is in the
   register and is itself pure.
6. No lot is converted as pure while the register's label of its number makes no claim, or one
   that's refused.
7. If my record, my parent lots and any label of my lot's number in the register do support the
   claim, or I make none, my lot isn't refused.
8. When a claim is refused, I'm told everything that was lacking, in my lot, in each parent and in
   my lot's own label in the register.
9. A malformed label, record, table or register is pointed out, and never guessed at.
10. A good label that loses any one `?` from its pollen is malformed.
11. A source that's called just "unknown" never counts as a known one, or as the lot's own variety.
12. Adding a character that can't be seen to a name, or changing the kind or number of spaces
    between its words, never changes whether a well-formed lot's claim is refused. Nor does such a
    character or space beside a ditto mark change what a well-formed label says.
13. A trace shows every ancestor exactly once, with its pollen exactly as uncertain as it was
    recorded.
14. Reordering a good register's lines, or adding empty rows to a good table, never changes an
    answer.
15. `--short` never makes a label longer. It never changes which lots are converted, or what I'm
    told about those that aren't.

## Other rules that a user would notice

### Names
- To match names, in lots and in the table, Unicode's default-ignorable characters are left out
  first. Then any run of spaces counts as one plain space, and as nothing at either end. How an
  accent was typed doesn't matter. Apart from capitals, nothing else is matched loosely, so
  "handpollination" isn't "hand pollination".
- A lot's names are written back as typed, and are well formed or not as typed. So a name is
  malformed if it has a tab or a change of direction inside it, or begins with a byte-order mark,
  though matching would pass over those. So is one with nothing to see in it, such as a lone
  zero-width space.
- The marks and words that README.md keeps out of a source's name are looked for like this:
  - Everything up to the next comma is the name, so "known Acorn or Delicata" is one known source.
  - `known` and `possible` only count in lower case, so "Well-Known" is a name, while "well-known
    Acorn" is malformed. A longer name may begin with `unknown`, and contain `Unknown` or
    `Impossible`.
  - The words and the lone `-` count only as typed. So a soft hyphen after the "Un" of "Unknown
    Red" makes it malformed, and one inside "possible" hides that word. `-7` is a name, and so is a
    `-` with an invisible character beside it, which is never read as "none recorded".
  - Another keyboard's `?`, `,`, `;` or `+` means their full-width and other Unicode forms, `¿`,
    `、`, the emoji, and the Arabic, Armenian, Ethiopic and Greek marks.

### Labels and records
- Plain spaces and tabs around fields and sources are ignored, and aren't written back. A space that
  isn't ASCII is only allowed in a name, beside a ditto mark and before a distance's unit.
- A record's lines may come in any order, with headings in any case, but a missing, repeated or
  unrecognized line makes it malformed. Its own words, such as `possible`, are in lower case.
- Repeated or conflicting sources, such as `+Acorn,?Acorn`, are well formed.
- A lot doesn't remember which of its sources were ditto marks, or what was beside them.
- A harvest year is four digits, from 1000 to 9999, and isn't compared with today's date.
- A distance keeps its unit and its value, but not leading zeros.

### Claims and refusals
- A lot with no recorded pollen source may be called pure. "None recorded" isn't the same as
  "unknown", and neither is ever turned into the other.
- The method `none` has no special meaning. A table may list it, as for a crop that pollinates
  itself.
- A refusal gives the lot's own reasons first, then a doubtful variety with several parents, then
  what each parent lacks, and last what its own label in the register lacks: crop, variety, year,
  and then the claim. It spells each number as the refused lot does.
- A refusal says that a registered claim is refused, and not why. A refused label that's converted
  just as it's registered gets that line too.

### Files
- A byte-order mark is ignored at the start of a file.
- One bad row stops the whole table from being used. That includes a blank minimum, and a second row
  whose crop and method match an earlier one's.
- In a register, a label without a number has to be well formed too, and the same label twice counts
  as two lots with one number.
- Just one fault of the table or the register is reported. A fault in the CSV itself, such as an
  unclosed quote, comes first, and then any other in the table. Next is the register's first
  malformed label or repeated number, and last a lot that's its own ancestor.
- Only capitals are ignored in a lot's number, so `7` and `07` are two lots. Spaces around the number
  that's given to `trace` are ignored, as on a label.
- If output can't be written, as on a full disk, the run stops before it waits for more input.
