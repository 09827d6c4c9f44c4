# Notes

## Open questions about the spec
None.

## Rules that must always hold
1. A pollen source that I recorded as known, possible or unknown stays exactly that, however often
   it's converted. None is dropped, added, merged or moved.
2. Everything else on my label comes back as I recorded it, too. A purity claim is never added, and
   never quietly taken off.
3. No lot is read or written as pure unless the table covers its crop and its method, and it was
   grown at least as far away as the table asks.
4. No lot is called pure when its own record says that it crossed, or may have.
5. If my record, my parent lots and any label of my lot's number in the register do support the
   claim, or I make none, my lot isn't refused.
6. When a claim is refused, I'm told everything that was lacking, in my lot, in each parent and in
   my lot's own label in the register.
7. A malformed label, record, table or register is pointed out, and never guessed at.
8. Adding a character that can't be seen to a name, or changing the kind or number of spaces between
   its words, never changes whether a well-formed lot's claim is refused.
9. A source that's called just "unknown" never counts as a known one, or as the lot's own variety.
10. A good label that loses any one `?` from its pollen is malformed.
11. No lot is called pure unless every lot that it descends from, however far back, is in the
    register and is itself pure.
12. A trace shows every ancestor exactly once, with its pollen exactly as uncertain as it was
    recorded.
13. Reordering a good register's lines never changes an answer.
14. `--short` never changes which lots are converted, or what I'm told about those that aren't.
15. A label written with `--short` is never longer than the one written without it.
16. No lot is converted as pure while the register's label of its number makes no claim, or one
    that's refused.
17. A character that can't be seen, or a space of any kind, beside a ditto mark never changes what a
    well-formed label says.
18. Adding empty rows to a good table never changes an answer.

## Other rules that a user would notice
- To match crops, methods, varieties and sources, in lots and in the table, Unicode's
  default-ignorable characters are left out first. Then any run of spaces, of any kind, counts as one
  plain space, and as nothing at either end. Capitals, and how an accent was typed, don't matter.
  Nothing else is matched loosely, so "handpollination" isn't "hand pollination".
- Names are written back as typed, and are well formed or not as typed. So a tab or a change of
  direction inside a name is malformed, though matching would pass over it.
- A byte-order mark is ignored at the start of a file. A name that begins with one is malformed.
- A name with nothing to see in it, such as a lone zero-width space, is malformed like an empty one.
- A lot with no recorded pollen source may be called pure if its isolation meets the table. "None
  recorded" isn't the same as "unknown", and neither is ever turned into the other.
- Repeated or conflicting sources, such as `+Acorn,?Acorn`, are all kept, in their order.
- Everything between a source's mark and the next comma is its name, so "known Acorn or Delicata" is
  one known source.
- A source's name can't contain `+`, `known` or `possible`, since that's how a lost comma looks. But
  a longer name may begin with `unknown`, and contain `Unknown` or `Impossible`. Only lower case
  counts, so "Well-Known" is a name, while "well-known Acorn" and "Sugar+" are malformed. The words
  are looked for as typed, so a soft hyphen after the "Un" of "Unknown Red" makes it malformed, and
  one inside "possible" hides that word.
- A source's name can't be just `-`, as typed. `-7` is a name, and so is a `-` with an invisible
  character beside it, which is never read as "none recorded".
- Nor can a source's name contain another keyboard's `?`, `,`, `;` or `+`. That covers their
  full-width and other Unicode forms, `¿`, `、`, the emoji, and the Arabic, Armenian, Ethiopic and
  Greek marks. Such a lot is malformed: only the plain marks separate sources or record a doubt.
- The ditto mark `=` is held to the same rules as the name that it stands for. So it's malformed if
  the variety matches "unknown" (rule 9), or is one that no source may be called, such as "Sugar+"
  or "Red, possible Blue", which a record couldn't hold as one source (rule 1).
- A lot doesn't remember which of its sources were ditto marks, or what was beside them. `write`
  alone decides, by `--short`.
- A distance keeps its unit and its value, but not leading zeros. One that equals the table's
  minimum is enough.
- The method `none` has no special meaning. A table may list it, as for a crop that pollinates
  itself.
- A harvest year is four digits, from 1000 to 9999, and isn't compared with today's date.
- Plain spaces and tabs around fields and sources are ignored, and aren't written back. A record's
  lines may come in any order, with headings in any case. Its own words, such as `possible`, are in
  lower case.
- A no-break space, or another that isn't ASCII, is only allowed in a name, beside a ditto mark and
  before a distance's unit. One before a source's `+` or `?`, or after the unit, is malformed.
- A record with a missing, repeated or unrecognized line is malformed.
- Labels have no length limit and no check character, so that they can be written by hand. A typo
  that leaves a label well formed goes unnoticed.
- If output can't be written, as on a full disk, the run stops before it waits for more input.
- One bad row stops the whole table from being used. That includes a blank minimum, and a second row
  whose crop and method match an earlier one's. Just one fault is reported, and a fault in the CSV
  itself, such as an unclosed quote, comes first.
- Only capitals are ignored in a lot's number, so `7` and `07` are two lots. Spaces around the number
  that's given to `trace` are ignored, as on a label.
- A refusal's lines about the lot's own label in the register come last: crop, variety, year, and
  then the claim. They spell the number as the refused lot does. A refused label that's converted
  just as it's registered gets the line about its registered claim too.
- A refusal spells a parent's number as the refused lot does. It says that a parent's own claim is
  refused, and not why: a trace shows where the trouble began. The line about an "unknown" or `?`
  variety with several parents comes after the lot's own reasons, and before its parents'.
- Just one fault of a register is reported: the first malformed label or repeated number, or else a
  lot that's its own ancestor. A label without a number has to be well formed too, and the same label
  twice counts as two lots with one number. A bad table is reported before a bad register.
