# Notes

## Open questions about the spec
- **Can a lot be called pure if its isolation meets the table, but it lists foreign pollen?** The
  spec names only isolation as grounds for a refusal, but also says to refuse claims "that the
  growing record doesn't support". The program takes the safer reading: it refuses the claim if any
  source is unknown, or is a known or possible variety other than the lot's own. The same lot
  converts once the claim is taken off.

## Rules that must always hold
1. A pollen source that I recorded as known, possible or unknown stays exactly that, however often
   it's converted. None is dropped, added, merged or moved.
2. Everything else on my label comes back as I recorded it, too. A purity claim is never added, and
   never quietly taken off.
3. No lot is read or written as pure unless the table covers its crop and its method, and it was
   grown at least as far away as the table asks.
4. No lot is called pure when its own record says that it crossed, or may have.
5. If my record does support the claim, or I make none, my lot isn't refused.
6. When a claim is refused, I'm told everything that was lacking.
7. A malformed label, record or table is pointed out, and never guessed at.
