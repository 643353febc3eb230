# Notes

## Open questions about the spec
- **What is the coach's rule?** The spec doesn't say, so she sets it: each missed set takes a
  percentage off, from the member's next set or from her next session. It starts at 5%, from the
  next set.
- **Do two groups ever train at once?** We assume that they don't. The bars "in use together" are
  those of one session, and sessions on the same day follow one another.
- **What if a target is lighter than the bar?** Even the empty bar would exceed it, so that set gets
  no bar, and its card says so.

## Rules that must always hold
1. Both ends of my bar carry the same plates.
2. The bars of a session never need more plates than the gym owns, however far one gets ahead of
   another.
3. I'm never handed a bar that weighs more than my target.
4. A set that I've completed stays as it was recorded, whatever is recalculated.
5. When I miss a set, my later targets in that lift go down by the coach's rule, and no other
   target changes.
6. If I remove and add what the card says, the bar holds what the card says.
7. Every set that the coach planned for me gets exactly one turn.
