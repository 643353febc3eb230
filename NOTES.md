# Notes

## Open questions about the spec
- **Is `40kg` a bare number?** We take it not to be, so that `16kg Swing` can be a lift. That leaves
  `Squat 40kg Bench 30` as one lift, which replaces her squat and its cuts unless she has a turn to
  come in a begun squat session. It could be refused too.
- **May a record be taken back once its member has no best in that lift?** It may, as when she was
  marked absent and then lost her best. The set then has no turn, the cards name her, and it can be
  lost as in an older book, below. Taking it back could instead be refused.

## Rules that must always hold
1. Both ends of my bar carry the same plates.
2. The bars of a session never need more plates than the gym owns, however far one gets ahead of
   another. That counts the plates still on a bar from its last recorded set.
3. Every set to come that has a load is on a bar that the gym owns now, and with its plates never
   weighs more than my target.
4. A set that I've completed stays as it was recorded, whatever is recalculated, and whatever happens
   to its bar. Only the coach can correct how it went, or take it back.
5. When I miss a set, my later targets in that lift go down by the coach's rule, and no other
   target changes.
6. If I remove and add what the card says, the bar holds what the card says.
7. Every set that the coach planned for me gets exactly one turn.
8. Editing my best lifts never takes away a turn that I have in a begun session.

## Other rules
- The coach sets the rule for a miss: each takes a percentage off, from the member's next set or from
  her next session. It starts at 5%, from the next set.
- Each miss takes its cut from what the earlier ones left, until the coach enters a different best
  for that lift.
- A miss may raise a later session's load, within her lowered target, because the plates are shared
  out again.
- A load may be any distance under its target, with no warning. The card shows both.
- A set whose target is lighter than the empty bar gets no bar, and its card says so.
- Groups don't train at once. The bars "in use together" are those of one session, and sessions on
  the same day follow one another.
- A bar that has finished is still in use, so neither it nor its last plates are offered to another.
- If a correction leaves the bars holding more of a plate than the gym owns, the first bars keep it,
  and no bar is told to add one that it doesn't hold. Until the bars are back within the count, a
  record may share the plates out again.
- Each bar has plates set aside for the whole session, so a pair that one bar needs once is never
  lent to another. Collars weigh nothing, and an odd plate isn't used.
- If a begun session's kits no longer fit the gym's plates, each bar keeps the plates that are on it,
  and the rest are shared out again. Taking a record back does that too, if the set before it used a
  plate that has since gone to another bar.
- In a begun session, plates that are added go to the bars whose sets they bring closer to their
  targets. The other bars' cards stay as they were, and no kit gives up a plate.
- Lifters of like strength share a bar, which is the heaviest that their lightest set allows. A
  member stays at one bar for the session.
- Everyone at a bar takes a set before anyone takes her next. A rest between her sets comes before
  saving plate changes, and so does getting closer to her target.
- Plates go on heaviest first, and an inner one comes off only after those outside it.
- Sessions go by week, then day, then the order in which they were entered. Each has one lift.
- A miss keeps the rule that held when it was recorded. A skipped set lowers nothing.
- Sets can be recorded in any order. A set that's lowered is recorded at its new weight, so a coach
  who lifts from paper and records afterward should have the rule start from the next session.
- The floor says how to load the chosen turn from what's on the bar, even if it's out of turn.
- A corrected record keeps its place and its weight. If it becomes a miss, it takes the rule of that
  moment. One that's taken back counts as never lifted, and is planned again.
- A session has begun once it has a record. It then keeps its lifters, and those of its bars that
  the gym still owns, and can't be edited or removed until every record is taken back. Its remaining
  sets still follow misses, best lifts and the gym's plates, and go if their member is removed.
- Marking someone absent begins a session, so a member who joins afterward is left out of it.
- A member can't be saved without her best in a lift while she has a turn to come in a begun session
  of that lift. The form stays open, names the first such session and says that marking her absent
  frees her. Nothing changes, her cuts included.
- If she has no best there already, as in an older book, her sets come back with a new best, unless
  one of the session's records was made or changed in between.
- If the gym no longer owns a begun session's bar, and there are turns to come at it, it becomes one
  that the session isn't using: the heaviest that its lightest set to come allows, or else the
  lightest. Lower-numbered bars have first choice, also when two weighed the same and one is left.
  It then keeps that bar. Its lifters stay, and its plates count as still on it.
- If no bar is free, those sets say "no bar" until the gym has one. If that's its own weight again,
  it has that one back.
- The floor and the card say that a bar is gone, or give both weights of its latest change and any
  other bar that its records were lifted on. A finished bar isn't changed until a record at it is
  taken back.
- A made or skipped set doesn't reorder the other turns. A miss replans only that bar in that
  session, but in later sessions it may move other members' bars and rounding. The one exception is
  while the bars hold more of a plate than the gym owns, as above.
- A member with no best in a session's lift is left out of it. The cards and the screens name anyone
  who's left out of some or all of its sets.
- A member with records can't be removed. A blank group takes her out of sessions to come.
- Names are compared without case. No two members share one, and a group or a lift keeps the
  spelling that it first had.
- The plan's headings show whole names, so fewer long ones fit at once. At 80 columns, only a name
  over 42 wide may be cut. In the other tables, one over 24 wraps. The floor's "Set aside" wraps too.
- A comma always separates, so the bars `20, 7,5` are three bars.
- Weights are from 0.001 to 1000 kg, percentages from 0.1 to 200 in tenths, and a cut is under 100%.
  Weeks, sets, reps, bars to use and plate counts are from 1 to 999.
- One window can have a folder open at a time. If the book can't be saved, the screen says so and it's
  tried again, and if it still can't at the end, it's printed. A damaged book is never overwritten.
