# Notes

## Open questions about the spec
- **For how long are the plates on a bar that she left free?** We take it to be for the rest of the
  session, so a later move, absence, or edit of the gym or a member may have that bar stripped. A
  miss at another bar does only in a trade.
- **Should a correction or a take-back that puts plates back on a bar have it stripped?** We take it
  not to, so it takes them from the bar that had them, as REVIEWS.md describes. The one exception is
  a skip that's corrected to a miss, where the bar is stripped if rule 16 calls for that.
- **Is a bar that the gym no longer owns one of "the session's other bars"?** We take it not to be,
  since nothing can be loaded on it, so `b` doesn't list it.

## Rules that must always hold
1. Both ends of my bar carry the same plates.
2. The bars of a session never need more plates than the gym owns, however far one gets ahead of
   another. That counts the plates still on a bar from its last recorded set, until it's stripped.
3. Every set to come that has a load is on a bar that the gym owns now, and with its plates never
   weighs more than my target.
4. A set that I've completed stays as it was recorded, whatever is recalculated, and whatever happens
   to its bar. Only the coach can correct how it went, or take it back.
5. When I miss a set, my later targets in that lift go down by the coach's rule, until a rise wins
   that back, and no other target changes.
6. If I strip, remove and add what the card says, the bar holds what the card says.
7. Every set that the coach planned for me gets exactly one turn.
8. Editing my best lifts never takes away a turn that I have in a begun session.
9. My working best never passes the greater of my entered best and the highest estimate from my own
   open sets in earlier sessions of that lift.
10. A rise lowers no target, and changes only my targets in later sessions of that lift. Rules 2 to
    4 hold however targets rise.
11. A move changes no target, no record and no other session.
12. Nobody else changes bars, or gets a lighter load, because the coach moved me or marked me
    absent.
13. No edit removes one of my lifts without warning the coach.
14. Adding plates to a begun session gives nobody a lighter load.
15. A bar is never stripped unless a load comes closer for it.
16. While the gym owns all the plates on a session's bars, my miss there gives nobody else a lighter
    load in it.

## Other rules
- The coach sets the rule for a miss: each takes a percentage off, from the member's next set or from
  her next session. It starts at 5%, from the next set.
- An open set, written `1x5+@85`, is as many reps as she can, and at least 5. The `+` goes only
  after the reps.
- A count of reps is from 0 to 999, with no sign, since `+3` could mean three extra. Fewer than
  planned is a miss, and any other is made. A made set with no count had its planned reps.
- A count is shown as `8/5+` or `3/5`, unless it's just the planned reps of an ordinary set.
- The rule also has a rise, from 0 to 20% in tenths, and the extra reps that earn it, from 0 to 99.
  They start at 2.5% and 2, in older books too. At 0% none is earned, and earlier ones stay.
- She earns one rise in a session when all its sets are made, and an open one beat its reps by at
  least the extra reps. So she earns none if she was left out of a set. It counts for that lift in
  sessions that are later in the timetable, begun or not.
- Her targets are percentages of her working best, which is her entered best after the cuts and
  rises that count. They apply in timetable and set order, however they were recorded, and each is
  rounded down to the gram. Entering a different best clears those of that lift.
- A rise adds its percentage to the working best, up to a ceiling: the greater of her entered best
  and the highest estimate from her open sets in that session. One that finds the working best at or
  over the ceiling leaves it as it is, but is still announced and listed, and may tell later if an
  earlier set becomes a miss.
- A set's estimate is load x (30 + reps) / 30, rounded down to the gram, up to 1000 kg. A set with
  no bar has none, but can still earn the rise.
- A rise keeps the rule that held when it was earned. Changing or taking back one of her records in
  that session decides it afresh, by the rule of that moment, even if her best was re-entered since.
  A correction that leaves the record as it was isn't a change.
- The working best that a cut or a rise "leaves" is the one just after it in the timetable. "now" on
  Members is the one after them all.
- A member's history has all her lifts, latest session first, and each session's sets in order.
- A miss may raise a later session's load, and a rise may lower one, within the targets, because the
  plates are shared out again.
- A load may be any distance under its target, with no warning. The card shows both.
- A set whose target is lighter than the empty bar gets no bar, and its card says so.
- Groups don't train at once. The bars "in use together" are those of one session, and sessions on
  the same day follow one another.
- A bar that has finished is still in use, so it isn't idle, and neither it nor its last plates are
  offered to another, unless someone has left it or a miss calls for a trade.
- If a correction leaves the bars holding more of a plate than the gym owns, the first bars keep it,
  and no bar is told to add one that it doesn't hold. Until the bars are back within the count, a
  record may share the plates out again, and a bar isn't stripped if it would have to add such a
  plate.
- Each bar has plates set aside for the whole session, so a pair that one bar needs once is never
  lent to another, unless a lifter leaves that bar or a miss calls for a trade. Collars weigh
  nothing, and an odd plate isn't used.
- If a begun session's kits no longer fit the gym's plates, each bar keeps the plates that are on it,
  and the rest are shared out again. Taking a record back does that too, if the set before it used a
  plate that has since gone to another bar.
- In a begun session, plates that are added go to the bars whose sets they bring closer to their
  targets. The other bars' cards stay as they were, and no kit gives up a plate that isn't free.
- Once a begun session's card has set a plate aside, it's that bar's, even if the edit or the miss
  that called for it is undone.
- Lifters of like strength share a bar, which is the heaviest that their lightest set allows. A
  member stays at one bar for the session, unless the coach moves her.
- `b` moves the lifter of the chosen turn or record. It lists the session's bars other than the one
  where she is now, by number, and then each weight of bar that the gym has idle, heaviest first. An
  idle bar joins the session with the next number, even beyond the bars that were planned.
- A move is refused if the session hasn't begun, if she has no set to come in it, or if there's no
  other bar.
- All her sets to come go to the new bar, even if it's over their targets. Her records stay on the
  old bar's card, and that bar stays in the session. The turns at both are put in order again.
- A lifter leaves a bar when she's moved or marked absent. Its plates that none of its turns to come
  is loaded with are then free. Those that are on it stay set aside until another bar needs them.
- Her new bar has first pick of the free plates, and what it leaves may bring other bars' loads up.
  Of the other bars, the lower-numbered have first pick of plates that have to be stripped.
- After a later miss or take-back at her old bar, it can't count on a plate that it gave up, if
  another bar has it by then.
- A bar is stripped whole, and its next turn is loaded from empty. Correcting or taking back a
  record doesn't undo that.
- A card says where its bar was stripped, or took plates from one that was, after the records that
  it had then. The floor says "Strip bar 1" until a set is lifted on that bar, or on those that
  needed its plates. It goes on saying so at that bar itself, if it has a turn to come.
- A set that's taken back gets its turn at the bar where she is now. If it was lifted at another,
  that one again gives up the plates that it no longer needs.
- A move is saved, and is forgotten once the session has no records.
- The plan's table shows her heaviest load, and any miss, from all the bars that she has been at.
- Everyone at a bar takes a set before anyone takes her next. A rest between her sets comes before
  saving plate changes, and so does getting closer to her target.
- A set that's taken back goes to the front of its round. After that, or an absence, the turns at
  that bar are put in order again only if fewer then come without a rest. If she was moved, that
  goes for both the bar where it was lifted and the one where she is now.
- Plates go on heaviest first, and an inner one comes off only after those outside it.
- Sessions go by week, then day, then the order in which they were entered. Each has one lift.
- A miss keeps the rule that held when it was recorded. A skipped set lowers nothing.
- Sets can be recorded in any order. A set that's lowered is recorded at its new weight, so a coach
  who lifts from paper and records afterward should have the rule start from the next session.
- The floor says how to load the chosen turn from what's on the bar, even if it's out of turn.
- A corrected record keeps its place and its weight. If it becomes a miss, it takes the rule of that
  moment. One that's taken back counts as never lifted, and is planned again.
- A record can't be taken back while its member has no best in that lift. It can be corrected.
- A session has begun once it has a record. It then keeps its lifters, and those of its bars that
  the gym still owns, and can't be edited or removed until every record is taken back. Its remaining
  sets still follow misses, best lifts and the gym's plates, and go if their member is removed.
- Marking someone absent begins a session, so a member who joins afterward is left out of it.
- A member can't be saved without her best in a lift while she has a turn to come in a begun session
  of that lift. The form stays open, names the first such session and says that marking her absent
  frees her. Nothing changes, her cuts included.
- If she has no best there already, as in an older book, her sets come back with a new best, unless
  one of the session's records was made or changed in between.
- The warning that lifts would be removed comes after every refusal, and is given again if any field
  has changed since, or if a refusal came in between. Renaming a lift removes the old one.
- If the gym no longer owns a begun session's bar, and there are turns to come at it, it becomes one
  that the session isn't using: the heaviest that its lightest set to come allows, or else the
  lightest. Lower-numbered bars have first choice, also when two weighed the same and one is left.
  It then keeps that bar. Its lifters stay, and its plates count as still on it.
- If no bar is free, those sets say "no bar" until the gym has one. If that's its own weight again,
  it has that one back.
- The floor and the card say that a bar is gone, or give both weights of its latest change and any
  other bar that its records were lifted on. A finished bar isn't changed until a record at it is
  taken back.
- A made set, or a single skipped one, doesn't reorder the session's other turns, and a miss replans
  only her bar, unless it calls for a trade. The one exception is while the bars hold more of a
  plate than the gym owns, as above. In later sessions, a miss or a rise may move other members'
  bars and rounding.
- A miss calls for a trade if it would leave one of her loads in that session more than 10% under
  its target, even where the cut starts from her next session. So does a record that's corrected to
  a miss. Her bar then trades with another, if that brings such a load closer and makes no load
  lighter, not even another of hers. Of the trades that are found, it takes the closest, and then
  the one that strips fewest bars.
- After a trade, both bars keep only the plates that they hold or need. Taking the miss back doesn't
  trade them back.
- A member with no best in a session's lift is left out of it. The cards and the screens name anyone
  who's left out of some or all of its sets.
- A member with records can't be removed. A blank group takes her out of sessions to come.
- Names are compared without case. No two members share one, and a group or a lift keeps the
  spelling that it first had.
- The plan's headings show whole names, so fewer long ones fit at once. At 80 columns, only a name
  over 42 wide may be cut. In the other tables, one over 24 wraps. The floor's "Set aside" wraps too.
- A comma always separates, so the bars `20, 7,5` are three bars.
- `40kg` isn't a bare number, so `16kg Swing` can be a lift, and `Squat 40kg Bench 30` is one lift.
- Weights are from 0.001 to 1000 kg, percentages from 0.1 to 200 in tenths, and a cut is under 100%.
  Weeks, sets, reps, bars to use and plate counts are from 1 to 999.
- One window can have a folder open at a time. If the book can't be saved, the screen says so and it's
  tried again, and if it still can't at the end, it's printed. A damaged book is never overwritten.
