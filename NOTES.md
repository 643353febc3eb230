# Notes

## Rules that must always hold
1. Both ends of my bar carry the same plates.
2. The bars of a session never need more plates than the gym owns, however far one gets ahead of
   another. That counts the plates still on a bar from its last recorded set, until it's stripped.
3. Every set to come that has a load is on a bar that the gym owns now, and with its plates never
   weighs more than my target.
4. A set that I've completed stays as it was recorded, whatever is recalculated, and whatever
   happens to its bar. Only the coach can correct how it went, or take it back.
5. When I miss a set, my later targets in that lift go down by the coach's rule, until a rise wins
   that back, and no other target changes.
6. If I strip, remove and add what the card says, the bar holds what the card says.
7. Every set that the coach planned for me gets exactly one turn, and editing my best lifts never
   takes away one that I have in a begun session.
8. My working best never passes the greater of my entered best and the highest estimate from my own
   open sets in earlier sessions of that lift.
9. A rise lowers no target, and changes only my targets in later sessions of that lift.
10. A move changes no target, no record and no other session. Nobody else changes bars because the
    coach moved me or marked me absent.
11. Nobody else in my session gets a lighter load because I was moved or marked absent, or because I
    missed a set while the gym owned all the plates on its bars. Adding plates to a begun session
    gives nobody a lighter load.
12. No edit removes one of my lifts without warning the coach.
13. A bar is never stripped unless a load comes closer for it.

## Other rules
### What the coach enters
- Weights are from 0.001 to 1000 kg, percentages from 0.1 to 200 in tenths, and a cut is under 100%.
  Weeks, sets, reps, bars to use and plate counts are from 1 to 999. A rise is from 0 to 20% in
  tenths, and the extra reps that earn it are from 0 to 99.
- A count of the reps that she did is from 0 to 999, with no sign, since `+3` could mean three
  extra. An open set's `+` goes only after the reps.
- A comma always separates, so the bars `20, 7,5` are three bars.
- A lift on Members can't have a bare number among its words, in either kind of digits, since that
  looks like a missing comma. Any lift that the book already has is allowed, so to use
  `Box 45 Squat`, plan a session of it first. `3s` and `40kg` aren't bare numbers, so `16kg Swing`
  can be a lift, and `Squat 40kg Bench 30` is one lift.
- Names are compared without case. No two members share one, and a group or a lift keeps the
  spelling that it first had.

### Members and sessions
- Sessions go by week, then day, then the order in which they were entered. Each has one lift.
  Groups don't train at once, so the bars "in use together" are those of one session.
- A member with no best in a session's lift is left out of it, and the cards name anyone who's left
  out of some or all of its sets. A blank group takes her out of sessions to come.
- A session has begun once it has a record, even one from an absence. It then keeps its lifters, so
  a member who joins afterward is left out, and those of its bars that the gym still owns. It can't
  be edited or removed until every record is taken back. Its remaining sets still follow misses,
  best lifts and the gym's plates, and go if their member is removed.
- A member with records can't be removed.
- A member can't be saved without her best in a lift while she has a turn to come in a begun session
  of that lift. The form stays open, names the first such session and says that marking her absent
  frees her. Nothing changes, her cuts included.
- If she has no best there already, as in an older book, her sets come back with a new best, unless
  one of the session's records was made or changed in between.
- The warning that lifts would be removed comes after every refusal, and is given again if any field
  has changed since, or if a refusal came in between. Renaming a lift removes the old one.

### Records
- Sets can be recorded in any order, and the floor says how to load the chosen turn from what's on
  the bar. A set that's lowered is recorded at its new weight, so a coach who lifts from paper and
  records afterward should have the rule start from the next session.
- A count under the planned reps is a miss, and any other is made. A made set with no count had its
  planned reps. A count is shown as `8/5+` or `3/5`, unless it's just the planned reps of an
  ordinary set.
- A corrected record keeps its place and its weight. A correction that leaves it as it was isn't a
  change.
- A record that's taken back counts as never lifted. Its set gets its turn at the bar where she is
  now, at the front of its round. That's refused while she has no best in the lift, though the
  record can still be corrected.

### Cuts and rises
- Her targets are percentages of her working best, which is her entered best after the cuts and
  rises that count. They apply in timetable and set order, however they were recorded, and each is
  rounded down to the gram. Entering a different best clears those of that lift.
- A miss takes a percentage off, from her next set or from her next session. The rule starts at 5%,
  from the next set. A miss keeps the rule that held when it was recorded, or corrected to a miss,
  and its cut goes if it's taken back or corrected to anything else. A skipped set lowers nothing.
- She earns one rise in a session when all its sets are made, and an open one beat its reps by at
  least the extra reps. So she earns none if she was left out of a set. It counts for that lift in
  sessions that are later in the timetable, begun or not. At 0% none is earned, and earlier ones
  stay. A book from before there were rises has the same rule for them as a new one.
- A rise adds its percentage to the working best, up to a ceiling: the greater of her entered best
  and the highest estimate from her open sets in that session. One that finds the working best at or
  over the ceiling leaves it as it is, but is still announced and listed, and may tell later if an
  earlier set becomes a miss.
- A set's estimate is load x (30 + reps) / 30, rounded down to the gram, up to 1000 kg. A set with
  no bar has none, but can still earn the rise.
- A rise keeps the rule that held when it was earned. Changing or taking back one of her records in
  that session decides it afresh, by the rule of that moment, even if her best was re-entered since.
- In later sessions the bars and plates are shared out again, so a miss may raise a load there, a
  rise may lower one, and either may move other members' bars and rounding, all within the targets.

### Bars
- Lifters of like strength share a bar, which is the heaviest that their lightest set allows. A
  member stays at one bar for the session, unless the coach moves her.
- A set whose target is lighter than the empty bar gets no bar, and its card says so.
- A bar stays in use for the whole session, even if it has finished or everyone has left it.
- If the gym no longer owns a begun session's bar, and there are turns to come at it, it becomes one
  that the session isn't using: the heaviest that its lightest set to come allows, or else the
  lightest. Lower-numbered bars have first choice, also when two weighed the same and one is left.
  It then keeps that bar. Its lifters stay, and its plates count as still on it. A finished bar
  isn't changed until a record at it is taken back.
- If no bar is free, those sets say "no bar" until the gym has one. If that's its own weight again,
  it has that one back.

### The order of turns
- Everyone at a bar takes a set before anyone takes her next. A rest between her sets comes before
  saving plate changes, and so does getting closer to her target. More than six lifters at a bar go
  in flights of six.
- A made set, or a single skipped one, doesn't reorder the session's other turns, and a miss replans
  only her bar, unless it calls for a trade. The exception is while the bars hold more of a plate
  than the gym owns.
- After a take-back or an absence, the turns at that bar are put in order again only if fewer then
  come without a rest. If she was moved, that goes for both the bar where the set was lifted and the
  one where she is now. After a move, the turns at both bars are put in order again.

### Moves
- `b` moves the lifter of the chosen turn or record. It lists the session's bars by number, apart
  from the one where she is now and any that the gym no longer owns. Then it lists each weight of
  bar that the gym has idle, heaviest first. An idle bar joins the session with the next number,
  even beyond the bars that were planned.
- A move is refused if the session hasn't begun, if she has no set to come in it, or if there's no
  other bar.
- All her sets to come go to the new bar, even if it's over their targets, and her records stay on
  the old bar's card. The move is saved, and is forgotten once the session has no records.

### Plates
- Plates go on heaviest first, and an inner one comes off only after those outside it. Collars weigh
  nothing, and an odd plate isn't used.
- A load may be any distance under its target, with no warning. The card shows both.
- Each bar has plates set aside for the whole session, its kit. They aren't lent to another bar,
  even once it has finished, unless a lifter leaves it or a miss calls for a trade. In a begun
  session, that holds even if the edit or the miss that called for a plate is undone.
- In a begun session, plates that are added go to the bars whose sets they bring closer to their
  targets. The other bars' cards stay as they were, and no kit gives up a plate that isn't free.
- If a begun session's kits no longer fit the gym's plates, each bar keeps the plates that are on
  it, and the rest are shared out again.
- The same happens if a correction or a take-back puts a plate back on a bar, and another bar has it
  by then. No bar is stripped for that, unless a skip is corrected to a miss and rule 11 calls for
  it.
- If a correction leaves the bars holding more of a plate than the gym owns, the first bars keep it,
  and no bar is told to add one that it doesn't hold. Until the bars are back within the count, a
  record may share the plates out again, and a bar isn't stripped if it would have to add such a
  plate.

### Plates that are left behind, and trades
- A lifter leaves a bar when she's moved or marked absent. Its plates that none of its turns to come
  is loaded with are then free, for the rest of the session. Those that are on it stay set aside
  until another bar needs them, so a later move, absence, or edit of the gym or a member may have it
  stripped. A miss at another bar does that only in a trade.
- Her new bar has first pick of the free plates, and what it leaves may bring other bars' loads up.
  Of the other bars, the lower-numbered have first pick of plates that have to be stripped.
- After a later miss or take-back at her old bar, it can't count on a plate that it gave up, if
  another bar has it by then. If one of her sets there is taken back, it again gives up the plates
  that it no longer needs.
- A miss calls for a trade if it would leave one of her loads in that session more than 10% under
  its target, even where the cut starts from her next session. So does a record that's corrected to
  a miss. A trade has to bring such a load closer and make no load lighter, not even another of
  hers. Of the trades that are found, it takes the closest, and then the one that strips fewest
  bars. Both bars then keep only the plates that they hold or need.
- A bar is stripped whole, and its next turn is loaded from empty. Correcting or taking back a
  record undoes neither a strip nor a trade.

### What's shown
- A card says where its bar was stripped, or took plates from one that was, after the records that
  it had then. The floor says "Strip bar 1" until a set is lifted on that bar, or on those that
  needed its plates. It goes on saying so at that bar itself, if it has a turn to come.
- The floor and the card say that a bar is gone, or give both weights of its latest change and any
  other bar that its records were lifted on.
- The plan's table shows her heaviest load, and any miss, from all the bars that she has been at.
- The plan's headings show whole names, so fewer long ones fit at once. At 80 columns, only a name
  over 42 wide may be cut. In the other tables, one over 24 wraps. The floor's "Set aside" wraps
  too.
- A member's history has all her lifts, latest session first, and each session's sets in order. The
  working best that a cut or a rise "leaves" is the one just after it in the timetable, and "now" on
  Members is the one after them all.

### Saving
- One window can have a folder open at a time. If the book can't be saved, the screen says so and
  it's tried again, and if it still can't at the end, it's printed. A damaged book is never
  overwritten.
