# Plates on the Bar

A strength coach's table, for the terminal. It turns training percentages into weights that the gym
can really load, orders the lifters at each bar so that few plates move, lowers a member's later
targets when she misses a set, raises them when she beats an open one, and prints a card for each
bar.

    stet build                     # writes tmp/main
    tmp/main                       # keeps the plan in ./plates-data
    tmp/main my-gym                # or in a folder that you name
    tmp/main my-gym --cards 1      # prints week 1's cards, and exits

It's laid out for 80 by 24 or more. Every change is saved as it's made.

## A first session
Keys `1` to `4` choose a screen, the bottom row lists that screen's keys, and `q` quits. In a form,
Enter goes to the next field and saves at the last, Ctrl-S saves at once, and Esc cancels.

1. **Gym** (`4`). Press `e`, and enter the bars as `20, 15` and the plates as
   `20x2, 10x4, 5x4, 2.5x4, 1.25x2`, which counts single plates. `r` sets the rule for misses and
   rises.
2. **Members** (`3`). Press `a`, and enter `Noura`, `Morning` and `Squat 60, Bench 37.5`. Only a
   comma separates lifts. A lift here can't have a bare number among its words, in either kind of
   digits, since that looks like a missing comma. `3s Pause Squat` is fine, and so is any lift that
   the book already has, so to use `Box 45 Squat`, plan a session of it first. If an edit would
   remove any of her lifts, the form names them, and saving again goes ahead.
3. **Plan** (`1`). Press `a`, and enter the sets as `1x5@60, 3x5@75`, which is sets x reps @
   percent. `1x5+@85` is an open set: as many reps as she can, and at least 5. `c` copies a session
   to the next week, and `g` shows the next group.
4. **Floor** (`2`, or Enter on a session). Space records a set as made, `m` as missed and `s` as
   skipped, and `a` skips all of an absent member's sets. `r` asks how many reps she did, and so
   does Space on an open set. `u` opens a record: Space, `r`, `m` or `s` then corrects it, and `u`
   again takes it back. Left and Right change bars, and Up and Down choose another turn. Once the
   session has begun, `b` moves the chosen turn's lifter to another of its bars, or to an idle one.
   If the Floor says "Strip bar 1", take all the plates off it, since another bar needs them.
5. `p` writes that week's cards to `cards-week-1.txt` in the folder. They're plain text, and tall
   stacks need a landscape page. Print them again after a miss, a rise, a move, an absence, a
   take-back or a change to the gym. After a skip or a set out of turn, the paper's Remove and Add
   no longer follow, so print again or load by Each end.
6. If she makes all her sets and beats an open one by 2 reps, her working best rises by up to 2.5%
   from her next session of that lift. The rule has both numbers. On **Members**, "now" is her
   working best, and `h` opens her history.

A card for two lifters:

    Week 1, day 1: Squat for Morning
    Bar 2 of 2: the 20 kg bar
    Set aside (kg x plates): 20 x 2, 5 x 2, 2.5 x 2
    Start with an empty bar, and make each change at both ends.

         Set  Reps  Target  Load  Remove  Add     Each end    Lifter
    [ ]    1     5      60    60  -       20      20          Lama
    [ ]    1     5      75    75  -       5, 2.5  20, 5, 2.5  Sara
    [ ]    2     5      60    60  2.5, 5  -       20          Lama
    [ ]    2     5      75    75  -       5, 2.5  20, 5, 2.5  Sara

When a lifter is moved or absent, the plates that her old bar no longer needs are free for the
others. When a miss would leave her more than 10% under a target, her bar trades plates with
another, if that brings her closer and nobody's load is lighter. The search needn't find every
trade, and never tries one that needs three bars at once. In both cases a bar may have to be
stripped. Its card says so after its records, and the card that needs the plates says which bar they
come from.

Names and digits may be in Arabic. NOTES.md has the finer rules.

## What's proved
These hold of the plan for any gym, members and sessions. The proofs cover calls that return, and
don't rule out a crash. They stop short of the forms, the screens, the cards' text and the disk.

A *target* is the weight that a set calls for, and its *load* is what goes on the bar. A bar's *kit*
is the plates that are set aside for it, and a session has *begun* once it has a record.

It isn't proved that a bar keeps its kit, or that a load stays as it was. The plates may be shared
out again after a change, so a load can go up or down while its target stays the same. Only Moves
and No lighter, below, promise more.

- **Targets.** Each turn to come has the reps and the percentage that the coach wrote for that set,
  and is open if she wrote that. Its target is that percentage of the member's working best. That's
  her entered best after the cuts and rises that count there, in timetable and set order, each
  rounded down to the gram.
- **Loads.** No turn to come weighs more than its target. Nor could it come closer with its bar's
  kit and the plates that no other bar has, including any that were added after the session began.
- **Bars.** Every load to come is on a bar that the gym owns now, and no two cards of a session
  count on the same one. A set gets no bar only if its own empty bar is over the target, or its bar
  is gone while the session is using all of the gym's. A bar counts as in use even if nobody is left
  at it. Once a session has begun, it keeps each bar that the gym still owns, through recalculating
  and any change to the gym, the rule, a member or a session.
- **Plates.** Whichever of its remaining turns each bar has reached, a session's bars together need
  no more plates than the gym owns. That counts a bar that still holds its last recorded set, unless
  it has been stripped since. If the records put more of a plate on the bars than the gym now owns,
  they never need more than they hold.
- **Turns.** If the gym has a bar, a session starts with exactly one turn for each set of each
  member of the group who has a best in the lift. Once it has begun, a set keeps that turn for as
  long as she has a best, at that bar unless she's moved, and editing a member never takes that turn
  away. This relies on the check of the order of turns, below.
- **Moves.** A move puts all her sets to come at the chosen bar. An idle one takes the next number,
  and every other bar stays. It changes no record, no target, and nothing that's saved of another
  session. Everyone else stays at her bar, and straight after the move has no lighter load than
  before. That doesn't cover the lifter who moved, or a later miss, correction or take-back, when a
  load may be lighter for want of a plate that went with her.
- **No lighter.** Marking a member absent gives nobody else in that session a lighter load. Nor does
  recording her set, even as a miss, while the gym owns all the plates on the session's bars. For a
  trade, that relies on the check below. In a begun session, adding plates or saving a member
  lightens no load that keeps its target and its bar. Each of these is about the plan straight
  afterward.
- **Records.** Recalculating, or changing the gym, the rule, a member or a session, changes no
  recorded set, or the bar and plates that it was lifted with. Recording moves the chosen turn to
  the records, and an absence adds only skips of hers. Correcting one changes only how it went, and
  taking one back removes only that one. A count under the planned reps is a miss, and any other is
  made.
- **Misses.** A miss counts against that member's best in that lift, and no other. It takes the
  rule's cut from her targets in the sessions that are later in the timetable, and in the rest of
  its own if the rule says so, though a later rise can win that back. It changes no other target,
  and never raises one.
- **Rises.** She earns a rise in a session exactly when rises are on, she has as many records there
  as it has sets, all are made, and an open one beat its reps by the rule's extra reps. That's
  decided again whenever one of those records is made or changed, if she has a best in the lift. The
  rise keeps that moment's percentage, and the highest *estimate* from her open sets there, which is
  load x (30 + reps) / 30. It lowers no target, and changes only hers in later sessions of that lift.
- **The ceiling.** Her working best never passes the greater of her entered best and an estimate
  from one of her own recorded open sets, in an earlier session of that lift. That holds from a new
  book through every change, but isn't checked of a book.json that was edited by hand.
- **Taking back.** A record can be taken back exactly when she has a best in the lift. If the session
  has other records, the set gets its turn at the bar that she was last moved to, or else where it
  was lifted.
- **Losing a cut or a rise.** Taking a miss back, or correcting it to made or skipped, removes that
  set's cut and keeps every other, and losing a cut never lowers a target. Her rise in a session
  goes if one of her records there is taken back, or is corrected so that she no longer earns it.
  Otherwise a cut or a rise goes only when that best is changed or removed, or she is removed.
- **Cards.** Starting from an empty bar, and again after each strip, each line's plates to remove
  and add turn what the lines above left into that line's stack, outermost first.

Both ends of a bar always match, because the program only has one stack for both.

## What's checked at run time
- The search for the order of turns is checked on every call to have picked each set once. If it
  hadn't, the program would report a bug and give no plan.
- A trade is checked on every call to make no load lighter. If it did, the program would report a
  bug.
- A move is checked on every call to be to one of the bars that `b` lists.
- Numbers are checked as they're typed or loaded, and so are a saved book's ids and the order of its
  cuts and rises. A turn that's added to book.json by hand isn't noticed, and one that's removed
  only shows as a set left out.

## What's only tested
src/model.tests runs random steps on the book and on a plain model of NOTES.md, with every kind of
change that the coach can make, and with saving and reopening.

- Who shares which bar, and that she gets one that she can lift if the gym has it.
- Which free bar replaces one that's gone, that the session then keeps it, and that older books open
  with their records and cuts as they were.
- Which plates go in which bar's kit. They're shared out by a quick search, which may miss the best
  division. In the tests' small gym it finds it at least nine times in ten. The proofs alone would
  let one bar have every plate.
- Everyone at a bar takes a set before anyone takes her next. For up to six lifters at a bar, no
  order of the same rounds rests them better, or rests them as well with fewer plate moves, among the
  six shortest stacks for each weight. This is compared with trying every order for three lifters. A
  larger team goes in flights of six.
- After a take-back or an absence, that bar's order changes only if that rests them better, and then
  no order of the same rounds rests them better still. This is tried for up to nine turns.
- A record leaves the session's other turns and loads as they were, apart from the bar where a set
  was missed, unless there's a trade. A correction to a miss lightens nobody else.
- That a trade is found. Against every division of a small gym's plates between two bars, the search
  missed none with one lifter at each and sets all alike, and otherwise at most one miss in a
  thousand went without its trade.
- Which bars `b` lists, and when it's refused. That her new bar has first pick of the plates that
  her old one no longer needs, and that other sessions' plans stay as they were.
- That no load is left short of those plates after a move or an absence, and that a bar is stripped
  only if a load needs it.
- That a begun session's bar keeps its kit through edits, and through records in other sessions,
  unless someone has left it or the gym loses plates.
- That an absence skips all her sets, and refusing to change a begun session or remove a member with
  records.
- That a member's edit is refused only for a best that she still needs, and which session it names.
  That the form names each lift that an edit would remove, before it goes.
- Doing what the floor says loads the chosen turn, in any order and after corrections and strips.
- A member's history, and the working best that's shown there, on the floor and as "now".
- Anyone who's left out of a set is named.
- The forms, the screens, the cards' text, and that they show the plan as it now stands. At 80 by
  24, they show names of up to 24 characters whole, and up to twelve kinds of plate set aside.
- Saving, with a power cut, a full disk, a damaged file and a second window.

Arabic hasn't been tried on a terminal that lays it out from right to left.
