# Plates on the Bar

This is a terminal program for a strength coach. She enters the gym's bars and plates, her members'
best lifts and each session's sets. It turns the percentages into weights that the gym can really
load, orders the lifters at each bar so that few plates move, and prints a card for each bar. When a
member misses a set, her later targets go down. When she does enough extra reps, they go up.

    stet build                     # writes tmp/main
    tmp/main                       # keeps the plan in ./plates-data
    tmp/main my-gym                # or in a folder that you name
    tmp/main my-gym --cards 1      # prints week 1's cards, and exits

It needs a terminal of 80 by 24 or more, and saves every change as it's made. Names and digits may
be in Arabic.

## A first session
The keys `1` to `4` choose a screen, the bottom row lists that screen's keys, and `q` quits. In a
form, Enter goes to the next field and saves at the last, Ctrl-S saves at once, and Esc cancels.

1. Run `tmp/main`, and press `4` for the **Gym** and then `e`. Enter the bars as `20, 15`, and the
   plates as `20x2, 10x4, 5x4, 2.5x4, 1.25x2`. That counts single plates, and not pairs.
2. Press `3` for **Members** and then `a`. Enter `Lama`, `Morning` and `Squat 80`. Press `a` again,
   enter `Sara`, keep the group, and enter `Squat 101`.
3. Press `1` for the **Plan** and then `a`. Keep the group, week, day and lift. Enter the sets as
   `2x5@75`, which is two sets of five reps at 75%, and change the bars to use from 2 to `1`.
4. Press `p`. That writes the week's cards to `plates-data/cards-week-1.txt`, which has this one:

       Week 1, day 1: Squat for Morning
       Bar 1 of 1: the 20 kg bar
       Set aside (kg x plates): 20 x 2, 5 x 2, 2.5 x 2
       Start with an empty bar, and make each change at both ends.

            Set  Reps  Target  Load  Remove  Add     Each end    Lifter
       [ ]    1     5      60    60  -       20      20          Lama
       [ ]    1     5   75.75    75  -       5, 2.5  20, 5, 2.5  Sara
       [ ]    2     5      60    60  2.5, 5  -       20          Lama
       [ ]    2     5   75.75    75  -       5, 2.5  20, 5, 2.5  Sara

   A *target* is the weight that a set calls for, and its *load* is what goes on the bar. The plates
   can't make Sara's 75.75, so her load is rounded down.
5. Press `2` for the **Floor**, which follows the session turn by turn. Press Space to record that
   Lama made her set, and then `m` to record that Sara missed hers. Sara's next target falls by 5%,
   to 71.962, and its load is 70.

## What else you can do
- **On the Gym,** `r` sets the rule for misses and rises.
- **On Members,** commas separate a member's lifts, as in `Squat 60, Bench 37.5`. If an edit would
  remove any of them, the form names them, and saving again goes ahead. "now" is her *working best*,
  which is her best after her cuts and rises, and `h` opens her history.
- **On the Plan,** commas separate the sets too, as in `1x5@60, 3x5@75`. `c` copies a session to the
  next week, and `g` shows the next group. `1x5+@85` is an *open set*, in which she does as many
  reps as she can, and at least 5. If she makes all her sets and beats an open one by 2 reps, her
  working best rises by up to 2.5% from her next session of that lift.
- **On the Floor,** Left and Right change bars, and Up and Down choose another turn. `s` skips a
  set, and `a` skips all of an absent member's. `r` asks how many reps she did, and so does Space on
  an open set. `u` opens a record, which Space, `r`, `m` or `s` then corrects, and `u` again takes
  back. Once the session has *begun*, which is once it has a record, `b` moves the chosen lifter to
  another bar.

If the Floor or a card says to strip a bar, take all the plates off it, since another bar needs
them. That can happen when a lifter is moved or absent, and her old bar has plates to spare. It can
also happen when a miss would leave her more than 10% under a target, and two bars trade plates.

Print the cards again after a miss, a rise, a move, an absence, a correction, a take-back, or a
change to the gym or a member. After a skip or a set out of turn, the paper's Remove and Add no
longer follow, so print again or load by Each end. Tall stacks need a landscape page.

NOTES.md has the finer rules.

## Limits
- The Plan and the Floor name only four of those who are left out of a session. The cards name all.
- At 80 columns, the Floor's picture can drop a tall stack's outer plates. The Plan cuts `108.452!`
  to `108.45…`, and cuts long lifts short, as Members does long groups.
- Names that differ only in the spaces inside them are different names.
- Undoing an edit, a miss or a move needn't bring the old cards back, and a bar that everyone has
  left can print an empty card.
- A correction or a take-back can take plates back from another bar, and lighten its loads.
- The plates are divided among the bars by a quick search, which may miss the best division. It may
  miss a trade too, and never tries one that needs three bars at once.
- A book.json that's edited by hand is only partly checked. A turn that's added isn't noticed, and
  one that's removed only shows as a set left out.
- Arabic hasn't been tried on a terminal that lays it out from right to left.

## What's proved
Stet's prover has shown that these hold of the plan for any gym, members and sessions. The proofs
stop short of the forms, the screens, the cards' text and the disk, and they don't rule out a crash.

- **No load is over its target.** Nor could it come closer with the plates that are set aside for
  its bar and those that no other bar has. Each target is the percentage that you wrote of her
  working best.
- **The bars never need more plates than the gym owns,** however far one gets ahead of another. That
  counts the plates that are still on a bar. If the records put more of a plate on the bars than the
  gym now owns, they never need more than they hold.
- **Every load is on a bar that the gym owns,** and no two cards of a session count on the same one.
- **Every set gets one turn.** If the gym has a bar, a session starts with a turn for each set of
  each member of the group who has a best in the lift. Once it has begun, editing a member takes no
  turn away.
- **A recorded set stays as it was,** whatever you change elsewhere. A correction changes only how
  it went, and a take-back removes only that record.
- **A miss lowers only her later targets in that lift,** by your rule, and never raises one. Its cut
  goes if you take the miss back, or correct it to made or skipped.
- **A rise lowers no target,** and changes only hers in later sessions of that lift. Her working
  best never passes the greater of her entered best and an estimate from one of her own earlier open
  sets. That isn't checked of a book.json that was edited by hand.
- **A move changes no record and no target,** and nobody else changes bars.
- **Nobody else in the session gets a lighter load** straight after a move or an absence. The same
  goes for recording a set, even as a miss, while the gym owns all the plates on the bars. In a
  begun session, adding plates or saving a member lightens no load that keeps its target and its
  bar.
- **A card's changes add up.** From an empty bar, and again after each strip, the plates to remove
  and add give each line's stack.

Two of these rest on a check that runs on every call: that the search for an order gave each set one
turn, and that a trade made no load lighter. If either failed, the program would report a bug. Both
ends of a bar always match, because the program has only one stack for both.

## What's only tested
These are tested and not proved. Many of the tests run random steps on both the program and a plain
model of NOTES.md.

- The tests check who shares which bar, which bar replaces one that's gone, and which bars `b`
  lists.
- They check which plates each bar gets, since the proofs alone would let one bar have them all. In
  a small gym, the search finds the best division at least nine times in ten, and misses a trade
  between two bars at most once in a thousand misses.
- They check that the plates which a lifter leaves are handed on, that a bar is stripped only if a
  load needs it, and that a correction to a miss lightens nobody else while the gym owns all the
  plates on the bars.
- They check that everyone at a bar takes a set before anyone takes her next, and that the order
  rests the lifters and moves few plates. For small teams, it's compared with every other order.
- They check that an absence skips all her sets, that a begun session can't be edited, and that the
  form warns before it removes a lift.
- They check the forms, the screens, the cards' text and a member's history, and that doing what the
  Floor says loads the chosen turn.
- They check saving through a power cut, a full disk, a damaged file and a second window, and that
  older books still open.

To run the proofs and the tests, use `stet prove` and `stet test --scripts`. AGENTS.md says where
things are in the code.
