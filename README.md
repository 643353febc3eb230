# Plates on the Bar

A strength coach's table, for the terminal. It turns training percentages into weights that the gym
can really load, orders the lifters at each bar so that few plates move, lowers a member's later
targets when she misses a set, and prints a card for each bar.

    stet build                     # writes tmp/main
    tmp/main                       # keeps the plan in ./plates-data
    tmp/main my-gym                # or in a folder that you name
    tmp/main my-gym --cards 1      # prints week 1's cards, and exits

It's laid out for 80 by 24 or more. Every change is saved as it's made.

## A first session
Keys `1` to `4` choose a screen, the bottom row lists that screen's keys, and `q` quits. In a form,
Enter goes to the next field and saves at the last, Ctrl-S saves at once, and Esc cancels.

1. **Gym** (`4`). Press `e`, and enter the bars as `20, 15` and the plates as
   `20x2, 10x4, 5x4, 2.5x4, 1.25x2`, which counts single plates. `r` sets the rule for a miss.
2. **Members** (`3`). Press `a`, and enter `Noura`, `Morning` and `Squat 60, Bench 37.5`.
3. **Plan** (`1`). Press `a`, and enter the sets as `1x5@60, 3x5@75`, which is sets x reps @
   percent. `c` copies a session to the next week, and `g` shows the next group.
4. **Floor** (`2`, or Enter on a session). Space records a set as made, `m` as missed and `s` as
   skipped. `a` skips all of an absent member's sets, and `u` takes a record back. Left and Right
   change bars, and Up and Down choose another turn.
5. `p` writes that week's cards to `cards-week-1.txt` in the folder. They're plain text, and tall
   stacks need a landscape page. Print them again after a miss.

A card for two lifters:

    Week 1, day 1: Squat for Morning
    Bar 2 of 2: the 20 kg bar
    Set aside (kg x plates): 20 x 2, 5 x 2, 2.5 x 2
    Start with an empty bar, and make each change at both ends.

         Set  Reps  Target  Load  Remove  Add     Each end    Lifter
    [ ]    1     5      60    60  -       20      20          Lama
    [ ]    1     5      75    75  -       5, 2.5  20, 5, 2.5  Sara
    [ ]    2     5      60    60  2.5, 5  -       20          Lama
    [ ]    2     5      75    75  -       5, 2.5  20, 5, 2.5  Sara

Names and digits may be in Arabic. NOTES.md has the finer rules.

## What's proved
- No turn to come weighs more than its target, and a target is never more than the set's percentage
  of the member's best lift.
- Whichever of its remaining turns each bar has reached, a session's bars together need no more
  plates than the gym owns.
- Recalculating, or changing the gym, the rule, a member or a session, changes no recorded set.
  Recording adds one record, and taking one back removes only that one.
- A miss counts against that member's best in that lift, and no other. It takes the rule's cut from
  the weight that her later weeks' targets are worked out from, leaves earlier weeks alone, and
  never raises a target. Which sets of the same week count as later is only tested.
- The plates to remove and add turn one stack into the next, outermost first. That the cards and the
  screen show them for the right two stacks is only tested.

Both ends of a bar always match, because the program only has one stack for both.

## What's only tested
- Every planned set gets exactly one turn.
- A load is the closest below its target that the bar's share of the plates can make.
- For up to six lifters at a bar, no order of the same rounds rests them better, or rests them as
  well with fewer plate moves, among the six shortest stacks for each weight. This is compared with
  trying every order for three lifters. A larger team goes in flights of six.
- The plates are shared out by a quick search, which may miss the best division. In the tests' small
  gym it finds it at least nine times in ten.
- The forms, the screens, the cards' text, and saving, with a power cut, a full disk, a damaged file
  and a second window. Arabic hasn't been tried on a terminal that lays it out from right to left.

Numbers are checked at run time, as they're typed or loaded.
