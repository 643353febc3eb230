# Reviews

## 2027-01-08, at 2e96a1b
I typed into the built program on a terminal, and read its screens and its `--cards`.

- About 1,000 random sessions of records, corrections, take-backs, absences, moves, and changes to
  bars, plates and bests, with the cards checked after each step. No set was lost, no load was over
  its target, no bar was short of a plate, and no move changed a record or lightened anyone else.
- Random keys and clicks from 10 by 4 to 200 by 60, and Arabic names and digits. Nothing panicked.
- A book that was cut short, empty, doubled, linked or replaced while open, a folder that was renamed
  while open, and a second window through a link. The open book wasn't lost, and no damaged one was
  overwritten.
- Nine members and 18 sessions, with kilo and pound plates together. No key took over 0.5 s.

Unless an input says otherwise, the bars are `20, 15, 10`, the plates are
`10x20, 5x20, 2.5x20, 1.25x20`, and there's one Bench session of `3x5@75` at one bar.

### Bugs, worst first
1. **Adding plates to a begun session can take plates from a bar, and lighten its loads.**
   - Input: bars `20, 20`, plates `10x4`, Reem and Lama both with Bench 80, and `1x5@60, 2x5@80` at
     two bars. Reem makes set 1. Change the plates to `10x6`. Bar 2 now has 10 x 4 set aside, and
     Lama's sets 2 and 3 are 60. With no record in between, change them to `10x6, 1.25x2`.
   - Right answer: bar 2 keeps its four 10s, and Lama stays at 60 or more. NOTES.md says that when
     plates are added "no kit gives up a plate", and that a bar's plates are set aside for the whole
     session. That's what happens if Lama's set 1 is recorded between the two changes.
   - It did: two of bar 2's 10s went to bar 1, and Lama's sets 2 and 3 fell from 60 to 42.5, with no
     warning. Cards printed before and after the second change both count on that pair.
   - Editing a best does it too. With bars `20, 20`, plates `10x4, 5x4`, Lama 55 and Sara 70 at two
     bars, Lama makes set 1. Add `1.25x2`, which Sara's bar gets, for 52.5. Change Lama's best to 57,
     and the pair goes to her bar, and Sara falls to 50.
2. **A set that's taken back can leave her two sets in a row, with no rest.**
   - Input: Lama 50 and Sara 60. Both make set 1, Lama first. Take back Lama's.
   - Right answer: Lama 1, Sara 2, Lama 2, Sara 3, Lama 3, which keeps the rounds and rests both.
     NOTES.md says that such a set "is planned again", and that a rest comes before saving plate
     changes. README.md says that no order of the same rounds rests them better.
   - It did: Lama 1, Lama 2, Sara 2, Lama 3, Sara 3.
   - It's the same after a move. With bars `20, 20`, and Lama and Sara both 50 at two bars, both make
     set 1. Move Lama to bar 2, and take back her set 1.
3. **The screens name only four of those who are left out.**
   - Input: Lama has Bench 50. Amal, Dana, Hind, Maha and Noura are in her group, with only a Squat.
   - Right answer: all five are named. NOTES.md says that "the cards and the screens name anyone
     who's left out".
   - It did: the notes on Plan and Floor stop at Maha with a `…`, even at 200 by 60. Tab, Down, Page
     Down and the wheel don't reach Noura. The cards do name her.

### For the owner to decide
These follow NOTES.md, but could cost a lifter weight, and the program gives no warning of them.

- **Should plates left on a bar that nobody is using be free?** This is the first open question in
  NOTES.md, and it can cost far more than a small pair. With bars `20, 15`, plates `10x2, 1.25x2`
  and Lama alone at 54, she makes set 1 at 40 and is moved to the 15. Her sets 2 and 3 are 17.5, for
  a target of 40.5, while the 10s sit on the bar that she left. No key says that it has been stripped.
- **Does "nobody else gets a lighter load because I moved her" cover later sets?** After the ticket's
  case 7, Sara misses set 2. Her set 3 is 40, since the 1.25s went with Lama. Without the move it's
  42.5.
- **Should changing a record at her old bar take plates back from her new one?** With plates
  `10x6, 5x2`, Lama 40 and Sara 54 make set 1, Lama first, and Lama is moved to the 15, at 25.
  Correct Sara's set to skipped. The 5s count as on bar 1 again, and Lama has the empty bar, for a
  target of 30. Taking a record back can do the same.
- **Should moving her straight back undo a move?** With bars `20, 20, 15`, only two 1.25s, and Lama
  50 and Sara 70 at two bars, Sara makes set 1. Move Lama to bar 2 and back. She falls from 37.5 to
  35, since Sara's bar keeps the pair. An idle bar that was chosen by mistake also stays in the
  session, and prints an empty card.
