# Reviews

## 2027-01-08, at 2e96a1b
I typed into the built program on a terminal, and read its screens and its `--cards`.

- About 1,000 random sessions of records, corrections, take-backs, absences, moves, and changes to
  bars, plates and bests, with the cards checked after each step. No set was lost, no load was over
  its target, no bar was short of a plate, and no move changed a record or lightened anyone else.
- Random keys and clicks from 10 by 4 to 200 by 60, and Arabic names and digits. Nothing panicked.
- A book that was cut short, empty, doubled, linked or replaced while open, a folder that was renamed
  while open, and a second window through a link. The open book wasn't lost, and no damaged one was
  overwritten.
- Nine members and 18 sessions, with kilo and pound plates together. No key took over 0.5 s.

Unless an input says otherwise, the bars are `20, 15, 10`, the plates are
`10x20, 5x20, 2.5x20, 1.25x20`, and there's one Bench session of `3x5@75` at one bar.

### Bugs, worst first
1. **Adding plates to a begun session can take plates from a bar, and lighten its loads.**
   - Input: bars `20, 20`, plates `10x4`, Reem and Lama both with Bench 80, and `1x5@60, 2x5@80` at
     two bars. Reem makes set 1. Change the plates to `10x6`. Bar 2 now has 10 x 4 set aside, and
     Lama's sets 2 and 3 are 60. With no record in between, change them to `10x6, 1.25x2`.
   - Right answer: bar 2 keeps its four 10s, and Lama stays at 60 or more. NOTES.md says that when
     plates are added "no kit gives up a plate", and that a bar's plates are set aside for the whole
     session. That's what happens if Lama's set 1 is recorded between the two changes.
   - It did: two of bar 2's 10s went to bar 1, and Lama's sets 2 and 3 fell from 60 to 42.5, with no
     warning. Cards printed before and after the second change both count on that pair.
   - Editing a best does it too. With bars `20, 20`, plates `10x4, 5x4`, Lama 55 and Sara 70 at two
     bars, Lama makes set 1. Add `1.25x2`, which Sara's bar gets, for 52.5. Change Lama's best to 57,
     and the pair goes to her bar, and Sara falls to 50.
2. **A set that's taken back can leave her two sets in a row, with no rest.**
   - Input: Lama 50 and Sara 60. Both make set 1, Lama first. Take back Lama's.
   - Right answer: Lama 1, Sara 2, Lama 2, Sara 3, Lama 3, which keeps the rounds and rests both.
     NOTES.md says that such a set "is planned again", and that a rest comes before saving plate
     changes. README.md says that no order of the same rounds rests them better.
   - It did: Lama 1, Lama 2, Sara 2, Lama 3, Sara 3.
   - It's the same after a move. With bars `20, 20`, and Lama and Sara both 50 at two bars, both make
     set 1. Move Lama to bar 2, and take back her set 1.
3. **The screens name only four of those who are left out.**
   - Input: Lama has Bench 50. Amal, Dana, Hind, Maha and Noura are in her group, with only a Squat.
   - Right answer: all five are named. NOTES.md says that "the cards and the screens name anyone
     who's left out".
   - It did: the notes on Plan and Floor stop at Maha with a `…`, even at 200 by 60. Tab, Down, Page
     Down and the wheel don't reach Noura. The cards do name her.

### For the owner to decide
These follow NOTES.md, but could cost a lifter weight, and the program gives no warning of them.

- **Should plates left on a bar that nobody is using be free?** This is the first open question in
  NOTES.md, and it can cost far more than a small pair. With bars `20, 15`, plates `10x2, 1.25x2`
  and Lama alone at 54, she makes set 1 at 40 and is moved to the 15. Her sets 2 and 3 are 17.5, for
  a target of 40.5, while the 10s sit on the bar that she left. No key says that it has been stripped.
- **Does "nobody else gets a lighter load because I moved her" cover later sets?** After the ticket's
  case 7, Sara misses set 2. Her set 3 is 40, since the 1.25s went with Lama. Without the move it's
  42.5.
- **Should changing a record at her old bar take plates back from her new one?** With plates
  `10x6, 5x2`, Lama 40 and Sara 54 make set 1, Lama first, and Lama is moved to the 15, at 25.
  Correct Sara's set to skipped. The 5s count as on bar 1 again, and Lama has the empty bar, for a
  target of 30. Taking a record back can do the same.
- **Should moving her straight back undo a move?** With bars `20, 20, 15`, only two 1.25s, and Lama
  50 and Sara 70 at two bars, Sara makes set 1. Move Lama to bar 2 and back. She falls from 37.5 to
  35, since Sara's bar keeps the pair. An idle bar that was chosen by mistake also stays in the
  session, and prints an empty card.

## 2027-01-08, at e3c7156
A second review of the same code, which looks where the first didn't. The first one's bugs aren't
repeated here. I typed into the built program on a terminal, and used the same default inputs.

- 3,600 random steps over four sessions that were entered out of order, with counts, corrections,
  take-backs, moves, new rules and new bests. History and "now" matched a separate calculation, and
  neither a new rule nor a best in another lift changed a card.
- 250 sessions of 2 to 14 lifters at one bar. Everyone had a rest, and up to six lifters no order
  moved fewer plates. In 3,000 sessions at two bars, with README.md's gym, another division of the
  plates helped someone and hurt nobody only four times, and by 2.5 kg.
- Twenty books that were saved by four earlier versions. Each opened with the same records, turns and
  working bests.
- Five signals, a closed terminal, a save that fails and then recovers, keys typed ahead, pasted
  text, and odd arguments. No record was lost.
- Two years of records for 24 members, with no key over 0.2 s. Two extremes are slow. With 19 kinds
  of kilo and pound plate, eight of each, and six lifters of 60 to 160 at one bar, a Plan of 18
  sessions takes 10 s to draw after each change. With 12 members and 999 sets, `a` takes 65 s.

### Bugs, worst first
1. **A semicolon or a tab in place of the comma replaces her lifts, and loses her cuts.**
   - Input: Lama has `Squat 60, Bench 40`, and week 2 has the Bench session too. She misses set 1 of
     week 1 and makes the others, so her week 2 target is 28.5. Edit her bests to
     `Squat 65; Bench 40`.
   - Right answer: it's refused, as `Squat 65 Bench 40` is, or read as two lifts. README.md says that
     a lift can't have a bare number among its words, and the owner has already called this loss a
     fault, in the ticket at 4488b12. NOTES.md's only exception is a number like `40kg`.
   - It did: it saved one lift called "Squat 65; Bench", with no warning. Members shows
     `Squat 65; Bench 40`, which looks right, but her Bench and its cut are gone, and she's left out
     of week 2. Putting the comma back gives her a target of 30, as if she had never missed.
   - `؛` and `/` do the same. So does pasting `Squat 65`, a tab and `Bench 40`, as from a spreadsheet.
     The form shows a gap there, and the lift is saved as "Squat 65Bench".
2. **At 80 columns, the Floor's picture leaves plates off the bar.**
   - Input: the pound plates `20.412x2, 11.34x2, 4.536x4, 2.268x2, 1.134x2`, the bar `20`, and Sara
     with Bench 145. She makes set 1, at 108.452.
   - Right answer: six plates at each end, or a sign that some don't fit. README.md says that it's
     laid out for 80 by 24, and the Floor has no "Each end" column, so the picture stands for it.
   - It did: it drew five, without the 1.134, above "Leave the bar as it is". With kilo plates it
     takes ten at each end: after nine 5s, a 1.25 is labeled ".25" at one end and "1.2" at the other.
3. **The Plan cuts the `!` from a missed load of seven characters.**
   - Input: as in bug 2, and Sara then misses set 2.
   - Right answer: `108.452!`. NOTES.md says that the table shows her heaviest load and any miss, and
     the screen says "with ! for a miss".
   - It did: `108.45…`, with most of the row empty.

### For the owner to decide
The first two use README.md's gym: bars `20, 15`, and plates `20x2, 10x4, 5x4, 2.5x4, 1.25x2`.

- **Should a miss be able to trade plates with another bar?** Lama 75 and Sara 100 are at two bars,
  and Lama misses set 1 at 55. Her next target is 53.437, but her load is 32.5, since Sara's bar has
  all the 10s. Swapping them would give her 52.5 and leave Sara at 75, as week 2's cards do. In 500
  random sessions at two bars, a 5% miss took 10 kg or more from a load 24 times.
- **Should an absent member's plates be free?** Go on to mark Sara absent. Her bar was never loaded
  and has no turn to come, but it keeps the four 10s, and Lama stays at 32.5.
- **Should an absence put the others in order again, as a move does?** Reem 30, Noura 40 and Lama 50
  share a bar, and Reem is marked absent. Noura then has sets 2 and 3 in a row, though she and Lama
  could alternate. NOTES.md says that a skip reorders nothing, and also that a rest comes first.
- **Should lifts and groups be shown whole, as members are?** Even at 200 columns, the Plan shows
  both Deadlift Paused and Deadlift Deficit as "Deadlift …", and Members shows both Sunday Morning A
  and Sunday Morning B as "Sunday Mornin…".
- **Should names that differ only in their spaces be the same?** A member whose group is typed
  `Early  birds`, with two spaces, is in no session of `Early birds`, and no note names her. A
  `Noura Ali` with a no-break space is accepted beside the plain one, and the card shows them alike.
