// The card for each bar: its turns in order, and what to remove and add before each.
import unicode
import ./book { Book, Session }
import ./notation
import ./plates { Change, Pile }
import ./station { Outcome, Source, Station, Turn, WorkSet }
import ./units { Grams, kg }

// `reps` are those that she did. `change` is none if the turn doesn't use the bar.
pub data Line { turn: Turn, outcome: Outcome?, reps: Int? = none, change: Change? }

// What goes on each end for this line, if it's lifted on the bar.
spec fn Line.stack_lifted(self) -> Pile? {
  if @outcome == :skipped { none } else { @turn.stack }
}

// Each of `strips` is how many lines are above an instruction to strip the bar.
spec fn on_bar_after(lines: [Line], strips: [Size]) -> [Grams] {
  if strips.any(after => after == lines.size) { return [] }
  last = lines.last() else return []
  if last.stack_lifted() is some(stack) { return stack }
  on_bar_after(lines[..lines.size - 1], strips)
}

// Each line's change takes the bar from what the lines above left on it to that line's stack.
spec fn can_be_followed(lines: [Line], strips: [Size]) -> Bool {
  every at, line in lines {
    if line.stack_lifted() is some(stack) {
      line.change is some(change) and change.leads(on_bar_after(lines[..at], strips), stack)
    } else {
      line.change is none
    }
  }
}

// The recorded turns, and then those to come. The bar starts empty.
pub fn lines(station: Station) -> List<Line> {
  claim can_be_followed(result, station.strips)
  claim result.size == station.done.size + station.queue.size
  claim every at, record in station.done {
    result[at].turn == record.turn
      and result[at].outcome == record.outcome
      and result[at].reps == record.reps()
  }

  claim every at, turn in station.queue {
    result[station.done.size + at].turn == turn and result[station.done.size + at].outcome is none
  }

  var all = List<Line>(), on_bar = Pile()
  for record in station.done {
    change = change_to(edit on_bar, record.stack_loaded())
    all.push(Line { turn: record.turn, outcome: record.outcome, reps: record.reps(), change })
    if station.strips.has(all.size) { on_bar.clear() }
  }

  for turn in station.queue {
    // The turns to come go on from what the records left on the bar.
    invariant can_be_followed(all, station.strips) and on_bar == on_bar_after(all, station.strips)

    all.push(Line { turn, outcome: none, change: change_to(edit on_bar, turn.stack) })
    if station.strips.has(all.size) { on_bar.clear() }
  }

  all
}

fn change_to(edit on_bar: Pile, stack: Pile?) -> Change? {
  next = try stack
  plates.change(replace(edit on_bar, next), next)
}

pub fn title(session: Session) -> Text {
  "Week {session.week}, day {session.day}: {session.lift} for {session.group}"
}

pub fn listed(pile: [Grams]) -> Text {
  if pile.is_empty() { "-" } else { pile.map(plate => kg(plate)).join(", ") }
}

// The pile in single plates, as in "20 x 2, 5 x 4".
fn counted(pile: [Grams]) -> Text {
  pile.chunks_by(plate => plate).map(pairs => "{kg(pairs[0])} x {2 * pairs.size}").join(", ")
}

pub fn kit_text(station: Station) -> Text {
  if station.kit.is_empty() { "none" } else { counted(station.kit) }
}

pub fn source_text(source: Source) -> Text {
  "From bar {source.bar + 1} (kg x plates): {counted(source.plates)}"
}

pub fn load_text(turn: Turn) -> Text {
  if turn.weight() is some(grams) { kg(grams) } else { "no bar" }
}

pub fn load_with_unit(turn: Turn) -> Text {
  if turn.weight() is some(grams) { "{kg(grams)} kg" } else { "no bar" }
}

// The planned reps, after those that she did if they say any more, as in "8/5+".
pub fn reps_text(set: WorkSet, done: Int?) -> Text {
  planned = notation.write_reps(set.reps, set.is_open)
  if done is some(reps) and (set.is_open or reps != set.reps) {
    "{reps}/{planned}"
  } else {
    planned
  }
}

// Says that the bar is gone or was changed, and names any other that its records were lifted on.
pub fn bar_note(station: Station) -> Text? {
  was = if station.lacks_a_bar() { station.bar } else { try station.former_bar }
  fate = if station.lacks_a_bar() {
    "is gone, and no other is free"
  } else {
    "is now a {kg(station.bar)} kg bar"
  }

  lifted = station.done.filter(record => record.stack_loaded() is not none)
  bars = Set.of(lifted.map(record => record.turn.bar)).keys()
  others = bars.filter(bar => bar != was and bar != station.bar)
  earlier = if others.is_empty() { "" } else { " Earlier bars (kg): {listed(others)}." }
  "The {kg(was)} kg bar {fate}.{earlier}"
}

// Says who doesn't have a turn for each of the session's sets, and why.
pub fn left_out(book: Book, id: Int, stations: [Station]) -> List<Text> {
  if book.gym.bars.is_empty() and stations.is_empty() { return ["The gym has no bars yet."] }
  session = book.session(id)
  members = book.members_of(session.group)
  if members.is_empty() and stations.is_empty() { return ["Nobody is in {session.group} yet."] }

  var turns = Map.of(members, member => (member, 0))
  for station in stations {
    for line in lines(station) { turns.increment(line.turn.set.member) }
  }

  sets = session.set_count()
  turns.filter_map((member, hers) => {
    if hers >= sets { return none }
    extent = if hers == 0 { "" } else { " of {(sets - hers).with_noun("set", "sets")}" }
    reason = if book.best(member, session.lift) is none {
      "with no best {session.lift}"
    } else {
      "since the session went on without her"
    }

    "Left out{extent}, {reason}: {book.member(member).name}"
  })
}

// The cards of all the sessions in a week, ready to print. It's empty if there are none.
pub fn for_week(book: Book, week: Int) -> Text {
  ids = book.timetable().filter(id => book.session(id).week == week)
  ids.map(id => for_session(book, id)).join("")
}

const cut_here = "- ".repeat(39) + "-\n"

fn for_session(book: Book, id: Int) -> Text {
  stations = book.plan(id)
  heading = title(book.session(id))
  var text = ""
  for at, station in stations {
    text.add("{heading}\nBar {at + 1} of {stations.size}: {card(book, station)}\n{cut_here}\n")
  }

  notes = left_out(book, id, stations)
  if not notes.is_empty() { text.add("{heading}\n{notes.join("\n")}\n\n{cut_here}\n") }
  text
}

// A card's columns, from left to right. The name comes last, so that one written from right to left
// can't reorder the numbers.
pub table Column | heading: Str {
  mark           | ""
  set            | "Set"
  reps           | "Reps"
  target         | "Target"
  load           | "Load"
  remove         | "Remove"
  add            | "Add"
  each_end       | "Each end"
  lifter         | "Lifter"
}

table mark(outcome: Outcome?) -> Str {
  none           => "[ ]"
  some(:made)    => "made"
  some(:missed)  => "missed"
  some(:skipped) => "skipped"
}

pub fn cell(book: Book, line: Line, column: Column) -> Text {
  Line { turn, outcome, reps, change } = line
  match column {
    :mark => mark(outcome)
    :set => "{turn.set.number}"
    :reps => reps_text(turn.set, reps)
    :target => kg(turn.set.target)
    :load => load_text(turn)
    :remove => listed(change?.remove else [])
    :add => listed(change?.add else [])
    :each_end => listed(turn.stack else [])
    :lifter => book.member(turn.set.member).name
  }
}

fn card(book: Book, station: Station) -> Text {
  all = lines(station)
  headings = Column.all.map(column => Text(column.heading))
  rows = [headings] + all.map(line => Column.all.map(column => cell(book, line, column)))
  var text: Text = if station.lacks_a_bar() { "no bar\n" } else { "the {kg(station.bar)} kg bar\n" }
  if bar_note(station) is some(note) { text.add("{note}\n") }
  text.add("Set aside (kg x plates): {kit_text(station)}\n")
  text.add("Start with an empty bar, and make each change at both ends.\n\n")

  // The headings are row 0, so each row's position is how many of the card's lines it ends.
  for at, row in unicode.format_table(rows, [:left, :right, :right, :right, :right]).lines() {
    text.add("{row}\n")
    if station.strips.has(at) {
      text.add("Strip this bar, since another needs its plates.\n")
    }

    for source in station.sources {
      if source.after == at { text.add("{source_text(source)}\n") }
    }
  }

  if not station.lacks_a_bar() and all.any(line => line.turn.set.target < line.turn.bar) {
    text.add("\nno bar: the empty bar is over her target, so give her something lighter.\n")
  }

  text
}
