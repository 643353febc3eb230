// The forms that the coach fills in, and what each does to the book.
import ./book { Book, Day, Member, Session }
import ./gym { Gym }
import ./notation { Unreadable, is_same_name }
import ./targets { Cut, ExtraReps, Rule, Start }
import ./units { Grams, kg, percent }

pub type Subject = equipment | rule | member(id: Int?) | session(id: Int?)

pub data Field { label: Text, example: Text, value: Text }

// If it's only a warning, `allows` has the fields as they were then. Saving just those goes ahead.
pub data Problem { field: Size, message: Text, allows: List<Field>? = none }

pub data Form { subject: Subject, title: Text, fields: List<Field>, problem: Problem? = none }

pub fn for_equipment(gym: Gym) -> Form {
  Form {
    subject: :equipment,
    title: "What the gym owns",
    fields: [
      Field { label: "Bars (kg)", example: "20, 15, 15, 10", value: notation.write_bars(gym.bars) },
      Field {
        label: "Plates (kg x count)",
        example: "20x4, 10x4, 5x6, 2.5x4, 1.25x2",
        value: notation.write_plates(gym.plates),
      },
    ],
  }
}

table start_word(start: Start) -> Str {
  :next_set     => "set"
  :next_session => "session"
}

pub fn for_rule(rule: Rule) -> Form {
  Form {
    subject: :rule,
    title: "The rule for misses and rises",
    fields: [
      Field { label: "A miss lowers by", example: "5%", value: percent(rule.cut) },
      Field { label: "From her next", example: "set, or session", value: start_word(rule.start) },
      Field { label: "A rise adds", example: "2.5%, or 0 for none", value: percent(rule.rise) },
      Field { label: "Extra reps for it", example: "2", value: "{rule.extra_reps}" },
    ],
  }
}

pub fn for_new_member(group: Str) -> Form { member_form(none, "New member", "", group, "") }

pub fn for_member(book: Book, id: Int) -> Form {
  member = book.member(id)
  bests = member.bests.map((lift, best) => "{lift} {kg(best.weight)}").join(", ")
  member_form(id, "Edit member", member.name, member.group, bests)
}

fn member_form(id: Int?, title: Str, name: Str, group: Str, bests: Str) -> Form {
  Form {
    subject: :member(id),
    title,
    fields: [
      Field { label: "Name", example: "Noura", value: name },
      Field { label: "Group", example: "Morning", value: group },
      Field { label: "Best lifts (kg)", example: "Squat 60, Bench 37.5", value: bests },
    ],
  }
}

// Starts from a session that's like the new one, or with none, from the book's first group and
// lift.
pub fn for_new_session(book: Book, like: Session?) -> Form {
  session = like else Session {
    group: book.groups().first() else "",
    week: 1,
    day: 1,
    lift: book.lifts().first() else "",
    blocks: [],
    bars: 2,
  }

  session_form(none, "New session", session, session.week)
}

pub fn for_next_week(session: Session) -> Form {
  session_form(none, "Copy to another week", session, session.week + 1)
}

pub fn for_session(book: Book, id: Int) -> Form {
  session_form(id, "Edit session", book.session(id), book.session(id).week)
}

fn session_form(id: Int?, title: Str, session: Session, week: Int) -> Form {
  Form {
    subject: :session(id),
    title,
    fields: [
      Field { label: "Group", example: "Morning", value: session.group },
      Field { label: "Week", example: "1", value: "{week}" },
      Field { label: "Day (1 to 7)", example: "1", value: "{session.day}" },
      Field { label: "Lift", example: "Squat", value: session.lift },
      Field {
        label: "Sets x reps @ %",
        example: "1x5@60, 3x5@75, 1x5+@85",
        value: notation.write_blocks(session.blocks),
      },
      Field { label: "Bars to use", example: "2", value: "{session.bars}" },
    ],
  }
}

// Changes the book, or else fails with the first field that's wrong and leaves the book alone.
// Returns the id of what was saved, if it has one.
pub fn Form.submit(self, edit book: Book) -> Int? {
  match @subject {
    :equipment => book.set_gym(Gym {
      bars: @read(0, notation.read_bars),
      plates: @read(1, notation.read_plates),
    })
    :rule => book.set_rule(Rule {
      cut: @read(0, read_cut),
      start: @read(1, read_start),
      rise: @read(2, notation.read_rise),
      extra_reps: @read(3, read_extra_reps),
    })
    :member(id) => return @submit_member(edit book, id)
    :session(id) => return @submit_session(edit book, id)
  }

  none
}

fn Form.submit_member(self, edit book: Book, id: Int?) -> Int {
  name = @read(0, read_needed_name)
  if book.members.any((other, member) => other != id and is_same_name(member.name, name)) {
    fail Problem { field: 0, message: "Another member has that name, so cards would mix them up." }
  }

  group = as_known(notation.read_name(@fields[1].value), book.groups())
  var weights = Map<Text, Grams>()
  for (lift, weight) in @read(2, text => notation.read_bests(text, book.lifts())) {
    weights[as_known(lift, book.lifts())] = weight
  }

  if id is some(known) and book.session_needing_more(known, weights) is none {
    @warn_of_lost_lifts(book.member(known), weights)
  }

  book.save_member(id, name, group, weights) catch refusal {
    Session { week, day, lift, .. } = book.session(refusal.session)
    fail Problem {
      field: 2,
      message: "She has a turn to come in week {week}, day {day}, so she needs her best {lift}. "
        + "Marking her absent there frees her.",
    }
  }
}

// A slip can be read as some other lift, so this goes by what she'd lose, and not by what was
// typed.
fn Form.warn_of_lost_lifts(self, member: Member, weights: Map<Text, Grams>) {
  lost = member.bests.keys().filter(lift => not weights.has(lift))
  if lost.is_empty() or @problem?.allows == @fields { return }
  fail Problem {
    field: 2,
    message: "This removes lifts, and their cuts and rises would go: {lost.join(", ")}\n"
      + "Only a comma separates lifts. Save again to go ahead.",
    allows: @fields,
  }
}

fn Form.submit_session(self, edit book: Book, id: Int?) -> Int {
  session = Session {
    group: as_known(@read(0, read_needed_name), book.groups()),
    week: @read(1, notation.read_count),
    day: @read(2, read_day),
    lift: as_known(@read(3, read_needed_name), book.lifts()),
    blocks: @read(4, notation.read_blocks),
    bars: @read(5, notation.read_count),
  }

  book.save_session(id, session) catch refusal {
    fail Problem { field: 0, message: refusal.message }
  }
}

// The book compares names exactly, so "squat" has to become the "Squat" that it already has.
fn as_known(name: Str, known: [Text]) -> Text {
  if known.first_where(other => is_same_name(other, name)) is some(spelling) {
    spelling
  } else {
    name
  }
}

fn read_needed_name(text: Str) -> Text {
  name = notation.read_name(text)
  if name.is_empty() { fail Unreadable { message: "This can't be blank." } }
  name
}

fn Form.read<T: Owned>(self, field: Size, reader: fn(Str) -> T fails Unreadable) -> T {
  reader(@fields[field].value) catch e { fail Problem { field, message: e.message } }
}

fn read_day(text: Str) -> Day {
  if notation.read_number(text) is some(number) and Day.of(number) is some(day) { return day }
  fail Unreadable { message: "The day is a number from 1 to 7." }
}

fn read_cut(text: Str) -> Cut {
  Cut.of(notation.read_percent(text))
    else fail Unreadable { message: "The cut has to be under 100%." }
}

fn read_start(text: Str) -> Start {
  Start.all.first_where(start => start_word(start) == text.trim().lower_ascii())
    else fail Unreadable { message: "Type set or session." }
}

fn read_extra_reps(text: Str) -> ExtraReps {
  if notation.read_number(text) is some(number) and ExtraReps.of(number) is some(reps) {
    return reps
  }

  fail Unreadable { message: "The extra reps are a whole number from 0 to 99." }
}
