// The state of the interface, and what the coach can do to it. It knows nothing about the screen.
import ./book { Book }
import ./cards
import ./form { Form }
import ./history
import ./moves { Destination }
import ./notation
import ./station { Report, Station, Turn }
import ./targets { whole_session }
import ./units

pub table Screen | title: Str | key: Char {
  plan           | "Plan"     | '1'
  floor          | "Floor"    | '2'
  members        | "Members"  | '3'
  gym            | "Gym"      | '4'
}

pub type Removal = member(Int) | session(Int)
pub data Notice { text: Text, is_problem: Bool = false }

// How many reps were done in the turn or the record at `at`.
pub data RepsQuestion { at: Cursor, typed: Text = "", problem: Text? = none }

// Which of these bars the member is to be moved to.
pub data MoveQuestion { session: Int, member: Int, choices: List<Destination>, chosen: Size = 0 }

// The book can't change while it's open, so its rows are worked out once.
pub data OpenHistory { name: Text, rows: List<history.Row> }

pub type App {
  pub readonly book: Book,
  pub readonly has_unsaved_changes: Bool = false,
  // Why the last save failed, until one succeeds.
  pub readonly save_error: Text? = none,
  pub screen: Screen,
  // The selected session. It's none only if there are no sessions.
  pub readonly session: Int?,
  // The first member that the plan's table shows, when they don't all fit.
  pub first_column: Size = 0,
  // The selected bar of that session, and the selected line of its card.
  bar: Size = 0,
  line: Size? = none,
  pub member_row: Size = 0,
  pub history: OpenHistory? = none,
  pub form: Form? = none,
  // What the coach is being asked to confirm.
  pub removal: Removal? = none,
  // The record that she's being asked to correct or take back.
  pub record_in_question: Cursor? = none,
  pub reps_question: RepsQuestion? = none,
  pub move_question: MoveQuestion? = none,
  // It's shown until the next key.
  pub notice: Notice? = none,
  // The week whose cards the coach has asked for, until they're written.
  pub week_to_print: Int? = none,
  // The plans that have been drawn since the book last changed, by session.
  plans: Map<Int, Frozen<List<Station>>> = Map(),
}

// Opens at whatever the coach has to do next.
pub fn App.new(take book: Book) -> App {
  screen: Screen = if book.gym.bars.is_empty() {
    :gym
  } else if book.members.is_empty() {
    :members
  } else {
    :plan
  }

  session = session_due(book)
  App { book, screen, session }
}

// The latest session to have begun, or the one after it if it's over.
fn session_due(book: Book) -> Int? {
  timetable = book.timetable()
  at = timetable.find_last_where(id => book.has_begun(id)) else return timetable.first()
  is_over = book.plan(timetable[at]).all(station => station.queue.is_empty())
  if is_over and at + 1 < timetable.size { timetable[at + 1] } else { timetable[at] }
}

pub fn App.plan(edit self, id: Int) -> Frozen<List<Station>> {
  @plans.get_or_insert_by(id, () => Frozen.of(@book.plan(id)))
}

// The sessions of the selected session's group.
pub fn App.group_sessions(self) -> List<Int> {
  group = @book.session(@session else return []).group
  @book.timetable().filter(id => @book.session(id).group == group)
}

pub fn App.select_session(edit self, id: Int?) { (@session, @bar, @line) = (id, 0, none) }

// Goes to the next group that has a session, in the same week if it can.
pub fn App.next_group(edit self) {
  current = @book.session(@session else return)
  @first_column = 0
  @select_session(@book.timetable().min_by(id => {
    other = @book.session(id)
    (other.group <= current.group, other.group[..], (other.week - current.week).abs())
  }))
}

// The form closes, unless it has a problem to show.
pub fn App.submit_form(edit self) {
  filled = @form.take() else return
  saved = filled.submit(edit @book) catch problem {
    @form = Form { ..filled, problem }
    return
  }

  @book_changed()
  if filled.subject is :member(_) and saved is some(id) {
    @member_row = @book.roster().find(id) else panic("she has just been saved")
  }

  if filled.subject is :session(_) { @select_session(saved) }
}

// Positions in the session's plan, and in that bar's card.
pub data Cursor { session: Int, bar: Size, line: Size }

// It's none if the session has no bars.
pub fn App.selected_bar(edit self) -> Size? {
  Size.of(min(@bar, @plan(try @session).value.size - 1))
}

// Until the coach moves it, the cursor is on the bar's next turn, or else on its last. A bar that
// everyone has left has no line for it to be on.
pub fn App.cursor(edit self) -> Cursor? {
  session = try @session
  bar = try @selected_bar()
  station = @plan(session).value[bar]
  last_line = station.done.size + station.queue.size - 1
  Cursor { session, bar, line: try Size.of(min(@line else station.done.size, last_line)) }
}

pub fn App.select_bar(edit self, bar: Size) { (@bar, @line) = (bar, none) }

pub fn App.select_line(edit self, line: Size) { @line = line }

pub fn App.turn_at(edit self, at: Cursor) -> Turn {
  cards.lines(@plan(at.session).value[at.bar])[at.line].turn
}

fn App.is_recorded(edit self, at: Cursor) -> Bool {
  at.line < @plan(at.session).value[at.bar].done.size
}

// Only `u` opens a record, so that a stray key can't change one.
pub fn App.check_is_to_come(edit self, at: Cursor) -> Bool {
  if @is_recorded(at) { @warn("That set is recorded already.") }
  not @is_recorded(at)
}

// Records the turn at the cursor, or corrects the record that's there.
pub fn App.report(edit self, at: Cursor, report: Report) {
  @record_in_question = none
  if @is_recorded(at) { @correct(at, report) } else { @record(at, report) }
}

// An open set has no planned number to record, so it needs a count.
pub fn App.report_made(edit self, at: Cursor) {
  if @turn_at(at).set.is_open { @ask_reps(at) } else { @report(at, :made) }
}

pub fn App.ask_reps(edit self, at: Cursor) {
  (@record_in_question, @reps_question) = (none, RepsQuestion { at })
}

// The question closes, unless it has a problem to show.
pub fn App.answer_reps(edit self) {
  question = @reps_question.take() else return
  reps = notation.read_reps(question.typed) catch e {
    @reps_question = RepsQuestion { ..question, problem: e.message }
    return
  }

  @report(question.at, :counted(reps))
}

fn App.record(edit self, at: Cursor, report: Report) {
  station = @plan(at.session).value[at.bar]
  turn = at.line - station.done.size
  member = station.queue[turn].set.member
  outcome = station.queue[turn].recorded_as(report).outcome
  @book.record(at.session, at.bar, turn, report)
  @book_changed()
  if outcome is :missed {
    rule = @book.rule
    @inform("Down {units.percent(rule.cut)} {rule.start.words}: {@book.member(member).name}")
  }

  @announce_rise(at.session, member)
}

fn App.announce_rise(edit self, session: Int, member: Int) {
  (_, grams) = @book.change_at(session, member, whole_session) else return
  @inform(
    "Rise earned, leaving a working best of {units.kg(grams)} kg: {@book.member(member).name}"
  )
}

pub fn App.mark_absent(edit self, at: Cursor) {
  member = @turn_at(at).set.member
  @book.mark_absent(at.session, member)
  @book_changed()
  @inform("Her remaining sets are skipped: {@book.member(member).name}")
}

pub fn App.ask_move(edit self, at: Cursor) {
  member = @turn_at(at).set.member
  choices = @book.destinations(at.session, member) catch refusal { return @warn(refusal.message) }
  @move_question = MoveQuestion { session: at.session, member, choices }
}

pub fn App.answer_move(edit self) {
  MoveQuestion { session, member, choices, chosen } = @move_question.take() else return
  bar = @book.move_lifter(session, member, choices[chosen])
  @book_changed()
  @select_bar(bar)
  @inform("Moved to bar {bar + 1}: {@book.member(member).name}")
}

// Asks about the selected record, or the bar's latest if the cursor is on a turn to come. Only the
// coach knows whether that set is over or still to be lifted, and what's on the bar depends on it.
pub fn App.question_record(edit self, at: Cursor) {
  last_record = @plan(at.session).value[at.bar].done.size - 1
  line = Size.of(min(at.line, last_record)) else return @warn("Nothing is recorded at this bar.")
  @record_in_question = Cursor { ..at, line }
}

fn App.correct(edit self, at: Cursor, report: Report) {
  was = @plan(at.session).value[at.bar].done[at.line]
  @book.correct(at.session, at.bar, at.line, report)
  @book_changed()
  if was.turn.recorded_as(report) != was { @announce_rise(at.session, was.turn.set.member) }
}

pub fn App.take_back(edit self) {
  at = @record_in_question.take() else return
  @book.take_back(at.session, at.bar, at.line) catch refusal {
    return @warn(
      "She has no best {refusal.lift}, so that set would get no turn. Enter her best first."
    )
  }

  @book_changed()
}

pub fn App.selected_member(self) -> Int? { @book.roster().get(@member_row) }

pub fn App.open_history(edit self, member: Int) {
  @history = OpenHistory { name: @book.member(member).name, rows: history.rows(@book, member) }
}

pub fn App.confirm_removal(edit self) {
  removal = @removal.take() else return
  {
    match removal {
      :member(id) => @book.remove_member(id)
      :session(id) => @remove_session(id)
    }
  } catch refusal {
    return @warn(refusal.message)
  }

  @book_changed()
}

fn App.remove_session(edit self, id: Int) {
  rows = @group_sessions()
  at = rows.find(id) else panic("only the selected session is removed")
  @book.remove_session(id)
  @select_session(rows.get(at + 1) else rows.get(at - 1) else @book.timetable().first())
}

pub fn App.inform(edit self, text: Str) { @notice = Notice { text } }

pub fn App.warn(edit self, text: Str) { @notice = Notice { text, is_problem: true } }

fn App.book_changed(edit self) {
  @has_unsaved_changes = true
  @plans.clear()
  @line = none
}

pub fn App.note_saved(edit self) { (@has_unsaved_changes, @save_error) = (false, none) }

pub fn App.note_save_failed(edit self, reason: Str) { @save_error = reason }
