// The screen for a session in progress: one bar's card, with the selected turn drawn large.
part of view

// The card's columns that are shown, and their widths. The picture stands in for "Each end".
const card_columns: List<(cards.Column, ui.Length)> = [
  (:mark, :fixed(7)),
  (:set, :fit),
  (:reps, :fit),
  (:target, :fit),
  (:load, :fit),
  (:remove, :fill),
  (:add, :fill),
  (:lifter, :at_most(name_width)),
]

fn floor_screen(edit app: App) {
  if ui.is_pressed(:escape) { app.screen = :plan }
  id = app.session
    else return ui.text("There's no session yet. Press 1 to plan one.", style: strong)
  ui.label(cards.title(app.book.session(id)), style: strong)
  if app.selected_bar() is some(bar) {
    bar_tabs(edit app, id, bar)
    strip_notes(app.plan(id).value, bar)
    bar_panel(edit app)
  }

  left_out_notes(edit app, id)
}

// Nothing records that the coach has stripped a bar, so she's told until a set shows that she has.
fn strip_notes(stations: [Station], selected: Size) {
  wanted_from = stations.flat_map(station => awaited_sources(station)).map(source => source.bar)
  var orders = List<Text>()
  for at, station in stations {
    is_wanted = wanted_from.has(at) or (at == selected and not station.queue.is_empty())
    if is_wanted and station.strips.any(after => station.is_unused_since(after)) {
      orders.push("Strip bar {at + 1}.")
    }
  }

  if not orders.is_empty() { ui.text(orders.join(" "), style: alarm) }
  for source in awaited_sources(stations[selected]) {
    ui.text(cards.source_text(source), style: caution)
  }
}

fn awaited_sources(station: Station) -> List<Source> {
  if station.queue.is_empty() { return [] }
  station.sources.filter(source => station.is_unused_since(source.after))
}

fn bar_panel(edit app: App) {
  at = app.cursor() else return ui.text("Nobody is left at this bar.", style: strong)
  station = app.plan(at.session).value[at.bar]
  lines = cards.lines(station)
  if cards.bar_note(station) is some(note) { ui.text(note, style: caution) }
  kit_rows(station)
  ui.canvas(height: :fixed(picture_height), (edit frame) => {
    turn = lines[at.line].turn
    if turn.stack is some(stack) { draw_bar(edit frame, turn.bar, stack) }
  })

  turn_caption(app.book, station, lines[at.line], at.line)
  ui.separator()

  columns = card_columns.map(((shown, width)) => ui.TableColumn { title: shown.heading, width })
  chosen = ui.table_list("card {at.bar}", columns, lines.size, at.line, (row, column) => {
    style = if lines[row].outcome == :missed {
      alarm
    } else {
      Style { dim: row < station.done.size }
    }

    (shown, width) = card_columns[column]
    text = cards.cell(app.book, lines[row], shown)

    // A list of plates wraps, and so does a name, since all of it has to be read.
    if width is :fill | :at_most(_) {
      ui.text(text, style: style)
    } else {
      ui.label(text, style: style)
    }
  })

  if chosen != at.line { app.select_line(chosen) }

  if ui.is_pressed(:char(' '), help: "made") and app.check_is_to_come(at) { app.report_made(at) }
  if ui.is_pressed(:char('r'), help: "reps") and app.check_is_to_come(at) { app.ask_reps(at) }
  if ui.is_pressed(:char('m'), help: "missed") and app.check_is_to_come(at) {
    app.report(at, :missed)
  }

  if ui.is_pressed(:char('s'), help: "skip") and app.check_is_to_come(at) {
    app.report(at, :skipped)
  }

  if ui.is_pressed(:char('a'), help: "absent") { app.mark_absent(at) }
  if ui.is_pressed(:char('b'), help: "bar") { app.ask_move(at) }
  if ui.is_pressed(:char('u'), help: "undo") { app.question_record(at) }
}

// No-break spaces keep each plate on the same row as its count.
fn kit_rows(station: Station) {
  text = "Set aside: {cards.kit_text(station)}".replace(" x ", "\u{a0}x\u{a0}")
  ui.with_size(height: :fit, (width, _) => {
    for row in wrapping.at_spaces(text, F64(width), word => F64(word.char_count())) {
      ui.label(row.replace("\u{a0}", " "), style: muted)
    }
  })
}

fn record_dialog(edit app: App) {
  at = app.record_in_question else return
  station = app.plan(at.session).value[at.bar]
  record = station.done[at.line]
  ui.dialog("record", "Change this record?", width: :fixed(72), gap: 1, () => {
    lifted = turn_text(app.book, record.turn, record.reps())
    ui.text("Set {record.turn.set.number}, {record.outcome.name}: {lifted}", style: strong)
    ui.text("Say how it really went, or take it back if it's still to come.")
    if ui.is_pressed(:char(' '), help: "made") { app.report_made(at) }
    if ui.is_pressed(:char('r'), help: "reps") { app.ask_reps(at) }
    if ui.is_pressed(:char('m'), help: "missed") { app.report(at, :missed) }
    if ui.is_pressed(:char('s'), help: "skipped") { app.report(at, :skipped) }
    if ui.is_pressed(:char('u'), help: "take back") { app.take_back() }
    if ui.is_pressed(:escape, help: "keep") { app.record_in_question = none }
    ui.key_help()
  })
}

fn reps_dialog(edit app: App) {
  at = app.reps_question?.at else return
  turn = app.turn_at(at)
  heading = "Set {turn.set.number}: {turn_text(app.book, turn, none)}"
  edit question = app.reps_question else return
  var is_answered = false, is_canceled = false
  ui.dialog("reps", "How many reps did she do?", width: :fixed(72), gap: 1, () => {
    ui.text(heading, style: strong)
    is_answered = ui.text_input("count", edit question.typed, placeholder: "0 to 999")
    if question.problem is some(problem) { ui.text(problem, style: alarm) }
    ui.label("Enter save   Esc cancel", style: muted)
    if ui.is_pressed(:char('s'), mods: :ctrl) { is_answered = true }
    if ui.is_pressed(:escape) { is_canceled = true }
  })

  if is_canceled { app.reps_question = none }
  if is_answered { app.answer_reps() }
}

fn move_dialog(edit app: App) {
  stations = app.plan(app.move_question?.session else return)
  edit question = app.move_question else return
  var is_answered = false, is_canceled = false
  ui.dialog("move", "Move her to which bar?", width: :fixed(72), gap: 1, () => {
    ui.text(app.book.member(question.member).name, style: strong)
    choices = question.choices
    question.chosen = ui.list("bars", choices.size, question.chosen, height: :at_most(10), at => {
      match choices[at] {
        :bar(bar) => ui.label("Bar {bar + 1}: {kg(stations.value[bar].bar)} kg")
        :idle(weight) => ui.label("An idle {kg(weight)} kg bar")
      }
    })

    ui.label("Up and Down choose   Enter move   Esc cancel", style: muted)
    is_answered = ui.is_pressed(:enter)
    is_canceled = ui.is_pressed(:escape)
  })

  if is_canceled { app.move_question = none }
  if is_answered { app.answer_move() }
}

// Those before the selected bar give way to it if they don't all fit.
fn bar_tabs(edit app: App, id: Int, selected: Size) {
  stations = app.plan(id).value
  var runs = List<Run>()

  // The bottom row has no room to list these keys.
  if stations.size > 1 { runs.push(Run { text: "←→ ", style: muted }) }
  for bar in max(selected - 2, 0)..stations.size {
    weight = if stations[bar].lacks_a_bar() { "gone" } else { "{kg(stations[bar].bar)} kg" }
    text = " Bar {bar + 1}: {weight}, {progress(stations[bar..bar + 1])} "
    runs.push(Run { text, style: Style { reverse: bar == selected } })
  }

  ui.styled_text(runs, wraps: false)
  if stations.size == 1 { return }
  if ui.is_pressed(:left) { app.select_bar((selected - 1).floor_mod(stations.size)) }
  if ui.is_pressed(:right) { app.select_bar((selected + 1) % stations.size) }
}

fn turn_caption(book: Book, station: Station, line: Line, position: Size) {
  status = if line.outcome is some(outcome) {
    "Recorded as {outcome.name}"
  } else if position == station.done.size {
    "Next"
  } else {
    "Out of turn"
  }

  ui.text("{status}: {turn_text(book, line.turn, line.reps)}", style: strong, align: :center)
  ui.text(instruction(station, line), style: good, align: :center)
}

fn turn_text(book: Book, turn: Turn, reps_done: Int?) -> Text {
  set = turn.set
  load = cards.load_with_unit(turn)
  reps = cards.reps_text(set, reps_done)
  noun = if reps == "1" { "rep" } else { "reps" }
  "{load} for {reps} {noun} at {percent(set.share_of_best)}, by {book.member(set.member).name}"
}

// The coach may take any turn next, so this starts from what's on the bar, and not from the line
// above.
fn instruction(station: Station, line: Line) -> Text {
  if station.queue.is_empty() { return "All done at this bar." }
  if line.outcome is not none { return "" }
  if station.lacks_a_bar() { return "This set has no bar until the gym has one free." }
  stack =
    line.turn.stack else return "The empty bar is over her target, so give her something lighter."
  change = plates.change(station.on_bar(), stack)
  var steps = List<Text>()
  if not change.remove.is_empty() { steps.push("remove {cards.listed(change.remove)}") }
  if not change.add.is_empty() { steps.push("add {cards.listed(change.add)}") }
  if steps.is_empty() { "Leave the bar as it is." } else { "Each end: {steps.join(", then ")}" }
}

// Five rows of plates, and one for their weights.
const picture_height = 6

// A plate from the side, from top to bottom.
table plate_shape(plate: Int) -> [Str; 5] {
  10_000.. => ["█", "█", "█", "█", "█"]
  5000..   => ["▄", "█", "█", "█", "▀"]
  2000..   => [" ", "█", "█", "█", " "]
  else     => [" ", "▄", "█", "▀", " "]
}

fn draw_bar(edit frame: tui.Frame, bar: Grams, stack: [Grams]) {
  middle = frame.columns / 2
  grip = 9
  sleeve = max(stack.sum(plate => plate_width(plate) + 1) + 2, 18)
  frame.put(middle - grip - sleeve, 2, "═".repeat(2 * (grip + sleeve)), muted)
  name = " {kg(bar)} kg "
  frame.put(middle - name.size / 2, 2, name, Style {})

  var offset = grip
  for plate in stack {
    width = plate_width(plate)
    for column in [middle + offset, middle - offset - width] {
      for row, slice in plate_shape(plate) {
        frame.put(column, row, slice.repeat(width), plate_style(plate))
      }

      frame.put(column, 5, kg(plate), Style {})
    }

    offset += width + 1
  }
}

// A plate is as wide as the weight that's written below it.
fn plate_width(plate: Grams) -> Size { max(kg(plate).size, 2) }
