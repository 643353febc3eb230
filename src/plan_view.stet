// The coach's table: a group's sessions down the side, and its members across the top.
part of view

const session_columns = [
  ui.TableColumn { title: "Week", width: :fixed(4) },
  ui.TableColumn { title: "Day", width: :fixed(3) },
  ui.TableColumn { title: "Lift", width: :at_most(lift_width) },
  ui.TableColumn { title: "Sets" },
  ui.TableColumn { title: "Done", width: :fit },
]

// What the session's own columns need, with enough left for its sets.
const session_width = 42

// What they keep besides the lift when long names need the room, which leaves one block a row.
const least_session_width = 25

// A member's column is wider if her name is.
const member_width = 7
const lift_width = 10

fn plan_screen(edit app: App) {
  id = app.session else {
    ui.text("Press a to plan a session: a group, a lift, and its sets.", style: strong)
    if ui.is_pressed(:char('a'), help: "add") { app.form = form.for_new_session(app.book, none) }
    return
  }

  session = copy app.book.session(id)
  ui.styled_text(
    [
      Run { text: session.group, style: strong },
      Run { text: "   each member's heaviest load in kg, with ! for a miss", style: muted },
    ],
    wraps: false,
  )
  ui.with_size((width, _) => plan_table(edit app, session.group, width))
  left_out_notes(edit app, id)

  if ui.is_pressed(:enter, help: "open") { app.screen = :floor }
  if ui.is_pressed(:char('a'), help: "add") { app.form = form.for_new_session(app.book, session) }
  if ui.is_pressed(:char('c'), help: "copy") { app.form = form.for_next_week(session) }
  if ui.is_pressed(:char('e'), help: "edit") {
    if app.book.has_begun(id) {
      app.warn(Refusal.session_begun.message)
    } else {
      app.form = form.for_session(app.book, id)
    }
  }

  if ui.is_pressed(:char('d'), help: "delete") { app.removal = :session(id) }
  if ui.is_pressed(:char('g'), help: "next group") { app.next_group() }
}

fn plan_table(edit app: App, group: Str, width: Size) {
  everyone = app.book.members_of(group)
  most = max((width - session_width) / (member_width + 2), 1)
  lifts = app.book.sessions.map((_, session) => unicode.display_width(session.lift))
  room = width - least_session_width - (lifts.max() else 0).clamp("Lift".size, lift_width)
  widest = max(room - 1, member_width)
  names = everyone.map(member => fenced(app.book.member(member).name, widest))
  widths = names.map(name => unicode.display_width(name).clamp(member_width, widest))
  hidden = everyone.size - columns_that_fit(widths.last_items(most).reversed(), room)
  first = min(app.first_column, hidden)
  members = everyone[first..].first_items(columns_that_fit(widths[first..].first_items(most), room))
  var columns = copy session_columns[..]
  for at in first..first + members.size {
    columns.push(ui.TableColumn { title: names[at], width: :fixed(widths[at]), align: :right })
  }

  rows = app.group_sessions()
  selected = rows.find_where(id => app.session == id) else return
  chosen = ui.table_list("sessions", columns, rows.size, selected, (row, column) => {
    id = rows[row]
    if members.get(column - session_columns.size) is some(member) {
      load_cell(app.plan(id).value, member)
    } else {
      session_cell(edit app, id, column)
    }
  })

  if chosen != selected { app.select_session(rows[chosen]) }

  if hidden == 0 { return }
  ui.label(
    "← members {first + 1} to {first + members.size} of {everyone.size} →",
    style: muted,
    align: :right,
  )
  if ui.is_pressed(:left) { app.first_column = max(first - 1, 0) }
  if ui.is_pressed(:right) { app.first_column = min(first + 1, hidden) }
}

// Each column has a space before it. The first is shown even if it doesn't fit.
fn columns_that_fit(widths: [Int], room: Int) -> Size {
  var used = 0
  for at, width in widths {
    used += 1 + width
    if used > room { return max(at, 1) }
  }

  widths.size
}

fn session_cell(edit app: App, id: Int, column: Size) {
  match column {
    0 => ui.label("{app.book.session(id).week}")
    1 => ui.label("{app.book.session(id).day}")
    2 => ui.label(fenced(app.book.session(id).lift, lift_width))
    3 => ui.text(notation.write_blocks(app.book.session(id).blocks))
    else => ui.label(progress(app.plan(id).value))
  }
}

// A terminal that lays Arabic out from right to left would swap neighboring names, but not the
// loads below them. A Latin letter after each name prevents that, and U+01C0 is one that looks like
// a rule.
fn fenced(name: Str, width: Int) -> Text {
  if not name.chars.any(char => unicode.script(char) is :arabic) { return name }
  "{unicode.truncate(name, width - 1)}\u{1c0}"
}

fn progress(stations: [Station]) -> Text {
  done = stations.sum(station => station.done.size)
  "{done}/{done + stations.sum(station => station.queue.size)}"
}

// If she was moved, her sets are on more than one card.
fn load_cell(stations: [Station], member: Int) {
  var hers = List<Line>()
  for station in stations {
    if not station.has_turn_for(member) and not station.has_record_of(member) { continue }
    lines = cards.lines(station)
    hers.append(lines.filter(line => line.turn.set.member == member and line.outcome != :skipped))
  }

  heaviest = hers.max_by(line => line.turn.weight() else 0)
    else return ui.label("-", style: muted, align: :right)
  load = cards.load_text(heaviest.turn)
  if hers.any(line => line.outcome == :missed) {
    ui.label("{load}!", style: alarm, align: :right)
  } else {
    ui.label(load, align: :right)
  }
}

fn left_out_notes(edit app: App, id: Int) {
  stations = app.plan(id).value
  ui.column(
    height: :at_most(4),
    () => for note in cards.left_out(app.book, id, stations) { ui.text(note, style: caution) },
  )
}
