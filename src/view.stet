// What the screen shows, and what each key does.
import unicode
import extra/term_ui as ui
import extra/tui { Run, Style }
import unicode/wrapping
import ./app { App, Cursor, Screen }
import ./book { Book, Refusal }
import ./cards { Line }
import ./form
import ./notation
import ./plates
import ./station { Source, Station, Turn }
import ./targets { Best, Rule }
import ./units { Grams, kg, percent }

part plan_view, floor_view, members_view, gym_view, form_view

// A longer name wraps in a table's rows.
const name_width = 24

const strong = Style { bold: true }
const muted = Style { dim: true }
const good = Style { color: :green }
const caution = Style { color: :yellow }
const alarm = Style { color: :red, bold: true }

// This runs again after every key or timer, so change the state only inside a handler, such as
// `if ui.is_pressed(…)` or `if ui.every(…)`.
pub fn show(edit app: App) {
  ui.intercept_keys(_ => {
    app.notice = none
    false
  })

  title_bar(edit app)
  ui.column(height: :fill, padding: (1, 0), () => match app.screen {
    :plan => plan_screen(edit app)
    :floor => floor_screen(edit app)
    :members => members_screen(edit app)
    :gym => gym_screen(edit app)
  })

  if app.screen is :plan | :floor
      and app.session is some(id)
      and ui.is_pressed(:char('p'), help: "print") {
    app.week_to_print = app.book.session(id).week
  }

  if ui.is_pressed(:char('q'), help: "quit") { ui.quit() }
  ui.column(padding: (1, 0), () => status_lines(app))
  form_dialog(edit app)
  removal_dialog(edit app)
  record_dialog(edit app)
  reps_dialog(edit app)
  move_dialog(edit app)
  history_dialog(edit app)
}

fn status_lines(app: App) {
  if app.save_error is some(reason) { ui.text("Not saved: {reason}", style: alarm) }
  if app.notice is some(notice) {
    ui.text(notice.text, style: if notice.is_problem { alarm } else { good })
  }

  ui.key_help()
}

fn title_bar(edit app: App) {
  ui.row(gap: 1, padding: (1, 0), () => {
    ui.label("Plates on the Bar  ", style: strong)
    for screen in Screen.all {
      ui.row(() => {
        ui.label(" {screen.key} {screen.title} ", style: Style { reverse: screen == app.screen })
        if ui.is_pressed(:char(screen.key)) or ui.is_clicked() { app.screen = screen }
      })
    }
  })

  ui.separator()
}

fn removal_dialog(edit app: App) {
  removal = app.removal else return
  name: Text = match removal {
    :member(id) => app.book.member(id).name
    :session(id) => cards.title(app.book.session(id))
  }

  ui.dialog("removal", "Remove this?", gap: 1, () => {
    ui.text(name)
    if ui.is_pressed(:char('y'), help: "remove") { app.confirm_removal() }
    if ui.is_pressed(:escape, help: "keep") or ui.is_pressed(:char('n')) { app.removal = none }
    ui.key_help()
  })
}
