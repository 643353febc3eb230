// What the screen shows, and what each key does.
import extra/term_ui as ui
import extra/tui { Style }
import ./app { App }
import ./form
import ./plates
import ./units { kg, percent }

part gym_view, form_view

const strong = Style { bold: true }
const muted = Style { dim: true }
const alarm = Style { color: :red, bold: true }

// This runs again after every key or timer, so change the state only inside a handler, such as
// `if ui.is_pressed(…)` or `if ui.every(…)`.
pub fn show(edit app: App) {
  ui.label(" Plates on the Bar", style: strong)
  ui.column(height: :fill, padding: (1, 0), () => gym_screen(edit app))
  if ui.is_pressed(:char('q'), help: "quit") { ui.quit() }
  if app.save_error is some(reason) { ui.text("Not saved: {reason}", style: alarm) }
  ui.key_help()
  form_dialog(edit app)
}
