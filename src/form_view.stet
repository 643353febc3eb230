// The dialog that shows a form.
part of view

fn form_dialog(edit app: App) {
  edit open = app.form else return
  var is_submitted = false, is_canceled = false
  ui.dialog("form", open.title, width: :fixed(72), gap: 1, () => {
    last = open.fields.size - 1
    ui.column(
      () => for at in 0..open.fields.size {
        is_entered = field_row(at, edit open.fields[at])
        if is_entered and at == last { is_submitted = true }
        if is_entered and at < last { ui.focus("field {at + 1}") }
      }
    )

    if open.problem is some(problem) { ui.text(problem.message, style: alarm) }
    ui.label("Enter next field, or save at the last   Ctrl-S save   Esc cancel", style: muted)
    if ui.is_pressed(:char('s'), mods: :ctrl) { is_submitted = true }
    if ui.is_pressed(:escape) { is_canceled = true }
  })

  if is_canceled { app.form = none }
  if is_submitted {
    app.submit_form()
    if app.form?.problem is some(problem) { ui.focus("field {problem.field}") }
  }
}

// Returns true when Enter is pressed.
fn field_row(at: Size, edit field: form.Field) -> Bool {
  var is_entered = false
  name = "field {at}"
  ui.row(gap: 1, () => {
    ui.label(field.label, style: if ui.has_focus(name) { strong } else { muted }, width: :fixed(20))
    is_entered = ui.text_input(name, edit field.value, placeholder: "e.g. {field.example}")
  })

  is_entered
}
