// The screen for the members and their best lifts.
part of view

const member_columns = [
  ui.TableColumn { title: "Name", width: :at_most(name_width) },
  ui.TableColumn { title: "Group", width: :at_most(14) },
  ui.TableColumn { title: "Best lifts (kg)" },
]

fn members_screen(edit app: App) {
  roster = app.book.roster()
  if roster.is_empty() {
    ui.text("Press a to add a member, with her best lifts.", style: strong)
  } else {
    app.member_row = ui.table_list(
      "members",
      member_columns,
      roster.size,
      app.member_row,
      (row, column) => {
        member = app.book.member(roster[row])
        match column {
          0 => ui.text(member.name)
          1 => ui.label(member.group)
          else => ui.text(member.bests.map((lift, best) => best_text(lift, best)).join(", "))
        }
      },
    )
  }

  selected = app.selected_member()
  if ui.is_pressed(:char('a'), help: "add") {
    app.form =
      form.for_new_member(if selected is some(id) { app.book.member(id).group } else { "" })
  }

  id = selected else return
  if ui.is_pressed(:char('e'), help: "edit") { app.form = form.for_member(app.book, id) }
  if ui.is_pressed(:char('d'), help: "delete") { app.removal = :member(id) }
  if ui.is_pressed(:char('h'), help: "history") { app.open_history(id) }
}

fn history_dialog(edit app: App) {
  open = app.history else return
  var is_closed = false
  ui.dialog("history", "History: {open.name}", width: :fixed(72), height: :fill, () => {
    if open.rows.is_empty() {
      ui.text("She has no recorded sets.")
      ui.spacer()
    } else {
      ui.scroll_list("rows", open.rows.size, at => match open.rows[at] {
        :session(text) => ui.text(text, style: strong)
        :set(text) => ui.label("  {text}")
        :cut(text) => ui.label("  {text}", style: alarm)
        :rise(text) => ui.label("  {text}", style: good)
      })
    }

    ui.label("Up and Down scroll   Esc close", style: muted)
    is_closed = ui.is_pressed(:escape)
  })

  if is_closed { app.history = none }
}

fn best_text(lift: Str, best: Best) -> Text {
  entered = "{lift} {kg(best.weight)}"
  if best.adjustments.is_empty() { entered } else { "{entered} (now {kg(best.weight_now())})" }
}
