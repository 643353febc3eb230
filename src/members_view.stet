// The screen for the members and their best lifts.
part of view

const member_columns = [
  ui.TableColumn { title: "Name", width: :at_most(name_width) },
  ui.TableColumn { title: "Group", width: :at_most(14) },
  ui.TableColumn { title: "Best lifts (kg)" },
]

fn members_screen(edit app: App) {
  roster = app.book.roster()
  if roster.is_empty() {
    ui.text("Press a to add a member, with her best lifts.", style: strong)
  } else {
    app.member_row = ui.table_list(
      "members",
      member_columns,
      roster.size,
      app.member_row,
      (row, column) => {
        member = app.book.member(roster[row])
        match column {
          0 => ui.text(member.name)
          1 => ui.label(member.group)
          else => ui.text(member.bests.map((lift, best) => best_text(lift, best)).join(", "))
        }
      },
    )
  }

  selected = app.selected_member()
  if ui.is_pressed(:char('a'), help: "add") {
    app.form =
      form.for_new_member(if selected is some(id) { app.book.member(id).group } else { "" })
  }

  id = selected else return
  if ui.is_pressed(:char('e'), help: "edit") { app.form = form.for_member(app.book, id) }
  if ui.is_pressed(:char('d'), help: "delete") { app.removal = :member(id) }
}

fn best_text(lift: Str, best: Best) -> Text {
  entered = "{lift} {kg(best.weight)}"
  if best.adjustments.is_empty() { entered } else { "{entered} (now {kg(best.weight_now())})" }
}
