// The screen for the gym's equipment and the coach's rule.
part of view

fn gym_screen(edit app: App) {
  gym = app.book.gym
  rule = app.book.rule
  ui.scroll("gym", () => ui.column(gap: 1, () => {
    ui.text(
      "A missed set lowers her targets in that lift by {percent(rule.cut)}, {rule.start.words}."
    )
    ui.text(rise_text(rule))
    if gym.bars.is_empty() {
      ui.text("Press e to enter the gym's bars and plates.", style: strong)
    } else {
      ui.text("Bars: {gym.bars.map(bar => "{kg(bar)} kg").join(", ")}")
    }

    ui.column(
      () => for plate in plates.heaviest_first(gym.plates.keys()) {
        plate_row(plate, gym.plates[plate])
      }
    )
  }))

  if ui.is_pressed(:char('e'), help: "edit equipment") { app.form = form.for_equipment(gym) }
  if ui.is_pressed(:char('r'), help: "change the rule") { app.form = form.for_rule(rule) }
}

fn rise_text(rule: Rule) -> Text {
  if rule.rise == 0 { return "Rises are off." }
  "Making all her sets, with {rule.extra_reps.with_noun("extra rep", "extra reps")} in an open one, "
    + "raises her targets in that lift by up to {percent(rule.rise)}, from the next session."
}

fn plate_row(plate: Int, count: Int) {
  ui.row(gap: 1, () => {
    ui.label("{kg(plate).pad_start(6)} kg x {"{count}".pad_end(3)}")
    ui.label("██ ".repeat(count / 2), style: plate_style(plate))
    if count % 2 == 1 { ui.label("(the odd one isn't used)", style: muted) }
  })
}

// The colors of competition plates.
fn plate_style(plate: Int) -> Style {
  Style {
    color: match plate {
      25_000 | 2500 => :red
      20_000 | 2000 => :blue
      15_000 | 1500 => :yellow
      10_000 | 1000 => :green
      else => :usual
    },
  }
}
