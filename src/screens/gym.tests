// The Gym screen, and its forms.
import ../book { Book }
import ../sample { sample_book }
import ../targets { Rule }
import ./desk { clear, desk_with, escape, row, save }

test "the gym's equipment is entered and shown" {
  var desk = desk_with(Book.new())
  expect desk.press("4").contains("Press e to enter")
  screen = desk.press("e20, 15\r5x3, 20x4\r")
  expect screen.contains("Bars: 20 kg, 15 kg") and screen.contains("20 kg x 4")
  expect screen.contains("the odd one isn't used")
}

test "a mistake keeps the form open at that field, and changes nothing" {
  var desk = desk_with(Book.new())
  expect desk.press("4eheavy\r20x4\r").contains(`"heavy" isn't a weight`)
  expect desk.app.book == Book.new()
  expect desk.press("{clear}20{save}").contains("Bars: 20 kg")
}

test "Esc drops what was typed" {
  var desk = desk_with(sample_book())
  _ = desk.press("4e{clear}7q{escape}")
  expect desk.app.book == sample_book() and desk.app.form is none and not desk.session.has_quit()
}

test "the coach sets her rule" {
  var desk = desk_with(Book.new())
  expect desk.press("4r{clear}100{save}").contains("under 100%")
  expect desk.press("{clear}7.5\r{clear}week{save}").contains("Type set or session.")
  expect desk.press("{clear}Session{save}").contains("by 7.5%, from the next session")
}

test "the coach sets the rise, and the extra reps that earn it" {
  var desk = desk_with(Book.new())
  expect row(desk.press("4"), "2 extra reps").contains("Making all her sets")
    and desk.press("").contains("2.5%")
  expect desk.press("r\r\r{clear}{each("20.1", "-1", "2.55", "")}{save}").contains("from 0 to 20")
  expect desk.press("{clear}٢٠\r{clear}{each("100", "-1", "1.5", "")}\r").contains("from 0 to 99")
  expect desk.app.book == Book.new()
  _ = desk.press("{clear}99\r")
  expect desk.app.book.rule == Rule { rise: 200, extra_reps: 99 }
  expect desk.press("r\r\r{clear}0%\r{clear}0\r").contains("Rises are off.")
  expect desk.app.book.rule == Rule { rise: 0, extra_reps: 0 }
}
