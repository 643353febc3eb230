// The program's screens with no terminal, and the ways that their tests type into them and read
// them.
import extra/term_ui as ui
import ../app { App }
import ../book { Book }
import ../cards
import ../sample { read_plan }
import ../station { Outcome }
import ../units { Grams }
import ../view

pub data Desk { app: App, session: ui.Session = ui.Session.new((80, 24)) }

pub const clear = "\x15"
pub const save = "\x13"
pub const up = "\x1b[A"
pub const down = "\x1b[B"
pub const right = "\x1b[C"
pub const left = "\x1b[D"
pub const escape = "\x1b"

pub fn desk_with(take book: Book) -> Desk { Desk { app: App.new(book) } }

// Each member is her name and her best in the lift. The weeks are alike, and the floor shows
// week 1.
pub fn desk_for(
  members: [(Str, Str)],
  bars: Str = "20, 15, 10",
  plates: Str = "10x20, 5x20, 2.5x20, 1.25x20",
  sets: Str = "3x5@75",
  bars_to_use: Int = 1,
  lift: Str = "Bench",
  weeks: Int = 2,
) -> Desk {
  var desk = desk_with(Book.new())
  _ = desk.press("e{bars}\r{plates}\r3")
  for (name, best) in members { _ = desk.press("a{name}\r{clear}Morning\r{lift} {best}\r") }
  _ = desk.press("1a\r\r\r{clear}{lift}\r{sets}\r{clear}{bars_to_use}\r")
  _ = desk.press("{"c{save}".repeat(weeks - 1)}{up.repeat(weeks - 1)}2")
  desk
}

// Types the keys, and returns the text on the screen.
pub fn Desk.press(edit self, keys: Str) -> Text {
  @session.send_keys(keys, uses_alt: false)
  @session.render((edit provider) => with ui.View = edit provider { view.show(edit @app) }).text()
}

pub fn Desk.select_line(edit self, line: Int) -> Text { @press(up.repeat(12) + down.repeat(line)) }

// Puts the cursor on the line of that bar's card which begins with this text.
pub fn Desk.choose(edit self, bar: Size, text: Str) {
  while @app.selected_bar() != bar - 1 { _ = @press(right) }
  _ = @select_line(
    @plan(bar: bar).find_where(line => line.starts_with(text)) else panic("no {text}")
  )
}

// Presses the keys with the cursor on the line of any card that begins with this text.
pub fn Desk.press_at(edit self, text: Str, keys: Str) -> Text {
  for bar in 1..=@app.book.plan(@session_in(1)).size {
    if not @plan(bar: bar).any(line => line.starts_with(text)) { continue }
    @choose(bar, text)
    return @press(keys)
  }

  panic("no {text}")
}

pub fn Desk.open_week(edit self, week: Int) { _ = @press("1{up}{up}{down.repeat(week - 1)}\r") }

pub table key_for(outcome: Outcome) -> Str {
  :made    => " "
  :missed  => "m"
  :skipped => "s"
}

pub fn single_spaced(text: Str) -> Text { text.words().list().join(" ") }

// The words of the first line that has this text.
pub fn row(screen: Str, text: Str) -> Text {
  single_spaced(
    screen.lines().first_where(line => line.contains(text)) else panic("no {text} in {screen}")
  )
}

// The words of each row inside the open dialog's border, apart from its keys and its scroll bar.
pub fn dialog_rows(screen: Str) -> List<Text> {
  inside = screen.lines().filter_map(line => line.split_text("│").get(1))
  rows = inside.map(line => single_spaced(line.replace("┃", "")))
  rows.filter(text => not text.is_empty() and not text.contains("Esc "))
}

fn plates_in(list: Str) -> List<Grams> {
  list.split(',').map(plate => units.parse_kg(plate) else panic("that's no plate"))
}

// Does what the screen says to one end of a real bar.
pub fn follow(screen: Str, edit end: List<Grams>) {
  if screen.contains("Leave the bar as it is.") { return }
  for step in row(screen, "Each end: ").trim_prefix("Each end: ").split_text(", then ") {
    match step.cut(' ') {
      ("remove", some(list)) => for plate in plates_in(list) { expect end.pop() == plate }
      ("add", some(list)) => end.append(plates_in(list))
      else => panic("nobody can follow {step}")
    }
  }
}

pub fn Desk.session_in(self, week: Int) -> Int { @app.book.timetable()[week - 1] }

// What the book has planned for that week. `read_plan` says what the other arguments do.
pub fn Desk.plan(
  self,
  pattern: Str = "lifter set at load mark",
  week: Int = 1,
  bar: Size? = none,
  to_come_for: Str? = none,
) -> List<Text> {
  read_plan(@app.book, @session_in(week), pattern, bar, to_come_for)
}

// What's printed on that bar's card in week 1, below its headings, with single spaces.
pub fn Desk.printed(self, bar: Size) -> List<Text> {
  card = cards.for_week(@app.book, 1).split_text("Lifter\n")[bar].cut_text("\n\n").0
  card.lines().map(line => single_spaced(line))
}
