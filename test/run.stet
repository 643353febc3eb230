// Types into the built program, PROGRAM, on a terminal of its own, and checks what it draws.
//
// It takes one member through each kind of change. Whole screens are tested in src/screens.
import exec
import net
import settings
import tasks
import extra/tui

// The keys to type, and what the screen shows then.
const steps = [
  ("", "Press e"),
  ("e20, 15\r20x2, 10x4, 5x4, 2.5x4, 1.25x2\r", "Bars: 20 kg, 15 kg"),
  ("3aNoura\rMorning\rSquat 60, Bench 37.5\r", "Squat 60, Bench 37.5"),
  ("1a\r\r\r\r1x5@60, 3x5@75\r\r", "0/4"),
  ("c\x13\x1b[A\r", "Next: 35 kg"),
  (" ", "Next: 45 kg"),
  ("m", "Next: 42.5 kg"),
  ("b", "An idle 15 kg bar"),
  ("\r", "Moved to bar 2: Noura"),
  ("1\x1b[Be\r\r\r\r\x151x5+@85\x13\r", "Next: 47.5 kg for 5+ reps"),
  (" 8\r", "Rise earned, leaving a working best of 58.425 kg"),
  ("3h", "Cut of 5%, leaving a working best of 57 kg"),
  ("\x1b", "(now 58.425)"),
  ("1\x1b[Ap", "plates-data/cards-week-1.txt"),
  ("4e\r\x1510x2, 2.5x2, 1.25x2\r2", "Strip bar 1."),
  ("3e\r\r\x15Squat 60\r", "rises would go: Bench"),
  ("\x1b", "Bench 37.5"),
]

// Plays the program's output on `screen`, which is a terminal emulator, until that shows `text`.
fn wait_for(terminal: net.Conn, edit screen: tui.Pane, text: Str) {
  while not screen.frame(0).text().contains(text) {
    output = tasks.limit_waits(10s, () => terminal.next()) catch _ { none }
    _ = screen.push(output else panic("it didn't show {text}, but {screen.frame(0).text()}"))
  }
}

fn main() {
  program = settings.program("PROGRAM") else panic("PROGRAM isn't set")
  options = exec.Start {
    input: :terminal,
    output: :terminal,
    rows: 24,
    columns: 80,
    input_permit: exec.any_input(),
  }

  :started(child) = exec.start(program, options) else panic("it didn't start")
  terminal = Exec.stream(child, :input) else panic("it has no terminal")
  var screen = tui.Pane.new(80, 24, 0)
  for (keys, expected) in steps {
    terminal.add(keys.bytes)
    wait_for(terminal, edit screen, expected)
  }

  terminal.add("q".bytes)

  // Read to the end, since it can't end while the terminal's buffer is full.
  while tasks.limit_waits(10s, () => terminal.next()) is not none {}
  if not exec.wait_for_end(child) is :exited(0) { panic("it didn't end cleanly") }
}
