// These tests run the real main on a simulated machine, where waiting takes no time.
import extra/tui
import server/scenarios {
  HostProcess, becomes_true, power_loss, read_file, run_command, set_disk_fault, start_command,
  write_file,
}
import ./sample { older_book, sample_book }

const book_file = "plates-data/book.json"

fn screen(app: HostProcess) -> Text {
  var pane = tui.Pane.new(80, 24, 0)
  _ = pane.push(app.terminal_output().bytes)
  pane.frame(0).text()
}

// Types the keys, and waits for the screen to show the text.
fn press(app: HostProcess, keys: Str, expected: Str) {
  app.type_text(keys)
  expect becomes_true(5s, () => screen(app).contains(expected))
}

fn open(folder: Str = "") -> HostProcess {
  app = start_command(folder, has_terminal: true)
  press(app, "", "Plates on the Bar")
  app
}

test "README.md's first session gives the card that it shows" with scenarios {
  scenarios.run(main, autostart: false, () => {
    app = open()
    press(app, "4e20, 15\r20x2, 10x4, 5x4, 2.5x4, 1.25x2\r", "Bars: 20 kg, 15 kg")
    press(app, "3aLama\rMorning\rSquat 80\raSara\r\rSquat 101\r", "Squat 101")
    press(app, "1a\r\r\r\r2x5@75\r\x7f1\rp", "plates-data/cards-week-1.txt")
    expect read_file("plates-data/cards-week-1.txt") is some(printed) and printed.starts_with("""
      Week 1, day 1: Squat for Morning
      Bar 1 of 1: the 20 kg bar
      Set aside (kg x plates): 20 x 2, 5 x 2, 2.5 x 2
      Start with an empty bar, and make each change at both ends.

           Set  Reps  Target  Load  Remove  Add     Each end    Lifter
      [ ]    1     5      60    60  -       20      20          Lama
      [ ]    1     5   75.75    75  -       5, 2.5  20, 5, 2.5  Sara
      [ ]    2     5      60    60  2.5, 5  -       20          Lama
      [ ]    2     5   75.75    75  -       5, 2.5  20, 5, 2.5  Sara
      """)
    press(app, "2 m", "Down 5% from the next set: Sara")
    expect screen(app).words().list().join(" ").contains("2 5 71.962 70 ")
  })
}

test "a change outlives a power cut" with scenarios {
  scenarios.run(main, autostart: false, () => {
    press(open("gym"), "e20, 15\r10x4\r", "Bars: 20 kg, 15 kg")
    power_loss()
    app = open("gym")
    press(app, "4", "Bars: 20 kg, 15 kg")
    app.type_text("q")
    expect app.wait_for_exit(1s) == 0
  })
}

test "records and their cuts outlive a power cut, and can still be taken back" with scenarios {
  scenarios.run(main, autostart: false, () => {
    write_file(book_file, json.encode(sample_book()))
    press(open(), "2\x1b[C m", "Down 5%")
    power_loss()
    expect run_command("--cards 1").stdout.contains("missed")
    expect run_command("--cards 2").stdout.contains("71.25    70")
    press(open(), "2\x1b[Cuuuuu", "Nothing is recorded")
    power_loss()
    expect read_file(book_file) == json.encode(sample_book())
  })
}

test "a rise is the same after quitting and opening again" with scenarios {
  scenarios.run(main, autostart: false, () => {
    app = open()
    press(app, "e20\r20x2, 10x4, 5x4, 2.5x4, 1.25x2\r3aNoura\rMorning\rSquat 70\r", "Squat 70")
    press(app, "1a\r\r\r\r2x5@75, 1x5+@85\r\rc\x13\x1b[A2   8\r", "8/5+")
    app.type_text("q")
    expect app.wait_for_exit(1s) == 0
    press(open(), "3", "Squat 70 (now 71.75)")
    expect run_command("--cards 1").stdout.contains("8/5+")
    expect run_command("--cards 2").stdout.contains("60.987    60")
  })
}

test "a move is the same after quitting and opening again" with scenarios {
  scenarios.run(main, autostart: false, () => {
    app = open()
    press(app, "e20, 15, 10\r10x20, 5x20, 2.5x20, 1.25x20\r3aHuda\rMorning\rBench 27.5\r", "27.5")
    press(app, "1a\r\r\r\r3x5@75\r\x151\rc\x13\x1b[A2m", "Next: no bar")
    week_2 = run_command("--cards 2").stdout
    press(app, "b\r", "Moved to bar 2: Huda")
    app.type_text("q")
    expect app.wait_for_exit(1s) == 0
    expect run_command("--cards 1").stdout.contains("Bar 2 of 2: the 15 kg bar")
    expect run_command("--cards 2").stdout == week_2 and week_2.contains("19.593")

    // It's remembered, too, that she's at bar 2 now.
    again = open()
    press(again, "2\x1b[C", "Each end: add 1.25")
    press(again, " \x1b[Duu", "Bar 1: 20 kg, 0/0  Bar 2: 15 kg, 1/3")
  })
}

test "a bar is still stripped after quitting and opening again" with scenarios {
  scenarios.run(main, autostart: false, () => {
    app = open()
    press(app, "e20, 15, 10\r20x2, 10x2, 5x2, 2.5x2, 1.25x2\r3aReem\rMorning\rBench 30\r", "30")
    press(app, "aLama\r\rBench 100\r1a\r\r\r\r3x5@80\r\x151\r2", "by Reem")
    press(app, "  \x1b[Ab\r", "Strip bar 1.")
    printed = run_command("--cards 1").stdout
    app.type_text("q")
    expect app.wait_for_exit(1s) == 0
    again = open()
    press(again, "2", "Each end: add 1.25")
    expect screen(again).contains("Strip bar 1.") and printed.contains("Strip this bar")
    expect run_command("--cards 1").stdout == printed
  })
}

test "an older book's session moves to a bar that the gym owns, and keeps it" with scenarios {
  scenarios.run(main, autostart: false, () => {
    write_file(book_file, older_book)
    press(open(), "2", "Each end: remove 5, then add 2.5")
    power_loss()
    press(open(), "4e, 15\x13", "Bars: 20 kg, 15 kg")
    power_loss()
    press(open(), "2", "Each end: remove 5, then add 2.5")
    expect run_command("--cards 1").stdout.contains("The 15 kg bar is now a 20 kg bar.")
  })
}

test "a second window can't open the same folder" with scenarios {
  scenarios.run(main, autostart: false, () => {
    first = open()
    second = run_command("", has_terminal: true)
    expect second.exit_code == 1
    expect (second.stdout + second.stderr).contains("open in another window")
    first.type_text("\x03")
    expect first.wait_for_exit(1s) == 130
  })
}

test "a full disk is shown, and the save is tried again" with scenarios {
  scenarios.run(main, autostart: false, () => {
    app = open()
    set_disk_fault(:full)
    press(app, "e17.5\r\r", "Not saved")
    set_disk_fault(:ok)
    expect becomes_true(5s, () => not screen(app).contains("Not saved"))
    expect read_file(book_file) is some(saved) and saved.contains("17500")
  })
}

test "a book that can't be saved is printed at the end" with scenarios {
  scenarios.run(main, autostart: false, () => {
    app = open()
    set_disk_fault(:full)
    app.type_text("e17.5\r\rq")
    expect app.wait_for_exit(5s) == 1 and app.terminal_output().contains(`"bars":[17500]`)
  })
}

test "a damaged book is left alone" with scenarios {
  whole = json.encode(sample_book())
  damaged = each(
    copy whole[..whole.size / 2],
    whole.replace(`"last_id":6`, `"last_id":2`),
    whole.replace(`"begun":[]`, `"begun":[[9,[]]]`),
  )
  scenarios.run(main, autostart: false, () => {
    write_file(book_file, damaged)
    result = run_command("")
    expect result.exit_code == 1 and result.stderr.contains("book.json is damaged")
    expect read_file(book_file) == damaged
  })
}

test "it says so if there's no terminal" with scenarios {
  scenarios.run(main, autostart: false, () => {
    result = run_command("")
    expect result.exit_code == 1 and result.stderr.contains("can't use the terminal")
  })
}

test "the terminal is put back after SIGTERM" with scenarios {
  scenarios.run(main, autostart: false, () => {
    app = open()
    app.signal(:term)
    expect app.wait_for_exit(10s) == 143 and app.terminal_output().contains("\x1b[?1049l")
  })
}

test "the cards that are printed follow a miss, from either command" with scenarios {
  scenarios.run(main, autostart: false, () => {
    write_file(book_file, json.encode(sample_book()))
    press(open(), "2\x1b[C m1\x1b[Bp", "ready to print: plates-data/cards-week-2.txt")
    printed = run_command("--cards 2")
    expect printed.exit_code == 0 and printed.stdout.contains("71.25    70")
    expect read_file("plates-data/cards-week-2.txt") == printed.stdout
  })
}

test "it says why there are no cards" with scenarios {
  scenarios.run(main, autostart: false, () => {
    expect run_command("--cards 1").stderr.contains("nothing is planned")
    write_file(book_file, json.encode(sample_book()))
    expect run_command("--cards 3")
      == scenarios.CommandResult { exit_code: 1, stderr: "plates: week 3 has no sessions\n" }
    app = open()
    set_disk_fault(:full)
    press(app, "p", "The cards weren't written")
  })
}
