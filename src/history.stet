// What a member has lifted, and what it did to her working best.
import ./book { Book }
import ./cards
import ./station { Record }
import ./targets { whole_session }
import ./units { kg, percent }

pub type Row = session(Text) | set(Text) | cut(Text) | rise(Text)

// The latest session comes first, with its sets in their order.
pub fn rows(book: Book, member: Int) -> List<Row> {
  var all = List<Row>()
  for id in reverse book.timetable() {
    records = book.records_of(id, member).sorted_by(record => record.turn.set.number)
    if records.is_empty() { continue }
    session = book.session(id)
    all.push(:session("Week {session.week}, day {session.day}: {session.lift}"))
    for record in records {
      all.push(:set(set_text(record)))
      if change_row(book, id, member, record.turn.set.number) is some(cut) { all.push(cut) }
    }

    if change_row(book, id, member, whole_session) is some(rise) { all.push(rise) }
  }

  all
}

fn set_text(record: Record) -> Text {
  set = record.turn.set
  number = "{set.number}".pad_end(3)
  load = cards.load_with_unit(record.turn).pad_start(11)
  "Set {number} {load} x {cards.reps_text(set, record.reps()).pad_end(8)} {record.outcome.name}"
}

fn change_row(book: Book, id: Int, member: Int, set: Int) -> Row? {
  (effect, grams) = try book.change_at(id, member, set)
  leaving = "leaving a working best of {kg(grams)} kg"
  match effect {
    :cut(by, _) => :cut("Cut of {percent(by)}, {leaving}")
    :rise(by, _) => :rise("Rise of up to {percent(by)}, {leaving}")
  }
}
