// The forms that the coach fills in, and what each does to the book.
import ./book { Book }
import ./gym { Gym }
import ./notation { Unreadable }
import ./targets { Cut, Rule, Start }
import ./units { percent }

pub type Subject = equipment | rule

pub data Field { label: Text, example: Text, value: Text }
pub data Problem { field: Size, message: Text }
pub data Form { subject: Subject, title: Text, fields: List<Field>, problem: Problem? = none }

pub fn for_equipment(gym: Gym) -> Form {
  Form {
    subject: :equipment,
    title: "What the gym owns",
    fields: [
      Field { label: "Bars (kg)", example: "20, 15, 15, 10", value: notation.write_bars(gym.bars) },
      Field {
        label: "Plates (kg x count)",
        example: "20x4, 10x4, 5x6, 2.5x4, 1.25x2",
        value: notation.write_plates(gym.plates),
      },
    ],
  }
}

table start_word(start: Start) -> Str {
  :next_set     => "set"
  :next_session => "session"
}

pub fn for_rule(rule: Rule) -> Form {
  Form {
    subject: :rule,
    title: "After a missed set",
    fields: [
      Field { label: "Lower targets by", example: "5%", value: percent(rule.cut) },
      Field { label: "From her next", example: "set, or session", value: start_word(rule.start) },
    ],
  }
}

// Changes the book, or else fails with the first field that's wrong and leaves the book alone.
pub fn Form.submit(self, edit book: Book) {
  match @subject {
    :equipment => book.set_gym(Gym {
      bars: @read(0, notation.read_bars),
      plates: @read(1, notation.read_plates),
    })
    :rule => book.set_rule(Rule { cut: @read(0, read_cut), start: @read(1, read_start) })
  }
}

fn Form.read<T: Owned>(self, field: Size, reader: fn(Str) -> T fails Unreadable) -> T {
  reader(@fields[field].value) catch e { fail Problem { field, message: e.message } }
}

fn read_cut(text: Str) -> Cut {
  Cut.of(notation.read_percent(text))
    else fail Unreadable { message: "The cut has to be under 100%." }
}

fn read_start(text: Str) -> Start {
  Start.all.first_where(start => start_word(start) == text.trim().lower_ascii())
    else fail Unreadable { message: "Type set or session." }
}
