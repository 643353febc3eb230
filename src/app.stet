// The state of the interface, and what the coach can do to it. It knows nothing about the screen.
import ./book { Book }
import ./form { Form }

pub table Screen | title: Str | key: Char {
  members        | "Members"  | '3'
  gym            | "Gym"      | '4'
}

pub type Removal = member(Int)
pub data Notice { text: Text, is_problem: Bool = false }

pub type App {
  pub readonly book: Book,
  pub readonly has_unsaved_changes: Bool = false,
  // Why the last save failed, until one succeeds.
  pub readonly save_error: Text? = none,
  pub screen: Screen = :gym,
  pub member_row: Size = 0,
  pub form: Form? = none,
  // What the coach is being asked to confirm.
  pub removal: Removal? = none,
  // It's shown until the next key.
  pub notice: Notice? = none,
}

pub fn App.new(take book: Book) -> App { App { book } }

// The form closes, unless it has a problem to show.
pub fn App.submit_form(edit self) {
  filled = @form.take() else return
  saved = filled.submit(edit @book) catch problem {
    @form = Form { ..filled, problem }
    return
  }

  @book_changed()
  if filled.subject is :member(_) and saved is some(id) {
    @member_row = @book.roster().find(id) else panic("she has just been saved")
  }
}

pub fn App.selected_member(self) -> Int? { @book.roster().get(@member_row) }

pub fn App.confirm_removal(edit self) {
  removal = @removal.take() else return
  {
    match removal {
      :member(id) => @book.remove_member(id)
    }
  } catch refusal {
    return @warn(refusal.message)
  }

  @book_changed()
}

pub fn App.warn(edit self, text: Str) { @notice = Notice { text, is_problem: true } }

fn App.book_changed(edit self) { @has_unsaved_changes = true }

pub fn App.note_saved(edit self) { (@has_unsaved_changes, @save_error) = (false, none) }

pub fn App.note_save_failed(edit self, reason: Str) { @save_error = reason }
