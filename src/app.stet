// The state of the interface, and what the coach can do to it. It knows nothing about the screen.
import ./book { Book }
import ./form { Form }

pub type App {
  pub readonly book: Book,
  pub readonly has_unsaved_changes: Bool = false,
  // Why the last save failed, until one succeeds.
  pub readonly save_error: Text? = none,
  pub form: Form? = none,
}

pub fn App.new(take book: Book) -> App { App { book } }

// The form closes, unless it has a problem to show.
pub fn App.submit_form(edit self) {
  filled = @form.take() else return
  filled.submit(edit @book) catch problem {
    @form = Form { ..filled, problem }
    return
  }

  @book_changed()
}

fn App.book_changed(edit self) { @has_unsaved_changes = true }

pub fn App.note_saved(edit self) { (@has_unsaved_changes, @save_error) = (false, none) }

pub fn App.note_save_failed(edit self, reason: Str) { @save_error = reason }
