// The state of the interface, and what the coach can do to it. It knows nothing about the screen.
import ./book { Book }
import ./form { Form }

pub type App { pub readonly book: Book, pub form: Form? = none }

pub fn App.new(take book: Book) -> App { App { book } }

// The form closes, unless it has a problem to show.
pub fn App.submit_form(edit self) {
  filled = @form.take() else return
  filled.submit(edit @book) catch problem {
    @form = Form { ..filled, problem }
    return
  }
}
