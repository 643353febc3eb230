// The coach's folder, which holds her book and the cards that she has printed.
import io
import json
import ./book { Book }

pub data Failure { message: LogLine }

// Keeps a second copy of the program out, since each would overwrite the other's records.
pub fn claim_folder(folder: Path) -> io.Lock {
  {
    io.make_folders(folder)
    io.lock("{folder}/", 0s)
  } catch e {
    if e.reason is :busy {
      fail Failure { message: "that folder is open in another window" }
    }

    fail Failure { message: "can't open the folder: {e}" }
  }
}

// Returns none if nothing has been saved there yet.
pub fn load(folder: Path) -> Book? {
  saved = io.read("{folder}/book.json") catch e {
    if e.reason is :missing { return none }
    fail Failure { message: "can't read the book: {e}" }
  }

  var book = json.decode_saved<Book>(saved) catch e {
    fail Failure { message: "book.json is damaged: {e}" }
  }

  if not book.has_valid_ids() {
    fail Failure { message: "book.json is damaged: its ids don't match" }
  }

  book.settle_bars()  // An older book may have a session on a bar that's gone.
  book
}

pub fn save(folder: Path, book: Book) { io.save("{folder}/book.json", json.encode(book)) }

// Returns the file's path.
pub fn save_cards(folder: Path, week: Int, cards: Str) -> Path {
  path: Path = "{folder}/cards-week-{week}.txt"
  io.save(path, cards)
  path
}
