// The outbox's own files, which are all in the working folder.
import file_details
import io
import json
import system
import tasks
import ./books { Book }
import ./change_files { Isbn }
import ./stores { StoreName, Stores }

// A file that was read, but whose contents make no sense.
pub data Damaged { file: Text, reason: Text }

pub Damaged is Shown {
  fn text(self) -> LogLine { system.unquoted_line("{@file}: {@reason}") }
}

// Another run is in the middle of saving this book, and has been for too long.
pub data Held { isbn: Isbn }

pub Held is Shown {
  fn text(self) -> LogLine { "another run is holding {@isbn}" }
}

// How long a sender waits for a book. A save takes milliseconds, unless its run is suspended.
pub const patience = 3s

pub fn create() {
  io.make_folders("state/books")
  io.make_folders("state/locks")
  io.make_folders("state/taken")
}

// Returns false if there's no inbox, and it can't be made. Whatever already has its name is left
// alone, for the runs that read it to report.
pub fn create_inbox() -> Bool {
  is_there = io.exists("inbox") catch _ { true }
  if is_there { return true }
  io.make_folders("inbox") catch e {
    Log.line("{e}")
    return false
  }

  true
}

// Opens a folder that editors write to, so that links in it aren't followed. Returns none if it's
// yet to be made, but fails for a link to one that has gone, since that may have had files in it.
pub fn open_shared(path: Path) -> io.Folder? {
  io.Folder.open_to_read(path) catch e {
    if e.reason is not :missing { fail e }
    if file_details.metadata(path, follow: false)?.kind is some(:link) { fail e }
    return none
  }
}

pub fn load_stores() -> Stores {
  contents = io.read("stores.json")
  stores.parse(contents) catch e {
    // The error's own text hides the store's name, in case it's private.
    reason = if e.path.is_empty() { "{e}" } else { "{e.path}: {e.reason}" }
    fail Damaged { file: "stores.json", reason }
  }
}

fn lock_path(isbn: Isbn, store: StoreName) -> Path { "state/locks/{isbn}.{store}" }

// Takes the lock that a sender has throughout a delivery, or returns none if another one has it.
// The system releases it however that sender ends, so it's never left stale.
pub fn lock_pair(isbn: Isbn, store: StoreName) -> io.Lock? {
  claim if succeeds and result is some(lock) {
    any io.lock(path, _, is_shared) returned taken {
      path == lock_path(isbn, store) and not is_shared and taken.file == lock.file
    }
  }

  io.lock(lock_path(isbn, store), 0s) catch io.Error { reason: :busy, .. } { return none }
}

// Returns a name for a pair's lock that no other outbox on this machine has.
pub fn lock_identity(isbn: Isbn, store: StoreName) -> Text {
  path = lock_path(isbn, store)
  file = io.stat(path) else fail io.error(path, :missing)
  "{file.device} {file.inode} {isbn} {store}"
}

pub fn list_books() -> List<Isbn> {
  names = io.list_names("state/books") catch io.Error { reason: :missing, .. } { return [] }
  names.filter_map(name => book_named(name))
}

// Returns none for any other file in state/books, such as one that's being saved.
pub fn book_named(file: Str) -> Isbn? { Isbn.of(try file.strip_suffix(".json")) }

fn book_path(isbn: Isbn) -> Path { "state/books/{isbn}.json" }

fn encode_book(book: Book) -> List<u8> {
  // What's saved reads back as the same book, so a history carries on from one run to the next.
  claim every isbn: Isbn { decode_book(isbn, result) == book }

  json.encode(book).into_bytes()
}

fn decode_book(isbn: Isbn, saved: [u8]?) -> Book {
  json.decode_saved<Book>(saved else return Book.new()) catch e {
    fail Damaged { file: "state/books/{isbn}.json", reason: "{e}" }
  }
}

// A book's file is only ever replaced whole, so it can be read with no lock.
pub fn load_book(isbn: Isbn) -> Book {
  saved = io.read(book_path(isbn)) catch io.Error { reason: :missing, .. } { return Book.new() }
  decode_book(isbn, saved)
}

// Changes a book durably, and holds it meanwhile. Fails with Held if another run still has it after
// `wait`. `change` may be called more than once, and its last result is returned.
pub fn update_book<R: Owned, E>(
  isbn: Isbn,
  wait: Duration,
  change: readonly fn(edit Book) -> R fails E,
) -> R {
  claim before io.update(_, _, limit, _) { limit == wait }

  var outcome: R? = none
  io.update(book_path(isbn), wait: wait, saved => {
    var book = decode_book(isbn, saved)
    outcome = change(edit book)
    encode_book(book)
  }) catch io.Error { reason: :busy, .. } {
    fail Held { isbn }
  }

  take outcome else panic("an update that succeeds has called its function")
}

// Returns the books that may be held, far more quickly than `is_held` could try each one. A save
// has a hidden file that's named after its book, and one that was killed leaves that behind.
pub fn books_being_saved() -> Set<Isbn> {
  hidden = io.list_names("state/books").filter(name => name.starts_with("."))
  Set.of(hidden.filter_map(name => Isbn.of(name[1..].cut('.').0)))
}

data NothingToSave {}

// Whether another run holds the book for all of `wait`. Any other trouble is left for its update.
pub fn is_held(isbn: Isbn, wait: Duration) -> Bool {
  io.update(book_path(isbn), wait: wait, _ => fail NothingToSave {}) catch e {
    return e is io.Error(io.Error { reason: :busy, .. })
  }

  false
}

// One bad file doesn't stop the other books.
pub fn load_or_report(isbn: Isbn) -> Book? {
  load_book(isbn) catch e {
    if not tasks.is_canceled() { Log.line("{e}") }
    return none
  }
}
