// The outbox's own files, which are all in the working folder. No other module spells their paths.
import file_details
import io
import json
import system
import tasks
import ./books { Book }
import ./change_files { Isbn }
import ./stores { StoreName, Stores }

const stores_path: Path = "stores.json"

// Editors drop files in the inbox, and each ends up in one of the other two.
pub const inbox_path: Path = "inbox"
pub const accepted_path: Path = "accepted"
pub const refused_path: Path = "refused"

// What a collection is in the middle of: the file that it has taken, and its plan for queuing that.
pub const taken_path: Path = "state/taken"
pub const plan_path: Path = "state/plan.json"

// It's locked by the run whose turn it is to collect or sync.
pub const turn_path: Path = "state/intake.lock"

// There's a file for each book, and a lock for each book and store.
pub const books_path: Path = "state/books"
const locks_path: Path = "state/locks"

fn book_path(isbn: Isbn) -> Path { "{books_path}/{isbn}.json" }

fn lock_path(isbn: Isbn, store: StoreName) -> Path { "{locks_path}/{isbn}.{store}" }

// A file that was read, but whose contents make no sense.
pub data Damaged { file: Text, reason: Text }

pub Damaged is Shown {
  fn text(self) -> LogLine { system.unquoted_line("{@file}: {@reason}") }
}

// Another run is in the middle of saving this book, and has been for too long.
pub data Held { isbn: Isbn }

pub Held is Shown {
  fn text(self) -> LogLine { "another run is holding {@isbn}" }
}

// How long a run waits for a held book, if it has others to get on with. A save takes milliseconds,
// unless its run is suspended.
pub const book_patience = 3s

pub fn create() {
  io.make_folders(books_path)
  io.make_folders(locks_path)
  io.make_folders(taken_path)
}

// Returns false if there's no inbox, and it can't be made. Whatever already has its name is left
// alone, for the runs that read it to report.
pub fn create_inbox() -> Bool {
  is_there = io.exists(inbox_path) catch _ { true }
  if is_there { return true }
  io.make_folders(inbox_path) catch e {
    Log.line("{e}")
    return false
  }

  true
}

// Opens a folder that editors write to, so that links in it aren't followed. Returns none if it's
// yet to be made, but fails for a link to one that has gone, since that may have had files in it.
pub fn open_shared(path: Path) -> io.Folder? {
  io.Folder.open_to_read(path) catch e {
    if e.reason is not :missing { fail e }
    if file_details.metadata(path, follow: false)?.kind is some(:link) { fail e }
    return none
  }
}

pub fn load_stores() -> Stores {
  contents = io.read(stores_path)
  stores.parse(contents) catch e {
    // The error's own text hides the store's name, in case it's private.
    reason = if e.path.is_empty() { "{e}" } else { "{e.path}: {e.reason}" }
    fail Damaged { file: "{stores_path}", reason }
  }
}

// Takes the lock that a sender has throughout a delivery, or returns none if another one has it.
// The system releases it however that sender ends, so it's never left stale.
pub fn lock_pair(isbn: Isbn, store: StoreName) -> io.Lock? {
  claim if succeeds and result is some(lock) {
    any io.lock(path, _, is_shared) returned taken {
      path == lock_path(isbn, store) and not is_shared and taken.file == lock.file
    }
  }

  io.lock(lock_path(isbn, store), 0s) catch io.Error { reason: :busy, .. } { return none }
}

// Returns a name for a pair's lock that no other outbox on this machine has.
pub fn lock_identity(isbn: Isbn, store: StoreName) -> Text {
  path = lock_path(isbn, store)
  file = io.stat(path) else fail io.error(path, :missing)
  "{file.device} {file.inode} {isbn} {store}"
}

pub fn list_books() -> List<Isbn> {
  names = io.list_names(books_path) catch io.Error { reason: :missing, .. } { return [] }
  names.filter_map(name => book_named(name))
}

// Returns none for any other file in state/books, such as one that's being saved.
pub fn book_named(file: Str) -> Isbn? { Isbn.of(try file.strip_suffix(".json")) }

pub fn damaged_book(isbn: Isbn, reason: Str) -> Damaged {
  Damaged { file: "{book_path(isbn)}", reason }
}

fn encode_book(book: Book) -> List<u8> {
  // What's saved reads back as the same book, so a history carries on from one run to the next.
  claim every isbn: Isbn { decode_book(isbn, result) == book }

  json.encode(book).into_bytes()
}

fn decode_book(isbn: Isbn, saved: [u8]?) -> Book {
  json.decode_saved<Book>(saved else return Book.new()) catch e { fail damaged_book(isbn, "{e}") }
}

// A book's file is only ever replaced whole, so it can be read with no lock.
pub fn load_book(isbn: Isbn) -> Book {
  saved = io.read(book_path(isbn)) catch io.Error { reason: :missing, .. } { return Book.new() }
  decode_book(isbn, saved)
}

// Changes a book durably, and holds it meanwhile. Fails with Held if another run still has it after
// `wait`. `change` may be called more than once, and its last result is returned.
pub fn update_book<R: Owned, E>(
  isbn: Isbn,
  wait: Duration,
  change: readonly fn(edit Book) -> R fails E,
) -> R {
  claim before io.update(_, _, limit, _) { limit == wait }

  var outcome: R? = none
  io.update(book_path(isbn), wait: wait, saved => {
    var book = decode_book(isbn, saved)
    outcome = change(edit book)
    encode_book(book)
  }) catch io.Error { reason: :busy, .. } {
    fail Held { isbn }
  }

  take outcome else panic("an update that succeeds has called its function")
}

// Returns the books that may be held, far more quickly than `is_held` could try each one. A save
// has a hidden file that's named after its book, and one that was killed leaves that behind.
pub fn books_being_saved() -> Set<Isbn> {
  hidden = io.list_names(books_path).filter(name => name.starts_with("."))
  Set.of(hidden.filter_map(name => Isbn.of(name[1..].cut('.').0)))
}

// Whether another run holds the book for all of `wait`. Any other trouble is left for its update.
pub fn is_held(isbn: Isbn, wait: Duration) -> Bool {
  hold_for_a_moment(isbn, wait) catch e { return e.reason is :busy }
  false
}

// Waits until no other run holds the book. Any trouble is left for its update.
pub fn wait_for_book(isbn: Isbn) {
  hold_for_a_moment(isbn, forever) catch _ {}
}

data NothingToSave {}

// The lock that holds a book is inside `io.update`, so only an update can wait for it. This one
// fails on purpose once it has the lock. If it succeeded, it would flush the book, or create one.
fn hold_for_a_moment(isbn: Isbn, wait: Duration) {
  io.update(book_path(isbn), wait: wait, _ => fail NothingToSave {}) catch NothingToSave(_) {}
}

// One bad file doesn't stop the other books.
pub fn load_or_report(isbn: Isbn) -> Book? {
  load_book(isbn) catch e {
    if not tasks.is_canceled() { Log.line("{e}") }
    return none
  }
}
