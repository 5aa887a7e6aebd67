// Brings one store up to date: queues what it's missing, and prints a table of that.
import io
import ./books { Book }
import ./change_files { ChangeFile, Isbn }
import ./folder
import ./intake
import ./plans { Plan }
import ./status
import ./stores { StoreName }
import ./turns
import ./walks { Report, Row }

pub data Request {
  store: StoreName,
  like: StoreName?,
  is_all: Bool,
  // If it's empty, the sync is for every book that isn't in `except`.
  only: Set<Isbn>,
  except: Set<Isbn>,
}

// A file that a run has begun to queue and not finished, so only some of its books may have it.
type Unfinished { plan: Plan, changes: ChangeFile }

data PartlyCollected { isbn: Isbn }

PartlyCollected is Shown {
  fn text(self) -> LogLine {
    "left out {@isbn}: a file that changes it is still being collected"
  }
}

const heading: Row = ["ISBN", "TITLE", "WHY", "CHANGE"]

// Collects, and then queues what the store is missing. Returns false if some of that wasn't done.
pub fn run(request: Request, stores: [StoreName]) -> Bool {
  report = queue(request, stores)
  report.print(heading, "books queued")
  report.is_complete
}

// Prints what would be queued as things stand. Returns false if a book had to be left out.
pub fn dry_run(request: Request) -> Bool {
  claim never uses files except [files.read, io.File.lock]

  report = turns.between_turns(() => preview(request))
  report.print(heading, "books to queue")
  report.is_complete
}

fn queue(request: Request, stores: [StoreName]) -> Report {
  // No book is changed before its turn has begun, or while a file that changes it is unfinished.
  claim before walks.update_if_needed(isbn, _) {
    turns.begin returned _ and any unfinished_file() returned file { file?.has(isbn) != true }
  }

  // Nor is one that the request leaves out.
  claim before walks.update_if_needed(isbn, _) {
    not request.except.has(isbn) and (request.only.size == 0 or request.only.has(isbn))
  }

  // The books are on the disk before it ends.
  claim after walks.update_if_needed(_, _) returned _ { io.sync(folder.books_path) called }
  claim if succeeds { io.sync(folder.books_path) returned _ }

  // It lasts to the end, so that no file is collected between one book and the next.
  turn = turns.begin(forever)
  is_collected = intake.collect_for_sync(turn, stores)

  // A file whose refusal wasn't on the disk would be judged again, against what this has queued.
  io.sync(folder.refused_path)
  io.sync(folder.taken_path)

  unfinished = unfinished_file()
  report = walks.gather_and_flush(request.covered(folder.list_books()), isbn => {
    if unfinished?.has(isbn) == true { fail PartlyCollected { isbn } }
    walks.update_if_needed(isbn, (edit book) => sync_book(isbn, edit book, request))
  })

  Report { ..report, is_complete: report.is_complete and is_collected }
}

fn preview(request: Request) -> Report {
  // Some books may have this file's changes already, so the others are read as if they had too.
  unfinished = unfinished_file()
  isbns = Set.of(folder.list_books() + (unfinished?.changes.edits.keys() else [])).keys().sorted()
  walks.gather(request.covered(isbns), isbn => {
    var book = folder.load_book(isbn)
    if unfinished is some(file) { book = file.plan.applied_to(file.changes, isbn, book) }
    sync_book(isbn, edit book, request)
  })
}

fn unfinished_file() -> Unfinished? {
  plan = try plans.load_unfinished()
  Unfinished { changes: plan.changes(), plan }
}

fn Unfinished.has(self, isbn: Isbn) -> Bool { @changes.edits.has(isbn) }

fn Request.covered(self, isbns: [Isbn]) -> List<Isbn> {
  isbns.filter(isbn => (@only.is_empty() or @only.has(isbn)) and not @except.has(isbn))
}

// Returns the book's row if anything was queued. That's then all that is waiting.
fn sync_book(isbn: Isbn, edit book: Book, request: Request) -> List<Row> {
  why = book.sync(request.store, request.like, request.is_all) else return []
  pair = book.pairs[request.store]
  [[isbn, pair.wanted?.title else status.title(pair), why.name, status.waiting(pair)]]
}
