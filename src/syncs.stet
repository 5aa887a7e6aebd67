// Brings one store up to date: queues what it's missing, and prints a table of that.
import io
import unicode
import ./books { Book }
import ./change_files { ChangeFile, Isbn }
import ./folder
import ./intake
import ./plans { Plan }
import ./status
import ./stores { StoreName }
import ./turns

pub data Request {
  store: StoreName,
  like: StoreName?,
  is_all: Bool,
  // If it's empty, the sync is for every book that isn't in `except`.
  only: Set<Isbn>,
  except: Set<Isbn>,
}

type Row = List<Text>

// `is_complete` is false if a file was refused, or a book had to be left out.
type Report { rows: List<Row> = [], is_complete: Bool = true }

// A file that a run has begun to queue and not finished, so only some of its books may have it.
type Unfinished { plan: Plan, changes: ChangeFile }

data PartlyCollected { isbn: Isbn }

PartlyCollected is Shown {
  fn text(self) -> LogLine {
    "left out {@isbn}: a file that changes it is still being collected"
  }
}

const heading: Row = ["ISBN", "TITLE", "WHY", "CHANGE"]

// Collects, and then queues what the store is missing. Returns false if some of that wasn't done.
pub fn run(request: Request, stores: [StoreName]) -> Bool {
  report = queue(request, stores)
  report.print("books queued")
  report.is_complete
}

// Prints what would be queued as things stand. Returns false if a book had to be left out.
pub fn dry_run(request: Request) -> Bool {
  claim never uses files except [files.read, io.File.lock]

  report = turns.between_turns(() => preview(request))
  report.print("books to queue")
  report.is_complete
}

fn queue(request: Request, stores: [StoreName]) -> Report {
  // No book is changed before its turn has begun, or while a file that changes it is unfinished.
  claim before queue_book(_, isbn) {
    turns.begin returned _ and any unfinished_file() returned file { file?.has(isbn) != true }
  }

  // Nor is one that the request leaves out.
  claim before queue_book(_, isbn) {
    not request.except.has(isbn) and (request.only.size == 0 or request.only.has(isbn))
  }

  // The books are on the disk before it ends.
  claim after queue_book(_, _) returned _ { io.sync(folder.books_path) called }
  claim if succeeds { io.sync(folder.books_path) returned _ }

  // It lasts to the end, so that no file is collected between one book and the next.
  turn = turns.begin(forever)
  is_collected = intake.collect_for_sync(turn, stores)

  // A file whose refusal wasn't on the disk would be judged again, against what this has queued.
  io.sync(folder.refused_path)
  io.sync(folder.taken_path)

  unfinished = unfinished_file()
  report = request.visit(folder.list_books(), isbn => {
    if unfinished?.has(isbn) == true { fail PartlyCollected { isbn } }
    queue_book(request, isbn)
  })

  io.sync(folder.books_path)  // A sync that was killed may have replaced a book without this.
  Report { ..report, is_complete: report.is_complete and is_collected }
}

fn preview(request: Request) -> Report {
  // Some books may have this file's changes already, so the others are read as if they had too.
  unfinished = unfinished_file()
  isbns = Set.of(folder.list_books() + (unfinished?.changes.edits.keys() else [])).keys().sorted()
  request.visit(isbns, isbn => {
    var book = folder.load_book(isbn)
    if unfinished is some(file) { book = file.plan.applied_to(file.changes, isbn, book) }
    request.apply(isbn, edit book)
  })
}

fn unfinished_file() -> Unfinished? {
  plan = try plans.load_unfinished()
  Unfinished { changes: plan.changes(), plan }
}

fn Unfinished.has(self, isbn: Isbn) -> Bool { @changes.edits.has(isbn) }

// Gathers the rows of the books that the request covers. One that fails doesn't stop the others.
fn Request.visit<E: Shown>(self, isbns: [Isbn], row_for: fn(Isbn) -> Row? fails E) -> Report {
  var report = Report {}
  for isbn in isbns {
    if not @covers(isbn) { continue }
    row = row_for(isbn) catch e {
      Log.line("{e}")
      report.is_complete = false
      continue
    }

    if row is some(cells) { report.rows.push(cells) }
  }

  report
}

// Returns the book's row of the table, or none if the store isn't missing it.
fn queue_book(request: Request, isbn: Isbn) -> Row? {
  // Most books need nothing, and reading one is much quicker than updating it.
  var seen = folder.load_book(isbn)
  if request.apply(isbn, edit seen) is none { return none }

  // A sender may have changed the book since, so it's judged again.
  folder.update_book(isbn, forever, (edit book) => request.apply(isbn, edit book))
}

fn Request.covers(self, isbn: Isbn) -> Bool {
  (@only.is_empty() or @only.has(isbn)) and not @except.has(isbn)
}

// Syncs a book, and returns its row if anything was queued. That's then all that is waiting.
fn Request.apply(self, isbn: Isbn, edit book: Book) -> Row? {
  why = try book.sync(@store, @like, @is_all)
  pair = book.pairs[@store]
  [isbn, pair.wanted?.title else status.title(pair), why.name, status.waiting(pair)]
}

fn Report.print(self, label: Str) {
  rows: List<Row> = [heading]
  io.with_stdout(add => add("{unicode.format_table(rows + @rows, [])}{label}: {@rows.size}\n"))
}
