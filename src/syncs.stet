// Brings one store up to date: queues what it's missing, and prints a table of that.
import io
import unicode
import ./books { Book }
import ./change_files { Isbn }
import ./folder
import ./intake
import ./status
import ./stores { StoreName }

pub data Request {
  store: StoreName,
  like: StoreName?,
  is_all: Bool,
  // If it's empty, the sync is for every book that isn't in `except`.
  only: Set<Isbn>,
  except: Set<Isbn>,
}

// `is_complete` is false if a file was refused, or a book had to be left out.
type Report { rows: List<List<Text>> = [], is_complete: Bool = true }

const heading: List<Text> = ["ISBN", "TITLE", "WHY", "CHANGE"]

// Collects, and then queues what the store is missing. Returns false if some of that wasn't done.
pub fn run(request: Request, stores: [StoreName]) -> Bool {
  report = queue(request, stores)
  report.print("books queued")
  report.is_complete
}

fn queue(request: Request, stores: [StoreName]) -> Report {
  // It's held to the end, so that no file is collected between one book and the next.
  lock = intake.lock(forever)
  var report = Report {}
  report.is_complete = intake.collect_holding(lock, stores) catch e {
    Log.line("can't collect: {e}")
    false
  }

  // A file whose refusal wasn't on the disk would be judged again, against what this has queued.
  io.sync("refused")

  unfinished = intake.unfinished_books()
  for isbn in folder.list_books() {
    if not request.covers(isbn) { continue }
    if unfinished.has(isbn) {
      Log.line("left out {isbn}: a file that changes it is still being collected")
      report.is_complete = false
      continue
    }

    row = queue_book(request, isbn) catch e {
      Log.line("{e}")
      report.is_complete = false
      continue
    }

    if row is some(cells) { report.rows.push(cells) }
  }

  io.sync("state/books")  // A sync that was killed may have replaced a book without this.
  report
}

// Returns the book's row of the table, or none if the store isn't missing it.
fn queue_book(request: Request, isbn: Isbn) -> List<Text>? {
  // Most books need nothing, and reading one is much quicker than updating it.
  var seen = folder.load_book(isbn)
  if request.apply(isbn, edit seen) is none { return none }

  // A sender may have changed the book since, so it's judged again.
  folder.update_book(isbn, (edit book) => request.apply(isbn, edit book))
}

fn Request.covers(self, isbn: Isbn) -> Bool {
  (@only.is_empty() or @only.has(isbn)) and not @except.has(isbn)
}

// Syncs a book, and returns its row if anything was queued. That's then all that is waiting.
fn Request.apply(self, isbn: Isbn, edit book: Book) -> List<Text>? {
  why = try book.sync(@store, @like, @is_all)
  pair = book.pairs[@store]
  [isbn, pair.wanted?.title else status.title(pair), why.name, status.waiting(pair)]
}

fn Report.print(self, label: Str) {
  rows: List<List<Text>> = [heading]
  io.with_stdout(add => add("{unicode.format_table(rows + @rows, [])}{label}: {@rows.size}\n"))
}
