// The walk that a sync and a prune make over the books, and the table that it ends with.
import io
import unicode
import ./books { Book }
import ./change_files { Isbn }
import ./folder

pub type Row = List<Text>

// `is_complete` is false if some of the work wasn't done, as when a book had to be left out.
pub data Report { rows: List<Row> = [], is_complete: Bool = true }

// Gathers each book's rows. One that fails is reported, and doesn't stop the others.
pub fn gather<E: Shown>(isbns: [Isbn], rows_for: fn(Isbn) -> List<Row> fails E) -> Report {
  var report = Report {}
  for isbn in isbns {
    rows = rows_for(isbn) catch e {
      Log.line("{e}")
      report.is_complete = false
      continue
    }

    report.rows.append(rows)
  }

  report
}

// Gathers the rows of a walk that saves books. They're all on the disk when it returns.
pub fn gather_and_flush<E: Shown>(
  isbns: [Isbn],
  rows_for: fn(Isbn) -> List<Row> fails E,
) -> Report {
  report = gather(isbns, rows_for)
  io.sync(folder.books_path)  // A run that was killed may have replaced a book without this.
  report
}

// Changes a book, and returns the rows that say how. No rows from `change` means no change.
pub fn update_if_needed(isbn: Isbn, change: readonly fn(edit Book) -> List<Row>) -> List<Row> {
  // Most books need nothing, and reading one is much quicker than updating it.
  var seen = folder.load_book(isbn)
  if change(edit seen).is_empty() { return [] }

  // Another run may have changed the book since, so it's judged again.
  folder.update_book(isbn, forever, change)
}

// Prints the table, and then the number of its rows.
pub fn Report.print(self, heading: Row, count_label: Str) {
  first: List<Row> = [heading]
  lines = unicode.format_table(first + @rows, [])
  io.with_stdout(add => add("{lines}{count_label}: {@rows.size}\n"))
}
