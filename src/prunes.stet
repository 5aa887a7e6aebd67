// Removes finished rows from the status, and prints a table of them.
//
// A prune changes nothing that a collection, a sync or a sender decides by, so it takes no lock but
// the one for saving a book.
import io
import unicode
import ./change_files { Isbn }
import ./folder
import ./stores { StoreName }

const heading: List<Text> = ["ISBN", "STORE"]

// Returns false if a book had to be left out.
pub fn run(only_store: StoreName?) -> Bool {
  // It sends nothing, and the books are on the disk before it succeeds.
  claim never uses programs
  claim if succeeds { io.sync(folder.books_path) returned _ }

  var rows: List<List<Text>> = [heading], is_complete = true
  for isbn in folder.list_books() {
    removed = prune_book(isbn, only_store) catch e {
      Log.line("{e}")
      is_complete = false
      continue
    }

    for store in removed { rows.push([isbn, store]) }
  }

  io.sync(folder.books_path)  // A prune that was killed may have replaced a book without this.
  io.with_stdout(add => add("{unicode.format_table(rows, [])}rows removed: {rows.size - 1}\n"))
  is_complete
}

// Returns the stores whose rows were removed.
fn prune_book(isbn: Isbn, only_store: StoreName?) -> List<StoreName> {
  // Most books have no finished row, and reading one is much quicker than updating it.
  var seen = folder.load_book(isbn)
  if seen.prune(only_store).is_empty() { return [] }

  // Another run may have changed the book since, so it's judged again.
  folder.update_book(isbn, forever, (edit book) => book.prune(only_store))
}
