// Removes finished rows from the status, and prints a table of them.
//
// A prune changes nothing that a collection, a sync or a sender decides by, so it takes no lock but
// the one for saving a book.
import io
import ./books { Book }
import ./change_files { Isbn }
import ./folder
import ./stores { StoreName }
import ./walks { Row }

const heading: Row = ["ISBN", "STORE"]

// Returns false if a book had to be left out.
pub fn run(only_store: StoreName?) -> Bool {
  // It sends nothing, and the books are on the disk before it succeeds.
  claim never uses programs
  claim if succeeds { io.sync(folder.books_path) returned _ }

  report = walks.gather_and_flush(folder.list_books(), isbn => {
    walks.update_if_needed(isbn, (edit book) => prune_book(isbn, edit book, only_store))
  })

  report.print(heading, "rows removed")
  report.is_complete
}

// Returns a row for each one that was removed.
fn prune_book(isbn: Isbn, edit book: Book, only_store: StoreName?) -> List<Row> {
  book.prune(only_store).map(store => [isbn, store])
}
