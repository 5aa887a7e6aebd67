// Finds the files that have to stay in the inbox, because another run is holding a book.
import ./change_files { Isbn }
import ./folder

// It lasts for one collection.
pub type Holdups {
  // It's only listed once there's a file to take.
  being_saved: Set<Isbn>? = none,
  // The books of the files that were left, each with the held book that it's waiting for.
  behind: Map<Isbn, Isbn> = Map(),
}

pub fn Holdups.new() -> Holdups { Holdups {} }

// Returns the held book that the next file has to wait for, if there is one. A file never overtakes
// one that it shares a book with, since that would then be out of date.
pub fn Holdups.find(edit self, isbns: [Isbn], book_wait: Duration) -> Isbn? {
  if @being_saved is none { @being_saved = folder.books_being_saved() }
  held = if isbns.first_where(isbn => @behind.has(isbn)) is some(common) {
    copy @behind[common]
  } else {
    suspects = isbns.filter(isbn => @being_saved?.has(isbn) == true)
    copy try suspects.first_where(isbn => folder.is_held(isbn, book_wait))
  }

  for isbn in isbns { @behind[isbn] = held }
  held
}
