// The books that a sender has passed over, because another run was holding them. They aren't waited
// for, or reported, a second time.
import ./change_files { Isbn }
import ./folder

pub type HeldBooks { isbns: Set<Isbn> = Set() }

pub fn HeldBooks.new() -> HeldBooks { HeldBooks {} }

pub fn HeldBooks.pass_over(edit self, isbn: Isbn) {
  @isbns.add(isbn)
  Log.line("passed over {isbn}: another run is holding it")
}

// Whether the book was passed over, and hasn't been let go. If it has, it's forgotten.
pub fn HeldBooks.is_still_held(edit self, isbn: Isbn) -> Bool {
  if @isbns.has(isbn) and folder.is_held(isbn, wait: 0s) { return true }
  @isbns.swap_remove(isbn)
  false
}
