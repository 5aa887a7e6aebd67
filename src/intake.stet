// Moves changes from the inbox into the books' queues.
//
// A file is first moved to state/taken, where editors can't replace it. Then it's judged, and is
// either queued by a plan, or refused.
import io
import ./accepted { Accepted }
import ./change_files { Invalid, Isbn }
import ./filed_names
import ./folder
import ./holdups { Holdups }
import ./inbox
import ./plans { Plan }
import ./refusals { Refusals }
import ./stores { StoreName }
import ./turns { Turn }

pub const books_path: Path = "state/books"

// `held_book` is one that another run was holding, so that a file had to wait.
pub data Collection { all_accepted: Bool = true, held_book: Isbn? = none }

// Returns false if a file was refused, couldn't be moved, or has to wait for a book.
pub fn Collection.is_complete(self) -> Bool { @all_accepted and @held_book is none }

// Takes every file that's ready, and whose books no other run is holding. If another run is still
// collecting after `wait`, the inbox is left to that one.
pub fn collect(stores: [StoreName], wait: Duration) -> Collection {
  turn = turns.begin(wait) catch io.Error { reason: :busy, .. } { return Collection {} }
  collect_holding(turn, stores, folder.patience)
}

// Takes every file that's ready, however long that takes. It waits for a book between turns, so
// that no sender waits behind it. Returns false if a file was refused, or couldn't be moved.
pub fn collect_all(stores: [StoreName]) -> Bool {
  var all_accepted = true
  loop {
    collection = collect(stores, wait: forever)
    if not collection.all_accepted { all_accepted = false }
    isbn = collection.held_book else return all_accepted
    _ = folder.is_held(isbn, wait: forever)
  }
}

// Collects for a caller that has its turn, and waits up to `book_wait` for each book.
pub fn collect_holding(_turn: Turn, stores: [StoreName], book_wait: Duration) -> Collection {
  claim before io.update(_, _, wait, _) { wait <= book_wait }

  var collection = Collection {}
  collection.take_files(stores, book_wait) catch folder.Held(held) {
    Log.line("can't finish collecting yet: {held}")
    collection.held_book = held.isbn
  }

  collection
}

fn Collection.take_files(edit self, stores: [StoreName], book_wait: Duration) {
  if plans.load_unfinished() is some(plan) { plans.carry_out(plan, book_wait) }

  taken = io.Folder.open_to_edit("state/taken")
  var accepted = Accepted.new(), refusals = Refusals.new()
  for name in taken.list_names() {
    // The run that moved it here may have been killed before the move reached the disk.
    taken.sync()
    io.sync("inbox")
    if not accept_or_refuse(taken, name, stores, book_wait, edit accepted, edit refusals) {
      @all_accepted = false
    }
  }

  var holdups = Holdups.new()
  for arrival in inbox.survey() {
    if arrival.readiness is :waiting(_) { continue }

    // If it were taken now, all the later files would have to wait with it.
    if arrival.readiness is :due(_, isbns) and holdups.find(isbns, book_wait) is some(held) {
      Log.line("left {arrival.name} in the inbox: {folder.Held { isbn: held }}")
      @held_book = held
      continue
    }

    // A run may have been killed before its refusal reached the disk. After a power cut, that file
    // would be judged again, against the books as this one leaves them.
    io.sync("refused")
    io.Folder.open_to_edit("inbox").rename_new(arrival.name, arrival.name, into: taken) catch e {
      if e.reason is :missing { continue }  // Its editor has taken it back.
      if e.reason is not :denied { fail e }
      Log.line("can't take {e}")
      @all_accepted = false
      continue
    }

    if not accept_or_refuse(taken, arrival.name, stores, book_wait, edit accepted, edit refusals) {
      @all_accepted = false
    }
  }
}

// The file is read again here, because it may have been replaced since the survey.
fn accept_or_refuse(
  taken: io.Folder,
  name: Str,
  stores: [StoreName],
  book_wait: Duration,
  edit accepted: Accepted,
  edit refusals: Refusals,
) -> Bool {
  // None of a file is queued until all of it has been checked, and none if it's refused.
  claim before plans.carry_out(plan, _) { plans.check(plan) returned _ }
  claim not (plans.carry_out called and Refusals.add called)

  // Nor is it queued if it was found among the accepted.
  claim before plans.carry_out(plan, _) { Accepted.has(_, plan.file) returned false }

  // A file isn't let go of until it has been accepted, now or earlier, or is among the refused.
  claim before io.Folder.remove(_, _, _) {
    plans.carry_out returned _ or Accepted.has returned true or Refusals.find_copy returned some(_)
  }

  // Nor is one read while it's known to be open, since what's written to it next would be lost.
  // That's so of every read but those in refused/.
  claim before io.Folder.read(place, read_name, _) {
    (any io.Folder.open_or_create(_) returned refused { refused.handle == place.handle })
      or any io.Folder.is_open_for_writing(_, asked) returned is_open {
        asked == read_name and is_open != true
      }
  }

  if taken.is_open_for_writing(name) == true {
    refusals.add(
      taken,
      name,
      filed_names.for_unread(name),
      none,
      "it was still open when it was collected",
    )
    return false
  }

  contents = taken.read(name) catch e {
    if e.reason is not :denied | :link | :is_folder | :not_file { fail e }
    refusals.add(taken, name, filed_names.for_unread(name), none, "it can't be read: {e.reason}")
    return false
  }

  // Shared folders make copies, and a power cut during a move can leave a file under both names.
  file = filed_names.for_contents(name, contents)
  if accepted.has(file) {
    Log.line("already accepted {file}")
  } else {
    plan = Plan { file, contents, stores }
    plans.check(plan) catch Invalid { reason } {
      refusals.add(taken, name, file, contents, reason)
      return false
    }

    plans.carry_out(plan, book_wait)
    accepted.add(file)
  }

  taken.remove(name)
  true
}
