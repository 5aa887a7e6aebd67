// Moves changes from the inbox into the books' queues.
//
// A file is first moved to state/taken, where editors can't replace it. Then it's judged, and is
// either queued by a plan, or refused.
//
// There's one way in for each kind of run. They differ in what they wait for, and in whether
// trouble ends the run: `collect_to_the_end`, `collect_for_sender` and `collect_for_sync`.
import io
import tasks
import ./accepted { Accepted }
import ./change_files { Invalid, Isbn }
import ./filed_names
import ./folder
import ./holdups { Holdups }
import ./inbox { Arrival }
import ./plans { Plan }
import ./refusals { Refusals }
import ./stores { StoreName }
import ./turns { Turn }

// `held_book` is one that another run was holding, so that a file had to wait.
data Summary { all_accepted: Bool = true, held_book: Isbn? = none }

// One turn's work. It waits up to `book_wait` for each book.
type Collection {
  stores: [StoreName],
  book_wait: Duration,
  accepted: Accepted = Accepted.new(),
  refusals: Refusals = Refusals.new(),
  holdups: Holdups = Holdups.new(),
  summary: Summary = Summary {},
}

// Takes every file that's ready, however long that takes, as the `collect` command does. It waits
// for a book between turns, so that no sender waits behind it. Returns false if a file was refused,
// or couldn't be moved.
pub fn collect_to_the_end(stores: [StoreName]) -> Bool {
  var all_accepted = true
  loop {
    summary = run_in_new_turn(stores, turn_wait: forever)
    if not summary.all_accepted { all_accepted = false }
    isbn = summary.held_book else return all_accepted
    folder.wait_for_book(isbn)
  }
}

// Takes every file that's ready, and whose books no other run is holding. Returns false if some of
// that wasn't done.
pub fn collect_for_sender(stores: [StoreName], turn_wait: Duration) -> Bool {
  completes(() => run_in_new_turn(stores, turn_wait))
}

// Takes every file that's ready, in the sync's own turn, which it keeps as it waits for a book.
// Returns false if some of that wasn't done.
pub fn collect_for_sync(turn: Turn, stores: [StoreName]) -> Bool {
  completes(() => run(turn, stores, book_wait: forever))
}

// Trouble with the inbox is only reported, so that it doesn't stop the deliveries or the sync.
fn completes<E: Shown>(collect: fn() -> Summary fails E) -> Bool {
  summary = collect() catch e {
    if not tasks.is_canceled() { Log.line("can't collect: {e}") }
    return false
  }

  summary.all_accepted and summary.held_book is none
}

// If another run still has its turn after `turn_wait`, the inbox is left to that one.
fn run_in_new_turn(stores: [StoreName], turn_wait: Duration) -> Summary {
  turn = turns.begin(turn_wait) catch io.Error { reason: :busy, .. } { return Summary {} }
  run(turn, stores, folder.book_patience)
}

fn run(_turn: Turn, stores: [StoreName], book_wait: Duration) -> Summary {
  claim before io.update(_, _, wait, _) { wait <= book_wait }

  var collection = Collection { stores, book_wait }
  collection.take_files() catch folder.Held(held) {
    Log.line("can't finish collecting yet: {held}")
    collection.summary.held_book = held.isbn
  }

  collection.summary
}

// What a stopped run has left is finished first, so that no file overtakes it.
fn Collection.take_files(edit self) {
  if plans.load_unfinished() is some(plan) { plans.carry_out(plan, @book_wait) }

  taken = io.Folder.open_to_edit(folder.taken_path)
  for name in taken.list_names() {
    // The run that moved it here may have been killed before the move reached the disk.
    taken.sync()
    io.sync(folder.inbox_path)
    @accept_or_refuse(taken, name)
  }

  for arrival in inbox.survey() {
    if @move_from_inbox(arrival, taken) { @accept_or_refuse(taken, arrival.name) }
  }
}

// Returns false if the file is left where it is, or has gone.
fn Collection.move_from_inbox(edit self, arrival: Arrival, taken: io.Folder) -> Bool {
  if arrival.readiness is :waiting(_) { return false }

  // If it were taken now, all the later files would have to wait with it.
  if arrival.readiness is :due(_, isbns) and @holdups.find(isbns, @book_wait) is some(held) {
    Log.line("left {arrival.name} in the inbox: {folder.Held { isbn: held }}")
    @summary.held_book = held
    return false
  }

  // A run may have been killed before its refusal reached the disk. After a power cut, that file
  // would be judged again, against the books as this one leaves them.
  io.sync(folder.refused_path)
  io.Folder.open_to_edit(folder.inbox_path)
      .rename_new(arrival.name, arrival.name, into: taken) catch e {
    if e.reason is :missing { return false }  // Its editor has taken it back.
    if e.reason is not :denied { fail e }
    Log.line("can't take {e}")
    @summary.all_accepted = false
    return false
  }

  true
}

// The file is read again here, because it may have been replaced since the survey.
fn Collection.accept_or_refuse(edit self, taken: io.Folder, name: Str) {
  // None of a file is queued until all of it has been checked, and none if it's refused.
  claim before plans.carry_out(plan, _) { plans.check(plan) returned _ }
  claim not (plans.carry_out called and Refusals.add called)

  // Nor is it queued if it was found among the accepted.
  claim before plans.carry_out(plan, _) { Accepted.has(_, plan.file) returned false }

  // A file isn't let go of until it has been accepted, now or earlier, or is among the refused.
  claim before io.Folder.remove(_, _, _) {
    plans.carry_out returned _ or Accepted.has returned true or Refusals.find_copy returned some(_)
  }

  // Nor is one read while it's known to be open, since what's written to it next would be lost.
  // That's so of every read but those in refused/.
  claim before io.Folder.read(place, read_name, _) {
    (any io.Folder.open_or_create(_) returned refused { refused.handle == place.handle })
      or any io.Folder.is_open_for_writing(_, asked) returned is_open {
        asked == read_name and is_open != true
      }
  }

  if taken.is_open_for_writing(name) == true {
    @refuse_unread(taken, name, "it was still open when it was collected")
    return
  }

  contents = taken.read(name) catch e {
    if e.reason is not :denied | :link | :is_folder | :not_file { fail e }
    @refuse_unread(taken, name, "it can't be read: {e.reason}")
    return
  }

  // Shared folders make copies, and a power cut during a move can leave a file under both names.
  file = filed_names.for_contents(name, contents)
  if @accepted.has(file) {
    Log.line("already accepted {file}")
  } else {
    plan = Plan { file, contents, stores: @stores }
    plans.check(plan) catch Invalid { reason } {
      @refusals.add(taken, name, file, contents, reason)
      @summary.all_accepted = false
      return
    }

    plans.carry_out(plan, @book_wait)
    @accepted.add(file)
  }

  taken.remove(name)
}

fn Collection.refuse_unread(edit self, taken: io.Folder, name: Str, reason: Str) {
  @refusals.add(taken, name, filed_names.for_unread(name), none, reason)
  @summary.all_accepted = false
}
