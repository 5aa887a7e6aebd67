// Queues all of one file's changes, or none of them.
//
// If all its changes are possible, a plan is saved, and from then on the file will be accepted
// whatever happens. Each book remembers the last file that changed it, so a plan can be carried out
// again after a crash.
import io
import json { Json }
import ./books { Book }
import ./change_files { ChangeFile, Invalid, Isbn }
import ./folder
import ./stores { StoreName }

// It has its own list of stores, since the operator's may change before a crashed run is finished.
pub data Plan { file: Text, contents: List<u8>, stores: List<StoreName> }

Plan is Json { is_saved = true }

// Fails with Invalid unless the whole plan can be carried out. Senders can't change that meanwhile,
// since it doesn't depend on what has been delivered.
pub fn check(plan: Plan) {
  // A file isn't accepted before its date.
  claim if succeeds and change_files.parse(plan.contents) returns file {
    any Clock.now() returned now { file.date <= now }
  }

  // Nor unless each of its books has been loaded, and none has refused its edits.
  claim if succeeds and change_files.parse(plan.contents) returns file {
    Book.with_edits never failed
      and Book.with_edits.calls.size == file.edits.size
      and every isbn, _ in file.edits { folder.load_book(isbn) returned _ }
  }

  changes = change_files.parse(plan.contents)
  if changes.date > Clock.now() { fail Invalid { reason: "it's dated {changes.date}" } }

  for isbn, edits in changes.edits {
    book = folder.load_book(isbn) catch folder.Damaged(e) { fail Invalid { reason: "{e}" } }

    _ = book.with_edits(plan.file, changes.date, edits, plan.stores) catch refusal {
      fail Invalid { reason: "{isbn}: {refusal}" }
    }
  }
}

fn damaged_plan(reason: Str) -> folder.Damaged {
  folder.Damaged { file: "{folder.plan_path}", reason }
}

// Returns the plan of a file that a run has begun to queue and not finished.
pub fn load_unfinished() -> Plan? {
  saved = io.read(folder.plan_path) catch io.Error { reason: :missing, .. } { return none }
  json.decode_saved<Plan>(saved) catch e { fail damaged_plan("{e}") }
}

pub fn Plan.changes(self) -> ChangeFile {
  change_files.parse(@contents) catch e { fail damaged_plan(e.reason) }
}

// Returns a book as the plan leaves it. `changes` are the plan's own, which are slow to parse
// again.
pub fn Plan.applied_to(self, changes: ChangeFile, isbn: Isbn, book: Book) -> Book {
  edits = changes.edits.get(isbn) else return book
  book.with_edits(@file, changes.date, edits, @stores) catch refusal {
    fail damaged_plan("{isbn}: {refusal}")
  }
}

// Queues a checked plan's changes, and files it among the accepted.
pub fn carry_out(plan: Plan, book_wait: Duration) {
  // The plan is on the disk before any book changes, and stays until all of them are there too.
  claim before folder.update_book(_, _, _) { io.save(folder.plan_path, _, _) returned _ }
  claim before folder.update_book(_, _, _) { io.sync never called }
  claim before io.remove(_, _) {
    io.sync(folder.books_path) returned _ and folder.update_book never failed
  }

  changes = plan.changes()

  // An unfinished plan is saved again too, since its first save may not have reached the disk.
  io.save(folder.plan_path, json.encode(plan))

  for isbn, _ in changes.edits {
    folder.update_book(isbn, book_wait, (edit book) => {
      book = plan.applied_to(changes, isbn, book)
    })
  }

  io.sync(folder.books_path)  // A run that was killed may have replaced a book without this.
  io.make_folders(folder.accepted_path)
  io.save("{folder.accepted_path}/{plan.file}", plan.contents)
  io.remove(folder.plan_path)
  Log.line("accepted {plan.file}")
}
