// Delivers what's pending, one book and store at a time.
import system
import ./books { Outcome }
import ./change_files { Isbn }
import ./commands
import ./folder
import ./stores { Store, StoreName, Stores }

// Tries everything that's pending once. Returns false if anything was rejected or got no answer.
pub fn send_all(stores: Stores) -> Bool {
  var all_confirmed = true
  for isbn in folder.list_books() {
    for name, store in stores {
      is_confirmed = drain(isbn, name, store) catch folder.Damaged(e) {
        Log.line("{e}")
        false
      }

      if not is_confirmed { all_confirmed = false }
    }
  }

  all_confirmed
}

// Sends a pair's changes until none are left, one gets no answer, or another sender has the pair.
fn drain(isbn: Isbn, name: StoreName, store: Store) -> Bool {
  var all_confirmed = true

  // This looks again after each unlocking. So if another sender queued a change, and passed the
  // pair over because it was locked, that change isn't left behind.
  while folder.load_book(isbn).is_pending(name) {
    match deliver_next(isbn, name, store) else break {
      :confirmed => {}
      :rejected(_) => all_confirmed = false
      :no_answer(_) => return false
    }
  }

  all_confirmed
}

// Returns none if another sender has the pair, or has just sent what was pending.
fn deliver_next(isbn: Isbn, name: StoreName, store: Store) -> Outcome? {
  lock = try folder.lock_pair(isbn, name)

  // The attempt is on the disk before it's made. So no crash can make it look never attempted.
  delivery = try folder.update_book(isbn, (edit book) => book.start(name, store.accepts))
  outcome = commands.run(name, store, isbn, delivery, lock)

  now = Clock.now()
  if not folder.update_book(isbn, (edit book) => book.finish(name, delivery, outcome, now)) {
    fail folder.Damaged {
      file: "state/books/{isbn}.json",
      reason: "it was replaced during a delivery",
    }
  }

  ending = match outcome {
    :confirmed => "confirmed"
    :rejected(reason) => "rejected: {reason}"
    :no_answer(reason) => "no answer: {reason}"
  }

  Log.line(system.unquoted_line("{isbn} {name}: {delivery.change}: {ending}"))
  outcome
}
