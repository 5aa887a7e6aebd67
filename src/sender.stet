// Delivers what's pending, one book and store at a time.
import system
import tasks
import ./agenda { Agenda }
import ./books { Outcome }
import ./change_files { Isbn }
import ./commands
import ./folder
import ./intake
import ./stores { Store, StoreName, Stores }

// Collects, and then tries everything that's pending once. Returns false if anything was refused,
// was rejected, got no answer or couldn't be tried.
pub fn send_once(stores: Stores, only_store: Str?) -> Bool {
  var agenda = Agenda.new(), all_confirmed = collect(stores)
  for isbn in folder.list_books() {
    book = folder.load_book(isbn) catch e {
      Log.line("{e}")
      all_confirmed = false
      continue
    }

    for name, _ in stores {
      if (only_store else name) == name and book.is_pending(name) { agenda.add(isbn, name) }
    }
  }

  while not tasks.is_canceled() and agenda.take_next() is some((isbn, name)) {
    started = Clock.monotonic()
    is_confirmed = drain(isbn, name, stores[name]) catch e {
      Log.line("{e}")
      false
    }

    agenda.charge(name, Clock.monotonic() - started)
    if not is_confirmed { all_confirmed = false }
  }

  all_confirmed
}

// Trouble with the inbox doesn't stop the deliveries.
fn collect(stores: Stores) -> Bool {
  intake.collect(stores.keys()) catch e {
    if not tasks.is_canceled() { Log.line("can't collect: {e}") }
    false
  }
}

// Sends a pair's changes until none are left, one gets no answer, or another sender has the pair.
fn drain(isbn: Isbn, name: StoreName, store: Store) -> Bool {
  var all_confirmed = true

  // This looks again after each unlocking. So if another sender queued a change, and passed the
  // pair over because it was locked, that change isn't left behind.
  while not tasks.is_canceled() and folder.load_book(isbn).is_pending(name) {
    // A signal doesn't interrupt a delivery, which has its store's time limit.
    match tasks.uncanceled(forever, () => deliver_next(isbn, name, store)) else break {
      :confirmed => {}
      :rejected(_) => all_confirmed = false
      :no_answer(_) => return false
    }
  }

  all_confirmed
}

// Returns none if another sender has the pair, or has just sent what was pending.
fn deliver_next(isbn: Isbn, name: StoreName, store: Store) -> Outcome? {
  lock = try folder.lock_pair(isbn, name)

  // The attempt is on the disk before it's made. So no crash can make it look never attempted.
  delivery = try folder.update_book(isbn, (edit book) => book.start(name, store.accepts))
  outcome = commands.run(name, store, isbn, delivery, lock)

  now = Clock.now()
  if not folder.update_book(isbn, (edit book) => book.finish(name, delivery, outcome, now)) {
    fail folder.Damaged {
      file: "state/books/{isbn}.json",
      reason: "it was replaced during a delivery",
    }
  }

  ending = match outcome {
    :confirmed => "confirmed"
    :rejected(reason) => "rejected: {reason}"
    :no_answer(reason) => "no answer: {reason}"
  }

  Log.line(system.unquoted_line("{isbn} {name}: {delivery.change}: {ending}"))
  outcome
}
