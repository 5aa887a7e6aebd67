// Delivers what's pending, one book and store at a time.
import io
import system
import tasks
import ./agenda { Agenda }
import ./books { Book, Outcome, Pace }
import ./change_files { Isbn }
import ./commands
import ./folder
import ./intake
import ./leftovers { Mark }
import ./pairs { Delivery }
import ./stores { Store, StoreName, Stores }

// A sender that's still there has stopped its own command by this long after the time limit.
const time_to_stop = 5s

pub type Sender {
  pub stores: Stores,
  only_store: StoreName?,
  pace: Pace,
  agenda: Agenda = Agenda.new(),
  // The pairs that were locked when their turn came.
  passed_over: List<(Isbn, StoreName)> = [],
}

pub fn Sender.new(stores: Stores, only_store: StoreName?, pace: Pace) -> Sender {
  Sender { stores, only_store, pace }
}

// Collects, and then tries everything that's pending once. Returns false if anything was refused,
// was rejected, got no answer or couldn't be tried.
pub fn send_once(stores: Stores, only_store: StoreName?) -> Bool {
  var sender = Sender.new(stores, only_store, :at_once), is_done = collect(stores, wait: forever)
  for isbn in folder.list_books() {
    if folder.load_or_report(isbn) is some(book) {
      sender.schedule(isbn, book)
    } else {
      is_done = false
    }
  }

  sender.work_for(forever) and is_done
}

// Puts the book's pairs that are due on the agenda.
pub fn Sender.schedule(edit self, isbn: Isbn, book: Book) {
  now = Clock.now()
  for name, _ in book.pairs {
    is_mine = @stores.has(name) and (@only_store else name) == name
    if is_mine and book.is_due(name, @pace, now) { @agenda.add(isbn, name) }
  }
}

// Visits pairs until none are left or the time is up. Returns false if any visit went wrong.
pub fn Sender.work_for(edit self, time: Duration) -> Bool {
  // No other run can keep it waiting for more than a few seconds at a time.
  claim before io.update(_, _, wait, _) { wait <= 5s }
  claim before io.lock(_, wait, _) { wait <= 5s }

  began = Clock.monotonic()
  var all_confirmed = true
  while not tasks.is_canceled() and Clock.monotonic() - began < time {
    (isbn, name) = @agenda.take_next() else break
    if not @visit(isbn, name) { all_confirmed = false }
  }

  // This is slow, so it's left until most of the other senders' deliveries have ended.
  for (isbn, name) in replace(edit @passed_over, []) {
    is_freed = @end_overdue_delivery(isbn, name) catch e {
      if not tasks.is_canceled() { Log.line("{isbn} {name}: {e}") }
      all_confirmed = false
      continue
    }

    if is_freed and not @visit(isbn, name) { all_confirmed = false }
  }

  all_confirmed
}

fn Sender.visit(edit self, isbn: Isbn, name: StoreName) -> Bool {
  store = @stores.get(name) else return true  // The operator has just removed it.
  began = Clock.monotonic()
  is_confirmed = @drain(isbn, name, store) catch e {
    Log.line("{e}")
    false
  }

  @agenda.charge(name, Clock.monotonic() - began)
  is_confirmed
}

// A process that outlives its supervisor may keep a pair locked, with nobody to enforce its time
// limit. Returns false if there's none that has run for too long.
fn Sender.end_overdue_delivery(self, isbn: Isbn, name: StoreName) -> Bool {
  if folder.load_book(isbn).in_flight(name) is none { return false }
  store = @stores.get(name) else return false
  Mark.of(isbn, name).end_processes(Duration.from_seconds(store.timeout_seconds) + time_to_stop)
}

// Trouble with the inbox doesn't stop the deliveries.
pub fn collect(stores: Stores, wait: Duration) -> Bool {
  intake.collect(stores.keys(), wait) catch e {
    if not tasks.is_canceled() { Log.line("can't collect: {e}") }
    false
  }
}

// Sends a pair's changes until none are left, one gets no answer, or another sender has the pair.
fn Sender.drain(edit self, isbn: Isbn, name: StoreName, store: Store) -> Bool {
  var all_confirmed = true

  // This looks again after each unlocking. So if another sender queued a change, and passed the
  // pair over because it was locked, that change isn't left behind.
  while not tasks.is_canceled() and folder.load_book(isbn).is_due(name, @pace, Clock.now()) {
    // A signal doesn't interrupt a delivery, which has its store's time limit.
    outcome = tasks.uncanceled(forever, () => deliver_next(isbn, name, store, @pace)) else {
      @passed_over.push((isbn, name))
      break
    }

    match outcome {
      :confirmed => {}
      :rejected(_) => all_confirmed = false
      :no_answer(_) => return false
    }
  }

  all_confirmed
}

// Returns none if another sender has the pair, or has just had its turn at it.
fn deliver_next(isbn: Isbn, name: StoreName, store: Store, pace: Pace) -> Outcome? {
  // The pair is locked before its next delivery is chosen.
  claim before record_attempt(book, at, _, _) { folder.lock_pair(book, at) returned some(_) }

  // The command gets that lock.
  claim before commands.run(at, _, book, _, held, _) {
    any folder.lock_pair(locked_book, locked_at) returned taken {
      locked_book == book and locked_at == at and taken is some(mine) and mine.file == held.file
    }
  }

  // What's sent is on the disk first, so no crash can make it look as if it was never attempted.
  claim before commands.run(at, _, book, sent, _, _) {
    record_attempt(book, at, _, _) returned sent
  }

  // It counts as a repeat just if the book had a delivery in flight once the pair was locked.
  claim before folder.load_book(_) { folder.lock_pair returned some(_) }
  claim before commands.run(_, _, _, _, _, is_repeat) {
    any folder.load_book(book) returned saved {
      book == isbn and is_repeat == (saved.in_flight(name) is not none)
    }
  }

  // What's recorded is how that command ended.
  claim before Book.finish(_, at, sent, recorded, _) {
    commands.run(at, _, isbn, sent, _, _) returned recorded
  }

  lock = try folder.lock_pair(isbn, name)
  is_repeat = folder.load_book(isbn).in_flight(name) is not none
  delivery = try record_attempt(isbn, name, store, pace)
  outcome = commands.run(name, store, isbn, delivery, lock, is_repeat)

  now = Clock.now()
  if not folder.update_book(isbn, (edit book) => book.finish(name, delivery, outcome, now)) {
    fail folder.Damaged {
      file: "state/books/{isbn}.json",
      reason: "it was replaced during a delivery",
    }
  }

  ending = match outcome {
    :confirmed => "confirmed"
    :rejected(reason) => "rejected: {reason}"
    :no_answer(reason) => "no answer: {reason}"
  }

  Log.line(system.unquoted_line("{isbn} {name}: {delivery.change}: {ending}"))
  outcome
}

fn record_attempt(isbn: Isbn, name: StoreName, store: Store, pace: Pace) -> Delivery? {
  claim if succeeds { io.update returned _ }
  claim if succeeds and result is some(delivery) {
    last folder.encode_book(saved) returned _ and saved.in_flight(name) == delivery
  }

  // Another sender may have just had its turn, so the delay is judged on the book that's saved.
  claim before Book.start(latest, at, _) {
    any Clock.now() returned time { latest.is_due(at, pace, time) }
  }

  now = Clock.now()
  folder.update_book(isbn, (edit book) => {
    if book.is_due(name, pace, now) { book.start(name, store.accepts) } else { none }
  })
}
