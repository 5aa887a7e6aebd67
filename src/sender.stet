// Delivers what's pending, one book and store at a time.
//
// Another run can be in the way in two ways. A pair is *locked* throughout a delivery, and is left
// to the sender that has it. A book is *held* while it's saved, and is passed over if that lasts.
import io
import system
import tasks
import ./agenda { Agenda }
import ./books { Book, Outcome, Pace }
import ./change_files { Isbn }
import ./commands
import ./folder
import ./held_books { HeldBooks }
import ./intake
import ./leftovers { Mark }
import ./pairs { Delivery }
import ./stores { Store, StoreName, Stores }

// A sender that's still there has stopped its own command by this long after the time limit.
const time_to_stop = 5s

pub type Sender {
  pub stores: Stores,
  only_store: StoreName?,
  pace: Pace,
  agenda: Agenda = Agenda.new(),
  // The pairs that were locked when they were visited.
  locked_pairs: List<(Isbn, StoreName)> = [],
  held_books: HeldBooks = HeldBooks.new(),
}

// What came of a visit to a pair. It has failed if a change was rejected or got no answer. Finding
// the pair locked isn't a failure, since the sender that has it sends what's left.
data Visit { has_failed: Bool = false, found_locked: Bool = false }

type Attempt =
  | made(Outcome)
  | pair_locked
  // Another sender has just tried the pair.
  | no_longer_due

pub fn Sender.new(stores: Stores, only_store: StoreName?, pace: Pace) -> Sender {
  Sender { stores, only_store, pace }
}

// Collects, and then tries everything that's pending once. Returns false if anything was refused,
// was rejected, got no answer or couldn't be tried.
pub fn send_once(stores: Stores, only_store: StoreName?) -> Bool {
  var sender = Sender.new(stores, only_store, :at_once)
  var is_done = intake.collect_for_sender(stores.keys(), turn_wait: forever)
  for isbn in folder.list_books() {
    if folder.load_or_report(isbn) is some(book) {
      sender.schedule(isbn, book)
    } else {
      is_done = false
    }
  }

  sender.work_for(forever) and is_done
}

// Puts the book's pairs that are due on the agenda.
pub fn Sender.schedule(edit self, isbn: Isbn, book: Book) {
  now = Clock.now()
  for name, _ in book.pairs {
    is_mine = @stores.has(name) and (@only_store else name) == name
    if is_mine and book.is_due(name, @pace, now) { @agenda.add(isbn, name) }
  }
}

// Visits pairs until none are left or the time is up. Returns false if any visit went wrong.
pub fn Sender.work_for(edit self, time: Duration) -> Bool {
  // No other run can keep it waiting for more than a few seconds at a time.
  claim before io.update(_, _, wait, _) { wait <= 5s }
  claim before io.lock(_, wait, _) { wait <= 5s }

  began = Clock.monotonic()
  var has_gone_well = true
  while not tasks.is_canceled() and Clock.monotonic() - began < time {
    (isbn, name) = @agenda.take_next() else break
    if not @visit(isbn, name, drain) { has_gone_well = false }
  }

  // Checking on these is slow, so it's left until most of the other senders' deliveries have ended.
  for (isbn, name) in replace(edit @locked_pairs, []) {
    if not @visit(isbn, name, check_on_locked_pair) { has_gone_well = false }
  }

  has_gone_well
}

// Does a job at a pair, reports any trouble, and charges the time to its store. Returns false if
// the job failed or couldn't be done.
fn Sender.visit<E: Shown>(
  edit self,
  isbn: Isbn,
  name: StoreName,
  job: fn(Isbn, StoreName, Store, Pace) -> Visit fails E | folder.Held,
) -> Bool {
  store = @stores.get(name) else return true  // The operator has just removed it.
  if @held_books.is_still_held(isbn) { return false }

  began = Clock.monotonic()
  visit = job(isbn, name, store, @pace) catch e {
    if e is folder.Held(_) {
      @held_books.pass_over(isbn)
    } else if not tasks.is_canceled() {
      Log.line("{e}")
    }

    Visit { has_failed: true }
  }

  if visit.found_locked { @locked_pairs.push((isbn, name)) }
  @agenda.charge(name, Clock.monotonic() - began)
  not visit.has_failed
}

// Sends a pair's changes until none are left, one gets no answer, or another sender has the pair.
fn drain(isbn: Isbn, name: StoreName, store: Store, pace: Pace) -> Visit {
  var has_failed = false

  // This looks again once each delivery has unlocked the pair. So if another sender queued a change
  // meanwhile, and found the pair locked, that change isn't left behind.
  while not tasks.is_canceled() and folder.load_book(isbn).is_due(name, pace, Clock.now()) {
    match deliver_next(isbn, name, store, pace) {
      :made(:confirmed) => {}
      :made(:rejected(_)) => has_failed = true
      :made(:no_answer(_)) => return Visit { has_failed: true }
      :pair_locked => return Visit { has_failed, found_locked: true }
      :no_longer_due => break
    }
  }

  Visit { has_failed }
}

// A locked pair is left to whoever has it, unless they're stuck. This looks for two signs of that.
fn check_on_locked_pair(isbn: Isbn, name: StoreName, store: Store, pace: Pace) -> Visit {
  if not folder.load_book(isbn).is_pending(name) { return Visit {} }

  // Its sender may have been suspended as it saved the book. That's reported like any held book.
  if folder.is_held(isbn, folder.book_patience) { fail folder.Held { isbn } }

  // A process that outlives its supervisor keeps the lock, with nobody to enforce its time limit.
  overdue = Duration.from_seconds(store.timeout_seconds) + time_to_stop
  if not Mark.of(isbn, name).end_processes(min_age: overdue) { return Visit {} }
  drain(isbn, name, store, pace)
}

fn deliver_next(isbn: Isbn, name: StoreName, store: Store, pace: Pace) -> Attempt {
  // The pair is locked before its next delivery is chosen.
  claim before record_attempt(book, at, _, _) { folder.lock_pair(book, at) returned some(_) }

  // The command gets that lock.
  claim before commands.run(at, _, book, _, given, _) {
    any folder.lock_pair(locked_book, locked_at) returned taken {
      locked_book == book and locked_at == at and taken is some(mine) and mine.file == given.file
    }
  }

  // What's sent is on the disk first, so no crash can make it look as if it was never attempted.
  claim before commands.run(at, _, book, sent, _, _) {
    record_attempt(book, at, _, _) returned sent
  }

  // It counts as a repeat just if the book had a delivery in flight once the pair was locked.
  claim before folder.load_book(_) { folder.lock_pair returned some(_) }
  claim before commands.run(_, _, _, _, _, is_repeat) {
    any folder.load_book(book) returned saved {
      book == isbn and is_repeat == (saved.in_flight(name) is not none)
    }
  }

  // What's recorded is how that command ended.
  claim before Book.finish(_, at, sent, recorded, _) {
    commands.run(at, _, isbn, sent, _, _) returned recorded
  }

  lock = folder.lock_pair(isbn, name) else return :pair_locked
  is_repeat = folder.load_book(isbn).in_flight(name) is not none
  delivery = record_attempt(isbn, name, store, pace) else return :no_longer_due

  // A signal doesn't interrupt a delivery, which has its store's time limit.
  outcome = tasks.uncanceled(forever, () => {
    ended = commands.run(name, store, isbn, delivery, lock, is_repeat)

    now = Clock.now()
    is_recorded = folder.update_book(isbn, folder.book_patience, (edit book) => {
      book.finish(name, delivery, ended, now)
    }) catch folder.Held(held) {
      Log.line("{isbn} {name}: the answer wasn't saved, so the change will be sent again")
      fail held
    }

    if not is_recorded {
      fail folder.damaged_book(isbn, "it was replaced during a delivery")
    }

    ended
  })

  ending = match outcome {
    :confirmed => "confirmed"
    :rejected(reason) => "rejected: {reason}"
    :no_answer(reason) => "no answer: {reason}"
  }

  Log.line(system.unquoted_line("{isbn} {name}: {delivery.change}: {ending}"))
  :made(outcome)
}

fn record_attempt(isbn: Isbn, name: StoreName, store: Store, pace: Pace) -> Delivery? {
  claim if succeeds { io.update returned _ }
  claim if succeeds and result is some(delivery) {
    last folder.encode_book(saved) returned _ and saved.in_flight(name) == delivery
  }

  // Another sender may have just tried the pair, so the delay is judged on the book that's saved.
  claim before Book.start(latest, at, _) {
    any Clock.now() returned time { latest.is_due(at, pace, time) }
  }

  now = Clock.now()
  folder.update_book(isbn, folder.book_patience, (edit book) => {
    if book.is_due(name, pace, now) { book.start(name, store.accepts) } else { none }
  })
}
