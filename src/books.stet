// All that's saved about one book: its pair with each store, and the date of its latest change.
import json { Json }
import ./change_files { Edit }
import ./listings { Change }
import ./pairs { Accepts, Delivery, Pair }
import ./stores { StoreName }

// The attempts at the delivery in flight. `failure` is none if the last one is still running, or
// its sender was killed.
pub data Attempts is Json { count: Size, failure: Failure? }

pub data Failure is Json { at: Moment, reason: Text }

pub type Book {
  pub readonly pairs: Map<StoreName, Pair> = Map(),
  pub readonly attempts: Map<StoreName, Attempts> = Map(),
  // The date and the name of the last file that changed it.
  pub readonly date: Moment? = none,
  pub readonly last_file: Text? = none,
}

pub Book is Json { is_saved = true }

pub type Refusal = outdated(latest: Moment) | unknown_store(Text) | not_listed_at(Text) | not_listed

Refusal is Shown {
  fn text(self) -> Text {
    match self {
      :outdated(latest) => "it already has a later change, dated {latest}"
      :unknown_store(store) => "there's no store named {store}"
      :not_listed_at(store) => "it isn't listed at {store}"
      :not_listed => "it isn't listed at any store"
    }
  }
}

pub type Outcome = confirmed | rejected(Text) | no_answer(Text)

// Whether a sender waits before it repeats an attempt that got no answer.
pub type Pace = at_once | backing_off

const first_delay = 5s
const longest_delay = 10m

pub fn Book.new() -> Book { Book {} }

pub fn Book.in_flight(self, store: Str) -> Delivery? { (try @pairs.get(store)).in_flight }

pub fn Book.is_pending(self, store: Str) -> Bool {
  @pairs.get(store) is some(pair) and pair.is_pending()
}

// The delay is worked out from what's saved, so more senders don't mean more attempts.
pub fn Book.is_due(self, store: Str, pace: Pace, now: Moment) -> Bool {
  if not @is_pending(store) { return false }
  if pace is :at_once { return true }
  Attempts { count, failure: some(failure) } = @attempts.get(store) else return true
  if now < failure.at { return true }  // The clock has been set back.

  var delay = first_delay, doublings = count - 1
  while doublings > 0 and delay < longest_delay {
    delay *= 2
    doublings -= 1
  }

  now - failure.at >= min(delay, longest_delay)
}

// Returns the book with a file's edits queued, or fails with a Refusal if any of them can't be.
pub fn Book.with_edits(self, file: Str, date: Moment, edits: [Edit], stores: [StoreName]) -> Book {
  // Changes are only queued in the order of their dates, and a file is only queued once.
  claim if succeeds and @last_file != file {
    result.date == date and result.last_file == file and if @date is some(latest) { latest <= date }
  }

  claim if @last_file == file { succeeds and result == self }
  claim if succeeds {
    every store: Text { result.in_flight(store) == @in_flight(store) }
  }

  if @last_file == file { return self }
  if @date is some(latest) and date < latest { fail Refusal.outdated(latest) }

  var book = Book { ..copy self, date, last_file: file }
  for wish in edits {
    for store in book.targets(wish, stores) { book.add(store, wish.change) }
  }

  book
}

fn Book.targets(self, wish: Edit, stores: [StoreName]) -> List<StoreName> {
  if wish.stores is some(named) {
    for store in named {
      if not stores.has(store) and not @pairs.has(store) { fail Refusal.unknown_store(store) }
    }

    return named
  }

  found: List<StoreName> = match wish.change {
    :list(_) => stores
    :price(_) => @pairs.keys().filter(store => @pairs[store].wanted is not none)
    // This includes a store that has rejected a withdrawal, so that it can be asked again.
    :withdraw => @pairs.keys()
  }

  if found.is_empty() { fail Refusal.not_listed }
  found
}

fn Book.add(edit self, store: StoreName, change: Change) {
  claim every other: Text { @in_flight(other) == (old self).in_flight(other) }

  if change is not :list(_) and not @pairs.has(store) { fail Refusal.not_listed_at(store) }
  edit pair = @pairs.get_or_insert(store, Pair.new())
  if not pair.add(change) { fail Refusal.not_listed_at(store) }
}

// Returns what to send to the store next, which is in flight from then on. Counting the attempt
// means that the book is always saved anew, even if a killed sender's save never reached the disk.
pub fn Book.start(edit self, store: StoreName, accepts: Accepts) -> Delivery? {
  claim result == @in_flight(store)
  claim if (old self).in_flight(store) is some(delivery) { result == delivery }

  edit pair = @pairs.get(store) else return none
  delivery = try pair.start(accepts)
  @attempts[store] = Attempts { count: (@attempts.get(store)?.count else 0) + 1, failure: none }
  delivery
}

// Records how an attempt ended. Returns false if the book has no record of it, which can only be
// because someone has replaced the book's file meanwhile.
pub fn Book.finish(
  edit self,
  store: StoreName,
  sent: Delivery,
  outcome: Outcome,
  now: Moment,
) -> Bool {
  claim result == ((old self).in_flight(store) == sent and (old @attempts).has(store))
  claim if result {
    @in_flight(store) == if outcome is :no_answer(_) { sent } else { none }
  }

  claim if outcome is not :confirmed {
    @pairs.get(store)?.confirmed == (old @pairs).get(store)?.confirmed
  }

  edit pair = @pairs.get(store) else return false
  if pair.in_flight != sent { return false }

  attempts = @attempts.swap_remove(store) else return false
  match outcome {
    :confirmed => pair.confirm()
    :rejected(reason) => pair.reject(reason)
    :no_answer(reason) => @attempts[store] = Attempts {
      ..attempts,
      failure: Failure { at: now, reason },
    }
  }

  true
}
