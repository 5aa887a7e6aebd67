// All that's saved about one book: its pair with each store, and the date of its latest change.
import json { Json }
import ./change_files { Edit }
import ./listings { Change, after }
import ./pairs { Accepts, Delivery, Pair, Rejection, Why, is_finished, is_only_pruned, why_missing }
import ./routing { can_take, is_for, is_possible, queued }
import ./stores { StoreName }

// The attempts at the delivery in flight. `failure` is none if the last one is still running, or
// its sender was killed.
pub data Attempts is Json { count: Size, failure: Failure? }

pub data Failure is Json { at: Moment, reason: Text }

pub type Book {
  pub readonly pairs: Map<StoreName, Pair> = Map(),
  pub readonly attempts: Map<StoreName, Attempts> = Map(),
  // The date and the name of the last file that changed it.
  pub readonly date: Moment? = none,
  pub readonly last_file: Text? = none,
}

pub Book is Json { is_saved = true }

pub type Refusal = outdated(latest: Moment) | unknown_store(Text) | not_listed_at(Text) | not_listed

Refusal is Shown {
  fn text(self) -> Text {
    match self {
      :outdated(latest) => "it already has a later change, dated {latest}"
      :unknown_store(store) => "there's no store named {store}"
      :not_listed_at(store) => "it isn't listed at {store}"
      :not_listed => "it isn't listed at any store"
    }
  }
}

pub type Outcome = confirmed | rejected(Text) | no_answer(Text)

// Whether a sender waits before it repeats an attempt that got no answer.
pub type Pace = at_once | backing_off

const first_delay = 5s
const longest_delay = 10m

pub fn Book.new() -> Book { Book {} }

pub fn Book.in_flight(self, store: Str) -> Delivery? { (try @pairs.get(store)).in_flight }

pub fn Book.is_pending(self, store: Str) -> Bool {
  @pairs.get(store) is some(pair) and pair.is_pending()
}

// The delay is worked out from what's saved, so more senders don't mean more attempts.
pub fn Book.is_due(self, store: Str, pace: Pace, now: Moment) -> Bool {
  // Only an attempt that got no answer holds a pending pair back, and for ten minutes at most.
  claim if result { @is_pending(store) }
  claim if @is_pending(store) and not result {
    pace is :backing_off
      and @attempts.get(store)?.failure is some(failure)
      and failure.at <= now
      and now - failure.at < 10m
  }

  if not @is_pending(store) { return false }
  if pace is :at_once { return true }
  Attempts { count, failure: some(failure) } = @attempts.get(store) else return true
  if now < failure.at { return true }  // The clock has been set back.

  var delay = first_delay, doublings = count - 1
  while doublings > 0 and delay < longest_delay {
    delay *= 2
    doublings -= 1
  }

  now - failure.at >= min(delay, longest_delay)
}

// Returns the book with a file's edits queued, or fails with a Refusal if any of them can't be.
pub fn Book.with_edits(self, file: Str, date: Moment, edits: [Edit], stores: [StoreName]) -> Book {
  // Changes are only queued in the order of their dates, and a file is only queued once.
  claim if succeeds and @last_file != file {
    result.date == date and result.last_file == file and if @date is some(latest) { latest <= date }
  }

  claim if @last_file == file { succeeds and result == self }
  claim if succeeds {
    every store: Text { result.in_flight(store) == @in_flight(store) }
  }

  // Each store gets exactly the edits that are for it.
  claim if succeeds and @last_file != file {
    every store: StoreName {
      result.pairs.get(store) == queued(edits, store, @pairs.get(store), stores)
    }
  }

  // A file is refused if it's out of date or asks for the impossible, and for no other reason.
  claim if @last_file != file {
    succeeds
      == ((if @date is some(latest) { latest <= date })
        and every at in 0..edits.size { is_possible(edits[at], edits[..at], @pairs, stores) })
  }

  // The harms. No store that the file's last edit was meant for is left without it, whether or not
  // it's in `stores` today. And a store is never affected by a file whose edits all name others.
  claim if succeeds and @last_file != file and edits.last() is some(last) {
    every store: StoreName {
      if (last.stores?.has(store) else true) and result.pairs.get(store) is some(pair) {
        after(last.change, pair.wanted) == pair.wanted
      }
    }
  }

  claim if succeeds {
    every store: StoreName {
      if every wish in edits { wish.stores is some(named) and not named.has(store) } {
        result.pairs.get(store) == @pairs.get(store)
      }
    }
  }

  if @last_file == file { return self }
  if @date is some(latest) and date < latest { fail Refusal.outdated(latest) }

  var book = Book { ..copy self, date, last_file: file }
  for at, wish in edits {
    invariant every store: StoreName {
      book.pairs.get(store) == queued(edits[..at], store, @pairs.get(store), stores)
    }

    invariant every done in 0..at { is_possible(edits[done], edits[..done], @pairs, stores) }

    invariant every store: StoreName {
      if every done in edits { done.stores is some(named) and not named.has(store) } {
        book.pairs.get(store) == @pairs.get(store)
      }
    }

    book.queue(wish, stores)
  }

  book
}

fn Book.queue(edit self, wish: Edit, stores: [StoreName]) {
  claim succeeds == is_possible(wish, [], old @pairs, stores)
  claim if succeeds {
    every store: StoreName {
      @pairs.get(store) == queued([wish], store, (old @pairs).get(store), stores)
    }
  }

  claim every other: Text { @in_flight(other) == (old self).in_flight(other) }

  targets = @targets(wish, stores)
  for store in targets {
    invariant every other: StoreName {
      if targets.has(other) and not _rest.has(other) {
        can_take(wish, other, (old @pairs).get(other), stores)
          and @pairs.get(other)
            == ((old @pairs).get(other) else Pair.new()).with_change(wish.change)
      } else {
        @pairs.get(other) == (old @pairs).get(other)
      }
    }

    @add(store, wish.change)
  }
}

// It's a set, so that a store that's named twice gets the change once.
fn Book.targets(self, wish: Edit, stores: [StoreName]) -> Set<StoreName> {
  claim if succeeds {
    every store: StoreName {
      result.has(store) == is_for(wish, store, @pairs.get(store), stores)
    }
  }

  claim succeeds
    == if wish.stores is some(named) {
      every store in named { stores.has(store) or @pairs.has(store) }
    } else {
      any store: StoreName { is_for(wish, store, @pairs.get(store), stores) }
    }

  if wish.stores is some(named) {
    for store in named {
      if not stores.has(store) and not @pairs.has(store) { fail Refusal.unknown_store(store) }
    }

    return Set.of(named)
  }

  found = match wish.change {
    // This includes a store that has been removed, so that it's up to date when it's back.
    :list(_) => Set.of(stores).union(Set.of(@pairs.keys()))
    :price(_) => Set.of(@pairs.keys().filter(store => @pairs[store].wanted is not none))
    // This includes a store that has rejected a withdrawal, so that it can be asked again.
    :withdraw => Set.of(@pairs.keys())
  }

  if found.is_empty() { fail Refusal.not_listed }
  found
}

fn Book.add(edit self, store: StoreName, change: Change) {
  claim succeeds == match change {
    :list(_) => true
    :price(_) => (old @pairs).get(store)?.wanted is not none
    :withdraw => (old @pairs).has(store)
  }

  claim if succeeds {
    @pairs.get(store) == ((old @pairs).get(store) else Pair.new()).with_change(change)
  }

  claim every other: StoreName {
    other == store or @pairs.get(other) == (old @pairs).get(other)
  }

  claim every other: Text { @in_flight(other) == (old self).in_flight(other) }

  if change is not :list(_) and not @pairs.has(store) { fail Refusal.not_listed_at(store) }
  edit pair = @pairs.get_or_insert(store, Pair.new())
  if not pair.add(change) { fail Refusal.not_listed_at(store) }
}

spec fn is_missing(book: Book, store: StoreName, like: StoreName?, is_all: Bool) -> Bool {
  if book.pairs.get(store) is some(pair) {
    why_missing(pair, is_all) is not none
  } else {
    like is some(other) and book.pairs.get(other)?.wanted is not none
  }
}

// Queues what the store is missing, and returns why, or none if it's missing nothing. A store that
// has never had the book gets it only if it's listed at the store `like`.
pub fn Book.sync(edit self, store: StoreName, like: StoreName?, is_all: Bool) -> Why? {
  // A store that has a row keeps what the editors asked for. One that has none gets the other's.
  claim if (old @pairs).get(store) is some(was) {
    @pairs.get(store)?.wanted == was.wanted and result != :new
  } else if like is some(other) and (old @pairs).get(other)?.wanted is some(listing) {
    result == :new and @pairs.get(store) == Pair.new().with_change(:list(listing))
  } else {
    result is none
  }

  // It queues a book just if that's missing, and then it isn't. So repeating it changes nothing.
  claim (result is not none) == is_missing(old self, store, like, is_all)
  claim not is_missing(self, store, like, is_all)
  claim if result is none { self == old self }

  // The harms. A withdrawn book isn't put back on sale, no other store's queue changes, and no file
  // becomes out of date.
  claim if (old @pairs).get(store) is some(was) and was.wanted is none {
    @pairs[store].waiting is none | some(:withdraw)
  }

  claim every other: StoreName {
    other == store or @pairs.get(other) == (old @pairs).get(other)
  }

  claim @date == old @date and @last_file == old @last_file and @attempts == old @attempts

  if edit @pairs.get(store) is some(pair) { return pair.sync(is_all) }

  listing = try @pairs.get(try like)?.wanted
  @pairs[store] = Pair.new().with_change(:list(listing)) else panic("a listing is never refused")
  :new
}

spec fn has_finished_row(book: Book, store: StoreName) -> Bool {
  book.pairs.get(store) is some(pair) and is_finished(pair) and not pair.is_pruned
}

// Removes the finished rows, at one store or at all, and returns their stores in order.
pub fn Book.prune(edit self, only_store: StoreName?) -> List<StoreName> {
  // It removes just the finished rows that it's asked to. So a second prune finds none.
  claim every store: StoreName {
    if only_store is none or only_store == store {
      result.has(store) == has_finished_row(old self, store) and not has_finished_row(self, store)
    } else {
      not result.has(store)
    }
  }

  // The harms. No other row changes, and nothing is forgotten: not a revision, nor that the book
  // was withdrawn, nor the date that makes an older file out of date.
  claim every store: StoreName {
    if result.has(store) {
      @pairs.has(store) and is_only_pruned((old @pairs)[store], @pairs[store])
    } else {
      @pairs.get(store) == (old @pairs).get(store)
    }
  }

  claim @date == old @date and @last_file == old @last_file and @attempts == old @attempts

  var removed = List<StoreName>()
  stores = @pairs.keys()
  for at, store in stores {
    invariant every other: StoreName {
      removed.has(other)
        == (stores[..at].has(other)
          and (only_store is none or only_store == other)
          and has_finished_row(old self, other))
    }

    invariant every other: StoreName {
      if removed.has(other) {
        @pairs.has(other) and is_only_pruned((old @pairs)[other], @pairs[other])
      } else {
        @pairs.get(other) == (old @pairs).get(other)
      }
    }

    if (only_store else store) == store and @pairs[store].prune() { removed.push(store) }
  }

  removed.sorted()
}

// A sender touches nothing but its own pair, and nothing that decides whether a file is refused.
spec fn is_only_progress(was: Book, now: Book, store: StoreName) -> Bool {
  now.date == was.date
    and now.last_file == was.last_file
    and now.pairs.has(store) == was.pairs.has(store)
    and now.pairs.get(store)?.wanted == was.pairs.get(store)?.wanted
    and every other: StoreName {
      other == store
        or (now.pairs.get(other) == was.pairs.get(other)
          and now.attempts.get(other) == was.attempts.get(other))
    }
}

// Returns what to send to the store next, which is in flight from then on. Counting the attempt
// means that the book is always saved anew, even if a killed sender's save never reached the disk.
pub fn Book.start(edit self, store: StoreName, accepts: Accepts) -> Delivery? {
  claim result == @in_flight(store) and (result is not none) == (old self).is_pending(store)
  claim if (old self).in_flight(store) is some(delivery) {
    result == delivery and @pairs == old @pairs
  } else {
    accepts is :fields or result?.change is not some(:price(_))
  }

  claim if result is not none {
    @attempts.get(store)?.count == ((old @attempts).get(store)?.count else 0) + 1
  }

  claim @pairs.get(store)?.confirmed == (old @pairs).get(store)?.confirmed
  claim is_only_progress(old self, self, store)

  edit pair = @pairs.get(store) else return none
  delivery = try pair.start(accepts)
  @attempts[store] = Attempts { count: (@attempts.get(store)?.count else 0) + 1, failure: none }
  delivery
}

// Records how an attempt ended. Returns false if the book has no record of it, which can only be
// because someone has replaced the book's file meanwhile.
pub fn Book.finish(
  edit self,
  store: StoreName,
  sent: Delivery,
  outcome: Outcome,
  now: Moment,
) -> Bool {
  claim result == ((old self).in_flight(store) == sent and (old @attempts).has(store))
  claim if result {
    @in_flight(store) == if outcome is :no_answer(_) { sent } else { none }
  }

  claim if outcome is not :confirmed {
    @pairs.get(store)?.confirmed == (old @pairs).get(store)?.confirmed
  }

  // The store's answer is recorded as what it was. With no answer, the pair stays as it is.
  claim if result {
    match outcome {
      :confirmed => @pairs[store].confirmed == after(sent.change, (old @pairs)[store].confirmed)
        and @pairs[store].rejected is none
      :rejected(reason) => @pairs[store].rejected == Rejection {
        change: sent.change,
        reason,
        follows_withdrawal: (old @pairs)[store].has_rejected_withdrawal(),
      } and @pairs[store].waiting == (old @pairs)[store].waiting
      :no_answer(reason) => @pairs == old @pairs
        and @attempts.get(store)?.failure == Failure { at: now, reason }
    }
  } else {
    self == old self
  }

  claim is_only_progress(old self, self, store)

  edit pair = @pairs.get(store) else return false
  if pair.in_flight != sent { return false }

  attempts = @attempts.swap_remove(store) else return false
  match outcome {
    :confirmed => pair.confirm()
    :rejected(reason) => pair.reject(reason)
    :no_answer(reason) => @attempts[store] = Attempts {
      ..attempts,
      failure: Failure { at: now, reason },
    }
  }

  true
}
