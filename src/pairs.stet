// The outbox of one book at one store: what's confirmed, what's in flight and what's waiting.
import json { Json }
import ./listings { Change, Listing, after }

// Whether a store takes a price by itself, or only as part of a whole record.
pub type Accepts = fields | records

pub Accepts is Json

// `revision` counts the changes that editors and syncs have queued, up to the last one that
// `change` includes.
pub data Delivery is Json { revision: Size, change: Change }

pub data Rejection is Json {
  change: Change,
  reason: Text,
  // Whether the store had already rejected a withdrawal, and confirmed nothing in between.
  follows_withdrawal: Bool = false,
}

// Why a sync queued a book.
pub type Why = rejected | new | again

pub type Pair {
  pub readonly revision: Size = 0,
  // The result of all the editors' changes, made one by one.
  pub readonly wanted: Listing? = none,
  pub readonly confirmed: Listing? = none,
  // It may have reached the store, so it stays as it is until the store answers.
  pub readonly in_flight: Delivery? = none,
  // All the changes since then, combined.
  pub readonly waiting: Change? = none,
  // The revision of a withdrawal that goes before the waiting listing. The store may reject that
  // listing, and would then be left selling the withdrawn record.
  pub readonly withdraw_first: Size? = none,
  // It's kept until the store confirms a later delivery.
  pub readonly rejected: Rejection? = none,
  // A pruned pair has no row in the status. It's kept so that its revisions go on rising, and so
  // that a sync knows that the book was withdrawn here.
  pub readonly is_pruned: Bool = false,
}
  // What's pending takes the store to the wanted listing. Only a rejection can leave it short.
  claim if @rejected is none or @in_flight is not none {
    after(@waiting, after(@in_flight?.change, @confirmed)) == @wanted
  }
  claim if @waiting is some(change) { leads_to(change, @wanted) }
  claim if @withdraw_first is not none { @waiting is some(:list(_)) }
  // A price is only sent by itself to a store that's known to have the listing.
  claim if @in_flight?.change is some(:price(_)) { @confirmed is not none and @rejected is none }
  // Only a withdrawn book with nothing to show is ever left out of the status.
  claim if @is_pruned {
    @wanted is none
      and @confirmed is none
      and @in_flight is none
      and @waiting is none
      and @rejected is none
  }

// A build from before `is_pruned` can still read a book, unless one of its rows is pruned.
pub Pair is Json { omits_defaults = true }

fn leads_to(change: Change, wanted: Listing?) -> Bool {
  match change {
    :list(listing) => wanted == listing
    :price(price) => wanted?.price == price
    :withdraw => wanted is none
  }
}

pub fn Pair.new() -> Pair { Pair {} }

pub fn Pair.is_pending(self) -> Bool { @in_flight is not none or @waiting is not none }

// Whether a listing has been attempted since the store last confirmed a withdrawal. A rejected one
// counts, since an earlier attempt at it may have got through.
pub fn Pair.was_attempted(self) -> Bool {
  @confirmed is not none or @in_flight is not none or @rejected is not none
}

// Whether the store has rejected a withdrawal, and confirmed nothing since.
pub fn Pair.has_rejected_withdrawal(self) -> Bool {
  @rejected is some(last) and (last.change is :withdraw or last.follows_withdrawal)
}

// Queues an editor's change. Returns false, and does nothing, for the price of an unlisted book.
pub fn Pair.add(edit self, change: Change) -> Bool {
  claim result == (change is not :price(_) or old @wanted is not none)
  claim if result { @wanted == after(change, old @wanted) } else { self == old self }
  claim @in_flight == old @in_flight and @confirmed == old @confirmed
  claim @is_pruned == (old @is_pruned and change is not :list(_))

  cancels_out = change is :withdraw and not @was_attempted()
  match change {
    :list(listing) => @wanted = listing
    :price(price) => @wanted = Listing { ..(@wanted else return false), price }
    :withdraw => @wanted = none
  }

  if change is :list(_) { @is_pruned = false }
  if change is :withdraw {
    @withdraw_first = none
  } else if @waiting is some(:withdraw) {
    @withdraw_first = @revision
  }

  @revision += 1
  @waiting = if cancels_out { none } else { listings.combine(@waiting, change) }
  true
}

// The pair as `add` would leave it, or none if it would refuse. A claim can't call `add` itself.
pub fn Pair.with_change(self, change: Change) -> Pair? {
  var pair = copy self
  if pair.add(change) { pair } else { none }
}

// Why a sync has to queue a book that the store has a row for, or none if it mustn't.
pub spec fn why_missing(pair: Pair, is_all: Bool) -> Why? {
  if pair.rejected is not none and pair.in_flight is none and pair.waiting is none {
    :rejected
  } else if is_all and pair.wanted is not none and pair.waiting is not some(:list(_)) {
    :again
  } else {
    none
  }
}

// Queues again what the editors last asked for, if the store has rejected it. With `is_all`, any
// listing is queued again. Returns none, and does nothing, if the store isn't missing anything.
pub fn Pair.sync(edit self, is_all: Bool) -> Why? {
  claim result == why_missing(old self, is_all) and why_missing(self, is_all) is none

  // What's queued is the latest record, whole. Each listing or withdrawal takes a revision.
  claim if result is none {
    self == old self
  } else if @wanted is some(listing) {
    @waiting == :list(listing)
      and if result is some(:rejected) and (old self).has_rejected_withdrawal() {
        @withdraw_first == old @revision + 1 and @revision == old @revision + 2
      } else {
        @withdraw_first is none and @revision == old @revision + 1
      }
  } else {
    @waiting == :withdraw and @revision == old @revision + 1
  }

  claim @wanted == old @wanted and @in_flight == old @in_flight
  claim @confirmed == old @confirmed and @rejected == old @rejected

  latest = copy @wanted
  if @rejected is not none and not @is_pending() {
    if latest is none or @has_rejected_withdrawal() { _ = @add(:withdraw) }
    if latest is some(listing) { _ = @add(:list(listing)) }
    return :rejected
  }

  if not is_all or @waiting is some(:list(_)) { return none }
  _ = @add(:list(try latest))
  :again
}

// Whether the book is withdrawn, and the last four columns of its row all show `-`.
pub spec fn is_finished(pair: Pair) -> Bool {
  pair.wanted is none
    and pair.confirmed is none
    and pair.in_flight is none
    and pair.waiting is none
    and pair.rejected is none
}

// Whether a finished row has been removed, and the pair is otherwise as it was.
pub spec fn is_only_pruned(was: Pair, now: Pair) -> Bool {
  is_finished(was) and now == Pair { ..was, is_pruned: true }
}

// Removes the pair's row if it's finished. Returns false if it isn't, or was already removed.
pub fn Pair.prune(edit self) -> Bool {
  claim result == (is_finished(old self) and not old @is_pruned)
  claim if result { is_only_pruned(old self, self) } else { self == old self }

  if @is_pruned or @wanted is not none or @is_pending() or @was_attempted() { return false }
  @is_pruned = true
  true
}

// Returns what to send next, which is in flight from then on.
pub fn Pair.start(edit self, accepts: Accepts) -> Delivery? {
  claim result == @in_flight and (result is not none) == (old self).is_pending()
  claim if old @in_flight is not none { self == old self }
  claim if old @in_flight is none and accepts is :records { result?.change is not some(:price(_)) }
  claim @confirmed == old @confirmed

  if @in_flight is not none { return @in_flight }
  if @withdraw_first.take() is some(revision) {
    @in_flight = Delivery { revision, change: :withdraw }
    return @in_flight
  }

  var change = try @waiting

  // After a rejection, the store may not have the listing that a price would apply to.
  if change is :price(_) and (accepts is :records or @rejected is not none) {
    change = :list(@wanted else panic("a price only waits for a book that's listed"))
  }

  @in_flight = Delivery { revision: @revision, change }
  @waiting = none
  @in_flight
}

// Records that the store has carried out the delivery that's in flight.
pub fn Pair.confirm(edit self) {
  require @in_flight is not none
  claim @confirmed == after(old @in_flight?.change, old @confirmed)

  match @in_flight.take()?.change else panic("a delivery is in flight") {
    :list(listing) => @confirmed = listing
    :price(price) => @confirmed = @confirmed.map(listing => Listing { ..listing, price })
    :withdraw => {
      @confirmed = none

      // Any listing that came between the two withdrawals was never attempted.
      @withdraw_first = none
      if @waiting is some(:withdraw) { @waiting = none }
    }
  }

  @rejected = none
}

// Records that the store won't carry out the delivery that's in flight, so it isn't sent again.
pub fn Pair.reject(edit self, reason: Str) {
  require @in_flight is not none
  claim @confirmed == old @confirmed
  claim @waiting == old @waiting and @withdraw_first == old @withdraw_first

  follows_withdrawal = @has_rejected_withdrawal()
  delivery = @in_flight.take() else panic("a delivery is in flight")
  @rejected = Rejection { change: delivery.change, reason, follows_withdrawal }
}
