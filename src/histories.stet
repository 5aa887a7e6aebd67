// The spec's three rules, and rules 4, 7, 8 and 12 of NOTES.md, proved for every history of one
// book at one store. book_histories.stet carries them over to a whole Book.
//
// A History plays any events against a real Pair and a model of a store. Its claims hold after each
// event, however many there are. The program doesn't use this module.
import ./listings { Change, Listing }
import ./pairs { Accepts, Delivery, Pair }

pub type Event =
  | edit_listing(Change)
  | sync(is_all: Bool)
  | prune
  // A sender runs the command. Whether the store carries it out isn't known until it answers.
  | attempt(accepts: Accepts, is_carried_out: Bool)
  | confirmation
  | rejection(reason: Text)

pub type History {
  pub readonly pair: Pair = Pair.new(),
  // The editors' changes, and those that syncs have repeated, oldest first.
  pub readonly edits: List<Change> = [],
  // What a store would show if it had been sent each of the editors' changes.
  pub readonly one_by_one: Listing? = none,
  // Every attempt, oldest first.
  pub readonly sent: List<Delivery> = [],
  // What the store really shows.
  shown: Listing? = none,
  // Whether the store has carried out the delivery that's in flight.
  pub readonly has_arrived: Bool = false,
  // Whether a listing has been attempted, and no withdrawal since.
  needs_withdrawal: Bool = false,
  // Whether a listing has been attempted since the store last confirmed a withdrawal.
  may_be_listed: Bool = false,
  // What the store showed when it last confirmed a delivery.
  last_confirmed: Listing? = none,
  // The change that the store last answered, if it rejected it.
  last_rejected: Change? = none,
  // Whether the store has rejected a withdrawal since it last confirmed a delivery.
  has_rejected_withdrawal: Bool = false,
  // The last attempt, if the store hasn't answered it.
  unanswered: Delivery? = none,
  // These are revisions, or 0 for none: of the last withdrawal that was queued, of the last one
  // that the store rejected, and of the last whole record that it took.
  last_withdrawal: Size = 0,
  rejected_withdrawal: Size = 0,
  last_record: Size = 0,
  // Whether a prune has found the row finished, and the book hasn't been listed since.
  is_row_removed: Bool = false,
}
  // Combining changes gives the same final listing as sending them one by one.
  claim if not @pair.is_pending() and @pair.rejected is none {
    @shown == @one_by_one and @pair.confirmed == @shown
  }

  // An older price is never sent after a newer one: each attempt has the price of one of the edits,
  // and those edits are in order.
  claim every delivery in @sent {
    1 <= delivery.revision <= @edits.size
      and price_in(delivery.change) == price_in(@edits[delivery.revision - 1])
  }
  claim every i in 1..@sent.size { @sent[i - 1].revision <= @sent[i].revision }

  // A sync only repeats the editors' latest price, so it puts no older one among those edits.
  claim if @one_by_one is some(listing) {
    @edits.size > 0 and price_in(@edits[@edits.size - 1]) == listing.price
  }

  // If a withdrawn book's listing was attempted, the withdrawal is still to be sent.
  claim if @needs_withdrawal and @one_by_one is none { @pair.waiting is some(:withdraw) }

  // The harm, from a reader's side: once all is sent, no withdrawn book is left on sale unless the
  // store has rejected its withdrawal.
  claim if @one_by_one is none and @shown is not none and not @pair.is_pending() {
    @pair.rejected?.change is some(:withdraw)
  }

  // Nor is a record from before a withdrawal, whatever was listed or rejected since.
  claim if @shown is not none and @last_record <= @last_withdrawal and not @pair.is_pending() {
    @rejected_withdrawal == @last_withdrawal
  }

  // If nothing has ever been attempted, a listing and its withdrawal do cancel out.
  claim if @sent.is_empty() and @one_by_one is none { not @pair.is_pending() }

  // No withdrawal is kept unless a listing has been attempted since the last that was confirmed.
  claim if is_withdrawal_waiting(@pair) or @unanswered?.change is some(:withdraw) { @may_be_listed }

  // A withdrawal that waits before a listing has the revision of the last that was queued.
  claim if @pair.withdraw_first is some(revision) { revision == @last_withdrawal }

  // What's recorded as confirmed or rejected is just what the store has said.
  claim @pair.confirmed == @last_confirmed and @pair.rejected?.change == @last_rejected
  claim @pair.has_rejected_withdrawal() == @has_rejected_withdrawal

  // Until the store answers an attempt, that's what is in flight, and nothing else is sent.
  claim @pair.in_flight == @unanswered
  claim every method {
    if old @unanswered is some(delivery) { @sent == old @sent or @sent == old @sent + [delivery] }
  }

  // A row stays until a prune, and is then away until the next listing. Its book is never on sale.
  claim @pair.is_pruned == @is_row_removed
  claim if @is_row_removed {
    @shown is none and @one_by_one is none and @unanswered is none
  }

  // The remaining claims tie the Pair to the model, which the proofs of those above need.
  claim @pair.wanted == @one_by_one and @pair.revision == @edits.size
  claim if @pair.waiting is some(change) {
    @edits.size > 0 and price_in(change) == price_in(@edits[@edits.size - 1])
  }
  claim if @is_row_removed { @edits.size > 0 }
  claim @last_withdrawal <= @edits.size
  claim if @last_withdrawal > 0 { @edits[@last_withdrawal - 1] is :withdraw }
  claim if @pair.waiting is some(:withdraw) { @last_withdrawal == @edits.size }
  claim if is_withdrawal_waiting(@pair) {
    @last_withdrawal > 0 and every delivery in @sent { delivery.revision < @last_withdrawal }
  } else if @unanswered is some(Delivery { revision, change: :withdraw }) {
    revision == @last_withdrawal
  } else {
    (if @unanswered is some(delivery) { delivery.revision > @last_withdrawal })
      and (@shown is none
        or @last_record > @last_withdrawal
        or @rejected_withdrawal == @last_withdrawal)
  }
  claim @may_be_listed == @pair.was_attempted()
  claim if @pair.in_flight is some(delivery) { @sent.last() == delivery } else { not @has_arrived }
  claim if @has_arrived and @pair.in_flight is some(delivery) {
    @shown == carried_out(delivery.change, @pair.confirmed)
  } else {
    @pair.rejected is not none or @shown == @pair.confirmed
  }
  claim if @needs_withdrawal { @pair.was_attempted() }
  claim if @pair.was_attempted() { not @sent.is_empty() }
  claim if @pair.in_flight is some(delivery) {
    @needs_withdrawal == (delivery.change is not :withdraw)
  }
  claim if @pair.in_flight is none and not @needs_withdrawal and @pair.was_attempted() {
    @pair.rejected?.change is some(:withdraw)
  }

fn is_withdrawal_waiting(pair: Pair) -> Bool {
  pair.withdraw_first is not none or pair.waiting is some(:withdraw)
}

fn price_in(change: Change) -> listings.Price? {
  match change {
    :list(listing) => listing.price
    :price(price) => price
    :withdraw => none
  }
}

fn carried_out(change: Change, shown: Listing?) -> Listing? {
  match change {
    :list(listing) => listing
    :price(price) => shown.map(listing => Listing { ..listing, price })
    :withdraw => none
  }
}

pub fn History.new() -> History { History {} }

pub fn History.play(edit self, event: Event) {
  match event {
    :edit_listing(change) => if @pair.add(change) {
      @edits.push(change)
      @one_by_one = carried_out(change, @one_by_one)
      if change is :withdraw { @last_withdrawal = @edits.size }
      if change is :list(_) { @is_row_removed = false }
    }
    // It doesn't change `one_by_one`, so the claims still compare with what the editors asked for.
    :sync(is_all) => if @pair.sync(is_all) is some(why) {
      if @one_by_one is none or (why is :rejected and @has_rejected_withdrawal) {
        @edits.push(:withdraw)
        @last_withdrawal = @edits.size
      }

      if @one_by_one is some(listing) { @edits.push(:list(listing)) }
    }
    // There's no row until the book has been listed.
    :prune => if @edits.size > 0 {
      _ = @pair.prune()
      if @one_by_one is none and not @may_be_listed { @is_row_removed = true }
    }
    :attempt(accepts, is_carried_out) => if @pair.start(accepts) is some(delivery) {
      @sent.push(delivery)
      @unanswered = delivery
      @needs_withdrawal = delivery.change is not :withdraw
      if delivery.change is :list(_) { @may_be_listed = true }
      if is_carried_out {
        @shown = carried_out(delivery.change, @shown)
        @has_arrived = true
        if delivery.change is :list(_) { @last_record = delivery.revision }
      }
    }
    // A store only confirms what it has carried out. But it may reject a repeat of that.
    :confirmation => if @has_arrived {
      if @unanswered?.change is some(:withdraw) { @may_be_listed = false }
      @pair.confirm()
      (@last_confirmed, @last_rejected, @unanswered) = (@shown, none, none)
      @has_rejected_withdrawal = false
      @has_arrived = false
    }
    :rejection(reason) => if @unanswered is some(delivery) {
      if delivery.change is :withdraw {
        @rejected_withdrawal = delivery.revision
        @has_rejected_withdrawal = true
      }

      @pair.reject(reason)
      @last_rejected = @unanswered.take()?.change
      @has_arrived = false
    }
  }
}

test "after any history, three more deliveries are enough" (events: List<Event>, accepts: Accepts) {
  var history = History.new()
  for event in events { history.play(event) }
  for _ in 0..3 {
    history.play(:attempt(accepts, true))
    history.play(:confirmation)
  }

  expect not history.pair.is_pending()
  expect history.shown == history.one_by_one or history.pair.rejected is not none
}
