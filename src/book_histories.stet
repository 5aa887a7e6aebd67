// Carries the rules in histories.stet over to a whole Book, with any number of stores.
//
// A BookHistory plays any files, syncs, prunes, attempts and answers against a real Book. It
// watches one store, which may be any, and plays what that store should see against a History. The
// program doesn't use this module.
import ./books { Book, Outcome }
import ./change_files { Edit }
import ./histories { History }
import ./pairs { Accepts, Delivery, Pair }
import ./routing { is_possible, queued }
import ./stores { StoreName }

pub type Event =
  // The list of stores may be different for each file.
  | file(name: Text, date: Moment, edits: List<Edit>, stores: List<StoreName>)
  | sync(store: StoreName, like: StoreName?, is_all: Bool)
  | prune(only_store: StoreName?)
  | attempt(store: StoreName, accepts: Accepts, is_carried_out: Bool)
  | answer(store: StoreName, outcome: Outcome, now: Moment)

pub type BookHistory { book: Book, watched: StoreName, history: History }
  // The Book's pair is the History's, so all of a History's claims hold of it.
  claim (@book.pairs.get(@watched) else Pair.new()) == @history.pair

  // The proof of that needs these.
  claim @book.pairs.has(@watched) == (@history.edits.size > 0)
  claim if @history.pair.in_flight is not none { @book.attempts.has(@watched) }

pub fn BookHistory.new(watched: StoreName) -> BookHistory {
  BookHistory { book: Book.new(), watched, history: History.new() }
}

pub fn BookHistory.play(edit self, event: Event) {
  match event {
    :file(name, date, edits, stores) => @collect(name, date, edits, stores)
    :sync(store, like, is_all) => @sync(store, like, is_all)
    :prune(only_store) => @prune(only_store)
    :attempt(store, accepts, is_carried_out) => _ = @attempt(store, accepts, is_carried_out)
    :answer(store, outcome, now) => @answer(store, outcome, now)
  }
}

fn BookHistory.collect(edit self, name: Str, date: Moment, edits: [Edit], stores: [StoreName]) {
  book = @book.with_edits(name, date, edits, stores) catch _ { return }
  var history = @history
  if @book.last_file != name {
    for at, wish in edits {
      invariant queued(edits[..at], @watched, @book.pairs.get(@watched), stores)
        == if history.edits.size > 0 { history.pair } else { none }

      prove is_possible(wish, edits[..at], @book.pairs, stores)

      is_meant = wish.stores?.has(@watched) else match wish.change {
        :list(_) => stores.has(@watched) or history.edits.size > 0
        :price(_) => history.one_by_one is not none
        :withdraw => history.edits.size > 0
      }

      if is_meant { history.play(:edit_listing(wish.change)) }
    }
  }

  @book = book
  @history = history
}

fn BookHistory.sync(edit self, store: StoreName, like: StoreName?, is_all: Bool) {
  // To a store that has never had the book, the other's latest record is like an editor's listing.
  if store == @watched and @history.edits.size > 0 {
    @history.play(:sync(is_all))
  } else if store == @watched
      and like is some(other)
      and @book.pairs.get(other)?.wanted is some(listing) {
    @history.play(:edit_listing(:list(listing)))
  }

  _ = @book.sync(store, like, is_all)
}

fn BookHistory.prune(edit self, only_store: StoreName?) {
  if only_store is none or only_store == @watched { @history.play(:prune) }
  _ = @book.prune(only_store)
}

fn BookHistory.attempt(
  edit self,
  store: StoreName,
  accepts: Accepts,
  is_carried_out: Bool,
) -> Delivery? {
  // What the Book gives a sender is what the History has as sent.
  claim if store == @watched and result is some(delivery) {
    @history.sent == old @history.sent + [delivery]
  }

  delivery = @book.start(store, accepts)
  if store == @watched { @history.play(:attempt(accepts, is_carried_out)) }
  delivery
}

fn BookHistory.answer(edit self, store: StoreName, outcome: Outcome, now: Moment) {
  sent = @book.in_flight(store) else return

  // A store only confirms what it has carried out.
  if store == @watched and outcome is :confirmed and not @history.has_arrived { return }

  _ = @book.finish(store, sent, outcome, now)
  if store != @watched { return }
  match outcome {
    :confirmed => @history.play(:confirmation)
    :rejected(reason) => @history.play(:rejection(reason))
    :no_answer(_) => {}
  }
}
