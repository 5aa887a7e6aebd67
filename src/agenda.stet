// The order in which one sender visits pairs. Each store gets about the same share of its time, so
// one whose command hangs on every book doesn't hold up the others for all of those time limits.
import ./change_files { Isbn }
import ./stores { StoreName }

type Lane { books: Deque<Isbn> = Deque(), queued: Set<Isbn> = Set(), spent: Duration = 0s }

// `least_spent` is what had been spent on the store that was chosen last.
pub type Agenda { lanes: Map<StoreName, Lane> = Map(), least_spent: Duration = 0s }

pub fn Agenda.new() -> Agenda { Agenda {} }

// Adds a pair, unless it's there already.
pub fn Agenda.add(edit self, isbn: Isbn, store: StoreName) {
  edit lane = @lanes.get_or_insert(store, Lane {})
  if lane.queued.has(isbn) { return }
  lane.queued.add(isbn)
  lane.books.push_back(isbn)
  lane.spent = max(lane.spent, @least_spent)  // A store can't save up its share while it's idle.
}

// Returns the first pair of the store that has had the least time.
pub fn Agenda.take_next(edit self) -> (Isbn, StoreName)? {
  ready = @lanes.keys().filter(store => not @lanes[store].books.is_empty())
  store = copy try ready.min_by(store => @lanes[store].spent)
  edit lane = @lanes[store]
  isbn = lane.books.pop_front() else panic("the lane isn't empty")
  lane.queued.swap_remove(isbn)
  @least_spent = lane.spent
  (isbn, store)
}

pub fn Agenda.charge(edit self, store: StoreName, time: Duration) { @lanes[store].spent += time }
