// A sender that keeps running. It works in rounds of about a second.
//
// The inbox is listed in each round, since the system doesn't report files that arrive on a network
// share. It does report changes to the books, which saves reading them all each time.
import file_watch
import io
import system
import tasks
import ./books { Book }
import ./change_files { Isbn }
import ./folder
import ./intake
import ./sender { Sender }
import ./stores { StoreName, Stores }

const round_time = 1s

// A problem that lasts is only tried, and logged, this often.
const pause_after_trouble = 10s

// This picks up a book that couldn't be read, and that hasn't changed since.
const rescan_interval = 5m

type Watcher {
  changes: file_watch.TreeWatch,
  sender: Sender,
  // The books that have something pending.
  unfinished: Map<Isbn, Book> = Map(),
  next_collection: MonotonicTime,
  next_rescan: MonotonicTime,
}

// Runs until the task is canceled.
pub fn run(stores: Stores, only_store: StoreName?) {
  // No other run can keep it waiting for more than a few seconds at a time, even as it collects.
  claim before io.update(_, _, wait, _) { wait <= 5s }
  claim before io.lock(_, wait, _) { wait <= 5s }

  // The watch begins before the first scan, so that no change can fall between the two.
  var watcher = Watcher {
    changes: file_watch.watch_tree(folder.books_path, []),
    sender: Sender.new(stores, only_store, :backing_off),
    next_collection: Clock.monotonic(),
    next_rescan: Clock.monotonic(),
  }

  while not tasks.is_canceled() {
    began = Clock.monotonic()
    watcher.sender.stores = folder.load_stores() catch e {
      if not tasks.is_canceled() { Log.line("paused: {e}") }
      _ = tasks.sleep(pause_after_trouble)
      continue
    }

    watcher.work_one_round()
    _ = tasks.sleep(round_time - (Clock.monotonic() - began))
  }
}

fn Watcher.work_one_round(edit self) {
  // Another run's collection may take minutes, and mustn't hold up these deliveries.
  if Clock.monotonic() >= @next_collection
      and not intake.collect_for_sender(@sender.stores.keys(), turn_wait: 0s) {
    @next_collection = Clock.monotonic() + pause_after_trouble
  }

  for isbn in @changed_books() {
    @unfinished.swap_remove(isbn)
    book = folder.load_or_report(isbn) else continue
    if book.pairs.any((_, pair) => pair.is_pending()) { @unfinished[isbn] = book }
  }

  for isbn, book in @unfinished { @sender.schedule(isbn, book) }
  _ = @sender.work_for(round_time)  // Each delivery's ending is logged, and shown in the table.
}

fn Watcher.changed_books(edit self) -> Set<Isbn> {
  var changed = Set<Isbn>(), needs_rescan = Clock.monotonic() >= @next_rescan
  tasks.limit_waits(20ms, () => {
    while @changes.next() is some(batch) {
      for change in batch {
        if change.kind is :watch_ended { fail io.error(folder.books_path, :missing) }
        if change.kind is :events_lost { needs_rescan = true }
        if folder.book_named(system.decode_file_name(change.name)) is some(isbn) {
          changed.add(isbn)
        }
      }
    }
  })

  if needs_rescan {
    changed.extend(folder.list_books())
    @next_rescan = Clock.monotonic() + rescan_interval
  }

  changed
}
