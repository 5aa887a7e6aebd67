// outbox COMMAND
//
// Exits with 1 if some of the work wasn't done, and with 2 if it couldn't begin.
import cli
import io
import sockets
import tasks
import ./books
import ./change_files { Isbn, parse_isbn }
import ./commands
import ./folder
import ./intake
import ./leftovers
import ./pairs
import ./prunes
import ./sender
import ./status
import ./stores { StoreName, Stores }
import ./syncs
import ./watcher

// The claims on `deliver_next` cover every delivery, because there's no other way to make one.
claim never uses commands.run except [sender.deliver_next]
claim never uses programs except [commands.run, leftovers.Mark.end_processes]

// Nor is there another way to record one as confirmed or rejected.
claim never uses books.Book.finish except [sender.deliver_next]
claim never uses pairs.Pair.confirm except [books.Book.finish]
claim never uses pairs.Pair.reject except [books.Book.finish]

// Nothing is pruned unasked.
claim never uses pairs.Pair.prune except [prunes.run]

// Sends changes to listings to online bookstores. Run it in the folder that has stores.json.
data Outbox { command: Command }

Outbox is cli.Cli { command as "COMMAND" }

type Command =
  | collect         // queue the changes that are in inbox/, and send nothing
  | send(Filter)    // collect, and then deliver what's pending
  | watch(Filter)   // keep collecting and delivering until a signal comes
  | status(Filter)  // show what's confirmed, pending and rejected
  | sync(Sync)      // collect, and then queue what a store is missing
  | prune(Filter)   // remove the rows of withdrawn books that have nothing left to show

data Filter {
  store: StoreName?,  // only this store
}

Filter is cli.Cli { store as "--store NAME" }

data Sync {
  store: StoreName,         // the store to bring up to date
  like: StoreName?,         // give it the books that it never had, as they are at this store
  all: Bool,                // list every book again, for a store that has lost them
  only: List<TypedIsbn>,    // only this book
  except: List<TypedIsbn>,  // leave this book out
  dry_run: Bool,            // print what would be queued, and change nothing
} where like != store, "a store can't be like itself"

Sync is cli.Cli {
  store as "--store NAME", like as "--like OTHER", only as "--only ISBN", except as "--except ISBN"
}

type TypedIsbn = Text where parse_isbn(it) is not none, "isn't a valid ISBN-13"

fn isbns(typed: [TypedIsbn]) -> Set<Isbn> {
  Set.of(typed.map(text => parse_isbn(text) else panic("its type has checked it")))
}

fn Sync.request(self) -> syncs.Request {
  syncs.Request {
    store: @store,
    like: @like,
    is_all: @all,
    only: isbns(@only),
    except: isbns(@except),
  }
}

fn Command.named_stores(self) -> List<StoreName> {
  named: List<StoreName?> = match self {
    :collect => []
    :send(filter) | :watch(filter) | :status(filter) | :prune(filter) => [filter.store]
    :sync(options) => [options.store, options.like]
  }

  named.filter_map(name => name)
}

// Returns false if some of the work wasn't done.
fn run(command: Command, stores: Stores) -> Bool {
  // A prune collects nothing.
  claim if command is :prune(_) { intake.run never called }

  var is_set_up = true
  if command is not :status(_) | :sync(Sync { dry_run: true, .. }) {
    is_set_up = folder.create_inbox()
    folder.create()
  }

  is_done = match command {
    :collect => intake.collect_to_the_end(stores.keys())
    :send(filter) => until_signal(() => sender.send_once(stores, filter.store))
    :watch(filter) => until_signal(() => {
      watcher.run(stores, filter.store)
      true
    })
    :status(filter) => status.print(filter.store)
    :sync(options) if options.dry_run => syncs.dry_run(options.request())
    :sync(options) => syncs.run(options.request(), stores.keys())
    :prune(filter) => prunes.run(filter.store)
  }

  is_done and is_set_up
}

// A signal lets the current delivery finish, and then ends the program. A second Ctrl-C doesn't
// wait.
fn until_signal<E>(work: fn() -> Bool fails E) -> Bool {
  (is_done, received) = sockets.until_signal([:int, :term, :hup], forever, () => {
    work() catch e {
      if not tasks.is_canceled() { fail e }
      false
    }
  })

  if received is some(signal) { Signals.exit_with_signal(signal) }
  is_done
}

fn main() -> u8 {
  options = cli.read<Outbox>("outbox", reject_repeats: true) catch e { return cli.report(e) }
  stores = folder.load_stores() catch e { return io.report(2, "outbox: {e}") }
  if options.command.named_stores().first_where(each => not stores.has(each)) is some(name) {
    return io.report(2, "outbox: stores.json has no store named {name}")
  }

  is_done = run(options.command, stores) catch e { return io.report(1, "outbox: {e}") }
  if is_done { 0 } else { 1 }
}
