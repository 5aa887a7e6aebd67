// outbox COMMAND
//
// Exits with 1 if some of the work wasn't done, and with 2 if it couldn't begin.
import cli
import io
import ./folder
import ./intake
import ./sender
import ./status
import ./stores { StoreName, Stores }

// Sends changes to listings to online bookstores. Run it in the folder that has stores.json.
data Outbox { command: Command }

Outbox is cli.Cli { command as "COMMAND" }

type Command =
  | collect         // queue the changes that are in inbox/, and send nothing
  | send            // collect, and then deliver what's pending
  | status(Filter)  // show what's confirmed, pending and rejected

data Filter {
  store: StoreName?,  // only this store
}

Filter is cli.Cli { store as "--store NAME" }

fn collect(stores: Stores) -> Bool {
  folder.create()
  intake.collect(stores.keys())
}

// Returns false if some of the work wasn't done.
fn run(command: Command, stores: Stores) -> Bool {
  match command {
    :collect => collect(stores)
    :send => {
      is_collected = collect(stores)
      sender.send_all(stores) and is_collected
    }
    :status(filter) => status.print(filter.store)
  }
}

fn main() -> u8 {
  options = cli.read<Outbox>("outbox") catch e { return cli.report(e) }
  stores = folder.load_stores() catch e { return io.report(2, "outbox: {e}") }
  if options.command is :status(Filter { store: some(name) }) and not stores.has(name) {
    return io.report(2, "outbox: stores.json has no store named {name}")
  }

  is_done = run(options.command, stores) catch e { return io.report(1, "outbox: {e}") }
  if is_done { 0 } else { 1 }
}
