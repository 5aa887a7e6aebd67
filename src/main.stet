// outbox COMMAND
//
// Exits with 1 if some of the work wasn't done, and with 2 if it couldn't begin.
import cli
import io
import ./folder
import ./intake
import ./sender
import ./stores { Stores }

// Sends changes to listings to online bookstores. Run it in the folder that has stores.json.
data Outbox { command: Command }

Outbox is cli.Cli { command as "COMMAND" }

type Command =
  | collect  // queue the changes that are in inbox/, and send nothing
  | send     // collect, and then deliver what's pending

// Returns false if some of the work wasn't done.
fn run(command: Command, stores: Stores) -> Bool {
  folder.create()
  is_collected = intake.collect(stores.keys())
  match command {
    :collect => is_collected
    :send => sender.send_all(stores) and is_collected
  }
}

fn main() -> u8 {
  options = cli.read<Outbox>("outbox") catch e { return cli.report(e) }
  stores = folder.load_stores() catch e { return io.report(2, "outbox: {e}") }
  is_done = run(options.command, stores) catch e { return io.report(1, "outbox: {e}") }
  if is_done { 0 } else { 1 }
}
