// These tests run the real main on a simulated machine.
import io
import server/scenarios { CommandResult, main_host, run_command, write_file }
import ./helpers { drop, list, novel, saved_book, stores_json, trilogy, withdraw }
import ./main as outbox

const nothing_removed = "ISBN  STORE\nrows removed: 0\n"

const all_rows: List<Text> = [
  "{novel} dangdang",
  "{novel} jd",
  "{trilogy} dangdang",
  "{trilogy} jd",
]

port Shops {
  receive(line: Str) -> u8
}

shared type FakeShops { jd_exit_code: u8 = 0 }

FakeShops is Shops {
  fn receive(edit self, line: Str) -> u8 {
    if line.contains(`"jd"`) { @jd_exit_code } else { 0 }
  }
}

with Shops = FakeShops {}

fn store_command() -> u8 {
  input = io.read_stdin() catch _ { return 1 }
  Shops.receive(input.utf8_lossy())
}

// Files are this old, so that they're due even if a simulation sets the clock back.
const age = 1000 * 24h

fn send(changes: [Text]) {
  drop("change.json", changes, age)
  _ = run_command("send")
}

// Two books are on sale at dangdang and jd.
fn with_catalog(scene: fn()) {
  scenarios.run(outbox.main, autostart: false, other_programs: _ => store_command(), () => {
    write_file("stores.json", stores_json)
    send([list(novel, "59.70"), list(trilogy, "93")])
    scene()
  })
}

fn with_finished_rows(scene: fn()) {
  with_catalog(() => {
    send([withdraw(novel), withdraw(trilogy)])
    scene()
  })
}

// Returns the ISBN and the store of each row of a table.
fn rows_in(result: CommandResult, store_column: Int) -> List<Text> {
  rows = result.stdout.lines().filter(line => line.starts_with("978"))
  rows.map(line => "{line[..13]} {line.words().list()[store_column]}")
}

fn removed_in(result: CommandResult) -> List<Text> { rows_in(result, 1) }

fn shown_rows() -> List<Text> { rows_in(run_command("status"), 2) }

fn all_files() -> Map<Text, List<u8>> { main_host().edit_disk(disk => copy disk.files) }

test "an outbox that has never been used has nothing to remove" with scenarios {
  scenarios.run(outbox.main, autostart: false, files: [("stores.json", stores_json)], () => {
    expect run_command("prune") == CommandResult { stdout: nothing_removed }
  })
}

test "finished rows stay until a prune, and a second one changes nothing" with scenarios {
  with_finished_rows(() => {
    expect shown_rows() == all_rows
    expect run_command("prune").stdout == """
      ISBN           STORE
      9787020002207  dangdang
      9787020002207  jd
      9787536692930  dangdang
      9787536692930  jd
      rows removed: 4

      """
    expect shown_rows() == []

    before = all_files()
    expect run_command("prune") == CommandResult { stdout: nothing_removed }
    expect all_files() == before
  })
}

test "a row that's in flight or rejected stays as it is, beside one that's removed" with scenarios {
  with_catalog(() => {
    Shops.jd_exit_code = each(1, 65)
    send([withdraw(novel)])
    at_jd = run_command("status --store jd")
    expect removed_in(run_command("prune")) == ["{novel} dangdang"]
    expect shown_rows() == all_rows[1..] and run_command("status --store jd") == at_jd
  })
}

test "a prune collects nothing and sends nothing" with scenarios {
  with_catalog(() => {
    drop("recall.json", [withdraw(novel)])
    expect run_command("collect").exit_code == 0
    drop("later.json", [withdraw(trilogy)])
    before = all_files()
    expect run_command("prune").stdout == nothing_removed and all_files() == before
  })
}

test "--store limits it, and a store that isn't configured is only covered without" with scenarios {
  with_finished_rows(() => {
    write_file("stores.json", stores_json.replace(`"dangdang":`, `"tmall":`))
    before = all_files()
    refused = run_command("prune --store dangdang")
    expect refused.exit_code == 2 and refused.stdout == "" and refused.stderr.contains("dangdang")
    expect all_files() == before

    expect removed_in(run_command("prune --store jd")) == ["{novel} jd", "{trilogy} jd"]
    expect removed_in(run_command("prune")) == ["{novel} dangdang", "{trilogy} dangdang"]
  })
}

test "a damaged or unreadable book is reported, and the others are still done" with scenarios {
  with_finished_rows(() => {
    if each(false, true) {
      main_host().edit_disk(disk => disk.denied.push("state/books/{novel}.json"))
    } else {
      write_file("state/books/{novel}.json", "?")
    }

    result = run_command("prune")
    expect result.exit_code == 1 and result.stderr.contains(novel)
    expect removed_in(result) == all_rows[2..] and shown_rows() == []
  })
}

test "a listing brings a row back, but a withdrawal or a sync doesn't" with scenarios {
  with_finished_rows(() => {
    expect run_command("prune").exit_code == 0
    listing = list(novel, "65").replace("}", `,"stores":["jd"]}`)
    drop("again.json", [listing, withdraw(trilogy)])
    expect run_command("sync --store dangdang --like jd --all").exit_code == 0
    expect run_command("send").exit_code == 0 and shown_rows() == ["{novel} jd"]
    expect saved_book(novel).pairs["jd"].confirmed?.price == 65.00
  })
}
