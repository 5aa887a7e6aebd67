// These tests run the real main on a simulated machine.
import tasks
import server/scenarios { CommandResult, run_command, start_command, wait, write_file }
import ./helpers {
  all_files, cut_power, did_all_it_could, drop, list, long_ago, novel, pause_anywhere, saved_book,
  send, spoil_book, stores_json, trilogy, with_outbox, withdraw,
}
import ./shops { FakeShops, Shops, with_catalog }

const nothing_removed = "ISBN  STORE\nrows removed: 0\n"

const all_rows: List<Text> = [
  "{novel} dangdang",
  "{novel} jd",
  "{trilogy} dangdang",
  "{trilogy} jd",
]

with Shops = FakeShops {}

fn with_finished_rows(scene: fn()) {
  with_catalog(() => {
    _ = send([withdraw(novel), withdraw(trilogy)], long_ago)
    scene()
  })
}

// Returns the ISBN and the store of each row of a table.
fn rows_in(result: CommandResult, store_column: Int) -> List<Text> {
  rows = result.stdout.lines().filter(line => line.starts_with("978"))
  rows.map(line => "{line[..13]} {line.words().list()[store_column]}")
}

fn removed_in(result: CommandResult) -> List<Text> { rows_in(result, 1) }

fn shown_rows() -> List<Text> { rows_in(run_command("status"), 2) }

test "an outbox that has never been used has nothing to remove" with scenarios {
  with_outbox(() => {
    expect run_command("prune") == CommandResult { stdout: nothing_removed }
  })
}

test "finished rows stay until a prune, and a second one changes nothing" with scenarios {
  with_finished_rows(() => {
    expect shown_rows() == all_rows
    expect run_command("prune").stdout == """
      ISBN           STORE
      9787020002207  dangdang
      9787020002207  jd
      9787536692930  dangdang
      9787536692930  jd
      rows removed: 4

      """
    expect shown_rows() == []

    before = all_files()
    expect run_command("prune") == CommandResult { stdout: nothing_removed }
    expect all_files() == before
  })
}

test "a row that's in flight or rejected stays as it is, beside one that's removed" with scenarios {
  with_catalog(() => {
    Shops.exit_code_at_jd = each(1, 65)
    _ = send([withdraw(novel)], long_ago)
    at_jd = run_command("status --store jd")
    expect removed_in(run_command("prune")) == ["{novel} dangdang"]
    expect shown_rows() == all_rows[1..] and run_command("status --store jd") == at_jd
  })
}

test "a prune collects nothing and sends nothing" with scenarios {
  with_catalog(() => {
    drop("recall.json", [withdraw(novel)])
    expect run_command("collect").exit_code == 0
    drop("later.json", [withdraw(trilogy)])
    before = all_files()
    expect run_command("prune").stdout == nothing_removed and all_files() == before
  })
}

test "--store limits it, and a store that isn't configured is only covered without" with scenarios {
  with_finished_rows(() => {
    write_file("stores.json", stores_json.replace(`"dangdang":`, `"tmall":`))
    before = all_files()
    refused = run_command("prune --store dangdang")
    expect refused.exit_code == 2 and refused.stdout == "" and refused.stderr.contains("dangdang")
    expect all_files() == before

    expect removed_in(run_command("prune --store jd")) == ["{novel} jd", "{trilogy} jd"]
    expect removed_in(run_command("prune")) == ["{novel} dangdang", "{trilogy} dangdang"]
  })
}

test "a damaged or unreadable book is reported, and the others are still done" with scenarios {
  with_finished_rows(() => {
    spoil_book(novel)
    result = run_command("prune")
    expect result.exit_code == 1 and result.stderr.contains(novel)
    expect removed_in(result) == all_rows[2..] and shown_rows() == []
  })
}

test "a listing brings a row back, but a withdrawal or a sync doesn't" with scenarios {
  with_finished_rows(() => {
    expect run_command("prune").exit_code == 0
    listing = list(novel, "65").replace("}", `,"stores":["jd"]}`)
    drop("again.json", [listing, withdraw(trilogy)])
    expect run_command("sync --store dangdang --like jd --all").exit_code == 0
    expect run_command("send").exit_code == 0 and shown_rows() == ["{novel} jd"]
    expect saved_book(novel).pairs["jd"].confirmed?.price == 65.00
  })
}

test "whatever fails, running a prune again finishes it, and a power cut then loses nothing"
    with scenarios {
  set_time_limit(120s)
  with_catalog(() => {
    Shops.exit_code_at_jd = 65
    _ = send([withdraw(novel), withdraw(trilogy)], long_ago)
    at_jd = run_command("status --store jd")
    first = simulate(() => run_command("prune"))
    if first.exit_code != 0 { expect run_command("prune").exit_code == 0 }
    cut_power()
    expect run_command("status") == at_jd
  })
}

test "two prunes and two senders at once remove each row once, when it's finished" with scenarios {
  set_time_limit(120s)
  with_catalog(() => {
    _ = send([withdraw(novel)], long_ago)
    drop("recall.json", [withdraw(trilogy)], long_ago)
    expect run_command("collect").exit_code == 0
    commands = ["send", "prune", "prune", "send"]
    results = simulate(only: [], () => tasks.map_index(4, at => run_command(commands[at])))
    expect results.all(result => did_all_it_could(result))

    removed = results.flat_map(result => removed_in(result))
    expect (removed + shown_rows()).sorted() == all_rows
    if results.any(result => result.exit_code == 1) { _ = run_command("send") }
    expect (removed + removed_in(run_command("prune"))).sorted() == all_rows
  })
}

fn drop_new_edition() {
  drop("again.json", [list(novel, "65"), list(trilogy, "65")], long_ago)
}

fn has_new_edition() -> Bool { run_command("status").stdout.count("¥65.00") == 4 }

// It may have to wait for its turn at a book, so it's left running.
fn start_sending_new_edition() -> scenarios.HostProcess {
  drop_new_edition()
  sender = start_command("send")
  wait(5s)
  sender
}

test "wherever a prune is suspended, books that are listed meanwhile keep their rows"
    with scenarios {
  set_time_limit(120s)
  with_finished_rows(() => {
    (result, sender) = pause_anywhere(() => run_command("prune"), () => start_sending_new_edition())

    expect result.exit_code == 0
    started = sender else return
    exit_code = started.wait_for_exit(1m) else panic("nothing is suspended now")
    expect did_all_it_could(CommandResult { exit_code, stderr: started.stderr() })
    if exit_code == 1 { expect run_command("send").exit_code == 0 }
    expect has_new_edition()
  })
}

test "whatever stopped a collection, a prune loses none of its file" with scenarios {
  set_time_limit(120s)
  with_finished_rows(() => {
    drop_new_edition()
    _ = simulate(() => run_command("collect"))
    expect run_command("prune").exit_code == 0
    expect run_command("send").exit_code == 0 and has_new_edition()
  })
}
