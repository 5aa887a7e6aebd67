// These tests run the real main on a simulated machine.
import json
import tasks
import server/scenarios {
  CommandResult, read_file, remove_file, run_command, start_command, wait, write_file,
}
import ./helpers {
  all_files, cut_power, deny, did_all_it_could, drop, files_in, list, long_ago, novel, only_at,
  pause_anywhere, price, satire, saved_book, send, spoil_book, stores_json, trilogy,
  unsaved_answers, withdraw,
}
import ./shops { FakeShops, Shops, with_catalog }

const heading_alone = "ISBN  TITLE  WHY  CHANGE\n"

with Shops = FakeShops {}

// Two books are on sale at dangdang and jd, and then tmall is added.
fn with_three_stores(scene: fn()) {
  with_catalog(() => {
    tmall = `{"tmall": {"accepts": "fields", "command": ["tmall"]}, "dangdang"`
    write_file("stores.json", stores_json.replace(`{"dangdang"`, tmall))
    scene()
  })
}

fn isbns_in(result: CommandResult) -> List<Text> {
  result.stdout.lines().filter(line => line.starts_with("978")).map(line => copy line[..13])
}

// Returns what jd hasn't rejected, as in "9787020002207 2 list 59.70".
fn done_at_jd() -> List<Text> {
  at_jd = Shops.carried_out.filter(heard => heard.store == "jd")
  at_jd.map(heard => "{heard.isbn} {heard.revision} {heard.change()}")
}

test "a store that's missing nothing gets a heading and a count" with scenarios {
  with_three_stores(() => {
    expect run_command("sync --store {each("jd", "tmall")}")
      == CommandResult { stdout: "{heading_alone}books queued: 0\n" }
  })
}

test "the options combine, each row has the queued title, and nothing is sent" with scenarios {
  with_three_stores(() => {
    Shops.exit_code_at_jd = 65
    _ = send([list(trilogy, "79").replace("红楼梦", "三体")], long_ago)
    drop("new.json", [only_at("dangdang", list(satire, "39"))])
    Shops.exit_code_at_jd = none
    command = "sync --store jd --like dangdang --all"
    expect run_command(command).stdout == """
      ISBN           TITLE   WHY       CHANGE
      9787020002207  红楼梦  again     list at ¥59.70
      9787020024759  红楼梦  new       list at ¥39.00
      9787536692930  三体    rejected  list at ¥79.00
      books queued: 3

      """
    expect saved_book(novel).is_pending("jd") and done_at_jd() == []

    before = all_files()
    expect run_command(command).stdout == "{heading_alone}books queued: 0\n"
    expect all_files() == before
  })
}

test "a withdrawal has the title that the status shows, which may be none" with scenarios {
  with_three_stores(() => {
    Shops.exit_code_at_jd = 65
    _ = send([list(satire, "39")], long_ago)
    _ = send([withdraw(novel), withdraw(satire)], long_ago)
    expect run_command("sync --store jd").stdout == """
      ISBN           TITLE   WHY       CHANGE
      9787020002207  红楼梦  rejected  withdraw
      9787020024759  -       rejected  withdraw
      books queued: 2

      """
  })
}

test "--only and --except may be repeated and have hyphens, and --except wins" with scenarios {
  with_three_stores(() => {
    (options, queued) = each<(Text, List<Text>)>(
      ("--only 978-7-02-000220-7", [novel]),
      ("--only {trilogy} --only {novel} --only {novel}", [novel, trilogy]),
      ("--except 978-7-02-000220-7", [trilogy]),
      ("--except {novel} --except {trilogy}", []),
      ("--except {novel} --only {novel} --only {trilogy}", [trilogy]),
      ("--only {novel} --except {novel}", []),
      ("--only {satire}", []),
    )
    result = run_command("sync --store tmall --like jd {options}")
    expect result.exit_code == 0 and isbns_in(result) == queued
    for isbn in [novel, trilogy] {
      expect saved_book(isbn).pairs.has("tmall") == queued.has(isbn)
    }

    expect files_in("state/books").size == 2
  })
}

test "a wrong option collects and queues nothing" with scenarios {
  with_three_stores(() => {
    (options, message) = each(
      ("--all", "--store"),
      ("--store amazon --like jd", "no store named amazon"),
      ("--store jd --all --like amazon", "no store named amazon"),
      ("--store jd --all --like jd", "like itself"),
      ("--store jd --all --only 9787020002208", "valid ISBN"),
      ("--store jd --all --except 978702000220", "valid ISBN"),
    )
    drop("sale.json", [price(novel, "49")])
    before = all_files()
    result = run_command("sync {options}")
    expect result.exit_code == 2 and result.stdout == "" and result.stderr.contains(message)
    expect all_files() == before
  })
}

test "a refused file or trouble with the inbox doesn't stop the sync" with scenarios {
  with_three_stores(() => {
    drop("early.json", [price(satire, "35")])
    if each(false, true) { deny("accepted") }
    result = run_command("sync --store tmall --like jd")
    expect result.exit_code == 1 and isbns_in(result) == [novel, trilogy]
  })
}

test "a damaged or unreadable book is reported, and the others are still done" with scenarios {
  with_three_stores(() => {
    spoil_book(novel)
    result = run_command("sync --store tmall --like jd {each("", "--dry-run")}")
    expect result.exit_code == 1 and result.stderr.contains(novel) and isbns_in(result) == [trilogy]
    expect run_command("sync --store tmall --like jd --except {novel}").exit_code == 0
  })
}

// jd has rejected a price, and a withdrawal with the listing after it. Now it takes changes again.
fn suspend_and_restore_jd() {
  Shops.exit_code_at_jd = 65
  _ = send([price(novel, "49"), withdraw(trilogy), list(trilogy, "79")], long_ago)
  Shops.exit_code_at_jd = none
}

const caught_up: List<Text> = [
  "{novel} 3 list 49.00",
  "{trilogy} 4 withdraw -",
  "{trilogy} 5 list 79.00",
]

test "whatever fails, running a sync again finishes it, and a power cut then loses nothing"
    with scenarios {
  set_time_limit(120s)
  with_three_stores(() => {
    suspend_and_restore_jd()
    first = simulate(() => run_command("sync --store jd"))
    if first.exit_code != 0 { expect run_command("sync --store jd").exit_code == 0 }
    cut_power()
    expect run_command("send").exit_code == 0 and done_at_jd() == caught_up
  })
}

test "two syncs and two senders at once deliver what's missing once" with scenarios {
  set_time_limit(120s)
  with_three_stores(() => {
    suspend_and_restore_jd()
    commands = ["send", "sync --store jd", "sync --store jd", "send"]
    results = simulate(only: [], () => tasks.map_index(4, at => run_command(commands[at])))
    expect results.all(result => did_all_it_could(result))
    expect results.flat_map(result => isbns_in(result)) == [novel, trilogy]
    expect run_command("send").exit_code == 0
    expect Set.of(done_at_jd()).keys().sorted() == caught_up
    expect done_at_jd().size == caught_up.size + unsaved_answers(results, "jd")
  })
}

// If a sync like jd saw part of this, it would give tmall one old price and one new.
fn drop_sale_at_jd() {
  changes = [novel, trilogy].map(isbn => only_at("jd", price(isbn, "10")))
  drop("sale.json", changes, long_ago)
}

// It may have to wait for its turn, so it's left running.
fn start_collecting_sale() -> scenarios.HostProcess {
  drop_sale_at_jd()
  collector = start_command("collect")
  wait(5s)
  collector
}

fn books_on_sale_at_tmall() -> Int {
  [novel, trilogy].count(isbn => saved_book(isbn).pairs["tmall"].wanted?.price == 10.00)
}

test "whatever stopped a collection, a sync sees all of its file" with scenarios {
  set_time_limit(120s)
  with_three_stores(() => {
    drop_sale_at_jd()
    _ = simulate(() => run_command("collect"))
    expect run_command("sync --store tmall --like jd").exit_code == 0
    expect books_on_sale_at_tmall() == 2
  })
}

test "if a sync's own collection fails, it sees all of the file or none" with scenarios {
  set_time_limit(120s)
  with_three_stores(() => {
    drop_sale_at_jd()
    _ = simulate(() => run_command("sync --store tmall --like jd"))
    seen = [novel, trilogy].filter_map(isbn => saved_book(isbn).pairs.get("tmall")?.wanted?.price)
    at_jd = [novel, trilogy].count(isbn => saved_book(isbn).pairs["jd"].wanted?.price == 10.00)
    if at_jd == 1 { expect seen == [] }
    expect seen.all(amount => (amount == 10.00) == (at_jd == 2))
  })
}

test "wherever a sync is suspended, a file that's collected meanwhile isn't seen in part"
    with scenarios {
  set_time_limit(120s)
  with_three_stores(() => {
    (result, collector) = pause_anywhere(
      () => run_command("sync --store tmall --like jd"),
      () => start_collecting_sale(),
    )

    if collector is some(started) { expect started.wait_for_exit(1m) == 0 }
    expect result.exit_code == 0 and books_on_sale_at_tmall() != 1
  })
}

data SavedPlan is json.Json { file: Text, contents: List<u8>, stores: List<Text> }

// Leaves things as a collection would that was killed between the file's two books.
fn leave_sale_half_queued() {
  drop_sale_at_jd()
  contents = read_file("inbox/sale.json") else panic("it was dropped")
  untouched = read_file("state/books/{trilogy}.json") else panic("it's listed")
  expect run_command("collect").exit_code == 0

  file = saved_book(novel).last_file else panic("it was collected")
  remove_file("accepted/{file}")
  write_file("state/taken/sale.json", contents)
  write_file("state/plan.json", json.encode(SavedPlan {
    file,
    contents: copy contents.bytes,
    stores: ["jd"],
  }))

  write_file("state/books/{trilogy}.json", untouched)
}

test "a sync leaves out the books of a file that can't be finished, and does the others"
    with scenarios {
  with_three_stores(() => {
    _ = send([only_at("jd", list(satire, "39"))], long_ago)
    leave_sale_half_queued()
    write_file("state/books/{trilogy}.json", "?")
    result = run_command("sync --store tmall --like jd")
    expect result.exit_code == 1 and isbns_in(result) == [satire]
    expect result.stderr.contains("left out {novel}")
  })
}

test "nothing is queued behind a plan that can't be read" with scenarios {
  with_three_stores(() => {
    write_file("state/plan.json", "?")
    before = all_files()
    result = run_command("sync --store tmall --like jd {each("", "--dry-run")}")
    expect result.exit_code == 1 and result.stderr.contains("state/plan.json")
    expect all_files() == before
  })
}

test "a dry run prints what a sync then queues, and collects and changes nothing" with scenarios {
  with_three_stores(() => {
    suspend_and_restore_jd()
    drop_sale_at_jd()
    before = all_files()
    dry = run_command("sync --store jd --dry-run")
    expect all_files() == before and dry.exit_code == 0 and isbns_in(dry) == [novel, trilogy]

    remove_file("inbox/sale.json")
    expect run_command("sync --store jd").stdout == dry.stdout.replace("to queue: 2", "queued: 2")
  })
}

test "a dry run counts all of a file that's half queued, and doesn't finish it" with scenarios {
  with_three_stores(() => {
    leave_sale_half_queued()
    before = all_files()
    result = run_command("sync --store tmall --like jd --dry-run")
    expect result.exit_code == 0 and result.stdout.count("¥10.00") == 2 and all_files() == before
  })
}

test "whatever stopped a collection, a dry run sees all of its file or none" with scenarios {
  set_time_limit(120s)
  with_three_stores(() => {
    new_book = only_at("jd", list(satire, "10"))
    drop("sale.json", [price(novel, "10"), price(trilogy, "10"), new_book], long_ago)
    _ = simulate(() => run_command("collect"))
    result = run_command("sync --store tmall --like jd --dry-run")
    expect result.exit_code == 0
    expect result.stdout.count("¥10.00") is 0 | 3 and isbns_in(result).is_sorted()
  })
}

// With no earlier collection, there's no lock yet for the dry run to take.
test "wherever a dry run is suspended, a file that's collected meanwhile isn't seen in part"
    with scenarios {
  set_time_limit(120s)
  with_three_stores(() => {
    if each(false, true) { remove_file("state/intake.lock") }
    (result, collector) = pause_anywhere(
      () => run_command("sync --store tmall --like jd --dry-run"),
      () => start_collecting_sale(),
    )

    expect result.exit_code == 0 and result.stdout.count("¥10.00") != 1
  })
}
