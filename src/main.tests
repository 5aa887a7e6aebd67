// These tests run the real main on a simulated machine. The scripts in test/ use real processes.
import sim
import tasks
import server/scenarios { read_file, remove_file, run_command, start_command, wait, write_file }
import ./helpers {
  allow_all, cut_power, deny, drop, files_in, list, long_ago, novel, price, saved_book, trilogy,
  with_outbox, withdraw,
}

fn refusal() -> Text {
  name = files_in("refused").first_where(each => each.ends_with(".txt")) else return "none"
  read_file("refused/{name}") else panic("it was listed")
}

test "nothing is done without a valid list of stores" with scenarios {
  with_outbox(() => {
    write_file("stores.json", `{"jd": {"accepts": "records"}}`)
    result = run_command("collect")
    expect result.exit_code == 2 and result.stderr.contains("jd.command")
  })
}

test "files are taken in the order of their dates, whatever their names" with scenarios {
  with_outbox(() => {
    drop("a.json", [price(novel, "45")], age: 1m)
    drop("b.json", [price(novel, "49")], age: 2m)
    drop("c.json", [list(novel, "59.70")], age: 3m)
    expect run_command("collect").exit_code == 0
    expect saved_book(novel).pairs["jd"].wanted?.price == 45.00
    expect files_in("inbox") == [] and files_in("accepted").size == 3
  })
}

test "a file with an older price is refused whole" with scenarios {
  with_outbox(() => {
    drop("a.json", [list(novel, "45")])
    expect run_command("collect").exit_code == 0
    drop("a.json", [list(trilogy, "93"), price(novel, "49")], age: 1m)
    expect run_command("collect").exit_code == 1
    expect refusal().starts_with("{novel}: it already has a later change")
    expect saved_book(novel).pairs["jd"].wanted?.price == 45.00
    expect saved_book(trilogy).pairs.is_empty()
  })
}

test "a file that's dropped twice doesn't undo a later one of the same date" with scenarios {
  with_outbox(() => {
    drop("a.json", [list(novel, "59.70")])
    first = read_file("inbox/a.json") else panic("it was dropped")
    write_file("inbox/b.json", first.replace("59.70", "49"))
    expect run_command("collect").exit_code == 0
    write_file("inbox/a.json", first)
    expect run_command("collect").exit_code == 0 and files_in("inbox") == []
    expect saved_book(novel).pairs["jd"].wanted?.price == 49.00
  })
}

test "a copy of an accepted file does nothing, even if it's out of date" with scenarios {
  with_outbox(() => {
    drop("1-new.json", [list(novel, "59.70"), list(trilogy, "93")], age: 1h)
    drop("2-sale.json", [price(novel, "4.9")])
    new = read_file("inbox/1-new.json") else panic("it was dropped")
    sale = read_file("inbox/2-sale.json") else panic("it was dropped")
    write_file("inbox/3-fix.json", sale.replace("4.9}", "49}"))
    for (name, contents) in [("4-sale-copy.json", sale), ("new-copy.json", new)] {
      write_file("inbox/{name}", contents)
      result = run_command("collect")
      expect saved_book(novel).pairs["jd"].wanted?.price == 49.00
      expect result.exit_code == 0 and result.stderr.contains("already accepted")
      expect files_in("inbox") == [] and files_in("accepted").size == 3
    }
  })
}

test "a file that an earlier version accepted counts too" with scenarios {
  with_outbox(() => {
    Draft.listing.drop_as("copy.json")
    contents = read_file("inbox/copy.json") else panic("it was dropped")
    write_file("accepted/new-books-f4c0317289e8ea3a.json", contents)
    expect run_command("collect").exit_code == 0 and files_in("inbox") == []
    expect saved_book(novel).pairs.is_empty()
  })
}

test "no file is taken while it can't be told from a copy" with scenarios {
  with_outbox(() => {
    Draft.listing.drop_as("new.json")
    expect run_command("collect").exit_code == 0
    Draft.listing.drop_as("copy.json")
    deny("accepted")
    expect run_command("collect").exit_code == 1 and files_in("state/taken") == ["copy.json"]
    allow_all()
    expect run_command("collect").exit_code == 0
    expect_queued_once([:listing])
  })
}

test "a file that's dated in the future waits for its time, and holds nothing up" with scenarios {
  with_outbox(() => {
    drop("sale.json", [price(novel, "29")], age: -1h)
    drop("new.json", [list(novel, "59.70")])
    expect run_command("collect").exit_code == 0 and files_in("inbox") == ["sale.json"]
    wait(1h)
    expect run_command("collect").exit_code == 0
    expect saved_book(novel).pairs["jd"].wanted?.price == 29.00
  })
}

// Collects, with a pause just before one of the run's file operations. Returns false if the run
// ended before that.
fn collect_with_pause(operation: Int, meanwhile: concurrent fn()) -> Bool {
  (_, paused) =
    sim.pause_at_file_operation(operation, 1m, () => run_command("collect"), _ => meanwhile())
  paused is not none
}

test "two files whose date comes during a collection are still taken by name" with scenarios {
  with_outbox(() => {
    expect run_command("collect").exit_code == 0
    drop("a.json", [list(novel, "59.70")], age: -10s)
    drop("b.json", [list(novel, "49")], age: -10s)
    operation = each(1..=60)
    was_paused = collect_with_pause(operation, () => wait(20s))
    if operation == 60 { expect not was_paused }  // So no operation was left out.

    wait(20s)
    expect run_command("collect").exit_code == 0
    expect saved_book(novel).pairs["jd"].wanted?.price == 49.00
  })
}

test "whenever their dates come, waiting files are taken by date and then by name" with scenarios {
  set_time_limit(120s)
  with_outbox(() => {
    expect run_command("collect").exit_code == 0
    files = ["a", "b", "c"].map(name => (each(0s, 10s, 12s), copy name))
    for at, (delay, name) in files { drop("{name}.json", [list(novel, "{at}")], age: -delay) }

    operation = each(1..=60)
    (first, _) =
      sim.pause_at_file_operation(operation, 1m, () => run_command("collect"), _ => wait(20s))
    wait(20s)
    log = first.stderr + run_command("collect").stderr
    expect log.lines().map(line => copy line.cut('-').0)
      == files.sorted().map(file => "accepted {file.1}")
  })
}

test "half a file is only refused once it has stopped changing" with scenarios {
  with_outbox(() => {
    for name in ["half.json", "half.json.part", ".half.json"] { write_file("inbox/{name}", `{"da`) }
    expect run_command("collect").exit_code == 0 and files_in("inbox").size == 3
    wait(11s)
    expect run_command("collect").exit_code == 1
    expect files_in("inbox") == [".half.json", "half.json.part"] and refusal() != "none"
  })
}

test "a damaged book is left as it is, and only stops its own changes" with scenarios {
  with_outbox(() => {
    write_file("state/books/{novel}.json", "?")
    drop("a.json", [list(novel, "59.70")])
    drop("b.json", [list(trilogy, "93")])
    expect run_command("collect").exit_code == 1
    expect refusal().contains("{novel}.json") and read_file("state/books/{novel}.json") == "?"
    expect saved_book(trilogy).is_pending("jd")
  })
}

fn drop_two_files() {
  drop("a.json", [list(novel, "59.70"), list(trilogy, "93")], age: 1m)
  drop("b.json", [price(novel, "49"), withdraw(trilogy)])
}

fn expect_both_taken_once() {
  expect files_in("inbox") == [] and files_in("refused") == [] and files_in("accepted").size == 2
  for store in ["dangdang", "jd"] {
    (priced, withdrawn) = (saved_book(novel).pairs[store], saved_book(trilogy).pairs[store])
    expect priced.revision == 2 and priced.wanted?.price == 49.00
    expect withdrawn.revision == 2 and withdrawn.wanted is none
  }
}

test "whatever fails, each file is taken whole and once" with scenarios {
  with_outbox(() => {
    drop_two_files()
    _ = simulate(() => run_command("collect"))
    expect run_command("collect").exit_code == 0
    expect_both_taken_once()
  })
}

// What a killed run left unsynced looks saved to the next run, which mustn't build on it.
test "a file that's accepted after a killed run survives a power cut" with scenarios {
  with_outbox(() => {
    drop("a.json", [list(novel, "59.70"), list(trilogy, "93")])
    _ = simulate(only: [:crash], () => run_command("collect"))
    expect run_command("collect").exit_code == 0
    cut_power()
    expect files_in("inbox") == [] and files_in("accepted").size == 1
    for isbn in [novel, trilogy] { expect saved_book(isbn).pairs.get("jd")?.revision == 1 }
  })
}

test "whatever fails, a refused file is kept with its reason, and none of it is queued"
    with scenarios {
  with_outbox(() => {
    // It's old, so that it has the same reason even if the clock is set back as it's taken.
    drop("a.json", [list(trilogy, "93"), price(novel, "49")], long_ago)
    dropped = read_file("inbox/a.json")
    _ = simulate(() => run_command("collect"))

    // This listing would make the price possible, if the refused file were to come back.
    has_next_file = each(false, true)
    if has_next_file { drop("b.json", [list(novel, "59.70")]) }
    _ = run_command("collect")
    cut_power()
    _ = run_command("collect")
    expect files_in("inbox") == [] and files_in("state/taken") == []
    expect files_in("accepted").size == if has_next_file { 1 } else { 0 }
    expect refusal() == "{novel}: it isn't listed at any store\n"
    kept = files_in("refused").filter(name => name.ends_with(".json"))
    expect kept.map(name => read_file("refused/{name}")) == [dropped]
    expect saved_book(trilogy).pairs.is_empty()
  })
}

test "a file that's replaced by one dated in the future is never queued early" with scenarios {
  with_outbox(() => {
    expect run_command("collect").exit_code == 0
    drop("a.json", [list(novel, "59.70")])
    operation = each(1..=60)
    _ = sim.pause_at_file_operation(
      operation,
      1m,
      () => run_command("collect"),
      _ => drop("a.json", [list(trilogy, "93")], age: -1h),
    )

    // So it had been taken by then.
    if operation == 60 { expect saved_book(novel).is_pending("jd") }
    expect saved_book(trilogy).pairs.is_empty()
    expect files_in("inbox") == ["a.json"] or refusal().starts_with("it's dated ")
  })
}

test "a file that a killed run had taken is refused if it's dated in the future" with scenarios {
  with_outbox(() => {
    drop("a.json", [list(novel, "59.70")], age: -1h)
    write_file("state/taken/a.json", read_file("inbox/a.json") else panic("it was dropped"))
    remove_file("inbox/a.json")
    expect run_command("collect").exit_code == 1 and refusal().starts_with("it's dated ")
    expect saved_book(novel).pairs.is_empty()
  })
}

test "a file goes to the same stores for all its books, if they change after a kill"
    with scenarios {
  with_outbox(() => {
    drop("a.json", [list(novel, "59.70"), list(trilogy, "93")])
    _ = simulate(only: [:crash], () => run_command("collect"))
    write_file("stores.json", `{"tmall": {"accepts": "records", "command": ["tmall"]}}`)
    expect run_command("collect").exit_code == 0 and files_in("accepted").size == 1
    expect saved_book(novel).pairs.size > 0
      and saved_book(novel).pairs.keys() == saved_book(trilogy).pairs.keys()
  })
}

test "no file overtakes a plan that can't be read" with scenarios {
  with_outbox(() => {
    write_file("state/plan.json", "?")
    drop("a.json", [list(novel, "59.70")])
    result = run_command("collect")
    expect result.exit_code == 1 and result.stderr.contains("state/plan.json")
    expect files_in("inbox") == ["a.json"] and read_file("state/plan.json") == "?"
  })
}

test "a folder that was taken in place of a file is refused, and holds nothing up" with scenarios {
  with_outbox(() => {
    write_file("state/taken/a.json/inside", "")
    drop("b.json", [list(novel, "59.70")])
    expect run_command("collect").exit_code == 1 and refusal().starts_with("it can't be read")
    expect files_in("state/taken") == [] and saved_book(novel).is_pending("jd")
  })
}

test "three runs at once take each file once" with scenarios {
  with_outbox(() => {
    drop_two_files()
    results = simulate(only: [], () => tasks.map_index(3, _ => run_command("collect")))
    expect results.all(result => result.exit_code == 0)
    expect_both_taken_once()
  })
}

// Each of these files changes both books. The higher `day` is, the later its date.
table Draft | day: Int | amount: Text {
  listing   | 1        | "59.70"
  sale      | 2        | "4.90"
  fix       | 2        | "49.00"
  rise      | 3        | "79.00"
}

fn Draft.drop_as(self, name: Str) {
  changes = [novel, trilogy].map(isbn => {
    if self is :listing { list(isbn, @amount) } else { price(isbn, @amount) }
  })

  date = "2001-01-0{@day}T00:00:00Z"
  write_file("inbox/{name}", "\{\"date\":\"{date}\",\"changes\":[{changes.join(",")}]}")
}

fn expect_queued_once(drafts: [Draft]) {
  expect files_in("inbox") == [] and files_in("state/taken") == []
  expect files_in("accepted").size == drafts.size
  for isbn in [novel, trilogy] {
    pair = saved_book(isbn).pairs.get("jd")
    expect (pair?.revision else 0) == drafts.size
    expect pair?.wanted.map(listing => "{listing.price}") == drafts.last()?.amount
  }
}

type Batch = List<Draft> where it.size <= 4
type Batches = List<Batch> where it.size <= 5

test "however often files come, and under whatever names, each is queued once" (batches: Batches)
    with scenarios {
  set_time_limit(120s)
  with_outbox(() => {
    names = ["a.json", "b (2).json", "c-0123456789abcdef.json", "d.副本.JSON"]
    var queued = List<Draft>()
    for batch in batches {
      for at, draft in batch { draft.drop_as(names[at]) }

      // A draft that was refused isn't among the queued, so its copy is judged afresh.
      var is_any_refused = false
      for draft in batch.sorted_by(each => each.day) {
        if queued.has(draft) { continue }
        is_possible = if queued.last() is some(latest) {
          latest.day <= draft.day
        } else {
          draft is :listing
        }

        if is_possible { queued.push(draft) } else { is_any_refused = true }
      }

      expect run_command("collect").exit_code == if is_any_refused { 1 } else { 0 }
      expect_queued_once(queued)
    }
  })
}

test "whatever fails, a file that has several names is queued once" with scenarios {
  set_time_limit(120s)
  with_outbox(() => {
    Draft.listing.drop_as("new.json")
    expect run_command("collect").exit_code == 0
    Draft.sale.drop_as("a.json")
    Draft.fix.drop_as("b.json")
    Draft.sale.drop_as("c.json")
    _ = simulate(() => run_command("collect"))

    Draft.sale.drop_as("d.json")
    expect run_command("collect").exit_code == 0
    cut_power()
    expect run_command("collect").exit_code == 0
    expect_queued_once([:listing, :sale, :fix])
  })
}

test "a repeated --store or --like is refused, and nothing is done" with scenarios {
  with_outbox(() => {
    other = each("jd", "dangdang")
    (command, option) = each(
      ("{each("status", "send", "watch", "sync", "prune")} --store jd --store {other}", "--store"),
      ("send --store=jd --store={other}", "--store"),
      ("sync --like dangdang --store jd --like={other}", "--like"),
    )
    drop("new.json", [list(novel, "59.70")])
    run = start_command(command)
    expect run.wait_for_exit(5s) == 2 and run.stdout() == "" and run.stderr().contains(option)
    expect files_in("inbox") == ["new.json"] and files_in("state") == []
  })
}

test "a flag may be repeated, since that drops nothing" with scenarios {
  with_outbox(() => {
    expect run_command("sync --store jd --all --all --dry-run --dry-run").exit_code == 0
  })
}
