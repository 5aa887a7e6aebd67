// These tests run the real main against fake stores, whose commands are simulated processes.
import sim
import tasks
import server/scenarios { main_host, read_file, run_command, start_command, wait, write_file }
import ./folder
import ./helpers {
  allow_all, deny, did_all_it_could, drop, files_in, list, novel, only_at, pause_anywhere, price,
  satire, saved_book, stores_json, trilogy, unsaved_answers, with_outbox, withdraw,
}
import ./shops { FakeShops, Shops, send_to_shops, store_command, with_shops }
import ./turns

with Shops = FakeShops {}

test "changes are combined in the way that each store accepts" with scenarios {
  with_shops(() => {
    expect send_to_shops([list(novel, "59.70"), price(novel, "55")])
      == (0, ["dangdang list 55.00", "jd list 55.00"])
    expect send_to_shops([price(novel, "49"), price(novel, "45")])
      == (0, ["dangdang price 45.00", "jd list 45.00"])
    expect send_to_shops([price(novel, "39"), withdraw(novel)])
      == (0, ["dangdang withdraw -", "jd withdraw -"])
    expect send_to_shops([list(novel, "59.70"), withdraw(novel)]) == (0, [])
  })
}

test "a listing that got no answer is still withdrawn" with scenarios {
  with_shops(() => {
    Shops.exit_code = 1
    expect send_to_shops([list(novel, "59.70")]) == (1, ["dangdang list 59.70", "jd list 59.70"])
    expect saved_book(novel).attempts["jd"].failure?.reason == "exit code 1: 定价过低"
    expect saved_book(novel).pairs["jd"].confirmed is none and Shops.shown.size == 2

    Shops.exit_code = 0
    expect send_to_shops([withdraw(novel)]).0 == 0 and Shops.shown.is_empty()
  })
}

test "a rejected change isn't sent again" with scenarios {
  with_shops(() => {
    Shops.exit_code = 65
    expect send_to_shops([list(novel, "0.01")]).0 == 1
    expect saved_book(novel).pairs["jd"].rejected?.reason == "定价过低"
    expect send_to_shops([]) == (0, [])
  })
}

test "what's waiting behind a rejected change is sent in the same run" with scenarios {
  with_shops(() => {
    Shops.exit_code = 1
    expect send_to_shops([list(novel, "59.70")]).0 == 1
    Shops.exit_code = 65
    expect send_to_shops([price(novel, "49")])
      == (1, ["dangdang list 49.00", "dangdang list 59.70", "jd list 49.00", "jd list 59.70"])
  })
}

test "a withdrawn book is off sale, even if the store rejects its next listing" with scenarios {
  with_shops(() => {
    expect send_to_shops([list(novel, "59.70")]).0 == 0
    Shops.rejected_action = "list"
    expect send_to_shops([withdraw(novel), list(novel, "79")]).0 == 1
    expect Shops.shown.is_empty()
  })
}

test "a refused file or a damaged book is reported, and the other books are sent" with scenarios {
  with_shops(() => {
    if each(false, true) {
      drop("early.json", [price(trilogy, "80")])
    } else {
      write_file("state/books/{trilogy}.json", "?")
    }

    expect send_to_shops([list(novel, "59.70")]) == (1, ["dangdang list 59.70", "jd list 59.70"])
  })
}

test "a store that's removed gets nothing until it's back, and then what it missed" with scenarios {
  with_shops(() => {
    expect send_to_shops([list(novel, "59.70")]).0 == 0
    write_file("stores.json", `{"dangdang": {"accepts": "fields", "command": ["dangdang"]}}`)
    expect send_to_shops([withdraw(novel)]) == (0, ["dangdang withdraw -"])
    write_file("stores.json", stores_json)
    expect send_to_shops([]) == (0, ["jd withdraw -"])
  })
}

test "a store that's removed while a book is listed again gets the new record when it's back"
    with scenarios {
  with_shops(() => {
    expect send_to_shops([list(novel, "59.70")]).0 == 0
    write_file("stores.json", `{"dangdang": {"accepts": "fields", "command": ["dangdang"]}}`)
    is_withdrawn = each(false, true)
    expect send_to_shops([if is_withdrawn { withdraw(novel) } else { price(novel, "49") }]).0 == 0
    expect send_to_shops([list(novel, "80")]) == (0, ["dangdang list 80.00"])
    write_file("stores.json", stores_json)
    expect send_to_shops([]).0 == 0
    expect Shops.received
      == if is_withdrawn { ["jd withdraw -", "jd list 80.00"] } else { ["jd list 80.00"] }
  })
}

test "an answer isn't recorded in a book that was restored during the delivery" with scenarios {
  with_shops(() => {
    drop("new.json", [list(novel, "59.70")])
    expect run_command("collect").exit_code == 0
    backup = read_file("state/books/{novel}.json") else panic("it was collected")
    Shops.delay = 30s
    sender = start_command("send --store jd")
    wait(5s)
    write_file("state/books/{novel}.json", backup)
    expect sender.wait_for_exit(1m) == 1 and sender.stderr().contains("replaced during a delivery")
    expect read_file("state/books/{novel}.json") == backup
  })
}

test "a sender takes turns between stores that are equally slow" with scenarios {
  with_shops(() => {
    Shops.delay = 10s
    expect send_to_shops([list(novel, "59.70"), list(trilogy, "93")]).0 == 0
    expect Shops.received[..2] == ["dangdang list 59.70", "jd list 59.70"]
  })
}

test "a command that hangs is stopped, and its delivery stays in flight" with scenarios {
  with_shops(() => {
    Shops.delay = 1h
    expect send_to_shops([list(novel, "59.70")]).0 == 1
    expect saved_book(novel).in_flight("jd") is not none and Shops.shown.is_empty()
  })
}

test "a second sender passes over a locked pair, and the first sends what it queued"
    with scenarios {
  with_shops(() => {
    Shops.delay = 30s
    drop("new.json", [list(novel, "59.70")])
    first = start_command("send")
    wait(5s)
    Shops.delay = 0s
    expect send_to_shops([price(novel, "49"), price(novel, "45")]) == (0, ["jd list 45.00"])
    expect first.wait_for_exit(1m) == 0
    expect Shops.received == ["jd list 45.00", "dangdang price 45.00"]
  })
}

test "a sender for one store leaves the others' changes pending" with scenarios {
  with_shops(() => {
    drop("new.json", [list(novel, "59.70")])
    expect run_command("send --store jd").exit_code == 0
    expect Shops.received == ["jd list 59.70"] and saved_book(novel).is_pending("dangdang")
  })
}

test "SIGTERM lets the current delivery finish, and starts no other" with scenarios {
  with_shops(() => {
    Shops.delay = 30s
    drop("new.json", [list(novel, "59.70")])
    sender = start_command("send")
    wait(5s)
    sender.signal(:term)
    expect sender.wait_for_exit(1m) == 143 and Shops.received == ["dangdang list 59.70"]
    expect saved_book(novel).pairs["dangdang"].confirmed?.price == 59.70
  })
}

test "whatever fails, a listing that may have arrived is withdrawn" with scenarios {
  with_shops(() => {
    drop("new.json", [list(novel, "59.70")])
    expect run_command("collect").exit_code == 0
    _ = simulate(() => run_command("send"))
    expect send_to_shops([withdraw(novel)]).0 == 0 and Shops.shown.is_empty()
  })
}

test "whatever fails, three senders leave every store with the last prices" with scenarios {
  set_time_limit(120s)
  with_shops(() => {
    expect send_to_shops([list(novel, "59.70"), list(trilogy, "93")]).0 == 0
    wait(1s)
    drop("sale.json", [price(novel, "49"), price(trilogy, "80")])
    expect run_command("collect").exit_code == 0
    _ = simulate(() => tasks.map_index(3, _ => run_command("send")))
    expect send_to_shops([price(novel, "45")]).0 == 0
    for store in ["dangdang", "jd"] {
      expect Shops.shown[(store, novel)] == "45.00" and Shops.shown[(store, trilogy)] == "80.00"
    }
  })
}

test "three senders that collect as others deliver send nothing twice, and lose nothing"
    with scenarios {
  with_shops(() => {
    drop("new.json", [list(novel, "59.70")])
    expect run_command("collect").exit_code == 0
    results = simulate(only: [], () => tasks.map_index(3, at => {
      if at == 2 {
        wait(20ms * Sim.below(10))
        drop("sale.json", [price(novel, "49")])
      }

      run_command("send")
    }))

    expect results.all(result => did_all_it_could(result))
    if results.any(result => result.exit_code == 1) { expect run_command("send").exit_code == 0 }
    repeats = unsaved_answers(results, "dangdang") + unsaved_answers(results, "jd")
    expect Set.of(Shops.received).size + repeats == Shops.received.size
    for store in ["dangdang", "jd"] {
      expect Shops.shown[(store, novel)] == "49.00" and not saved_book(novel).is_pending(store)
    }
  })
}

test "watchers share the work, and back off together from a store that's down" with scenarios {
  with_shops(() => {
    watchers = [start_command("watch --store jd"), start_command("watch --store jd")]
    Shops.exit_code = 1
    drop("new.json", [list(novel, "59.70")])
    wait(30s)
    expect Shops.received.size == 3  // That's at once, after 5 s, and after 10 s more.

    Shops.exit_code = 0
    drop("sale.json", [price(novel, "49"), price(novel, "45")])
    wait(20s)
    expect Shops.received[3..] == ["jd list 59.70", "jd list 45.00"]
    for watcher in watchers { watcher.signal(:term) }
    for watcher in watchers { expect watcher.wait_for_exit(2s) == 143 }
  })
}

test "a watcher takes over the delivery of a sender that was killed" with scenarios {
  with_shops(() => {
    Shops.delay = 30s
    drop("new.json", [list(novel, "59.70")])
    sender = start_command("send --store jd")
    wait(2s)
    _ = start_command("watch --store jd")
    wait(5s)
    expect Shops.received.size == 1

    Shops.delay = 0s
    sender.signal(:kill)
    wait(5s)
    expect saved_book(novel).pairs["jd"].confirmed?.price == 59.70
  })
}

test "wherever another run is suspended, a watcher delivers the other books" with scenarios {
  set_time_limit(120s)
  with_shops(() => {
    drop("new.json", [list(novel, "59.70")])
    expect run_command("collect").exit_code == 0
    drop("other.json", [list(trilogy, "93").replace("}", `,"stores":["dangdang"]}`)])
    (_, has_delivered) = pause_anywhere(
      () => run_command("collect"),
      () => {
        _ = start_command("watch --store jd")
        wait(3s)
        Shops.shown.has(("jd", novel))
      },
    )

    expect has_delivered != false
  })
}

fn is_any_run_collecting() -> Bool {
  main_host().run_function(() => {
    _ = turns.begin(0s) catch _ { return true }
    false
  })
}

fn at_dangdang(isbn: Str) -> Text? { copy Shops.shown.get(("dangdang", isbn)) }

// Each of these runs saves the novel.
table Run | command: Str {
  send    | "send --store jd"
  collect | "collect"
  sync    | "sync --store jd --all --only 9787020002207"
  prune   | "prune"
}

// Starts a sender for dangdang while another run is suspended, and just after two files have come.
fn start_beside_suspended_run(command: Str) -> scenarios.HostProcess {
  is_collecting = is_any_run_collecting()
  drop("sale.json", [price(novel, "49")])
  drop("satire.json", [list(satire, "39")])
  sender = start_command("{command} --store dangdang")
  wait(8s)
  if command == "send" and is_collecting {
    expect sender.exit_code() is none  // It waits its turn.
    return sender
  }

  expect at_dangdang(trilogy) == "93.00"
  if not is_collecting {
    is_passed_over = at_dangdang(novel) != "49.00"
    expect at_dangdang(satire) == "39.00"
      and sender.stderr().contains("passed over") == is_passed_over
    if command == "send" {
      expect sender.exit_code() == if is_passed_over { 1 } else { 0 }
    }
  }

  sender
}

fn check_suspended_anywhere(run: Run) {
  with_shops(() => {
    first = [list(novel, "59.70"), only_at("dangdang", list(trilogy, "93"))]
    drop("new.json", first, age: 1h)
    if run is :prune {
      drop("recall.json", [only_at("jd", withdraw(novel))], age: 1m)
    }

    expect run_command(if run is :sync { "send --store jd" } else { "collect" }).exit_code == 0
    if run is :collect { drop("early.json", [price(novel, "55")], age: 1m) }

    command = each("watch", "send")
    (result, started) =
      pause_anywhere(() => run_command(run.command), () => start_beside_suspended_run(command))

    expect result.exit_code == 0
    sender = started else return

    // Once that run is resumed, nothing has been lost.
    if command == "send" {
      expect sender.wait_for_exit(1m) is not none and run_command("send").exit_code == 0
    }

    expect scenarios.becomes_true(15s, () => {
      [novel, satire, trilogy].map(isbn => at_dangdang(isbn) else "-")
        == ["49.00", "39.00", "93.00"]
    })
  })
}

test "wherever a send is suspended, it holds up only its own book" with scenarios {
  set_time_limit(120s)
  check_suspended_anywhere(:send)
}

test "wherever a collect is suspended, it holds up only its own book and the inbox" with scenarios {
  set_time_limit(120s)
  check_suspended_anywhere(:collect)
}

test "wherever a sync is suspended, it holds up only its own book and the inbox" with scenarios {
  set_time_limit(120s)
  check_suspended_anywhere(:sync)
}

test "wherever a prune is suspended, it holds up only its own book" with scenarios {
  set_time_limit(120s)
  check_suspended_anywhere(:prune)
}

// Plays a run that's suspended as it saves the novel.
fn hold_novel() -> u8 {
  folder.update_book(novel, forever, (edit _) => { _ = tasks.sleep(24h) }) catch _ { return 1 }
  0
}

fn start_holding_novel() -> scenarios.HostProcess {
  holder = start_command("", program: "holder")
  wait(100ms)
  holder
}

fn with_two_books_queued(scene: fn()) {
  with_outbox(
    name => if name == "holder" { hold_novel() } else { store_command() },
    () => {
      drop("new.json", [list(novel, "59.70"), list(trilogy, "93")], age: 1h)
      expect run_command("collect").exit_code == 0
      scene()
    },
  )
}

test "a book is waited for briefly, and only once for all its stores" with scenarios {
  with_two_books_queued(() => {
    holder = start_holding_novel()
    sender = start_command("send")
    expect sender.wait_for_exit(5s) == 1 and sender.stderr().count("passed over {novel}") == 1
    expect Shops.received.sorted() == ["dangdang list 93.00", "jd list 93.00"]

    second = start_command("send")
    wait(2s)
    holder.signal(:kill)
    expect second.wait_for_exit(1s) == 0 and Shops.shown.size == 4
  })
}

test "a held book is reported even if its pair is locked too" with scenarios {
  with_two_books_queued(() => {
    Shops.delay = 30s
    _ = start_command("send --store jd")
    wait(1s)
    Shops.delay = 0s
    _ = start_holding_novel()
    result = run_command("send --store jd")
    expect result.exit_code == 1 and result.stderr.contains("passed over {novel}")
    expect Shops.shown.keys() == [("jd", trilogy)]
  })
}

test "an answer that can't be saved holds nothing up, and is asked for again" with scenarios {
  with_two_books_queued(() => {
    Shops.delay = 2s
    watcher = start_command("watch --store jd")
    wait(1s)
    holder = start_holding_novel()
    wait(30s)
    expect Shops.received == ["jd list 59.70", "jd list 93.00"]
    expect watcher.stderr().contains("wasn't saved") and saved_book(novel).is_pending("jd")

    holder.signal(:kill)
    wait(5s)
    expect Shops.received[2..] == ["jd list 59.70"] and not saved_book(novel).is_pending("jd")
  })
}

test "SIGTERM ends a sender that's waiting for a book, and no command is started" with scenarios {
  with_two_books_queued(() => {
    holder = start_holding_novel()
    if each(false, true) { drop("sale.json", [price(novel, "49")]) }
    sender = start_command(each("send", "watch"))
    wait(1s)
    sender.signal(:term)
    wait(100ms)
    if each(false, true) { holder.signal(:kill) }
    expect sender.wait_for_exit(1s) == 143 and Shops.received == []
  })
}

test "SIGTERM ends a sender that's waiting to save an answer, or for its turn" with scenarios {
  with_two_books_queued(() => {
    Shops.delay = 2s
    sender = start_command(each("send", "watch"))
    wait(1s)
    _ = start_holding_novel()
    wait(2s)
    sender.signal(:term)
    expect sender.wait_for_exit(4s) == 143

    _ = start_command("sync --store dangdang --all")
    wait(1s)
    second = start_command("send")
    expect second.wait_for_exit(1m) is none
    second.signal(:term)
    expect second.wait_for_exit(1s) == 143
  })
}

test "a file waits for a held book, along with the later ones that it shares a book with"
    with scenarios {
  with_two_books_queued(() => {
    holder = start_holding_novel()
    drop("a.json", [price(trilogy, "80"), price(novel, "49")], age: 3m)
    drop("b.json", [price(trilogy, "70")], age: 2m)
    drop("c.json", [list(satire, "39")], age: 1m)

    // It waits for as long as it takes, but not with the inbox locked.
    collector = start_command("collect")
    wait(1m)
    expect collector.exit_code() is none and files_in("inbox") == ["a.json", "b.json"]
    expect start_command("send").wait_for_exit(10s) == 1
    expect at_dangdang(trilogy) == "93.00" and at_dangdang(satire) == "39.00"

    holder.signal(:kill)
    expect collector.wait_for_exit(1s) == 0 and run_command("send").exit_code == 0
    expect at_dangdang(novel) == "49.00" and at_dangdang(trilogy) == "70.00"
  })
}

test "wherever a book comes to be held during a collection, the others are sent" with scenarios {
  set_time_limit(120s)
  with_two_books_queued(() => {
    drop("sale.json", [price(novel, "49")])
    (_, holder) =
      pause_anywhere(() => run_command("send --store dangdang"), () => start_holding_novel())

    expect at_dangdang(trilogy) == "93.00"
    (holder else return).signal(:kill)
    expect run_command("send").exit_code == 0 and at_dangdang(novel) == "49.00"
    expect saved_book(novel).pairs["jd"].revision == 2
  })
}

test "a watcher pauses while the list of stores is invalid, and then uses the new one"
    with scenarios {
  with_shops(() => {
    _ = start_command("watch")
    wait(2s)
    write_file("stores.json", "?")
    wait(2s)
    drop("new.json", [list(novel, "59.70")])
    wait(20s)
    expect Shops.received == []

    write_file("stores.json", `{"tmall": {"accepts": "records", "command": ["tmall"]}}`)
    wait(20s)
    expect Shops.received == ["tmall list 59.70"]
  })
}

test "a watcher leaves the inbox for ten seconds after it refuses a file" with scenarios {
  with_shops(() => {
    drop("early.json", [price(novel, "49")])
    _ = start_command("watch --store jd")
    wait(2s)
    drop("new.json", [list(novel, "59.70")])
    wait(7s)
    expect Shops.received == []
    wait(4s)
    expect Shops.received == ["jd list 59.70"]
  })
}

test "a watcher comes back to a book that it couldn't read" with scenarios {
  with_shops(() => {
    drop("new.json", [list(novel, "59.70")])
    expect run_command("collect").exit_code == 0
    deny("state/books/{novel}.json")
    _ = start_command("watch --store jd")
    wait(5s)
    expect Shops.received == []

    allow_all()
    wait(5m)
    expect Shops.received == ["jd list 59.70"]
  })
}
