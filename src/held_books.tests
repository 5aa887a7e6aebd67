// These tests run the real main while a stand-in for another run holds one book.
import tasks
import server/scenarios { run_command, start_command, wait }
import ./folder
import ./helpers {
  drop, files_in, list, novel, pause_anywhere, price, satire, saved_book, trilogy, with_outbox,
}
import ./shops { FakeShops, Shops, at_dangdang, store_command }

with Shops = FakeShops {}

// Plays a run that's suspended as it saves the novel.
fn hold_novel() -> u8 {
  folder.update_book(novel, forever, (edit _) => { _ = tasks.sleep(24h) }) catch _ { return 1 }
  0
}

fn start_holding_novel() -> scenarios.HostProcess {
  holder = start_command("", program: "holder")
  wait(100ms)
  holder
}

fn with_two_books_queued(scene: fn()) {
  with_outbox(
    name => if name == "holder" { hold_novel() } else { store_command() },
    () => {
      drop("new.json", [list(novel, "59.70"), list(trilogy, "93")], age: 1h)
      expect run_command("collect").exit_code == 0
      scene()
    },
  )
}

test "a book is waited for briefly, and only once for all its stores" with scenarios {
  with_two_books_queued(() => {
    holder = start_holding_novel()
    sender = start_command("send")
    expect sender.wait_for_exit(5s) == 1 and sender.stderr().count("passed over {novel}") == 1
    expect Shops.received.sorted() == ["dangdang list 93.00", "jd list 93.00"]

    second = start_command("send")
    wait(2s)
    holder.signal(:kill)
    expect second.wait_for_exit(1s) == 0 and Shops.shown.size == 4
  })
}

test "a held book is reported even if its pair is locked too" with scenarios {
  with_two_books_queued(() => {
    Shops.delay = 30s
    _ = start_command("send --store jd")
    wait(1s)
    Shops.delay = 0s
    _ = start_holding_novel()
    result = run_command("send --store jd")
    expect result.exit_code == 1 and result.stderr.contains("passed over {novel}")
    expect Shops.shown.keys() == [("jd", trilogy)]
  })
}

test "an answer that can't be saved holds nothing up, and is asked for again" with scenarios {
  with_two_books_queued(() => {
    Shops.delay = 2s
    watcher = start_command("watch --store jd")
    wait(1s)
    holder = start_holding_novel()
    wait(30s)
    expect Shops.received == ["jd list 59.70", "jd list 93.00"]
    expect watcher.stderr().contains("wasn't saved") and saved_book(novel).is_pending("jd")

    holder.signal(:kill)
    wait(5s)
    expect Shops.received[2..] == ["jd list 59.70"] and not saved_book(novel).is_pending("jd")
  })
}

test "SIGTERM ends a sender that's waiting for a book, and no command is started" with scenarios {
  with_two_books_queued(() => {
    holder = start_holding_novel()
    if each(false, true) { drop("sale.json", [price(novel, "49")]) }
    sender = start_command(each("send", "watch"))
    wait(1s)
    sender.signal(:term)
    wait(100ms)
    if each(false, true) { holder.signal(:kill) }
    expect sender.wait_for_exit(1s) == 143 and Shops.received == []
  })
}

test "SIGTERM ends a sender that's waiting to save an answer, or for its turn" with scenarios {
  with_two_books_queued(() => {
    Shops.delay = 2s
    sender = start_command(each("send", "watch"))
    wait(1s)
    _ = start_holding_novel()
    wait(2s)
    sender.signal(:term)
    expect sender.wait_for_exit(4s) == 143

    _ = start_command("sync --store dangdang --all")
    wait(1s)
    second = start_command("send")
    expect second.wait_for_exit(1m) is none
    second.signal(:term)
    expect second.wait_for_exit(1s) == 143
  })
}

test "a file waits for a held book, along with the later ones that it shares a book with"
    with scenarios {
  with_two_books_queued(() => {
    holder = start_holding_novel()
    drop("a.json", [price(trilogy, "80"), price(novel, "49")], age: 3m)
    drop("b.json", [price(trilogy, "70")], age: 2m)
    drop("c.json", [list(satire, "39")], age: 1m)

    // It waits for as long as it takes, but not with the inbox locked.
    collector = start_command("collect")
    wait(1m)
    expect collector.exit_code() is none and files_in("inbox") == ["a.json", "b.json"]
    expect start_command("send").wait_for_exit(10s) == 1
    expect at_dangdang(trilogy) == "93.00" and at_dangdang(satire) == "39.00"

    holder.signal(:kill)
    expect collector.wait_for_exit(1s) == 0 and run_command("send").exit_code == 0
    expect at_dangdang(novel) == "49.00" and at_dangdang(trilogy) == "70.00"
  })
}

test "wherever a book comes to be held during a collection, the others are sent" with scenarios {
  set_time_limit(120s)
  with_two_books_queued(() => {
    drop("sale.json", [price(novel, "49")])
    (_, holder) =
      pause_anywhere(() => run_command("send --store dangdang"), () => start_holding_novel())

    expect at_dangdang(trilogy) == "93.00"
    (holder else return).signal(:kill)
    expect run_command("send").exit_code == 0 and at_dangdang(novel) == "49.00"
    expect saved_book(novel).pairs["jd"].revision == 2
  })
}
