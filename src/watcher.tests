// These tests run the real `watch` against fake stores.
import server/scenarios { run_command, start_command, wait, write_file }
import ./helpers { allow_all, deny, drop, list, novel, price, saved_book }
import ./shops { FakeShops, Shops, with_shops }

with Shops = FakeShops {}

test "watchers share the work, and back off together from a store that's down" with scenarios {
  with_shops(() => {
    watchers = [start_command("watch --store jd"), start_command("watch --store jd")]
    Shops.exit_code = 1
    drop("new.json", [list(novel, "59.70")])
    wait(30s)
    expect Shops.received.size == 3  // That's at once, after 5 s, and after 10 s more.

    Shops.exit_code = 0
    drop("sale.json", [price(novel, "49"), price(novel, "45")])
    wait(20s)
    expect Shops.received[3..] == ["jd list 59.70", "jd list 45.00"]
    for watcher in watchers { watcher.signal(:term) }
    for watcher in watchers { expect watcher.wait_for_exit(2s) == 143 }
  })
}

test "a watcher takes over the delivery of a sender that was killed" with scenarios {
  with_shops(() => {
    Shops.delay = 30s
    drop("new.json", [list(novel, "59.70")])
    sender = start_command("send --store jd")
    wait(2s)
    _ = start_command("watch --store jd")
    wait(5s)
    expect Shops.received.size == 1

    Shops.delay = 0s
    sender.signal(:kill)
    wait(5s)
    expect saved_book(novel).pairs["jd"].confirmed?.price == 59.70
  })
}

test "a watcher pauses while the list of stores is invalid, and then uses the new one"
    with scenarios {
  with_shops(() => {
    _ = start_command("watch")
    wait(2s)
    write_file("stores.json", "?")
    wait(2s)
    drop("new.json", [list(novel, "59.70")])
    wait(20s)
    expect Shops.received == []

    write_file("stores.json", `{"tmall": {"accepts": "records", "command": ["tmall"]}}`)
    wait(20s)
    expect Shops.received == ["tmall list 59.70"]
  })
}

test "a watcher leaves the inbox for ten seconds after it refuses a file" with scenarios {
  with_shops(() => {
    drop("early.json", [price(novel, "49")])
    _ = start_command("watch --store jd")
    wait(2s)
    drop("new.json", [list(novel, "59.70")])
    wait(7s)
    expect Shops.received == []
    wait(4s)
    expect Shops.received == ["jd list 59.70"]
  })
}

test "a watcher comes back to a book that it couldn't read" with scenarios {
  with_shops(() => {
    drop("new.json", [list(novel, "59.70")])
    expect run_command("collect").exit_code == 0
    deny("state/books/{novel}.json")
    _ = start_command("watch --store jd")
    wait(5s)
    expect Shops.received == []

    allow_all()
    wait(5m)
    expect Shops.received == ["jd list 59.70"]
  })
}
