// These tests run the real `send` against fake stores. Those of a run that's in its way for long
// are in held_books.tests and suspended_runs.tests.
import sim
import tasks
import server/scenarios { read_file, run_command, start_command, wait, write_file }
import ./helpers {
  did_all_it_could, drop, list, novel, price, saved_book, stores_json, trilogy, unsaved_answers,
  withdraw,
}
import ./shops { FakeShops, Shops, send_to_shops, with_shops }

with Shops = FakeShops {}

test "changes are combined in the way that each store accepts" with scenarios {
  with_shops(() => {
    expect send_to_shops([list(novel, "59.70"), price(novel, "55")])
      == (0, ["dangdang list 55.00", "jd list 55.00"])
    expect send_to_shops([price(novel, "49"), price(novel, "45")])
      == (0, ["dangdang price 45.00", "jd list 45.00"])
    expect send_to_shops([price(novel, "39"), withdraw(novel)])
      == (0, ["dangdang withdraw -", "jd withdraw -"])
    expect send_to_shops([list(novel, "59.70"), withdraw(novel)]) == (0, [])
  })
}

test "a listing that got no answer is still withdrawn" with scenarios {
  with_shops(() => {
    Shops.exit_code = 1
    expect send_to_shops([list(novel, "59.70")]) == (1, ["dangdang list 59.70", "jd list 59.70"])
    expect saved_book(novel).attempts["jd"].failure?.reason == "exit code 1: 定价过低"
    expect saved_book(novel).pairs["jd"].confirmed is none and Shops.shown.size == 2

    Shops.exit_code = 0
    expect send_to_shops([withdraw(novel)]).0 == 0 and Shops.shown.is_empty()
  })
}

test "a rejected change isn't sent again" with scenarios {
  with_shops(() => {
    Shops.exit_code = 65
    expect send_to_shops([list(novel, "0.01")]).0 == 1
    expect saved_book(novel).pairs["jd"].rejected?.reason == "定价过低"
    expect send_to_shops([]) == (0, [])
  })
}

test "what's waiting behind a rejected change is sent in the same run" with scenarios {
  with_shops(() => {
    Shops.exit_code = 1
    expect send_to_shops([list(novel, "59.70")]).0 == 1
    Shops.exit_code = 65
    expect send_to_shops([price(novel, "49")])
      == (1, ["dangdang list 49.00", "dangdang list 59.70", "jd list 49.00", "jd list 59.70"])
  })
}

test "a withdrawn book is off sale, even if the store rejects its next listing" with scenarios {
  with_shops(() => {
    expect send_to_shops([list(novel, "59.70")]).0 == 0
    Shops.rejected_action = "list"
    expect send_to_shops([withdraw(novel), list(novel, "79")]).0 == 1
    expect Shops.shown.is_empty()
  })
}

test "a refused file or a damaged book is reported, and the other books are sent" with scenarios {
  with_shops(() => {
    if each(false, true) {
      drop("early.json", [price(trilogy, "80")])
    } else {
      write_file("state/books/{trilogy}.json", "?")
    }

    expect send_to_shops([list(novel, "59.70")]) == (1, ["dangdang list 59.70", "jd list 59.70"])
  })
}

test "a store that's removed gets nothing until it's back, and then what it missed" with scenarios {
  with_shops(() => {
    expect send_to_shops([list(novel, "59.70")]).0 == 0
    write_file("stores.json", `{"dangdang": {"accepts": "fields", "command": ["dangdang"]}}`)
    expect send_to_shops([withdraw(novel)]) == (0, ["dangdang withdraw -"])
    write_file("stores.json", stores_json)
    expect send_to_shops([]) == (0, ["jd withdraw -"])
  })
}

test "a store that's removed while a book is listed again gets the new record when it's back"
    with scenarios {
  with_shops(() => {
    expect send_to_shops([list(novel, "59.70")]).0 == 0
    write_file("stores.json", `{"dangdang": {"accepts": "fields", "command": ["dangdang"]}}`)
    is_withdrawn = each(false, true)
    expect send_to_shops([if is_withdrawn { withdraw(novel) } else { price(novel, "49") }]).0 == 0
    expect send_to_shops([list(novel, "80")]) == (0, ["dangdang list 80.00"])
    write_file("stores.json", stores_json)
    expect send_to_shops([]).0 == 0
    expect Shops.received
      == if is_withdrawn { ["jd withdraw -", "jd list 80.00"] } else { ["jd list 80.00"] }
  })
}

test "an answer isn't recorded in a book that was restored during the delivery" with scenarios {
  with_shops(() => {
    drop("new.json", [list(novel, "59.70")])
    expect run_command("collect").exit_code == 0
    backup = read_file("state/books/{novel}.json") else panic("it was collected")
    Shops.delay = 30s
    sender = start_command("send --store jd")
    wait(5s)
    write_file("state/books/{novel}.json", backup)
    expect sender.wait_for_exit(1m) == 1 and sender.stderr().contains("replaced during a delivery")
    expect read_file("state/books/{novel}.json") == backup
  })
}

test "a sender takes turns between stores that are equally slow" with scenarios {
  with_shops(() => {
    Shops.delay = 10s
    expect send_to_shops([list(novel, "59.70"), list(trilogy, "93")]).0 == 0
    expect Shops.received[..2] == ["dangdang list 59.70", "jd list 59.70"]
  })
}

test "a command that hangs is stopped, and its delivery stays in flight" with scenarios {
  with_shops(() => {
    Shops.delay = 1h
    expect send_to_shops([list(novel, "59.70")]).0 == 1
    expect saved_book(novel).in_flight("jd") is not none and Shops.shown.is_empty()
  })
}

test "a second sender passes over a locked pair, and the first sends what it queued"
    with scenarios {
  with_shops(() => {
    Shops.delay = 30s
    drop("new.json", [list(novel, "59.70")])
    first = start_command("send")
    wait(5s)
    Shops.delay = 0s
    expect send_to_shops([price(novel, "49"), price(novel, "45")]) == (0, ["jd list 45.00"])
    expect first.wait_for_exit(1m) == 0
    expect Shops.received == ["jd list 45.00", "dangdang price 45.00"]
  })
}

test "a sender for one store leaves the others' changes pending" with scenarios {
  with_shops(() => {
    drop("new.json", [list(novel, "59.70")])
    expect run_command("send --store jd").exit_code == 0
    expect Shops.received == ["jd list 59.70"] and saved_book(novel).is_pending("dangdang")
  })
}

test "SIGTERM lets the current delivery finish, and starts no other" with scenarios {
  with_shops(() => {
    Shops.delay = 30s
    drop("new.json", [list(novel, "59.70")])
    sender = start_command("send")
    wait(5s)
    sender.signal(:term)
    expect sender.wait_for_exit(1m) == 143 and Shops.received == ["dangdang list 59.70"]
    expect saved_book(novel).pairs["dangdang"].confirmed?.price == 59.70
  })
}

test "whatever fails, a listing that may have arrived is withdrawn" with scenarios {
  with_shops(() => {
    drop("new.json", [list(novel, "59.70")])
    expect run_command("collect").exit_code == 0
    _ = simulate(() => run_command("send"))
    expect send_to_shops([withdraw(novel)]).0 == 0 and Shops.shown.is_empty()
  })
}

test "whatever fails, three senders leave every store with the last prices" with scenarios {
  set_time_limit(120s)
  with_shops(() => {
    expect send_to_shops([list(novel, "59.70"), list(trilogy, "93")]).0 == 0
    wait(1s)
    drop("sale.json", [price(novel, "49"), price(trilogy, "80")])
    expect run_command("collect").exit_code == 0
    _ = simulate(() => tasks.map_index(3, _ => run_command("send")))
    expect send_to_shops([price(novel, "45")]).0 == 0
    for store in ["dangdang", "jd"] {
      expect Shops.shown[(store, novel)] == "45.00" and Shops.shown[(store, trilogy)] == "80.00"
    }
  })
}

test "three senders that collect as others deliver send nothing twice, and lose nothing"
    with scenarios {
  with_shops(() => {
    drop("new.json", [list(novel, "59.70")])
    expect run_command("collect").exit_code == 0
    results = simulate(only: [], () => tasks.map_index(3, at => {
      if at == 2 {
        wait(20ms * Sim.below(10))
        drop("sale.json", [price(novel, "49")])
      }

      run_command("send")
    }))

    expect results.all(result => did_all_it_could(result))
    if results.any(result => result.exit_code == 1) { expect run_command("send").exit_code == 0 }
    repeats = unsaved_answers(results, "dangdang") + unsaved_answers(results, "jd")
    expect Set.of(Shops.received).size + repeats == Shops.received.size
    for store in ["dangdang", "jd"] {
      expect Shops.shown[(store, novel)] == "49.00" and not saved_book(novel).is_pending(store)
    }
  })
}
