// These tests suspend a real run at each of its file operations, and start a sender beside it.
import server/scenarios { main_host, run_command, start_command, wait }
import ./helpers { drop, list, novel, only_at, pause_anywhere, price, satire, trilogy, withdraw }
import ./shops { FakeShops, Shops, at_dangdang, with_shops }
import ./turns

with Shops = FakeShops {}

fn watcher_delivers_novel() -> Bool {
  _ = start_command("watch --store jd")
  wait(3s)
  Shops.shown.has(("jd", novel))
}

test "wherever another run is suspended, a watcher delivers the other books" with scenarios {
  set_time_limit(120s)
  with_shops(() => {
    drop("new.json", [list(novel, "59.70")])
    expect run_command("collect").exit_code == 0
    drop("other.json", [only_at("dangdang", list(trilogy, "93"))])
    (_, has_delivered) = pause_anywhere(() => run_command("collect"), watcher_delivers_novel)
    expect has_delivered != false
  })
}

fn is_any_run_collecting() -> Bool {
  main_host().run_function(() => {
    _ = turns.begin(0s) catch _ { return true }
    false
  })
}

// Each of these runs saves the novel.
table Run | command: Str {
  send    | "send --store jd"
  collect | "collect"
  sync    | "sync --store jd --all --only 9787020002207"
  prune   | "prune"
}

// Starts a sender for dangdang while another run is suspended, and just after two files have come.
fn start_beside_suspended_run(command: Str) -> scenarios.HostProcess {
  is_collecting = is_any_run_collecting()
  drop("sale.json", [price(novel, "49")])
  drop("satire.json", [list(satire, "39")])
  sender = start_command("{command} --store dangdang")
  wait(8s)
  if command == "send" and is_collecting {
    expect sender.exit_code() is none  // It waits its turn.
    return sender
  }

  expect at_dangdang(trilogy) == "93.00"
  if not is_collecting {
    is_passed_over = at_dangdang(novel) != "49.00"
    expect at_dangdang(satire) == "39.00"
      and sender.stderr().contains("passed over") == is_passed_over
    if command == "send" {
      expect sender.exit_code() == if is_passed_over { 1 } else { 0 }
    }
  }

  sender
}

fn check_suspended_anywhere(run: Run) {
  with_shops(() => {
    first = [list(novel, "59.70"), only_at("dangdang", list(trilogy, "93"))]
    drop("new.json", first, age: 1h)
    if run is :prune {
      drop("recall.json", [only_at("jd", withdraw(novel))], age: 1m)
    }

    expect run_command(if run is :sync { "send --store jd" } else { "collect" }).exit_code == 0
    if run is :collect { drop("early.json", [price(novel, "55")], age: 1m) }

    command = each("watch", "send")
    (result, started) =
      pause_anywhere(() => run_command(run.command), () => start_beside_suspended_run(command))

    expect result.exit_code == 0
    sender = started else return

    // Once that run is resumed, nothing has been lost.
    if command == "send" {
      expect sender.wait_for_exit(1m) is not none and run_command("send").exit_code == 0
    }

    expect scenarios.becomes_true(15s, () => {
      [novel, satire, trilogy].map(isbn => at_dangdang(isbn) else "-")
        == ["49.00", "39.00", "93.00"]
    })
  })
}

test "wherever a send is suspended, it holds up only its own book" with scenarios {
  set_time_limit(120s)
  check_suspended_anywhere(:send)
}

test "wherever a collect is suspended, it holds up only its own book and the inbox" with scenarios {
  set_time_limit(120s)
  check_suspended_anywhere(:collect)
}

test "wherever a sync is suspended, it holds up only its own book and the inbox" with scenarios {
  set_time_limit(120s)
  check_suspended_anywhere(:sync)
}

test "wherever a prune is suspended, it holds up only its own book" with scenarios {
  set_time_limit(120s)
  check_suspended_anywhere(:prune)
}
