// These tests run the real main, to see which files it takes, and in what order.
import server/scenarios { run_command, wait, write_file }
import ./helpers {
  drop, files_in, list, novel, pause_anywhere, price, refusal, saved_book, with_outbox,
}

test "files are taken in the order of their dates, whatever their names" with scenarios {
  with_outbox(() => {
    drop("a.json", [price(novel, "45")], age: 1m)
    drop("b.json", [price(novel, "49")], age: 2m)
    drop("c.json", [list(novel, "59.70")], age: 3m)
    expect run_command("collect").exit_code == 0
    expect saved_book(novel).pairs["jd"].wanted?.price == 45.00
    expect files_in("inbox") == [] and files_in("accepted").size == 3
  })
}

test "a file that's dated in the future waits for its time, and holds nothing up" with scenarios {
  with_outbox(() => {
    drop("sale.json", [price(novel, "29")], age: -1h)
    drop("new.json", [list(novel, "59.70")])
    expect run_command("collect").exit_code == 0 and files_in("inbox") == ["sale.json"]
    wait(1h)
    expect run_command("collect").exit_code == 0
    expect saved_book(novel).pairs["jd"].wanted?.price == 29.00
  })
}

test "two files whose date comes during a collection are still taken by name" with scenarios {
  with_outbox(() => {
    expect run_command("collect").exit_code == 0
    drop("a.json", [list(novel, "59.70")], age: -10s)
    drop("b.json", [list(novel, "49")], age: -10s)
    _ = pause_anywhere(() => run_command("collect"), () => wait(20s))
    wait(20s)
    expect run_command("collect").exit_code == 0
    expect saved_book(novel).pairs["jd"].wanted?.price == 49.00
  })
}

test "whenever their dates come, waiting files are taken by date and then by name" with scenarios {
  set_time_limit(120s)
  with_outbox(() => {
    expect run_command("collect").exit_code == 0
    files = ["a", "b", "c"].map(name => (each(0s, 10s, 12s), copy name))
    for at, (delay, name) in files { drop("{name}.json", [list(novel, "{at}")], age: -delay) }

    (first, _) = pause_anywhere(() => run_command("collect"), () => wait(20s))
    wait(20s)
    log = first.stderr + run_command("collect").stderr
    expect log.lines().map(line => copy line.cut('-').0)
      == files.sorted().map(file => "accepted {file.1}")
  })
}

test "half a file is only refused once it has stopped changing" with scenarios {
  with_outbox(() => {
    for name in ["half.json", "half.json.part", ".half.json"] { write_file("inbox/{name}", `{"da`) }
    expect run_command("collect").exit_code == 0 and files_in("inbox").size == 3
    wait(11s)
    expect run_command("collect").exit_code == 1
    expect files_in("inbox") == [".half.json", "half.json.part"] and refusal() != "none"
  })
}
