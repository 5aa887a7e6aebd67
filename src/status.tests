import exec { Script }
import server/scenarios { run_command, wait, write_file }
import ./helpers {
  drop, list, novel, pause_anywhere, price, send, spoil_book, trilogy, with_outbox, withdraw,
}

fn ending(code: Int, said: Str) -> Script { Script { code, steps: [:read_to_end, :stderr(said)] } }

test "the table has what's confirmed, in flight, waiting and rejected" with scenarios {
  with_outbox(() => {
    for store in ["dangdang", "jd"] { Exec.register(store, ending(0, "")) }
    _ = send([list(novel, "59.70")])
    Exec.register("dangdang", ending(65, "定价过低\n"))
    Exec.register("jd", ending(1, "down\u{1b}[2J\n"))
    _ = send([price(novel, "1")])
    drop("change.json", [price(novel, "49"), list(trilogy, "93")])
    expect run_command("collect").exit_code == 0
    expect run_command("status").stdout == """
      ISBN           TITLE   STORE     CONFIRMED  IN FLIGHT                                         WAITING         REJECTED
      9787020002207  红楼梦  dangdang  ¥59.70     -                                                 price ¥49.00    price ¥1.00: 定价过低
      9787020002207  红楼梦  jd        ¥59.70     list at ¥1.00 (attempt 1: exit code 1: down\u{fffd}[2J)  price ¥49.00    -
      9787536692930  红楼梦  dangdang  -          -                                                 list at ¥93.00  -
      9787536692930  红楼梦  jd        -          -                                                 list at ¥93.00  -

      """
    expect run_command("status --store jd").stdout.lines().size == 3
    expect run_command("status --store jdd").exit_code == 2
  })
}

// Sends a change to the store jd, and returns its row of the table, without the ISBN.
fn row_after(change: Text) -> Text {
  wait(1s)
  drop("change.json", [change])
  _ = run_command("send --store jd")
  run_command("status --store jd").stdout.lines()[1].words().list()[1..].join(" ")
}

test "a first listing isn't shown as confirmed if it was rejected or got no answer" with scenarios {
  with_outbox(() => {
    (code, expected) = each(
      (65, "红楼梦 jd - - - list at ¥59.70: no"),
      (1, "红楼梦 jd - list at ¥59.70 (attempt 1: exit code 1: no) - -"),
    )
    Exec.register("jd", ending(code, "no"))
    expect row_after(list(novel, "59.70")) == expected
  })
}

test "a command that can't be run leaves its delivery in flight" with scenarios {
  with_outbox(() => {
    Exec.register("jd", ending(0, ""))
    expect row_after(list(novel, "93")) == "红楼梦 jd ¥93.00 - - -"
    Exec.register("jd", Script { runnable: false })
    expect row_after(price(novel, "88"))
      == `红楼梦 jd ¥93.00 list at ¥88.00 (attempt 1: "jd": it can't be run) - -`
  })
}

test "the title and price stay as they were until the store confirms a change" with scenarios {
  with_outbox(() => {
    renamed = list(novel, "49").replace("红楼梦", "石头记")
    for (change, code, expected) in [
      (list(novel, "59.70"), 0, "红楼梦 jd ¥59.70 - - -"),
      (renamed, 65, "红楼梦 jd ¥59.70 - - list at ¥49.00: no"),
      (renamed, 0, "石头记 jd ¥49.00 - - -"),
      (withdraw(novel), 65, "石头记 jd ¥49.00 - - withdraw: no"),
      (withdraw(novel), 0, "- jd - - - -"),
    ] {
      Exec.register("jd", ending(code, "no"))
      expect row_after(change) == expected
    }
  })
}

test "files that weren't accepted are listed, each with its reason" with scenarios {
  with_outbox(() => {
    drop("early.json", [price(novel, "49")])
    write_file("inbox/prices.xlsx", "")
    wait(1s)
    expect run_command("collect").exit_code == 1
    lines = run_command("status").stdout.lines().map(line => copy line)
    expect lines[1..6]
      == ["", "IN THE INBOX", "prices.xlsx  its name doesn't end in .json", "", "REFUSED"]
    expect lines[6].ends_with(".json  {novel}: it isn't listed at any store")
  })
}

test "a file that a stopped run had taken is listed" with scenarios {
  with_outbox(() => {
    write_file("state/taken/sale.json", "")
    expect run_command("status").stdout.lines()[1..]
      == ["", "BEING COLLECTED", "sale.json  its changes may not all be in the table yet"]
  })
}

// The file is named, or else all of its changes are in the table.
fn accounts_for_new_books(status: Str) -> Bool {
  status.contains("new.json") or status.contains("REFUSED\nnew-") or status.count("list at") == 4
}

test "whatever stops a collection, the status accounts for every change" with scenarios {
  with_outbox(() => {
    drop("new.json", [list(novel, "59.70"), list(trilogy, "93")])
    _ = simulate(() => run_command("collect"))
    expect accounts_for_new_books(run_command("status").stdout)
  })
}

test "the status accounts for every change that's collected as it's printed" with scenarios {
  with_outbox(() => {
    expect run_command("collect").exit_code == 0
    drop("new.json", [list(novel, "59.70"), list(trilogy, "93")])
    (status, collection) = pause_anywhere(() => run_command("status"), () => run_command("collect"))

    expect status.exit_code == 0 and accounts_for_new_books(status.stdout)
  })
}

test "a damaged or unreadable book is reported, and the others are still shown" with scenarios {
  with_outbox(() => {
    drop("change.json", [list(novel, "59.70"), list(trilogy, "93")])
    expect run_command("collect").exit_code == 0
    spoil_book(novel)
    result = run_command("status")
    expect result.exit_code == 1
      and result.stderr.contains(novel)
      and result.stdout.contains(trilogy)
  })
}
