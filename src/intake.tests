// These tests run the real main, to see that a file is queued whole and once, or else refused.
import tasks
import server/scenarios { read_file, remove_file, run_command, write_file }
import ./helpers {
  cut_power, drop, files_in, list, long_ago, novel, pause_anywhere, price, refusal, saved_book,
  trilogy, with_outbox, withdraw,
}

test "a file with an older price is refused whole" with scenarios {
  with_outbox(() => {
    drop("a.json", [list(novel, "45")])
    expect run_command("collect").exit_code == 0
    drop("a.json", [list(trilogy, "93"), price(novel, "49")], age: 1m)
    expect run_command("collect").exit_code == 1
    expect refusal().starts_with("{novel}: it already has a later change")
    expect saved_book(novel).pairs["jd"].wanted?.price == 45.00
    expect saved_book(trilogy).pairs.is_empty()
  })
}

test "a damaged book is left as it is, and only stops its own changes" with scenarios {
  with_outbox(() => {
    write_file("state/books/{novel}.json", "?")
    drop("a.json", [list(novel, "59.70")])
    drop("b.json", [list(trilogy, "93")])
    expect run_command("collect").exit_code == 1
    expect refusal().contains("{novel}.json") and read_file("state/books/{novel}.json") == "?"
    expect saved_book(trilogy).is_pending("jd")
  })
}

fn drop_two_files() {
  drop("a.json", [list(novel, "59.70"), list(trilogy, "93")], age: 1m)
  drop("b.json", [price(novel, "49"), withdraw(trilogy)])
}

fn expect_both_taken_once() {
  expect files_in("inbox") == [] and files_in("refused") == [] and files_in("accepted").size == 2
  for store in ["dangdang", "jd"] {
    (priced, withdrawn) = (saved_book(novel).pairs[store], saved_book(trilogy).pairs[store])
    expect priced.revision == 2 and priced.wanted?.price == 49.00
    expect withdrawn.revision == 2 and withdrawn.wanted is none
  }
}

test "whatever fails, each file is taken whole and once" with scenarios {
  with_outbox(() => {
    drop_two_files()
    _ = simulate(() => run_command("collect"))
    expect run_command("collect").exit_code == 0
    expect_both_taken_once()
  })
}

// What a killed run left unsynced looks saved to the next run, which mustn't build on it.
test "a file that's accepted after a killed run survives a power cut" with scenarios {
  with_outbox(() => {
    drop("a.json", [list(novel, "59.70"), list(trilogy, "93")])
    _ = simulate(only: [:crash], () => run_command("collect"))
    expect run_command("collect").exit_code == 0
    cut_power()
    expect files_in("inbox") == [] and files_in("accepted").size == 1
    for isbn in [novel, trilogy] { expect saved_book(isbn).pairs.get("jd")?.revision == 1 }
  })
}

test "whatever fails, a refused file is kept with its reason, and none of it is queued"
    with scenarios {
  with_outbox(() => {
    // It's old, so that it has the same reason even if the clock is set back as it's taken.
    drop("a.json", [list(trilogy, "93"), price(novel, "49")], long_ago)
    dropped = read_file("inbox/a.json")
    _ = simulate(() => run_command("collect"))

    // This listing would make the price possible, if the refused file were to come back.
    has_next_file = each(false, true)
    if has_next_file { drop("b.json", [list(novel, "59.70")]) }
    _ = run_command("collect")
    cut_power()
    _ = run_command("collect")
    expect files_in("inbox") == [] and files_in("state/taken") == []
    expect files_in("accepted").size == if has_next_file { 1 } else { 0 }
    expect refusal() == "{novel}: it isn't listed at any store\n"
    kept = files_in("refused").filter(name => name.ends_with(".json"))
    expect kept.map(name => read_file("refused/{name}")) == [dropped]
    expect saved_book(trilogy).pairs.is_empty()
  })
}

test "a file that's replaced by one dated in the future is never queued early" with scenarios {
  with_outbox(() => {
    expect run_command("collect").exit_code == 0
    drop("a.json", [list(novel, "59.70")])
    (_, had_been_taken) = pause_anywhere(
      () => run_command("collect"),
      () => {
        is_taken = files_in("inbox") == []
        drop("a.json", [list(trilogy, "93")], age: -1h)
        is_taken
      },
    )

    if had_been_taken != false { expect saved_book(novel).is_pending("jd") }
    if had_been_taken is none { return }
    expect saved_book(trilogy).pairs.is_empty()
    expect files_in("inbox") == ["a.json"] or refusal().starts_with("it's dated ")
  })
}

test "a file that a killed run had taken is refused if it's dated in the future" with scenarios {
  with_outbox(() => {
    drop("a.json", [list(novel, "59.70")], age: -1h)
    write_file("state/taken/a.json", read_file("inbox/a.json") else panic("it was dropped"))
    remove_file("inbox/a.json")
    expect run_command("collect").exit_code == 1 and refusal().starts_with("it's dated ")
    expect saved_book(novel).pairs.is_empty()
  })
}

test "a file goes to the same stores for all its books, if they change after a kill"
    with scenarios {
  with_outbox(() => {
    drop("a.json", [list(novel, "59.70"), list(trilogy, "93")])
    _ = simulate(only: [:crash], () => run_command("collect"))
    write_file("stores.json", `{"tmall": {"accepts": "records", "command": ["tmall"]}}`)
    expect run_command("collect").exit_code == 0 and files_in("accepted").size == 1
    expect saved_book(novel).pairs.size > 0
      and saved_book(novel).pairs.keys() == saved_book(trilogy).pairs.keys()
  })
}

test "no file overtakes a plan that can't be read" with scenarios {
  with_outbox(() => {
    write_file("state/plan.json", "?")
    drop("a.json", [list(novel, "59.70")])
    result = run_command("collect")
    expect result.exit_code == 1 and result.stderr.contains("state/plan.json")
    expect files_in("inbox") == ["a.json"] and read_file("state/plan.json") == "?"
  })
}

test "a folder that was taken in place of a file is refused, and holds nothing up" with scenarios {
  with_outbox(() => {
    write_file("state/taken/a.json/inside", "")
    drop("b.json", [list(novel, "59.70")])
    expect run_command("collect").exit_code == 1 and refusal().starts_with("it can't be read")
    expect files_in("state/taken") == [] and saved_book(novel).is_pending("jd")
  })
}

test "three runs at once take each file once" with scenarios {
  with_outbox(() => {
    drop_two_files()
    results = simulate(only: [], () => tasks.map_index(3, _ => run_command("collect")))
    expect results.all(result => result.exit_code == 0)
    expect_both_taken_once()
  })
}
