// These tests run the real main, and drop copies of files that it has accepted.
import server/scenarios { read_file, run_command, write_file }
import ./helpers {
  allow_all, cut_power, deny, drop, files_in, list, novel, price, saved_book, trilogy, with_outbox,
}

// Each of these files changes both books. The higher `day` is, the later its date.
table Draft | day: Int | amount: Text {
  listing   | 1        | "59.70"
  sale      | 2        | "4.90"
  fix       | 2        | "49.00"
  rise      | 3        | "79.00"
}

fn Draft.drop_as(self, name: Str) {
  changes = [novel, trilogy].map(isbn => {
    if self is :listing { list(isbn, @amount) } else { price(isbn, @amount) }
  })

  date = "2001-01-0{@day}T00:00:00Z"
  write_file("inbox/{name}", "\{\"date\":\"{date}\",\"changes\":[{changes.join(",")}]}")
}

fn expect_queued_once(drafts: [Draft]) {
  expect files_in("inbox") == [] and files_in("state/taken") == []
  expect files_in("accepted").size == drafts.size
  for isbn in [novel, trilogy] {
    pair = saved_book(isbn).pairs.get("jd")
    expect (pair?.revision else 0) == drafts.size
    expect pair?.wanted.map(listing => "{listing.price}") == drafts.last()?.amount
  }
}

test "a file that's dropped twice doesn't undo a later one of the same date" with scenarios {
  with_outbox(() => {
    drop("a.json", [list(novel, "59.70")])
    first = read_file("inbox/a.json") else panic("it was dropped")
    write_file("inbox/b.json", first.replace("59.70", "49"))
    expect run_command("collect").exit_code == 0
    write_file("inbox/a.json", first)
    expect run_command("collect").exit_code == 0 and files_in("inbox") == []
    expect saved_book(novel).pairs["jd"].wanted?.price == 49.00
  })
}

test "a copy of an accepted file does nothing, even if it's out of date" with scenarios {
  with_outbox(() => {
    drop("1-new.json", [list(novel, "59.70"), list(trilogy, "93")], age: 1h)
    drop("2-sale.json", [price(novel, "4.9")])
    new = read_file("inbox/1-new.json") else panic("it was dropped")
    sale = read_file("inbox/2-sale.json") else panic("it was dropped")
    write_file("inbox/3-fix.json", sale.replace("4.9}", "49}"))
    for (name, contents) in [("4-sale-copy.json", sale), ("new-copy.json", new)] {
      write_file("inbox/{name}", contents)
      result = run_command("collect")
      expect saved_book(novel).pairs["jd"].wanted?.price == 49.00
      expect result.exit_code == 0 and result.stderr.contains("already accepted")
      expect files_in("inbox") == [] and files_in("accepted").size == 3
    }
  })
}

test "a file that an earlier version accepted counts too" with scenarios {
  with_outbox(() => {
    Draft.listing.drop_as("copy.json")
    contents = read_file("inbox/copy.json") else panic("it was dropped")
    write_file("accepted/new-books-f4c0317289e8ea3a.json", contents)
    expect run_command("collect").exit_code == 0 and files_in("inbox") == []
    expect saved_book(novel).pairs.is_empty()
  })
}

test "no file is taken while it can't be told from a copy" with scenarios {
  with_outbox(() => {
    Draft.listing.drop_as("new.json")
    expect run_command("collect").exit_code == 0
    Draft.listing.drop_as("copy.json")
    deny("accepted")
    expect run_command("collect").exit_code == 1 and files_in("state/taken") == ["copy.json"]
    allow_all()
    expect run_command("collect").exit_code == 0
    expect_queued_once([:listing])
  })
}

type Batch = List<Draft> where it.size <= 4
type Batches = List<Batch> where it.size <= 5

test "however often files come, and under whatever names, each is queued once" (batches: Batches)
    with scenarios {
  set_time_limit(120s)
  with_outbox(() => {
    names = ["a.json", "b (2).json", "c-0123456789abcdef.json", "d.副本.JSON"]
    var queued = List<Draft>()
    for batch in batches {
      for at, draft in batch { draft.drop_as(names[at]) }

      // A draft that was refused isn't among the queued, so its copy is judged afresh.
      var is_any_refused = false
      for draft in batch.sorted_by(each => each.day) {
        if queued.has(draft) { continue }
        is_possible = if queued.last() is some(latest) {
          latest.day <= draft.day
        } else {
          draft is :listing
        }

        if is_possible { queued.push(draft) } else { is_any_refused = true }
      }

      expect run_command("collect").exit_code == if is_any_refused { 1 } else { 0 }
      expect_queued_once(queued)
    }
  })
}

test "whatever fails, a file that has several names is queued once" with scenarios {
  set_time_limit(120s)
  with_outbox(() => {
    Draft.listing.drop_as("new.json")
    expect run_command("collect").exit_code == 0
    Draft.sale.drop_as("a.json")
    Draft.fix.drop_as("b.json")
    Draft.sale.drop_as("c.json")
    _ = simulate(() => run_command("collect"))

    Draft.sale.drop_as("d.json")
    expect run_command("collect").exit_code == 0
    cut_power()
    expect run_command("collect").exit_code == 0
    expect_queued_once([:listing, :sale, :fix])
  })
}
