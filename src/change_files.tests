const sample = """
  \{"date": "2027-01-07T09:00:00+08:00", "changes": [
    \{"action": "list", "isbn": "978-7-02-000220-7", "title": "红楼梦", "author": "曹雪芹", "price": 59.7},
    \{"action": "withdraw", "isbn": "9787536692930"},
    \{"action": "price", "isbn": "9787020002207", "price": 49, "stores": ["jd"]}]}
  """

fn reason_for(contents: [u8]) -> Text {
  _ = parse(contents) catch e { return e.reason }
  "it's valid"
}

test "a book's changes stay in order, however its ISBN is spelled" {
  file = parse(sample)
  expect "{file.date}" == "2027-01-07T01:00:00.000Z"
  expect file.edits.keys() == ["9787020002207", "9787536692930"]
  expect file.edits["9787020002207"] == [
    Edit {
      change: :list(Listing { title: "红楼梦", author: "曹雪芹", price: 59.70 }),
      stores: none,
    },
    Edit { change: :price(49.00), stores: ["jd"] },
  ]
}

fn spell(isbn: Str, wish: Edit) -> Text {
  fields = match wish.change {
    :list(Listing { title, author, price }) => [
      `"action":"list"`,
      "\"title\":{json.encode(title)}",
      "\"author\":{json.encode(author)}",
      "\"price\":{price}",
    ].join(",")
    :price(price) => "\"action\":\"price\",\"price\":{price}"
    :withdraw => `"action":"withdraw"`
  }

  stores = if wish.stores is some(named) { ",\"stores\":{json.encode(named)}" } else { "" }
  "\{\"isbn\":\"{isbn}\",{fields}{stores}}"
}

fn file_of(entries: [Text]) -> Text {
  "\{\"date\":\"2027-01-07T01:00:00Z\",\"changes\":[{entries.join(",")}]}"
}

test "each kind of change keeps all the stores that it names" {
  listing = Listing { title: "红楼梦", author: "曹雪芹", price: 59.70 }
  change: Change = each(:list(listing), :price(49.00), :withdraw)
  wish = Edit { change, stores: ["jd", "当当"] }
  expect parse(file_of([spell("9787020002207", wish)])).edits["9787020002207"] == [wish]
}

test "any changes are read as they were written" (entries: List<(Bool, Edit)>) {
  isbns = ["9787020002207", "9787536692930"]
  spelled = entries.map(((is_first, wish)) => spell(isbns[if is_first { 0 } else { 1 }], wish))
  edits = parse(file_of(spelled)).edits
  for at, isbn in isbns {
    written = entries.filter(entry => entry.0 == (at == 0)).map(entry => entry.1)
    expect (edits.get(isbn) else []) == written
  }
}

test "a byte-order mark is allowed, and GBK is refused" {
  expect parse("\u{feff}{sample}") == parse(sample)
  expect reason_for(sample.bytes.replace("红楼梦", [0xba, 0xec, 0xc2, 0xa5, 0xc3, 0xce]))
    == "it isn't saved as UTF-8"
}

test "each mistake is named" {
  (right, wrong, named) = each(
    ("9787536692930", "9787536692931", "9787536692931 isn't a valid ISBN-13"),
    ("9787536692930", "../x", "../x isn't a valid ISBN-13"),
    ("59.7", "59.701", "changes[0].price"),
    ("59.7", "-1", "can't be negative"),
    ("59.7", "1e30", "changes[0].price"),
    ("红楼梦", " ", "can't be blank"),
    (`["jd"]`, "[]", "must name a store"),
    (`"stores"`, `"store"`, "store isn't allowed here"),
    ("+08:00", "", "date"),
  )
  expect reason_for(sample.replace(right, wrong)).contains(named)
}

test "an ISBN with any one digit wrong is refused" {
  isbn = "9787020002207"
  for at in 0..isbn.size {
    for digit in 0..10 {
      typed = "{isbn[..at]}{digit}{isbn[at + 1..]}"
      expect (parse_isbn(typed) is not none) == (typed == isbn)
    }
  }
}

test "no part of a file passes for a whole one" {
  for size in 0..sample.size { expect parse(sample.bytes[..size]) fails Invalid { .. } }
}
