import ./change_files { StoreNames }
import ./listings { Listing }

const known: List<StoreName> = ["dangdang", "jd"]
const novel = Listing { title: "红楼梦", author: "曹雪芹", price: 59.70 }

fn at(seconds: Int) -> Moment { Moment.from_seconds(seconds) }

fn Book.with_one(self, seconds: Int, change: Change, only: StoreName? = none) -> Book {
  edits = [Edit { change, stores: only.map(store => [store]) }]
  @with_edits("after {@last_file else "none"}", at(seconds), edits, known)
}

test "a listing goes to every store, and a price to those that have the book" {
  book =
    Book.new().with_one(1, :list(novel)).with_one(2, :withdraw, "jd").with_one(3, :price(49.00))
  expect book.pairs["dangdang"].wanted?.price == 49.00
  expect book.pairs["jd"].wanted is none and not book.is_pending("jd")
}

fn Book.with_named(self, change: Change, named: StoreNames, stores: [StoreName]) -> Book {
  @with_edits("after {@last_file else "none"}", at(9), [Edit { change, stores: named }], stores)
}

test "a change reaches each store that it names, and no other" {
  three: List<StoreName> = ["dangdang", "jd", "tmall"]
  listed = Book.new().with_named(:list(novel), three, three)
  (change, wanted) = each<(Change, Listing?)>(
    (:list(Listing { ..novel, title: "石头记" }), Listing { ..novel, title: "石头记" }),
    (:price(49.00), Listing { ..novel, price: 49.00 }),
    (:withdraw, none),
  )
  book = listed.with_named(change, ["tmall", "dangdang"], three)
  expect book.pairs["tmall"].wanted == wanted and book.pairs["dangdang"].wanted == wanted
  expect book.pairs["jd"] == listed.pairs["jd"]
}

test "a store that's named twice gets the change once" {
  expect Book.new().with_named(:list(novel), ["jd", "jd"], known).pairs["jd"].revision == 1
}

test "a store that has been removed still gets the changes to a book that it has" {
  book = Book.new().with_one(1, :list(novel))
  change: Change = each(:list(Listing { ..novel, price: 49.00 }), :price(49.00), :withdraw)
  expect book.with_named(change, ["jd"], ["dangdang"]) == book.with_named(change, ["jd"], known)
  expect book.with_named(change, ["jd"], ["dangdang"]).pairs["jd"].revision == 2
}

test "a removed store gets those changes even if they name no stores" {
  book = Book.new().with_one(1, :list(novel))
  change: Change = each(:list(Listing { ..novel, price: 49.00 }), :price(49.00), :withdraw)
  changed = book.with_edits("b", at(2), [Edit { change, stores: none }], ["dangdang"])
  expect changed.pairs["jd"].revision == 2 and changed.pairs["jd"] == changed.pairs["dangdang"]
}

test "a change that's dated before the latest is refused, and a tie isn't" {
  book = Book.new().with_one(5, :list(novel), "jd")
  expect book.with_one(4, :list(novel), "dangdang") fails Refusal.outdated(at(5))
  expect book.with_one(5, :price(49.00)).pairs["jd"].wanted?.price == 49.00
}

test "a change needs a known store, and a listing to apply to" {
  change: Change = each(:price(49.00), :withdraw)
  expect Book.new().with_one(1, change) fails Refusal.not_listed

  book = Book.new().with_one(1, :list(novel), "jd")
  expect book.with_one(2, change, "dangdang") fails Refusal.not_listed_at("dangdang")
  expect book.with_one(2, change, "jdd") fails Refusal.unknown_store("jdd")
}

test "a price is refused if any store that it names has had the book withdrawn" {
  book = Book.new().with_one(1, :list(novel)).with_one(2, :withdraw, "jd")
  expect book.with_named(:price(49.00), known, known) fails Refusal.not_listed_at("jd")
  expect book.with_one(3, :withdraw).with_one(4, :price(49.00)) fails Refusal.not_listed
}

test "a rejected withdrawal can be asked for again" {
  var book = Book.new().with_one(1, :list(novel), "jd")
  listing = book.start("jd", :fields) else panic("it's pending")
  expect book.finish("jd", listing, :confirmed, at(2))

  book = book.with_one(3, :withdraw)
  withdrawal = book.start("jd", :fields) else panic("it's pending")
  expect book.finish("jd", withdrawal, :rejected("orders are open"), at(4))
  expect not book.is_pending("jd") and book.with_one(5, :withdraw).is_pending("jd")
}

test "attempts are counted until the store answers" {
  var book = Book.new().with_one(1, :list(novel))
  sent = book.start("jd", :fields) else panic("it's pending")
  expect book.start("jd", :fields) == sent and book.finish("jd", sent, :no_answer("down"), at(3))
  expect book.attempts["jd"]
    == Attempts { count: 2, failure: Failure { at: at(3), reason: "down" } }
  expect book.start("jd", :fields) == sent and book.finish("jd", sent, :confirmed, at(4))
  expect book.attempts.is_empty() and not book.finish("jd", sent, :confirmed, at(5))
}

test "an attempt that the book has no record of isn't finished" {
  var book = Book.new().with_one(1, :list(novel))
  sent = book.start("jd", :fields) else panic("it's pending")
  book.attempts.clear()
  expect not book.finish("jd", sent, :confirmed, at(2)) and book.in_flight("jd") == sent
}

test "the delay after a failure doubles, up to ten minutes" {
  var book = Book.new().with_one(1, :list(novel))
  for delay in [5, 10, 20, 40, 80, 160, 320, 600, 600] {
    sent = book.start("jd", :fields) else panic("it's pending")
    expect book.is_due("jd", :backing_off, at(1000))  // Its sender may have been killed.
    expect book.finish("jd", sent, :no_answer("down"), at(1000))
    expect not book.is_due("jd", :backing_off, at(1000 + delay - 1))
    expect book.is_due("jd", :backing_off, at(1000 + delay))
    expect book.is_due("jd", :backing_off, at(999)) and book.is_due("jd", :at_once, at(1000))
  }
}

test "a new store gets the other's latest record, and it's then an ordinary book there" {
  var book = Book.new().with_one(1, :list(novel)).with_one(2, :price(49.00), "jd")
  expect book.sync("tmall", like: none, is_all: true) is none and not book.pairs.has("tmall")
  expect book.sync("tmall", like: "jd", is_all: each(false, true)) == :new
  expect book.pairs["tmall"].waiting == :list(Listing { ..novel, price: 49.00 })

  // The sync has no date, so this isn't out of date.
  priced = book.with_one(2, :price(45.00)).pairs["tmall"]
  expect priced.waiting == :list(Listing { ..novel, price: 45.00 }) and priced.revision == 2
}

test "a book isn't copied from a store that doesn't list it, or to one that has withdrawn it" {
  original = Book.new().with_one(1, :list(novel)).with_one(2, :withdraw, "jd")
  (store, like) =
    each<(StoreName, StoreName)>(("tmall", "jd"), ("tmall", "amazon"), ("jd", "dangdang"))
  var book = copy original
  expect book.sync(store, like, is_all: true) is none and book == original
}

test "a prune removes the finished rows that it's asked to, in the order of their stores" {
  three: List<StoreName> = ["tmall", "jd", "dangdang"]
  var book = Book.new()
    .with_named(:list(novel), three, three)
    .with_named(:withdraw, ["tmall", "dangdang"], three)
  (only, removed) = each<(StoreName?, List<StoreName>)>(
    (none, ["dangdang", "tmall"]),
    ("tmall", ["tmall"]),
    ("jd", []),
    ("amazon", []),
  )
  expect book.prune(only) == removed and book.prune(only) == []
  for store in three { expect book.pairs[store].is_pruned == removed.has(store) }
}

test "a pruned book still refuses an older file, and a sync doesn't put it back on sale" {
  var book = Book.new().with_one(1, :list(novel)).with_one(5, :withdraw, "jd")
  expect book.prune(none) == ["jd"]
  expect book.with_one(4, :list(novel), "jd") fails Refusal.outdated(at(5))
  expect book.sync("jd", like: "dangdang", is_all: true) is none and not book.is_pending("jd")
}
