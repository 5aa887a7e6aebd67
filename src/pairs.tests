import json
import ./listings { Price }

fn novel(price: Price) -> Listing { Listing { title: "红楼梦", author: "曹雪芹", price } }

fn Pair.add_all(edit self, changes: [Change]) {
  for change in changes { expect @add(change) }
}

// Sends all that's pending to a store that rejects everything.
fn Pair.reject_all(edit self) {
  while @start(:fields) is not none { @reject("account suspended") }
}

// Sends all that's pending to a store that confirms everything, and returns what was sent.
fn Pair.drain(edit self, accepts: Accepts) -> List<Change> {
  var sent = List<Change>()
  while @start(accepts) is some(delivery) {
    sent.push(delivery.change)
    @confirm()
  }

  sent
}

fn listed() -> Pair {
  var pair = Pair.new()
  pair.add_all([:list(novel(59.70))])
  _ = pair.drain(:fields)
  pair
}

test "a store that accepts fields gets just the last price" {
  var pair = listed()
  pair.add_all([:price(49.00), :price(45.00)])
  expect pair.drain(:fields) == [:price(45.00)] and pair.confirmed == novel(45.00)
}

test "a store that only accepts records gets the whole listing with the last price" {
  var pair = listed()
  pair.add_all([:price(49.00), :price(45.00)])
  expect pair.drain(:records) == [:list(novel(45.00))] and pair.confirmed == novel(45.00)
}

test "a listing that was never attempted cancels out with its withdrawal" {
  var pair = Pair.new()
  pair.add_all([:list(novel(59.70)), :price(49.00), :withdraw])
  expect not pair.is_pending()
}

test "a listing that got no answer is sent again, and then withdrawn" {
  var pair = Pair.new()
  pair.add_all([:list(novel(59.70))])
  first_attempt = pair.start(:fields)
  pair.add_all([:price(49.00), :withdraw])
  expect pair.start(:fields) == first_attempt
  expect pair.drain(:fields) == [:list(novel(59.70)), :withdraw]
}

test "a corrected listing doesn't cancel the withdrawal of a book that's on sale" {
  var pair = listed()
  pair.add_all([:withdraw, :list(novel(49.00)), :withdraw])
  expect pair.drain(:fields) == [:withdraw]
}

test "a listing between two withdrawals is dropped once the first is confirmed" {
  var pair = listed()
  pair.add_all([:withdraw])
  _ = pair.start(:fields)
  pair.add_all([:list(novel(49.00)), :withdraw])
  expect pair.drain(:fields) == [:withdraw]
}

test "a withdrawal goes before a new listing, which takes in later prices and listings" {
  var pair = listed()
  pair.add_all([:withdraw, :list(novel(69.00)), :list(novel(75.00)), :price(79.00)])
  accepts: Accepts = each(:fields, :records)
  expect pair.start(accepts) == Delivery { revision: 2, change: :withdraw }
  expect pair.start(accepts) == Delivery { revision: 2, change: :withdraw }
  if each(false, true) { pair.confirm() } else { pair.reject("orders are open") }
  expect pair.start(accepts) == Delivery { revision: 5, change: :list(novel(79.00)) }
}

test "a further withdrawal cancels that listing, and the one that's left has its revision" {
  var pair = listed()
  pair.add_all([:withdraw, :list(novel(69.00)), :withdraw])
  rest: List<Change> = each([], [:list(novel(79.00))])
  pair.add_all(rest)
  expect pair.start(:fields) == Delivery { revision: 4, change: :withdraw }
  pair.reject("orders are open")
  expect pair.drain(:fields) == rest
}

test "a book that was never attempted isn't withdrawn before its next listing" {
  var pair = Pair.new()
  pair.add_all([:list(novel(93.00)), :withdraw, :list(novel(88.00))])
  expect pair.drain(:fields) == [:list(novel(88.00))]
}

test "a second withdrawal before a listing is only sent if the first was rejected" {
  var pair = listed()
  pair.add_all([:withdraw])
  _ = pair.start(:fields)
  pair.add_all([:list(novel(69.00)), :withdraw, :list(novel(79.00))])

  var refused = copy pair
  refused.reject("orders are open")
  expect refused.drain(:fields) == [:withdraw, :list(novel(79.00))]

  pair.confirm()
  expect pair.drain(:fields) == [:list(novel(79.00))]
}

test "after a rejected listing, a price goes as a whole record, and a withdrawal is sent" {
  var pair = Pair.new()
  pair.add_all([:list(novel(0.01))])
  _ = pair.start(:fields)
  pair.reject("too cheap")
  expect not pair.is_pending() and pair.rejected?.reason == "too cheap"

  var withdrawn = copy pair
  withdrawn.add_all([:withdraw])
  expect withdrawn.drain(:fields) == [:withdraw]

  pair.add_all([:price(49.00)])
  expect pair.drain(:fields) == [:list(novel(49.00))] and pair.rejected is none
}

test "after a combined change is rejected, no older one is sent in its place" {
  var pair = listed()
  pair.add_all([each<Change>(:price(49.00), :list(novel(49.00))), :price(0.01)])
  _ = pair.start(each(:fields, :records))
  pair.reject("too cheap")
  expect not pair.is_pending() and pair.confirmed == novel(59.70)
}

test "an unlisted book can't be priced" {
  var pair = listed()
  pair.add_all([:withdraw])
  expect not pair.add(:price(49.00))
}

test "a saved pair that would send the wrong price isn't read" {
  var pair = listed()
  pair.add_all([:price(49.00)])
  saved = json.encode(pair)
  expect json.try_decode<Pair>(saved) == pair
  expect json.try_decode<Pair>(saved.replace(`{"price":49.00}`, `{"price":48.00}`)) is none
}

test "a pair that was saved when a listing replaced its withdrawal still opens, as it was" {
  saved = """
    \{"revision":3,"wanted":\{"title":"红楼梦","author":"曹雪芹","price":79.00},
     "confirmed":\{"title":"红楼梦","author":"曹雪芹","price":59.70},
     "waiting":\{"list":\{"title":"红楼梦","author":"曹雪芹","price":79.00}}}
    """
  var pair = json.decode<Pair>(saved)
  expect pair.drain(:fields) == [:list(novel(79.00))]
}

test "a rejected withdrawal is remembered behind later rejections, until a confirmation" {
  var pair = listed()
  pair.add_all([:price(49.00)])
  pair.reject_all()
  expect not pair.has_rejected_withdrawal()

  for change in [Change.withdraw, :list(novel(79.00)), :price(75.00)] {
    pair.add_all([change])
    pair.reject_all()
    expect pair.has_rejected_withdrawal() and json.decode<Pair>(json.encode(pair)) == pair
  }

  pair.add_all([:price(69.00)])
  _ = pair.drain(:fields)
  expect not pair.has_rejected_withdrawal()
}

test "a pair that was saved with only its last rejection has a withdrawal only if that was one" {
  record = `{"title":"红楼梦","author":"曹雪芹","price":79.00}`
  change = each<Text>(`"withdraw"`, "\{\"list\":{record}}")
  saved = """
    \{"revision":3,"wanted":{record},"waiting":\{"list":{record}},
     "rejected":\{"change":{change},"reason":"no"}}
    """
  var pair = json.decode<Pair>(saved)
  pair.reject_all()
  expect pair.has_rejected_withdrawal() == change.contains("withdraw")
}

test "a sync repeats a rejected price as a whole listing, with the next revision" {
  var pair = listed()
  pair.add_all([:price(49.00)])
  pair.reject_all()
  is_all = each(false, true)
  expect pair.sync(is_all) == :rejected and pair.sync(is_all) is none
  expect pair.rejected?.reason == "account suspended"
  expect pair.start(:fields) == Delivery { revision: 3, change: :list(novel(49.00)) }
}

test "a sync repeats a rejected withdrawal, but not a confirmed one" {
  var pair = listed()
  pair.add_all([:withdraw])
  pair.reject_all()
  expect pair.sync(each(false, true)) == :rejected
  expect pair.drain(:fields) == [:withdraw] and pair.revision == 3
  expect pair.sync(is_all: true) is none and not pair.is_pending()
}

test "a sync puts a withdrawal before the listing only if the store rejected it" {
  var pair = listed()
  pair.add_all([:withdraw, :list(novel(79.00))])
  is_withdrawal_rejected = each(false, true)
  if not is_withdrawal_rejected {
    _ = pair.start(:fields)
    pair.confirm()
  }

  pair.reject_all()
  expect pair.sync(is_all: false) == :rejected
  if is_withdrawal_rejected {
    expect pair.start(:fields) == Delivery { revision: 4, change: :withdraw }
    pair.confirm()
  }

  revision = if is_withdrawal_rejected { 5 } else { 4 }
  expect pair.start(:fields) == Delivery { revision, change: :list(novel(79.00)) }
}

test "a sync leaves a rejected book alone if something is waiting or in flight" {
  var pair = listed()
  pair.add_all([:price(49.00)])
  pair.reject_all()
  pair.add_all([:price(45.00)])
  if each(false, true) { _ = pair.start(:fields) }
  before = copy pair
  expect pair.sync(is_all: false) is none and pair == before
}

test "listing a book again absorbs a waiting price, and waits behind what's in flight" {
  var pair = listed()
  pair.add_all([:price(49.00)])
  _ = pair.start(:fields)
  pair.add_all([:price(45.00)])
  expect pair.sync(is_all: true) == :again and pair.sync(is_all: true) is none
  expect pair.drain(:fields) == [:price(49.00), :list(novel(45.00))] and pair.revision == 4
}

test "what a sync queued combines with the editors' later changes" {
  var pair = listed()
  expect pair.sync(is_all: true) == :again
  (change, sent) =
    each<(Change, Change)>((:price(45.00), :list(novel(45.00))), (:withdraw, :withdraw))
  pair.add_all([change])
  expect pair.drain(:fields) == [sent]
}

test "a row is pruned once, whether its withdrawal was confirmed or canceled its listing" {
  var pair = each(listed(), Pair.new())
  pair.add_all([:list(novel(49.00)), :withdraw])
  _ = pair.drain(:fields)
  expect not pair.is_pruned and pair.prune() and pair.is_pruned and not pair.prune()
}

test "a row isn't pruned until the store has confirmed its withdrawal" {
  var pair = Pair.new()
  pair.add_all([:list(novel(59.70))])
  expect not pair.prune()
  _ = pair.start(:fields)
  expect not pair.prune()
  if each(false, true) { pair.confirm() } else { pair.reject("too cheap") }
  expect not pair.prune()

  pair.add_all([:withdraw])
  expect not pair.prune()
  _ = pair.start(:fields)
  expect not pair.prune()
  pair.reject("orders are open")
  expect not pair.prune() and not pair.is_pruned

  pair.add_all([:withdraw])
  expect pair.drain(:fields) == [:withdraw] and pair.prune()
}

fn pruned() -> Pair {
  var pair = listed()
  pair.add_all([:withdraw])
  expect pair.drain(:fields) == [:withdraw] and pair.prune()
  pair
}

test "only a listing brings a pruned row back, and its revisions go on rising" {
  var pair = pruned()
  pair.add_all([:withdraw])
  expect not pair.add(:price(49.00)) and pair.sync(is_all: true) is none and pair.is_pruned

  pair.add_all([:list(novel(65.00))])
  expect not pair.is_pruned
  expect pair.start(:fields) == Delivery { revision: 4, change: :list(novel(65.00)) }
}

test "a row that comes back stays, even if its listing is canceled at once" {
  var pair = pruned()
  pair.add_all([:list(novel(65.00)), :withdraw])
  expect not pair.is_pruned and pair.prune()
}

test "a prune is saved only where there was one, and can't hide a book that's on sale" {
  expect json.decode<Pair>(json.encode(pruned())) == pruned()

  saved = json.encode(listed())
  expect not saved.contains("is_pruned")
  expect json.try_decode<Pair>(saved.replace(`"revision"`, `"is_pruned":true,"revision"`)) is none
}
