fn novel(price: Price) -> Listing { Listing { title: "红楼梦", author: "曹雪芹", price } }

test "a price is folded into a listing that's waiting" {
  expect combine(:list(novel(59.70)), :price(49.00)) == :list(novel(49.00))
}

test "the later of two prices is kept, even if it's higher" {
  expect combine(:price(39.00), :price(49.00)) == :price(49.00)
}

test "a listing or a withdrawal replaces whatever came before it" (earlier: Change?) {
  expect combine(earlier, :withdraw) == :withdraw
  expect combine(earlier, :list(novel(59.70))) == :list(novel(59.70))
}

test "a price doesn't bring back a withdrawn book" {
  expect combine(:withdraw, :price(49.00)) == :withdraw
}
