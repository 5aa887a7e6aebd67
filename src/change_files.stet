// The files that editors drop in the inbox.
import json { Json }
import ./listings { Change, Listing, Name, Price }
import ./stores { StoreName }

// Thirteen digits with no hyphens, so that a book has only one spelling.
pub type Isbn = Text where it.size == 13 and it.bytes.all(byte => byte.is_digit())

pub type StoreNames = List<StoreName> where it.size > 0, "must name a store, or be left out"

// With no `stores`, a listing is for every store, and any other change for those that have the
// book.
pub data Edit { change: Change, stores: StoreNames? }

// Each book's edits are in the order that the file has them.
pub data ChangeFile { date: Moment, edits: Map<Isbn, List<Edit>> }

data Written is Json { date: Moment, changes: List<Entry> }

type Entry = list(ListEntry) | price(PriceEntry) | withdraw(WithdrawEntry)

Entry is Json { tag = :member("action") }

data ListEntry { isbn: Text, title: Name, author: Name, price: Price, stores: StoreNames? }
data PriceEntry { isbn: Text, price: Price, stores: StoreNames? }
data WithdrawEntry { isbn: Text, stores: StoreNames? }

pub data Invalid { reason: Text }

// Reads an ISBN-13, which may have hyphens. The check digit catches most typing mistakes.
pub fn parse_isbn(text: Str) -> Isbn? {
  isbn = try Isbn.of(text.replace("-", ""))
  var sum = 0
  for at, digit in isbn.bytes {
    sum += (Int(digit) - '0') * if at % 2 == 0 { 1 } else { 3 }
  }

  if sum % 10 == 0 { isbn } else { none }
}

pub fn parse(contents: [u8]) -> ChangeFile {
  if contents.utf8() is none { fail Invalid { reason: "it isn't saved as UTF-8" } }
  written = json.decode_strict<Written>(contents) catch e { fail Invalid { reason: "{e}" } }

  var edits = Map<Isbn, List<Edit>>()
  for entry in written.changes {
    (spelled, change, stores) = match entry {
      :list(ListEntry { isbn, title, author, price, stores }) =>
        (isbn, Change.list(Listing { title, author, price }), stores)
      :price(PriceEntry { isbn, price, stores }) => (isbn, Change.price(price), stores)
      :withdraw(WithdrawEntry { isbn, stores }) => (isbn, Change.withdraw, stores)
    }

    isbn = parse_isbn(spelled) else fail Invalid { reason: "{spelled} isn't a valid ISBN-13" }
    edits.get_or_insert(isbn, []).push(Edit { change, stores })
  }

  ChangeFile { date: written.date, edits }
}
