// What a store shows for a book, the changes to it, and how two changes combine into one.
import json { Json }

pub type Yuan = Decimal(2)
pub type Price = Yuan where it >= 0, "can't be negative"
pub type Name = Text where not it.is_blank(), "can't be blank"

pub data Listing is Json { title: Name, author: Name, price: Price }

// Listing a book that's already listed replaces its record.
pub type Change = list(Listing) | price(Price) | withdraw

pub Change is Json

// What a store shows once it has carried out a change. None means that the book isn't listed.
pub spec fn after(change: Change?, shown: Listing?) -> Listing? {
  match change {
    none => shown
    some(:list(listing)) => listing
    some(:price(price)) => if shown is some(listing) { Listing { ..listing, price } } else { none }
    some(:withdraw) => none
  }
}

pub fn combine(earlier: Change?, later: Change) -> Change {
  // Whatever the store shows, the one change does what the two would do in turn.
  claim every shown: Listing? { after(result, shown) == after(later, after(earlier, shown)) }

  match (earlier, later) {
    (some(:list(listing)), :price(price)) => :list(Listing { ..listing, price })
    (some(:withdraw), :price(_)) => :withdraw
    else => later
  }
}

pub Change is Shown {
  fn text(self) -> Text {
    match self {
      :list(listing) => "list at ¥{listing.price}"
      :price(price) => "price ¥{price}"
      :withdraw => "withdraw"
    }
  }
}
