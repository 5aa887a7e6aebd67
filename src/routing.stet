// Which stores an editor's changes are for, and when they can be queued, stated for one store at a
// time. Only claims use this, so keep it apart from the code in books.stet that it judges.
import ./change_files { Edit }
import ./pairs { Pair }
import ./stores { StoreName }

// `pair` is none if the book has never been listed at the store.
pub spec fn is_for(wish: Edit, store: StoreName, pair: Pair?, stores: [StoreName]) -> Bool {
  if wish.stores is some(named) { named.has(store) } else { can_take(wish, store, pair, stores) }
}

pub spec fn can_take(wish: Edit, store: StoreName, pair: Pair?, stores: [StoreName]) -> Bool {
  match wish.change {
    :list(_) => stores.has(store) or pair is not none
    :price(_) => pair?.wanted is not none
    :withdraw => pair is not none
  }
}

// A store's pair once each of the edits that's for it has been added, once and in order.
pub spec fn queued(edits: [Edit], store: StoreName, pair: Pair?, stores: [StoreName]) -> Pair? {
  wish = edits.last() else return pair
  before = queued(edits[..edits.size - 1], store, pair, stores)
  if not is_for(wish, store, before, stores) { return before }
  (before else Pair.new()).with_change(wish.change)
}

// Whether an edit can follow some earlier ones. Each store that it names has to be able to take it.
// If it names none, it has to be for at least one.
pub spec fn is_possible(
  wish: Edit,
  earlier: [Edit],
  pairs: Map<StoreName, Pair>,
  stores: [StoreName],
) -> Bool {
  if wish.stores is some(named) {
    every store in named {
      can_take(wish, store, queued(earlier, store, pairs.get(store), stores), stores)
    }
  } else {
    any store: StoreName {
      is_for(wish, store, queued(earlier, store, pairs.get(store), stores), stores)
    }
  }
}
