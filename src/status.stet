// The table of what each store has confirmed, what's pending and what was rejected.
import io
import unicode
import ./books { Attempts, Book }
import ./change_files { Isbn }
import ./filed_names
import ./folder
import ./inbox
import ./pairs { Pair, is_finished }

const heading: List<Text> = [
  "ISBN", "TITLE", "STORE", "CONFIRMED", "IN FLIGHT", "WAITING", "REJECTED",
]

const nothing = "-"

// Prints the table, and then the files that haven't been accepted. It takes no locks, and changes
// nothing. Returns false if a book or a folder had to be left out.
pub fn print(only_store: Str?) -> Bool {
  // These are read in the order that changes move, so that none is missed as it's collected.
  (in_inbox, taken) = (rows_or_report(inbox_rows), rows_or_report(taken_rows))

  var rows: List<List<Text>> = [heading], is_complete = true
  for isbn in folder.list_books() {
    book = folder.load_or_report(isbn) else {
      is_complete = false
      continue
    }

    for store in book.pairs.keys().sorted() {
      if is_shown(book, store, only_store) { rows.push(row(isbn, book, store)) }
    }
  }

  var report = unicode.format_table(rows, [])
  refused = rows_or_report(refused_rows)
  lists = [("IN THE INBOX", in_inbox), ("BEING COLLECTED", taken), ("REFUSED", refused)]
  for (title, listed) in lists {
    files = listed else {
      is_complete = false
      continue
    }

    if not files.is_empty() { report += "\n{title}\n{unicode.format_table(files, [])}" }
  }

  io.with_stdout(add => add(report))
  is_complete
}

fn is_shown(book: Book, store: Str, only_store: Str?) -> Bool {
  // A row that's asked for is only left out if it's pruned, and so has nothing to show.
  claim if only_store is none or only_store == store {
    result == not book.pairs[store].is_pruned and (result or is_finished(book.pairs[store]))
  }

  (only_store is none or only_store == store) and not book.pairs[store].is_pruned
}

fn row(isbn: Isbn, book: Book, store: Str) -> List<Text> {
  // CONFIRMED has the confirmed price and nothing else, and the title beside it is that listing's.
  claim result.size == heading.size and result[0] == isbn and result[2] == store
  claim if book.pairs[store].confirmed is some(listing) {
    result[1] == listing.title and result[3] == "¥{listing.price}"
  } else {
    result[3] == "-"
  }

  // Nothing that's pending or rejected is left out, so an unfinished pair never looks finished.
  claim (result[4] == "-") == (book.pairs[store].in_flight is none)
  claim (result[5] == "-") == (book.pairs[store].waiting is none)
  claim (result[6] == "-") == (book.pairs[store].rejected is none)

  pair = book.pairs[store]
  [
    isbn,
    title(pair),
    store,
    pair.confirmed.map(listing => "¥{listing.price}") else nothing,
    pair.in_flight.map(sent => "{sent.change}{progress(book.attempts.get(store))}") else nothing,
    waiting(pair),
    pair.rejected.map(rejection => "{rejection.change}: {rejection.reason}") else nothing,
  ]
}

pub fn title(pair: Pair) -> Text { (pair.confirmed else pair.wanted)?.title else nothing }

pub fn waiting(pair: Pair) -> Text {
  first = if pair.withdraw_first is none { "" } else { "withdraw, then " }
  pair.waiting.map(change => "{first}{change}") else nothing
}

fn progress(attempts: Attempts?) -> Text {
  Attempts { count, failure } = attempts else return ""
  if failure is some(last) { " (attempt {count}: {last.reason})" } else { " (attempt {count})" }
}

// A folder that can't be read doesn't stop the rest of the status.
fn rows_or_report(read_rows: fn() -> List<List<Text>> fails io.Error) -> List<List<Text>>? {
  read_rows() catch e {
    Log.line("{e}")
    return none
  }
}

fn inbox_rows() -> List<List<Text>> {
  inbox.survey().map(arrival => [
    arrival.name,
    match arrival.readiness {
      :due(_, _) => "it's yet to be collected"
      :invalid => "it's invalid"
      :waiting(reason) => reason
    },
  ])
}

// If the run that took one of these was stopped, it stays here until the next collection.
fn taken_rows() -> List<List<Text>> {
  names = io.list_names(folder.taken_path) catch io.Error { reason: :missing, .. } { return [] }
  names.map(name => [name, "its changes may not all be in the table yet"])
}

// Editors remove these as they deal with them, so any of it may be missing.
fn refused_rows() -> List<List<Text>> {
  refused = folder.open_shared(folder.refused_path) else return []
  refused.list_names().filter(name => name.ends_with(".json")).map(name => {
    reason = refused.read_text(filed_names.reason_for(name)) catch e { "{e}" }
    [name, reason.trim().lines().join("; ")]
  })
}
