// Compares the real main with a plain model, written from SPEC.md, NOTES.md and README.md.
//
// The model combines nothing: it keeps what each store would show if it got every change.
import io
import json
import server/scenarios { run_command, wait, write_file }
import ./helpers { drop, files_in, novel, saved_book, trilogy }
import ./main as outbox

table Shop | accepts: Str {
  dangdang | "fields"
  jd       | "records"
  tmall    | "fields"
}

table Answer   | exit_code: u8 {
  confirm      | 0
  reject       | 65
  lose_request | 1
  lose_reply   | 1
}

type Action = list | price | withdraw
type Shops = List<Shop> where it.size <= 3

// With no `shops`, the file leaves out `stores`.
data Wish { action: Action, is_novel: Bool, shops: Shops }

type Wishes = List<Wish> where 1 <= it.size <= 2

data Answers { to_withdrawals: Answer = :confirm, to_others: Answer = :confirm }

data SyncOptions { like: Shop? = none, is_all: Bool = false, skips_trilogy: Bool = false }

type Step =
  | drop(Wishes)
  | send(Shop, Answers)
  | remove_or_restore(Shop)
  | sync(Shop, SyncOptions)
  | prune(Shop?)

type Steps = List<Step> where it.size <= 16

data Record { title: Text, author: Text, price: Text }
data Place { isbn: Text, store: Text }

data Line is json.Json {
  store: Text,
  isbn: Text,
  revision: Int,
  action: Text,
  title: Text?,
  author: Text?,
  price: json.RawJson?,
}

port Stores {
  receive(line: Str) -> u8
}

// It checks each line against those before it, and knows nothing of the editors' files.
shared type FakeStores {
  answers: Answers = Answers {},
  shown: Map<Place, Record?> = Map(),
  confirmed: Map<Place, Record?> = Map(),
  has_rejected: Map<Place, Bool> = Map(),
  rejected_withdrawals: Set<(Place, Int)> = Set(),
  // Where a withdrawal has been rejected, and nothing confirmed since.
  still_to_withdraw: Set<Place> = Set(),
  unanswered: Map<Place, Text> = Map(),
  revisions: Map<Place, Int> = Map(),
  newest_price: Map<Place, F64> = Map(),
  attempted: Set<Place> = Set(),
}

FakeStores is Stores {
  fn receive(edit self, text: Str) -> u8 {
    line = json.try_decode<Line>(text) else panic("the line is invalid")
    place = Place { isbn: line.isbn, store: line.store }

    // Rule 4: what got no answer comes again, as it was. Anything else has a higher revision.
    if @unanswered.swap_remove(place) is some(earlier) {
      expect text == earlier
    } else {
      expect line.revision > (@revisions.get(place) else 0)
    }

    @revisions[place] = line.revision

    // Rule 2: each change's price is its number, so a lower price is an older one.
    price = line.price?.text() else "-"
    if price.to_float() is some(number) {
      expect number >= (@newest_price.get(place) else 0.0)
      @newest_price[place] = number
    }

    // Rule 3: a withdrawal is only sent if a listing has been attempted since the last that was
    // confirmed.
    if line.action == "list" { @attempted.add(place) }
    expect @attempted.has(place)

    record: Record? = match line.action {
      "list" => Record { title: line.title else "-", author: line.author else "-", price }
      "price" => {
        expect line.store != "jd"
        Record { ..record_at(@shown, place) else panic("a price came without a listing"), price }
      }
      "withdraw" => none
      else => panic("the action is unknown")
    }

    answer = if record is none { @answers.to_withdrawals } else { @answers.to_others }
    if answer is :confirm | :lose_reply { @shown[place] = record }
    if answer is :confirm { @confirmed[place] = record }
    if answer is :confirm and record is none { @attempted.swap_remove(place) }
    if answer is :reject and record is none { @rejected_withdrawals.add((place, line.revision)) }
    if answer is :reject and record is none { @still_to_withdraw.add(place) }
    if answer is :confirm { @still_to_withdraw.swap_remove(place) }
    if answer is :confirm | :reject {
      @has_rejected[place] = answer is :reject
    } else {
      @unanswered[place] = text
    }

    answer.exit_code
  }
}

with Stores = FakeStores {}

fn record_at(records: Map<Place, Record?>, place: Place) -> Record? { try records.get(place) }

fn store_command() -> u8 {
  input = io.read_stdin() catch _ { return 1 }
  Stores.receive(input.utf8_lossy())
}

// `number` counts all the changes, and `revision` just those for one book and store.
data Withdrawal { number: Int, revision: Int }

type Model {
  // It has none for a book that has been withdrawn, and no entry if it was never listed.
  wanted: Map<Place, Record?> = Map(),
  revisions: Map<Place, Int> = Map(),
  last_withdrawal: Map<Place, Withdrawal> = Map(),
  // The revision of the last whole listing.
  last_listing: Map<Place, Int> = Map(),
  // The rows that the table leaves out. Rule 12: nothing else depends on this.
  pruned: Set<Place> = Set(),
  in_use: List<Shop> = Shop.all,
  changes: Int = 0,
}

fn Wish.isbn(self) -> Text {
  if @is_novel { novel } else { trilogy }
}

fn record_numbered(number: Int) -> Record {
  Record { title: "书{number}", author: "作者{number}", price: "{number}.00" }
}

fn Record.number(self) -> Int {
  @title.trim_prefix("书").to_int() else panic("it's numbered")
}

fn Wish.entry(self, number: Int) -> Text {
  Record { title, author, price } = record_numbered(number)
  var fields = "\"action\":\"{@action.name}\",\"isbn\":\"{@isbn()}\""
  if @action is :list { fields += ",\"title\":\"{title}\",\"author\":\"{author}\"" }
  if @action is not :withdraw { fields += ",\"price\":{price}" }
  if @shops.size > 0 {
    fields += ",\"stores\":{json.encode(@shops.map(shop => copy shop.name))}"
  }

  "\{{fields}}"
}

// Returns false if the change is impossible.
fn Model.make(edit self, wish: Wish, number: Int) -> Bool {
  var count = 0
  for shop in Shop.all {
    place = Place { isbn: wish.isbn(), store: shop.name }
    is_named = wish.shops.has(shop)
    if wish.shops.size > 0 and not is_named { continue }

    is_possible = match wish.action {
      :list => @in_use.has(shop) or @wanted.has(place)
      :price => record_at(@wanted, place) is not none
      :withdraw => @wanted.has(place)
    }

    if is_named and not is_possible { return false }
    if not is_possible { continue }

    count += 1
    @revisions.increment(place)
    if wish.action is :list {
      @last_listing[place] = @revisions[place]
      @pruned.swap_remove(place)
    }

    if wish.action is :withdraw {
      @last_withdrawal[place] = Withdrawal { number, revision: @revisions[place] }
    }

    @wanted[place] = match wish.action {
      :list => record_numbered(number)
      :price => record_at(@wanted, place).map(record => Record { ..record, price: "{number}.00" })
      :withdraw => none
    }
  }

  count > 0
}

// Returns the words of the row that a sync prints for a book, or none if it queues nothing.
fn Model.sync_book(edit self, place: Place, options: SyncOptions) -> Text? {
  last_sent = Stores.revisions.get(place) else 0
  var latest = record_at(@wanted, place), words = List<Text>()
  why = if not @wanted.has(place) {
    other = try options.like
    latest = try record_at(@wanted, Place { ..place, store: other.name })
    "new"
  } else if Stores.has_rejected.get(place) == true
      and not Stores.unanswered.has(place)
      and last_sent == @revisions[place] {
    if latest is none or Stores.still_to_withdraw.has(place) { words.push("withdraw") }
    "rejected"
  } else if options.is_all and latest is not none and @last_listing[place] <= last_sent {
    "again"
  } else {
    return none
  }

  if latest is some(record) { words.push("list at ¥{record.price}") }
  @wanted[place] = latest
  @revisions.get_or_insert(place, 0) += words.size
  if latest is not none { @last_listing[place] = @revisions[place] }
  title = (latest else record_at(Stores.confirmed, place))?.title else "-"
  "{place.isbn} {title} {why} {words.join(", then ")}"
}

fn Model.sync(edit self, shop: Shop, options: SyncOptions) {
  var command = "sync --store {shop.name}"
  if options.like is some(other) { command += " --like {other.name}" }
  if options.is_all { command += " --all" }
  if options.skips_trilogy { command += " --except {trilogy}" }

  is_like_valid = options.like.map(other => other != shop and @in_use.has(other)) else true
  if not @in_use.has(shop) or not is_like_valid {
    expect run_command(command).exit_code == 2
    return
  }

  var rows = List<Text>()
  for isbn in [novel, trilogy] {
    if isbn == trilogy and options.skips_trilogy { continue }
    if @sync_book(Place { isbn, store: shop.name }, options) is some(row) { rows.push(row) }
  }

  expect printed_by("{command} --dry-run") == rows + ["books to queue: {rows.size}"]
  expect printed_by(command) == rows + ["books queued: {rows.size}"]

  // Rule 11: repeating it changes nothing.
  books = [saved_book(novel), saved_book(trilogy)]
  expect printed_by(command) == ["books queued: 0"]
  expect [saved_book(novel), saved_book(trilogy)] == books
}

fn Model.prune(edit self, only: Shop?) {
  command = only.map(shop => "prune --store {shop.name}") else "prune"
  if only is some(shop) and not @in_use.has(shop) {
    expect run_command(command).exit_code == 2
    return
  }

  var removed = List<Text>(), kept = List<List<Text>>()
  for row in @checked_table() {
    place = Place { isbn: row[0], store: row[2] }
    is_finished = record_at(@wanted, place) is none and row[3..].all(cell => cell == "-")
    if is_finished and (only is none or only?.name == place.store) {
      @pruned.add(place)
      removed.push("{place.isbn} {place.store}")
    } else {
      kept.push(row)
    }
  }

  expect printed_by(command) == removed + ["rows removed: {removed.size}"]

  // Rules 11 and 12: a second prune removes nothing, and the other rows are as they were.
  expect @checked_table() == kept
  expect printed_by(command) == ["rows removed: 0"]
}

// Returns the lines below a table's heading, without their padding.
fn printed_by(command: Str) -> List<Text> {
  result = run_command(command)
  expect result.exit_code == 0
  result.stdout.lines()[1..].map(line => line.words().list().join(" "))
}

fn Model.write_stores(self) {
  entries = @in_use.map(shop => {
    "\"{shop.name}\":\{\"accepts\":\"{shop.accepts}\",\"command\":[\"deliver\"]}"
  })

  write_file("stores.json", "\{{entries.join(",")}}")
}

fn Model.play(edit self, step: Step) {
  match step {
    :drop(wishes) => {
      var changed = copy self, entries = List<Text>(), is_valid = true
      for wish in wishes {
        @changes += 1
        entries.push(wish.entry(@changes))
        if not changed.make(wish, @changes) { is_valid = false }
      }

      // Rule 6: the file is taken whole, or refused.
      wait(1s)
      drop("change.json", entries)
      expect run_command("collect").exit_code == if is_valid { 0 } else { 1 }
      expect files_in("inbox") == []
      if is_valid { self = Model { ..changed, changes: @changes } }
    }
    :send(shop, answers) => {
      Stores.answers = answers
      exit_code = run_command("send --store {shop.name}").exit_code
      expect (exit_code == 2) == not @in_use.has(shop)
    }
    :remove_or_restore(shop) => {
      if @in_use.has(shop) { @in_use.retain(other => other != shop) } else { @in_use.push(shop) }
      @write_stores()
    }
    :sync(shop, options) => @sync(shop, options)
    :prune(only) => @prune(only)
  }
}

// Rule 7: each row shows what its store last confirmed. Returns the rows' words.
fn Model.checked_table(self) -> List<List<Text>> {
  rows = run_command("status").stdout
    .lines()
    .filter(line => line.starts_with("978"))
    .map(line => line.words().map(word => copy word))
  expect rows.size == @wanted.size - @pruned.size
  for row in rows {
    place = Place { isbn: row[0], store: row[2] }
    expect @wanted.has(place) and not @pruned.has(place)
    if record_at(Stores.confirmed, place) is some(record) {
      expect row[1] == record.title and row[3] == "¥{record.price}"
    } else {
      expect row[3] == "-"
    }

    expect (row[4] != "-") == Stores.unanswered.has(place)
    expect (row.last() != "-") == (Stores.has_rejected.get(place) else false)
  }

  rows
}

fn check_steps(steps: [Step]) {
  scenarios.run(outbox.main, autostart: false, other_programs: _ => store_command(), () => {
    var model = Model {}
    model.write_stores()
    for step in steps {
      model.play(step)
      _ = model.checked_table()
    }

    // Every store comes back, and confirms whatever is left.
    model.in_use = Shop.all
    model.write_stores()
    Stores.answers = Answers {}
    expect run_command("send").exit_code == 0
    expect model.checked_table().all(row => row[4] == "-" and row[5] == "-")

    // Rule 1: unless a store has rejected its last delivery, it shows what the editors asked for.
    for place, record in model.wanted {
      expect Stores.has_rejected.get(place) == true or record_at(Stores.shown, place) == record
    }

    // Rule 8: it only shows a record from before a withdrawal if it rejected that withdrawal.
    for place, withdrawal in model.last_withdrawal {
      if record_at(Stores.shown, place) is some(record) and record.number() < withdrawal.number {
        expect Stores.rejected_withdrawals.has((place, withdrawal.revision))
      }
    }

    // Rule 1, after a sync: that makes up for every rejection, and for a store's lost listings.
    Stores.shown.retain((place, _) => place.store != "jd")
    for shop in Shop.all { model.sync(shop, SyncOptions { is_all: shop is :jd }) }
    expect run_command("send").exit_code == 0
    for place, record in model.wanted { expect record_at(Stores.shown, place) == record }
  })
}

test "the outbox agrees with the model from an empty folder" (steps: Steps) with scenarios {
  set_time_limit(120s)
  check_steps(steps)
}

// Random changes to an unlisted book are mostly refused, so this reaches much further.
test "the outbox agrees with the model once books are on sale" (steps: Steps) with scenarios {
  set_time_limit(120s)
  listings = [true, false].map(is_novel => Wish { action: :list, is_novel, shops: [] })
  start: List<Step> = [:drop(listings), :send(:dangdang, Answers {}), :send(:jd, Answers {})]
  check_steps(start + steps)
}

type Actions = List<Action> where it.size <= 4
type Rounds = List<(Actions, Answers)> where it.size <= 4

// Those steps are spread over six pairs, so they seldom leave several changes waiting at one.
test "the outbox agrees with the model as one pair's changes pile up" (rounds: Rounds, shop: Shop)
    with scenarios {
  set_time_limit(120s)
  first: Rounds = [([:list], Answers {})]
  var steps = List<Step>()
  for (actions, answers) in first + rounds {
    for action in actions {
      steps.push(:drop([Wish { action, is_novel: true, shops: [shop] }]))
    }

    steps.push(:send(shop, answers))
  }

  check_steps(steps)
}

type SyncedRounds = List<(Actions, Bool, Answers)> where it.size <= 4

test "the outbox agrees with the model as syncs come between one pair's changes" (
  rounds: SyncedRounds,
  shop: Shop,
) with scenarios {
  set_time_limit(120s)
  var steps: List<Step> = [:drop([Wish { action: :list, is_novel: true, shops: [shop] }])]
  for (actions, is_all, answers) in rounds {
    steps.extend([:send(shop, answers), :sync(shop, SyncOptions { is_all })])
    for action in actions {
      steps.push(:drop([Wish { action, is_novel: true, shops: [shop] }]))
    }

    steps.extend([:sync(shop, SyncOptions { is_all }), :send(shop, answers)])
  }

  check_steps(steps)
}

// Random steps seldom finish a row, so this begins with two that are pruned, and prunes each round.
test "the outbox agrees with the model as prunes come between one pair's changes" (
  rounds: Rounds,
  shop: Shop,
) with scenarios {
  set_time_limit(120s)
  var steps: List<Step> = [
    :drop([Wish { action: :list, is_novel: true, shops: [] }]),
    :send(:jd, Answers {}),
    :drop([Wish { action: :withdraw, is_novel: true, shops: [:jd, :tmall] }]),
    :send(:jd, Answers {}),
    :prune(none),
  ]

  for (actions, answers) in rounds {
    steps.push(:sync(shop, SyncOptions { like: :dangdang, is_all: true }))
    for action in actions {
      steps.push(:drop([Wish { action, is_novel: true, shops: [shop] }]))
    }

    steps.extend([:prune(shop), :send(shop, answers), :prune(none)])
  }

  check_steps(steps)
}
