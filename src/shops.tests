// Fake stores, whose commands are simulated processes. model.tests has its own, which judge more.
import io
import json
import tasks
import server/scenarios { wait }
import ./helpers { list, long_ago, novel, send, trilogy, with_outbox }

pub port Shops {
  receive(line: Str) -> Duration
  answer(line: Str) -> u8
}

pub shared type FakeShops {
  // Every line that has arrived, as in "jd list 59.70".
  pub received: List<Text> = [],
  // Those that weren't rejected.
  pub carried_out: List<Heard> = [],
  // Each store's price for each book that it lists.
  pub shown: Map<(Text, Text), Text> = Map(),
  pub revisions: Map<(Text, Text), Int> = Map(),
  // These choose how the stores answer.
  pub delay: Duration = 0s,
  pub exit_code: u8 = 0,
  pub exit_code_at_jd: u8? = none,
  pub rejected_action: Text? = none,
}

pub data Heard is json.Json {
  store: Text,
  isbn: Text,
  revision: Int,
  action: Text,
  price: json.RawJson?,
}

pub fn Heard.change(self) -> Text { "{@action} {@price?.text() else "-"}" }

fn hear(line: Str) -> Heard {
  json.try_decode<Heard>(line) else panic("the message is invalid")
}

pub FakeShops is Shops {
  fn receive(edit self, line: Str) -> Duration {
    heard = hear(line)
    @received.push("{heard.store} {heard.change()}")
    @delay
  }

  // It carries out whatever it doesn't reject, even if it then reports a failure.
  fn answer(edit self, line: Str) -> u8 {
    heard = hear(line)
    pair = (heard.store, heard.isbn)

    // Nothing older follows something newer.
    expect heard.revision >= (@revisions.get(pair) else 0)
    expect heard.action != "price" or (heard.store == "dangdang" and @shown.has(pair))
    @revisions[pair] = heard.revision

    exit_code = if heard.store == "jd" { @exit_code_at_jd else @exit_code } else { @exit_code }
    if exit_code == 65 or @rejected_action == heard.action { return 65 }
    if heard.price is some(amount) {
      @shown[pair] = amount.text()
    } else {
      @shown.swap_remove(pair)
    }

    @carried_out.push(heard)
    exit_code
  }
}

with Shops = FakeShops {}

pub fn store_command() -> u8 {
  input = io.read_stdin() catch _ { return 1 }
  line = input.utf8() else return 1
  if not line.ends_with("\n") { return 1 }  // Its sender was killed.
  if tasks.sleep(Shops.receive(line)) is not :woke { return 1 }
  exit_code = Shops.answer(line)
  if exit_code != 0 { io.print_error("calling the store\n定价过低") }
  exit_code
}

// Returns the price that dangdang shows for the book.
pub fn at_dangdang(isbn: Str) -> Text? { copy Shops.shown.get(("dangdang", isbn)) }

pub fn with_shops(scene: fn()) { with_outbox(_ => store_command(), scene) }

// Two books have long been on sale at dangdang and jd.
pub fn with_catalog(scene: fn()) {
  with_shops(() => {
    _ = send([list(novel, "59.70"), list(trilogy, "93")], long_ago)
    Shops.carried_out.clear()
    scene()
  })
}

// Sends a later file, and returns the sender's exit code and what the stores received.
pub fn send_to_shops(changes: [Text]) -> (Int, List<Text>) {
  wait(1s)
  Shops.received.clear()
  (send(changes), Shops.received.sorted())
}
