// What the tests of the whole program share.
import json
import sim
import server/scenarios { CommandResult, main_host, read_file, run_command, write_file }
import ./books { Book }
import ./main as outbox

pub const novel = "9787020002207"
pub const satire = "9787020024759"
pub const trilogy = "9787536692930"

pub const stores_json = """
  \{"dangdang": \{"accepts": "fields", "command": ["dangdang"]},
   "jd": \{"accepts": "records", "command": ["jd"]}}
  """

// A file that's this old is due even if a simulation sets the clock back.
pub const long_ago = 1000 * 24h

// Plays a scene on a simulated machine that has the real main, and a folder with only stores.json.
pub fn with_outbox(
  other_programs: concurrent fn(Str) -> u8 = scenarios.no_other_programs,
  scene: fn(),
) {
  scenarios.run(
    outbox.main,
    autostart: false,
    files: [("stores.json", stores_json)],
    other_programs: other_programs,
    scene,
  )
}

pub fn list(isbn: Str, price: Str) -> Text {
  "\{\"action\":\"list\",\"isbn\":\"{isbn}\",\"title\":\"红楼梦\",\"author\":\"曹雪芹\",\"price\":{price}}"
}

pub fn price(isbn: Str, amount: Str) -> Text {
  "\{\"action\":\"price\",\"isbn\":\"{isbn}\",\"price\":{amount}}"
}

pub fn withdraw(isbn: Str) -> Text { "\{\"action\":\"withdraw\",\"isbn\":\"{isbn}\"}" }

pub fn only_at(store: Str, change: Str) -> Text {
  change.replace("}", ",\"stores\":[\"{store}\"]}")
}

// Drops a file in the inbox, dated this long ago.
pub fn drop(name: Str, changes: [Text], age: Duration = 0s) {
  contents = "\{\"date\":\"{Clock.now() - age}\",\"changes\":[{changes.join(",")}]}"
  write_file("inbox/{name}", contents)
}

// Drops a file, runs a sender, and returns its exit code.
pub fn send(changes: [Text], age: Duration = 0s) -> Int {
  drop("change.json", changes, age)
  run_command("send").exit_code
}

pub fn saved_book(isbn: Str) -> Book {
  saved = read_file("state/books/{isbn}.json") else return Book.new()
  json.try_decode<Book>(saved) else panic("the book is damaged")
}

pub fn files_in(folder: Str) -> List<Text> {
  paths = main_host().edit_disk(disk => disk.files.keys())
  paths.filter_map(path => copy path.strip_prefix("{folder}/")).sorted()
}

// Returns the reason for the first refused file.
pub fn refusal() -> Text {
  name = files_in("refused").first_where(each => each.ends_with(".txt")) else return "none"
  read_file("refused/{name}") else panic("it was listed")
}

pub fn all_files() -> Map<Text, List<u8>> { main_host().edit_disk(disk => copy disk.files) }

pub fn deny(path: Str) { main_host().edit_disk(disk => disk.denied.push(path)) }

pub fn allow_all() { main_host().edit_disk(disk => disk.denied.clear()) }

// The test runs once with the book's file unreadable, and once with each kind of damage.
pub fn spoil_book(isbn: Str) {
  path = "state/books/{isbn}.json"
  if each(false, true) { deny(path) } else { write_file(path, each("", "?")) }
}

pub fn cut_power() {
  main_host().power_loss()
  main_host().start()
}

// Runs the test once for each of `run`'s file operations, with `run` paused just before it while
// `meanwhile` happens. Then it runs once more with no pause, and there the second result is none.
pub fn pause_anywhere<A, B>(run: concurrent fn() -> A, meanwhile: concurrent fn() -> B) -> (A, B?) {
  // The operations are counted in a rehearsal, which leaves nothing else behind.
  counted = sim.in_own_run(() => {
    before = sim.file_operations()
    _ = run()
    copy "{sim.file_operations() - before}".bytes
  })

  count = counted.to_int() else panic("it's a number")
  operation = each(1..=count + 1)
  (result, found) = sim.pause_at_file_operation(operation, 1m, run, _ => meanwhile())
  expect (found is none) == (operation > count)  // So no operation was left out.
  (result, found)
}

// A simulation may suspend a run for seconds as it saves a book. Nothing else excuses a failure.
pub fn did_all_it_could(result: CommandResult) -> Bool {
  result.exit_code == if result.stderr.contains("another run is holding") { 1 } else { 0 }
}

// Each of these is an answer that came while its book was held, so its change is sent once more.
pub fn unsaved_answers(results: [CommandResult], store: Str) -> Int {
  results.sum(result => result.stderr.count("{store}: the answer wasn't saved"))
}
