// What the tests of the whole program share.
import json
import server/scenarios { CommandResult, main_host, read_file, write_file }
import ./books { Book }

pub const novel = "9787020002207"
pub const satire = "9787020024759"
pub const trilogy = "9787536692930"

pub const stores_json = """
  \{"dangdang": \{"accepts": "fields", "command": ["dangdang"]},
   "jd": \{"accepts": "records", "command": ["jd"]}}
  """

pub fn list(isbn: Str, price: Str) -> Text {
  "\{\"action\":\"list\",\"isbn\":\"{isbn}\",\"title\":\"红楼梦\",\"author\":\"曹雪芹\",\"price\":{price}}"
}

pub fn price(isbn: Str, amount: Str) -> Text {
  "\{\"action\":\"price\",\"isbn\":\"{isbn}\",\"price\":{amount}}"
}

pub fn withdraw(isbn: Str) -> Text { "\{\"action\":\"withdraw\",\"isbn\":\"{isbn}\"}" }

pub fn only_at(store: Str, change: Str) -> Text {
  change.replace("}", ",\"stores\":[\"{store}\"]}")
}

// Drops a file in the inbox, dated this long ago.
pub fn drop(name: Str, changes: [Text], age: Duration = 0s) {
  contents = "\{\"date\":\"{Clock.now() - age}\",\"changes\":[{changes.join(",")}]}"
  write_file("inbox/{name}", contents)
}

pub fn saved_book(isbn: Str) -> Book {
  saved = read_file("state/books/{isbn}.json") else return Book.new()
  json.try_decode<Book>(saved) else panic("the book is damaged")
}

pub fn files_in(folder: Str) -> List<Text> {
  paths = main_host().edit_disk(disk => disk.files.keys())
  paths.filter_map(path => copy path.strip_prefix("{folder}/")).sorted()
}

// A simulation may suspend a run for seconds as it saves a book. Nothing else excuses a failure.
pub fn did_all_it_could(result: CommandResult) -> Bool {
  result.exit_code == if result.stderr.contains("another run is holding") { 1 } else { 0 }
}

// Each of these is an answer that came while its book was held, so its change is sent once more.
pub fn unsaved_answers(results: [CommandResult], store: Str) -> Int {
  results.sum(result => result.stderr.count("{store}: the answer wasn't saved"))
}
