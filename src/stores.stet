// The operator's list of stores, and how each one is reached.
import json { Json }
import ./pairs { Accepts }

// It becomes part of a lock file's name, and is printed in the table.
pub type StoreName = Text
  where is_store_name(it), "must be 1 to 200 bytes, with no slash, space or control character"

fn is_store_name(name: Str) -> Bool {
  1 <= name.size <= 200 and name.bytes.all(byte => byte > ' ' and byte != '/' and byte != 127)
}

pub type Words = List<Text> where it.size > 0, "must name a program"
pub type Seconds = Int where it >= 1

pub data Store is Json { accepts: Accepts, command: Words, timeout_seconds: Seconds = 60 }

pub type Stores = Map<StoreName, Store>

pub fn parse(contents: [u8]) -> Stores { json.decode_strict<Stores>(contents) }

test "a store has a default time limit" {
  stores = parse(`{"当当": {"accepts": "fields", "command": ["./deliver", "dangdang"]}}`)
  expect stores.get("当当")
    == Store { accepts: :fields, command: ["./deliver", "dangdang"], timeout_seconds: 60 }
}

test "a mistake in the list isn't ignored" {
  contents = each(
    `{"a/b": {"accepts": "fields", "command": ["x"]}}`,
    `{"jd": {"accepts": "all", "command": ["x"]}}`,
    `{"jd": {"accepts": "fields", "command": []}}`,
    `{"jd": {"accepts": "fields", "command": ["x"], "timeout": 5}}`,
    `{"jd": {"accepts": "fields", "command": ["x"], "timeout_seconds": 0}}`,
  )
  expect parse(contents) fails json.Error { .. }
}
