// The names that files are kept under in accepted/ and refused/.
//
// A dropped a.json is filed as a-ffe26aa92efd3a2d.json, which ends in a digest of its contents. In
// refused/, its reason is a-ffe26aa92efd3a2d.json.txt. If one of those names is in use there, it
// gets a number, as in a-ffe26aa92efd3a2d.2.json.
import codec
import sha256

// Returns a name that only these contents have, and that's short enough to add to.
pub fn for_contents(dropped_name: Str, contents: [u8]) -> Text {
  stem = dropped_name.cut_last('.').0.first_bytes(200)
  "{stem}-{codec.hex(sha256.sha256(contents)[..8])}.json"
}

// Returns a name of the same form for a file whose contents aren't known.
pub fn for_unread(dropped_name: Str) -> Text { for_contents(dropped_name, Random.bytes(16)) }

// Returns the end of a filed name, which depends on the contents alone.
pub fn digest_in(file: Str) -> Text { file.cut_last('-').1 else "" }

// The first copy has the plain name.
pub fn numbered(file: Str, number: Int) -> Text {
  if number == 1 { file } else { "{before_number(file)}{number}.json" }
}

pub fn is_numbered(name: Str) -> Bool {
  name.strip_suffix(".json")?.cut_last('.').1?.to_u64() is not none
}

// Returns what all of a file's numbered names begin with.
pub fn before_number(file: Str) -> Str { file.trim_suffix("json") }

pub fn reason_for(file: Str) -> Text { "{file}.txt" }

test "a name has the same digest whatever it was dropped as" {
  file = for_contents(each("a.json", "b-2.副本.JSON", "长".repeat(80) + ".json"), "")
  expect digest_in(file) == "e3b0c44298fc1c14.json" and not is_numbered(file)
}

test "only a later copy has a number" {
  file = for_contents("a.json", "")
  expect file == "a-e3b0c44298fc1c14.json" and numbered(file, 1) == file

  second = numbered(file, 2)
  expect second == "a-e3b0c44298fc1c14.2.json" and is_numbered(second)
  expect second.starts_with(before_number(file)) and not is_numbered(reason_for(second))
}
