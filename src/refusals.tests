// These tests run the real main on a simulated machine, where editors also write to refused/.
import server/scenarios { read_file, run_command, write_file }
import ./helpers { files_in, stores_json }
import ./main as outbox

const original = `{"date": "2026-12-02T09:00:00+08:00", "changes": [{"action": "price", "isbn": "9787020024759", "price": 35}]}`
const first_name = "a-ffe26aa92efd3a2d.json"
const unlisted = "9787020024759: it isn't listed at any store"

fn with_outbox(scene: fn()) {
  scenarios.run(outbox.main, autostart: false, files: [("stores.json", stores_json)], scene)
}

fn refuse_original() {
  write_file("inbox/a.json", original)
  expect run_command("collect").exit_code == 1
  expect files_in("inbox") == [] and files_in("state/taken") == []
}

fn copies_of_original() -> List<Text> {
  files_in("refused").filter(name => read_file("refused/{name}") == original)
}

// Returns the reason that the status gives for a refused file.
fn listed_reason(name: Str) -> Text? {
  status = run_command("status").stdout
  copy status.lines().filter_map(line => line.strip_prefix("{name}  ")).first()?.trim()
}

test "a file that's corrected where it lies isn't overwritten by another copy" with scenarios {
  with_outbox(() => {
    refuse_original()
    expect copies_of_original() == [first_name]
    corrected = original.replace(`"price", `, `"list", "title": "围城", "author": "钱锺书", `)
    write_file("refused/{first_name}", corrected)

    for _ in 0..2 {
      refuse_original()
      expect read_file("refused/{first_name}") == corrected and files_in("refused").size == 4
      [second_name] = copies_of_original() else panic("the copy isn't kept once")
      expect listed_reason(first_name) == unlisted and listed_reason(second_name) == unlisted
    }
  })
}
