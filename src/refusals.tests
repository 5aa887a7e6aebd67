// These tests run the real main on a simulated machine, where editors also write to refused/.
import file_details
import io
import server/scenarios { main_host, read_file, run_command, write_file }
import ./helpers { cut_power, drop, files_in, list, pause_anywhere, satire, with_outbox }

const original = `{"date": "2026-12-02T09:00:00+08:00", "changes": [{"action": "price", "isbn": "9787020024759", "price": 35}]}`
const first_name = "a-ffe26aa92efd3a2d.json"
const unlisted = "9787020024759: it isn't listed at any store"

fn refuse_original() {
  write_file("inbox/a.json", original)
  expect run_command("collect").exit_code == 1
  expect files_in("inbox") == [] and files_in("state/taken") == []
}

fn copies_of_original() -> List<Text> {
  files_in("refused").filter(name => read_file("refused/{name}") == original)
}

// Returns the reason that the status gives for a refused file.
fn listed_reason(name: Str) -> Text? {
  status = run_command("status").stdout
  copy status.lines().filter_map(line => line.strip_prefix("{name}  ")).first()?.trim()
}

test "a file that's corrected where it lies isn't overwritten by another copy" with scenarios {
  with_outbox(() => {
    refuse_original()
    expect copies_of_original() == [first_name]
    corrected = original.replace(`"price", `, `"list", "title": "围城", "author": "钱锺书", `)
    write_file("refused/{first_name}", corrected)

    for _ in 0..2 {
      refuse_original()
      expect read_file("refused/{first_name}") == corrected and files_in("refused").size == 4
      [second_name] = copies_of_original() else panic("the copy isn't kept once")
      expect listed_reason(first_name) == unlisted and listed_reason(second_name) == unlisted
    }
  })
}

type Deed = rewrite | annotate | replace_by_folder | replace_by_link | remove

// `choice` picks one of the names in refused/, or one that the file would get there.
type Step = refuse | outdate | editor(Deed, choice: u8)
type Steps = List<Step> where it.size <= 12

// Everything in refused/, with its contents if it's a plain file.
fn refused_entries() -> Map<Text, Text?> {
  main_host().run_function(() => {
    {
      refused = io.Folder.open_or_create("refused")
      Map.of(refused.walk(enter: _ => true), entry => {
        (entry.name, if entry.stat.kind is :file { refused.read_text(entry.name) } else { none })
      })
    } catch e {
      panic("{e}")
    }
  })
}

fn Deed.do_to(self, name: Str) {
  main_host().run_function(() => {
    {
      refused = io.Folder.open_or_create("refused")
      before = refused.read_text(name) catch _ { "" }
      refused.remove_tree(name)
      match self {
        :rewrite => refused.save(name, "my own words")
        :annotate => refused.save(name, "{before}ask 小王")
        :replace_by_folder => {
          refused.make_folders(name)
          refused.save("{name}/draft", "my own words")
        }
        :replace_by_link => file_details.make_symlink_below(refused, name, "elsewhere")
        :remove => {}
      }
    } catch e {
      panic("{e}")
    }
  })
}

test "whatever editors do in refused/, a refusal destroys nothing, and keeps one copy" (
  steps: Steps,
) with scenarios {
  set_time_limit(120s)
  with_outbox(() => {
    var reason = "it isn't listed"
    refusal: Steps = [:refuse]
    for step in refusal + steps + refusal {
      before = refused_entries()
      match step {
        :editor(deed, choice) => {
          names =
            before.keys().filter(name => not name.contains("/")) + [first_name, "{first_name}.txt"]
          deed.do_to(names[Int(choice) % names.size])
        }
        :outdate => {
          drop("later.json", [list(satire, "39")])
          expect run_command("collect").exit_code == 0
          reason = "it already has a later change"
        }
        :refuse => {
          refuse_original()
          after = refused_entries()
          [copy_name] = copies_of_original() else panic("the copy isn't kept once")
          reason_name = "{copy_name}.txt"

          // Only the reason for a copy that was already there may change, and only by growing.
          for name, contents in before {
            if name == reason_name and before.has(copy_name) and contents is some(text) {
              expect (after[name] else "").starts_with(text)
            } else {
              expect after.has(name) and after[name] == contents
            }
          }

          // An editor may have put something that can't hold text in place of that reason.
          if not before.has(copy_name) or after[reason_name] is not none {
            expect listed_reason(copy_name)?.contains(reason) == true
          }
        }
      }
    }
  })
}

test "whenever an editor saves under the file's name, that's kept" with scenarios {
  with_outbox(() => {
    expect run_command("collect").exit_code == 0
    if each(false, true) { refuse_original() }
    name = each("refused/{first_name}", "refused/{first_name}.txt")
    (_, saved) = pause_anywhere(() => refuse_original(), () => write_file(name, "my own words"))

    if saved is not none { expect read_file(name)?.starts_with("my own words") == true }
  })
}

test "whatever fails, a correction is kept, and so is the copy, once" with scenarios {
  with_outbox(() => {
    refuse_original()
    write_file("refused/{first_name}", "my own words")
    if each(false, true) { refuse_original() }
    write_file("inbox/a.json", original)
    _ = simulate(() => run_command("collect"))
    _ = run_command("collect")
    cut_power()
    _ = run_command("collect")
    expect read_file("refused/{first_name}") == "my own words"
    [copy_name] = copies_of_original() else panic("the copy isn't kept once")
    expect listed_reason(copy_name)?.contains(unlisted) == true
  })
}
