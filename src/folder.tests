// These tests run the real main on a simulated machine, with a folder of the editors' broken.
import file_details
import io
import system
import server/scenarios { main_host, read_file, run_command, start_command, wait, write_file }
import ./helpers { allow_all, deny, drop, list, novel, saved_book, trilogy, withdraw }
import ./shops { FakeShops, Shops, with_shops }

with Shops = FakeShops {}

type Breakage = plain_file | link_to_nothing | link_to_file | link_to_itself | pipe | unreadable

fn path_of(name: Str) -> Path {
  if name == "inbox" { "inbox" } else { "refused" }
}

fn Breakage.apply(self, name: Str) {
  path = path_of(name)
  main_host().run_function(() => {
    {
      io.remove(path)
      match self {
        :plain_file => io.save(path, "junk")
        :link_to_nothing => file_details.make_symlink("gone", path)
        :link_to_file => file_details.make_symlink("stores.json", path)
        :link_to_itself => file_details.make_symlink(path, path)
        :pipe => file_details.make_pipe(path, 0x180)
        :unreadable => io.make_folders(path)
      }
    } catch e {
      panic("{e}")
    }
  })

  if self is :unreadable { deny(name) }
}

fn kind_of(name: Str) -> system.FileKind? {
  main_host().run_function(() => {
    (file_details.metadata(path_of(name), follow: false) catch _ { return none })?.kind
  })
}

// One book is queued, and another has finished rows.
fn with_queue(scene: fn()) {
  with_shops(() => {
    drop("new.json", [list(novel, "59.70"), list(trilogy, "93"), withdraw(trilogy)])
    expect run_command("send --store jd").exit_code == 0
    scene()
  })
}

test "however a folder is broken, each command does the rest, and reports it if it reads it"
    with scenarios {
  (name, breakage) = (each("inbox", "refused"), each(Breakage.all))
  command = each("collect", "send", "sync --store jd --all", "prune", "status")
  with_queue(() => {
    // It's run once with nothing broken, to see what it should do.
    backups = [novel, trilogy].map(isbn => ("state/books/{isbn}.json", saved_file(isbn)))
    sound = run_command(command)
    sound_books = [saved_book(novel), saved_book(trilogy)]
    for (path, contents) in backups { write_file(path, contents) }

    breakage.apply(name)
    kind = kind_of(name)
    result = run_command(command)

    // A sync queues nothing unless it can flush refused/, or a file might be judged again after it.
    if name == "refused"
        and command.starts_with("sync")
        and breakage is :link_to_itself | :unreadable {
      expect result.exit_code == 1 and result.stderr.contains(name) and result.stdout == ""
      return
    }

    is_read = command == "status" or (name == "inbox" and command != "prune")
    expect result.exit_code == if is_read { 1 } else { 0 }
    expect result.stderr.contains(name) == is_read and result.stdout == sound.stdout
    expect [saved_book(novel), saved_book(trilogy)] == sound_books
    expect kind_of(name) == kind and read_file("gone") is none
  })
}

fn saved_file(isbn: Str) -> Text {
  read_file("state/books/{isbn}.json") else panic("it's listed")
}

test "however the inbox is broken, a watcher delivers, and collects once it's back" with scenarios {
  with_queue(() => {
    each(Breakage.all).apply("inbox")
    watcher = start_command("watch")
    wait(2s)
    expect watcher.stderr().contains("inbox") and not saved_book(novel).is_pending("dangdang")

    allow_all()
    main_host().run_function(() => io.remove("inbox") catch e { panic("{e}") })
    drop("again.json", [list(trilogy, "80")])
    wait(11s)
    expect saved_book(trilogy).pairs["jd"].confirmed?.price == 80.00
  })
}
