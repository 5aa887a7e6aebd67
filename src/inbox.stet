// Looks at what editors have dropped in the inbox, and changes nothing.
import file_details
import io
import ./change_files { Isbn }
import ./folder

// A file that's invalid may only be incomplete, so it has to be left alone for this long before
// it's refused. The system can't always tell whether another user or machine has it open.
const settling_time = 10s

pub type Readiness = due(date: Moment, books: List<Isbn>) | invalid | waiting(reason: Text)

pub data Arrival { name: Text, readiness: Readiness }

// Returns the files in the order to take them: by date, and then by name.
pub fn survey() -> List<Arrival> {
  // All the files are judged at one moment, so none is due while one that comes before it isn't.
  now = Clock.now()

  inbox = folder.open_shared(folder.inbox_path) else return []
  var arrivals = List<Arrival>()
  for name in inbox.list_names() {
    if name.starts_with(".") { continue }
    readiness = inspect(inbox, name, now) catch e {
      match e.reason {
        :missing => continue
        :denied | :link | :is_folder | :not_file | :changed => :waiting("{e.reason}")
        else => fail e
      }
    }

    arrivals.push(Arrival { name, readiness })
  }

  arrivals.sort_by(arrival => {
    if arrival.readiness is :due(date, _) { date } else { Moment.epoch() }
  })

  arrivals
}

fn inspect(inbox: io.Folder, name: Str, now: Moment) -> Readiness {
  if not name.lower_ascii().ends_with(".json") { return :waiting("its name doesn't end in .json") }
  if inbox.is_open_for_writing(name) == true { return :waiting("it's still open") }

  contents = inbox.read(name)
  file = change_files.parse(contents) catch _ {
    return if may_be_incomplete(inbox, name) {
      :waiting("it's incomplete or invalid")
    } else {
      :invalid
    }
  }

  // If a mistyped year were taken now, every later change to those books would be out of date.
  if file.date > now {
    :waiting("it's dated {file.date}")
  } else {
    :due(file.date, file.edits.keys())
  }
}

fn may_be_incomplete(inbox: io.Folder, name: Str) -> Bool {
  details = file_details.metadata_in(inbox, name) else fail inbox.error(name, :missing)

  // Whoever writes the file can set its modification time, but not this one.
  age = Clock.now() - details.changed.moment()
  -settling_time < age < settling_time
}
