// Finds and ends the processes that a delivery has left running.
//
// A command's supervisor normally ends them. If that's killed, nothing ties them to the outbox but
// what they have inherited. Ordinary programs drop descriptors and variables, and change groups, as
// Python's subprocess, `env -i` and `timeout` do. But they pass on their resource limits. So a
// delivery's processes are marked by limits that are too high to reach, and that /proc shows.
import exec
import io
import sha256
import system
import tasks
import unix
import ./change_files { Isbn }
import ./folder
import ./stores { StoreName }

// It's the same for every attempt at one book and store, so nothing has to be saved.
pub type Mark { bytes: Int }

const lowest_mark = 1 << 61

// There are two, since the operator or the command may have a use for one.
const carriers: List<unix.Resource> = [:file_size, :heap]

// A process that's killed ends at once, unless it's stuck in a disk call.
const time_to_end = 3s

// Linux gives a process's start time in hundredths of a second.
const start_time_unit = 10ms

// What a look at a process finds. One that has gone may have had the mark or not.
type Sighting = marked | unmarked | gone

pub data StillRunning { reason: Text }

pub StillRunning is Shown {
  fn text(self) -> LogLine {
    system.unquoted_line("what an earlier attempt started may still be running: {@reason}")
  }
}

pub fn Mark.of(isbn: Isbn, store: StoreName) -> Mark {
  digest = sha256.sha256(folder.lock_identity(isbn, store))
  Mark { bytes: lowest_mark + Int((digest.be64(0) else panic("it has 32 bytes")) >> 4) }
}

// Returns the limits to start a command with. One that the operator has set is left as it is.
pub fn Mark.limits(self) -> List<exec.ResourceLimit> {
  carriers.filter_map(resource => {
    :ok(soft, hard) = Process.resource_limit(resource) else return none
    if soft < lowest_mark { return none }
    exec.ResourceLimit { resource, soft: min(@bytes, hard), hard }
  })
}

// Kills the marked processes, and waits until they have ended. Returns false if there were none.
//
// `min_age` spares those that haven't run for that long. To end them all, pass none rather than 0s.
// An age comes from two of the system's clocks, and if those disagreed it could be below 0.
pub fn Mark.end_processes(self, min_age: Duration?) -> Bool {
  tasks.limit_waits(time_to_end, () => {
    var seen = Set<Int>(), has_ended_any = false, may_have_missed = true

    // A process that ends during a pass may have started another since they were listed.
    while may_have_missed {
      may_have_missed = false
      for pid in list_processes().filter(each => not seen.has(each)) {
        seen.add(pid)
        match @look_at(pid) {
          :unmarked => {}
          :gone => may_have_missed = true
          :marked => {
            may_have_missed = true
            if @end_process(pid, min_age) { has_ended_any = true }
          }
        }
      }
    }

    has_ended_any
  }) catch e {
    fail StillRunning { reason: "{e}" }
  }
}

// In this order a parent usually comes first, and so doesn't go on to its next step.
fn list_processes() -> List<Int> {
  names = io.list_names("/proc") catch io.Error { reason: :missing, .. } { return [] }
  names.filter_map(name => name.to_int()).filter(pid => pid > 1).sorted()
}

fn Mark.look_at(self, pid: Int) -> Sighting {
  limits = io.read("/proc/{pid}/limits") catch e {
    if e.reason is :denied { return :unmarked }  // The system hides other users' processes.
    if Process.is_alive(pid) { fail e }
    return :gone
  }

  if limits.is_empty() { return :gone }  // It ended after the file was opened.
  if limits.contains(" {@bytes} ") { :marked } else { :unmarked }
}

// Returns false if the process is spared, or has gone by itself.
fn Mark.end_process(self, pid: Int, min_age: Duration?) -> Bool {
  // Nothing but a process with this mark is ever signaled.
  claim before ProcessControl.signal_exact(target, _, _) {
    target == pid and Mark.look_at(_, pid) returned :marked
  }

  started = match Machine.process(pid) {
    :ok(info) => info.start_time else fail process_error(pid, :unsupported)
    :failed(:missing) => return false
    :failed(reason) => fail process_error(pid, reason)
  }

  if min_age is some(least) and age_of(started) < least { return false }

  // Another process may have been given the pid since the mark was seen.
  if @look_at(pid) is not :marked { return false }

  if ProcessControl.signal_exact(pid, started, :kill) is :failed(reason) {
    if reason is :missing { return false }
    fail process_error(pid, reason)
  }

  if ProcessControl.wait_for_exit(pid, started) is not :exited { fail process_error(pid, :busy) }
  true
}

// The start time and this clock both count from the machine's boot.
fn age_of(start_time: Int) -> Duration {
  nanoseconds = Process.read_clock(:since_boot)
  Duration.from_ms(nanoseconds / 1_000_000) - start_time_unit * start_time
}

fn process_error(pid: Int, reason: system.FsError) -> io.Error { io.error("/proc/{pid}", reason) }
