// test/leftovers.py kills real processes. These are the cases that it can't set up.
import system { Disks, FakeDisk }
import unix { FakeMachine, FakeProcess, ProcessInfo }

with Fs, Disk, FileInfo, FileControl, Disks = FakeDisk.new(),
  Process, ProcessControl = FakeProcess.new(),
  Machine = FakeMachine.new()

const mark = Mark { bytes: lowest_mark + 7 }

fn add_process(pid: Int, limit: Int) {
  Fs.write_file("/proc/{pid}/limits", "Max file size             {limit}  unlimited  bytes\n")
  Process.live_pids.push(pid)
  Machine.processes[pid] = ProcessInfo { name: "curl", parent: 1, memory: none, start_time: 0 }
}

test "a limit that the operator has set is kept" {
  Process.limits[:file_size] = (1_000_000, unix.unlimited)
  expect mark.limits()
    == [exec.ResourceLimit { resource: :heap, soft: mark.bytes, hard: unix.unlimited }]
}

test "a marked process that can't be killed, or doesn't end, isn't taken for gone" {
  add_process(20, lowest_mark + 8)
  add_process(30, mark.bytes)
  if each(false, true) {
    ProcessControl.signal_exact.answer_next(:failed(:denied))
  } else {
    ProcessControl.wait_for_exit.answer_next(:timed_out)
  }

  expect mark.end_processes(age: 0s) fails StillRunning { .. }
  expect ProcessControl.signal_exact.calls.map(call => call.args.pid) == [30]
}
