// test/leftovers.py kills real processes. These are the cases that it can't set up.
import system { Disks, FakeDisk }
import unix { FakeMachine, FakeProcess, ProcessInfo }

with Fs, Disk, FileInfo, FileControl, Disks = FakeDisk.new(),
  Process, ProcessControl = FakeProcess.new(),
  Machine = FakeMachine.new()

const mark = Mark { bytes: lowest_mark + 7 }

fn add_process(pid: Int, limit: Int, start_time: Int = 0) {
  Fs.write_file("/proc/{pid}/limits", "Max file size             {limit}  unlimited  bytes\n")
  Process.live_pids.push(pid)
  Machine.processes[pid] = ProcessInfo { name: "curl", parent: 1, memory: none, start_time }
}

test "a limit that the operator has set is kept" {
  Process.limits[:file_size] = (1_000_000, unix.unlimited)
  expect mark.limits()
    == [exec.ResourceLimit { resource: :heap, soft: mark.bytes, hard: unix.unlimited }]
}

test "a marked process that can't be killed, or doesn't end, isn't taken for gone" {
  add_process(20, lowest_mark + 8)
  add_process(30, mark.bytes)
  if each(false, true) {
    ProcessControl.signal_exact.answer_next(:failed(:denied))
  } else {
    ProcessControl.wait_for_exit.answer_next(:timed_out)
  }

  expect mark.end_processes(min_age: none) fails StillRunning { .. }
  expect ProcessControl.signal_exact.calls.map(call => call.args.pid) == [30]
}

test "a process is spared until it has the least age, and never if there's none" {
  _ = tasks.sleep(1m)
  hundredths = Process.read_clock(:since_boot) / 10_000_000
  add_process(20, mark.bytes, start_time: hundredths - 1000)
  add_process(30, mark.bytes, start_time: hundredths - 999)
  add_process(40, mark.bytes, start_time: hundredths + 1)
  (min_age, killed) = each<(Duration?, List<Int>)>((11s, []), (10s, [20]), (none, [20, 30, 40]))
  for _ in killed { ProcessControl.wait_for_exit.answer_next(:exited) }
  expect mark.end_processes(min_age) == not killed.is_empty()
  expect ProcessControl.signal_exact.calls.map(call => call.args.pid) == killed
}
