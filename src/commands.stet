// Runs a store's delivery command, and works out what its ending means.
import exec
import io
import json { Json }
import ./books { Outcome }
import ./change_files { Isbn }
import ./leftovers { Mark }
import ./listings { Price }
import ./pairs { Delivery }
import ./stores { Store, StoreName }

// EX_DATAERR, from sysexits.h. A crash or a network error is unlikely to exit with it by accident.
const rejected_code = 65

data Message is Json {
  store: Text,
  isbn: Text,
  revision: Int,
  action: Text,
  title: Text? = none,
  author: Text? = none,
  price: Price? = none,
}

fn message(store: Str, isbn: Isbn, delivery: Delivery) -> Message {
  bare = Message { store, isbn, revision: delivery.revision, action: "withdraw" }
  match delivery.change {
    :list(book) => Message {
      ..bare,
      action: "list",
      title: book.title,
      author: book.author,
      price: book.price,
    }
    :price(price) => Message { ..bare, action: "price", price }
    :withdraw => bare
  }
}

// `is_repeat` says that an earlier attempt got no answer, and so may have left something running.
pub fn run(
  name: StoreName,
  store: Store,
  isbn: Isbn,
  delivery: Delivery,
  lock: io.Lock,
  is_repeat: Bool,
) -> Outcome {
  // The command is marked as this pair's. Before a repeat, whatever has that mark is ended.
  claim before exec.run_streaming(_, started, _, _, _, _) {
    any Mark.of(book, at) returned mark {
      book == isbn
        and at == name
        and Mark.limits(mark) returned started.limits
        and (not is_repeat or Mark.end_processes(mark, none) returned _)
    }
  }

  // The command is only started as a tree of processes that holds a copy of the lock.
  claim before exec.run_streaming(_, started, _, _, _, _) {
    started.group is :tree(_)
      and any Exec.from_file(file, _) returned answer {
        file == lock.file and answer is :ok(copied) and started.extra_fds == [copied.id()]
      }
  }

  // A delivery is confirmed if the command ran to its end and exited with 0, and not otherwise.
  claim (result is :confirmed)
    == any exec.run_streaming(_, _, _, _, _, _) returned ended { ended.status is :exited(0) }

  // It's rejected if the command exited with 65, and not otherwise.
  claim (result is :rejected(_))
    == ((any execute(_, _, _) returned ended { ended.status is :exited(65) })
      or any execute(_, _, _) failed problem { problem.result.status is :exited(65) })

  mark = Mark.of(isbn, name) catch e { return :no_answer("{e}") }
  if is_repeat {
    _ = mark.end_processes(min_age: none) catch e { return :no_answer("{e}") }
  }

  :ok(lock_copy) = Exec.from_file(lock.file, 0)
    else return :no_answer("the lock couldn't be passed to the command")

  options = exec.Start {
    // Even if this sender is killed, the pair stays locked until the command and all that it
    // started have ended. Otherwise one of them could deliver an old price after the next sender's.
    group: :tree(1s),
    extra_fds: [lock_copy.id()],
    limits: mark.limits(),
    input_permit: exec.any_input(),
  }

  line = "{json.encode(message(name, isbn, delivery))}\n"
  ending = execute(store, options, line) catch e {
    if e.result.status is :exited(0) | :timed_out | :not_runnable | :failed(_) {
      return :no_answer("{e}")
    }

    e.result
  }

  outcome_of(ending.status, last_line(ending.error))
}

// A claim can read this function's failure, but not that of `run_streaming`, which is generic.
fn execute(store: Store, options: exec.Start, line: Str) -> exec.RunResult {
  claim if succeeds { exec.run_streaming returned result } else { exec.run_streaming failed }

  exec.run_streaming(
    exec.any_program(store.command[0], store.command[1..]),
    options,
    timeout: Duration.from_seconds(store.timeout_seconds),
    input: line.bytes,
    stop: exec.StopOptions { grace: 1s },
    on_output: _ => {},
  )
}

fn outcome_of(status: exec.ExitStatus, said: Str?) -> Outcome {
  claim (result is :confirmed) == (status is :exited(0))
  claim (result is :rejected(_)) == (status is :exited(65))

  match status {
    :exited(0) => :confirmed
    :exited(code) if code == rejected_code => :rejected(said else "no reason was given")
    :exited(code) =>
      :no_answer(if said is some(line) { "exit code {code}: {line}" } else { "exit code {code}" })
    :killed(signal) => :no_answer("killed by signal {signal}")
    else => :no_answer("it was stopped")
  }
}

fn last_line(output: [u8]) -> Text? {
  copy output.utf8_lossy().lines().last_where(line => not line.is_blank())?.trim()
}
