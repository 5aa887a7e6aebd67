// One run collects or syncs at a time. This is the lock that they take turns by.
import io
import ./folder

// It keeps other runs from collecting or syncing, until it's dropped.
pub type Turn { lock: io.Lock }

// Fails with `busy` if another run still has its turn after `wait`.
pub fn begin(wait: Duration) -> Turn { Turn { lock: io.lock(folder.turn_path, wait) } }

// Returns what `look` finds while no run has a turn. It creates nothing, not even the lock.
pub fn between_turns<R: Owned, E>(look: fn() -> R fails E) -> R {
  if not io.exists(folder.turn_path) {
    found = look()

    // Otherwise the first collection has just begun.
    if not io.exists(folder.turn_path) { return found }
  }

  file = io.open(folder.turn_path)
  file.lock(shared: true)
  look()
}
