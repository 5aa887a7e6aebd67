// Keeps refused files in refused/, each with a .txt file beside it that says why.
//
// Editors correct files where they lie there, so a name says nothing about what has it now.
import io
import system
import tasks
import ./filed_names
import ./folder

// How long to wait for an editor's program to unlock a reason's file, which holds up the inbox.
const reason_wait = 3s

// A file whose name is in use gets a number. Any of the names before it may be free again by now,
// so those are found by listing the folder, once in a collection.
pub type Refusals { numbered: List<Text>? = none }

pub fn Refusals.new() -> Refusals { Refusals {} }

// Moves the file `name` out of `taken`, and keeps it as `file` if it can. `contents` is none if it
// wasn't read.
pub fn Refusals.add(
  edit self,
  taken: io.Folder,
  name: Str,
  file: Str,
  contents: [u8]?,
  reason: Str,
) {
  // Editors write to refused/, so nothing there is replaced or removed.
  claim never uses files except [
    files.read,
    io.Folder.open_or_create,
    io.Folder.save_new,
    io.Folder.append_lines,
    io.Folder.rename_new,
    io.Folder.sync,
    io.Folder.remove,
  ]

  claim before io.Folder.remove(place, _, _) { place.handle == taken.handle }

  refused = io.Folder.open_or_create(folder.refused_path)
  kept = if contents is some(bytes) and @find_copy(refused, file, bytes) is some(earlier) {
    refused.sync(earlier)  // It's about to be the only one.
    refused.sync()
    add_reason(refused, filed_names.reason_for(earlier), reason)
    taken.remove(name)
    earlier
  } else {
    @move_in(taken, name, refused, file, reason)
  }

  Log.line("refused {kept}: {system.unquoted_line(reason)}")
}

// Returns the name of an earlier copy that's still as it was.
pub fn Refusals.find_copy(edit self, refused: io.Folder, file: Str, contents: [u8]) -> Text? {
  if @numbered is none {
    @numbered = refused.list_names().filter(name => filed_names.is_numbered(name))
  }

  stem = filed_names.before_number(file)
  first: List<Text> = [file]
  for name in first + (@numbered else []).filter(each => each.starts_with(stem)) {
    if has_contents(refused, name, contents) { return name }
  }

  none
}

fn has_contents(refused: io.Folder, name: Str, contents: [u8]) -> Bool {
  found = refused.read(name, max_bytes: contents.size) catch e {
    if e.reason is not :missing | :too_large | :denied | :link | :is_folder | :not_file | :changed {
      fail e
    }

    return false
  }

  found == contents
}

// Returns the name that the file got, which is the first that's free for both it and its reason.
fn Refusals.move_in(
  edit self,
  taken: io.Folder,
  name: Str,
  refused: io.Folder,
  file: Str,
  reason: Str,
) -> Text {
  var number = 0
  loop {
    number += 1
    kept = filed_names.numbered(file, number)
    if refused.exists(kept) { continue }

    // The reason may be there already, from a run that was killed or a copy that was removed.
    reason_file = filed_names.reason_for(kept)
    if not save_reason(refused, reason_file, reason)
        and not has_contents(refused, reason_file, "{reason}\n") {
      continue
    }

    taken.rename_new(name, kept, into: refused) catch io.Error { reason: :exists, .. } { continue }
    if number > 1 and edit @numbered is some(names) { names.push(kept) }
    return kept
  }
}

// Returns false if something has that name already.
fn save_reason(refused: io.Folder, reason_file: Str, reason: Str) -> Bool {
  refused.save_new(reason_file, "{reason}\n") catch io.Error { reason: :exists, .. } {
    return false
  }

  true
}

// A copy is judged afresh, so it may have another reason. That's added to what's there, since an
// editor may have written some of it. If it can't be, the log has it.
fn add_reason(refused: io.Folder, reason_file: Str, reason: Str) {
  if save_reason(refused, reason_file, reason) { return }

  tasks.limit_waits(reason_wait, () => {
    if not refused.read(reason_file).contains("{reason}\n") {
      refused.append_lines(reason_file, "{reason}\n")
    }
  }) catch e {
    Log.line("can't add the reason to {e}")
  }
}
