// Tells whether a file is a copy of one in accepted/.
import io
import ./filed_names
import ./folder

// The digests that the names in accepted/ end in. That folder only grows, so it's listed once in a
// collection, and not at all unless there's a file to judge.
pub type Accepted { digests: Set<Text>? = none }

pub fn Accepted.new() -> Accepted { Accepted {} }

// Whether a file with the same contents has been accepted, under any name.
pub fn Accepted.has(edit self, file: Str) -> Bool {
  if @digests is none {
    names = io.list_names(folder.accepted_path) catch io.Error { reason: :missing, .. } { [] }
    @digests = Set.of(names.map(name => filed_names.digest_in(name)))
  }

  @digests?.has(filed_names.digest_in(file)) == true
}

// Notes a file that this collection has put there.
pub fn Accepted.add(edit self, file: Str) {
  if edit @digests is some(digests) { digests.add(filed_names.digest_in(file)) }
}
