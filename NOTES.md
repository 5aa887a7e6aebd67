# Notes

## Rules that must always hold
1. Once a store has confirmed everything, it shows the listing that it would show had every change
   been sent one by one. After a sync, that's the latest record of each book that was queued.
2. An older price never reaches a store after a newer one, whether an editor or a sync queued it, and
   whichever of the outbox's processes is killed.
3. A listing and its withdrawal cancel out only if the listing was never attempted.
4. A change that's in flight is never altered or overtaken. It's sent again, as it was, until the
   store confirms or rejects it.
5. Two deliveries for the same book and store never run at once, even if a sender or a command's
   supervisor is killed.
6. A file that an editor drops is taken whole and once, or refused with a reason, under however many
   names it's dropped and whatever crashes.
7. The table never calls something confirmed that the store didn't confirm.
8. Once nothing is pending, a store never shows a record from before a withdrawal, unless it rejected
   that withdrawal. That's so whatever else it rejected.
9. A sync never changes what the editors asked for. It never lists a book at a store where it's
   withdrawn, and never changes another store's queue.
10. A sync never sees part of a file, even after a crash. Once it has ended, a power cut loses none of
    what it queued.
11. Repeating a sync or a prune, with nothing done in between, changes nothing. If one is killed,
    running it again finishes the job.
12. A prune changes only which rows the status shows, and never removes one with anything confirmed, in
    flight, waiting or rejected. So revisions go on rising, an older file is still out of date, and the
    book still counts as withdrawn there for rule 9.
13. Trouble with one book, or with the inbox, never keeps the other queued books from being sent. The
    exception is that a sync goes on waiting for a held book, and keeps its turn so that rule 10 holds.
    `send` then waits its turn behind it, though watchers go on delivering.
14. Refusing a file never destroys anything that an editor wrote.

## Other rules

### Editors' files
- An ISBN has 13 digits and a correct check digit. A price has at most two places, and may be 0.
- A store that a change names twice gets it once.
- Dates are compared for each book, whichever stores the changes name.
- A file is judged when it's collected. So a price that arrives before its listing is refused, even
  if it has a later date. Changes that depend on each other are safest in one file.
- Hidden files in the inbox are ignored. Links, folders, unreadable files and names that don't end
  in .json stay there, and are shown below the table.
- An invalid file is only refused once it has been unchanged for 10 seconds, since it may be
  incomplete.
- A file that's open or incomplete holds up no other, so it's out of date if a later one overtakes it.
- A file that's dated in the future is refused, and doesn't wait, if it replaces a ready one just as
  that's taken, or if the clock is set back just then. So is one that's opened for writing just then.
- A copy of an accepted file leaves the inbox, is logged as `already accepted`, and isn't a failure.
  It's known by the digest that ends each name in accepted/. If that folder can't be listed, files wait.
- A file that's removed from accepted/, or loses that ending, is judged afresh if it's dropped again.
  But under its old name it's still skipped for each book that it was the last to change, though it's
  logged as accepted.
- If an unchanged copy of a refused file has a new reason, that's added to its .txt file, and the status
  shows both. If the .txt file can't be added to, the new reason is only in the log.
- A power cut just after a file is refused may have it judged again, before any other file.
- If a disk error keeps a file from being accepted or refused, or one of its books comes to be held just
  as it's taken, it's listed as being collected, and all later files wait behind it.

### Queues and deliveries
- At most one withdrawal and one listing wait. A further withdrawal cancels that listing, and leaves
  one withdrawal, with the revision of the last that it stands for.
- A withdrawal is dropped if no listing has been attempted since the store last confirmed one, or at
  all. That includes one that's waiting behind a withdrawal that the store then confirms. A rejected
  listing counts as attempted.
- After a store rejects a combined price or record, no older one is sent in its place. The next price
  goes as a whole record even to a store that accepts fields, since the store may lack the listing.
- REJECTED shows only the last rejection, until the store confirms a later change. So if a store
  rejects both a withdrawal and the listing after it, the withdrawal's reason is only in the log.
- A delivery that gets no answer is never given up on, and even a withdrawal waits behind it. To
  drop it, have the store's command exit with 65 for it.
- A command that exits with 0 but leaves a process running for over a second has given no answer.
  That process is killed. So a command that always starts a helper is repeated without end. Exit
  code 65 is a rejection even if the command leaves a process running.
- One sender shares its time about equally among the stores that have something pending.
- A store that's added gets earlier books only by a sync or from the editors.
- A store that's removed keeps its rows until they're pruned, and changes to those books are queued for
  it even after that, since it may come back. Nothing is sent to it until it does, and then it needs a
  sync for the books that were first listed meanwhile.

### Watchers
- A watcher notices an edit of stores.json, and pauses while that's invalid.
- After a file is refused or has to wait for a book, or the inbox can't be read, a watcher leaves the
  inbox for 10 seconds.
- A watcher reports a held book once, and then tries it about every second.

### Syncs and prunes
- Each listing or withdrawal that a sync queues takes the next revision, and from then on is treated
  as an editor's. A sync has no date, so it makes no file out of date.
- A rejected withdrawal is remembered until the store confirms something, even behind later
  rejections. Only a `rejected` book has it repeated, and not one that's queued `again`. One that was
  already behind a later rejection when `sync` was added isn't known.
- The store after `--like` has to be in stores.json too. An ISBN after `--only` or `--except` that no
  book has isn't a mistake, and a book that's left out isn't read.
- If a file is partly queued and can't be finished, a sync leaves out that file's books, or all books
  if it can't tell which.
- No run collects or syncs during a dry run. It counts all of a file that a stopped run had begun to
  queue, since that can't be undone.
- Only a listing brings a pruned row back, even one that's withdrawn before it's sent. A further
  withdrawal is accepted, and the row stays away.
- A prune waits for no collection or delivery. It judges each book as it's saved at that moment.
- A prune that's killed may have removed rows that it didn't print. The next one prints only its own.
