# Storefront update outbox

This program sends a publisher's new listings, price changes and withdrawals to online bookstores.
Editors drop files of changes in a shared folder. Any number of senders then deliver them, by running a
command of your choice for each store. A table shows what each store has confirmed, what's pending and
what was rejected.

The changes to one book reach each store in order. Those that are still waiting are combined, so a store
that was down gets only the latest price. A change that's *in flight*, which means that it has been sent
and not yet answered, is left as it is. The program runs on Linux.

## Try it

Build it with `stet release -o out/outbox`, and put out/ on your PATH. Then run these commands in an
empty folder. They name two stores, list a book at both, and then change its price and withdraw it from
one. These stores only write what they get to the file `sent`.

```sh
cat > stores.json <<'END'
{"dangdang": {"accepts": "fields", "command": ["sh", "-c", "cat >> sent"]},
 "jd": {"accepts": "records", "command": ["sh", "-c", "cat >> sent"], "timeout_seconds": 30}}
END
mkdir inbox
cat > inbox/new.json <<'END'
{"date": "2026-12-01T09:00:00+08:00", "changes": [
  {"action": "list", "isbn": "978-7-02-000220-7", "title": "红楼梦", "author": "曹雪芹", "price": 59.70}]}
END
outbox send
cat > inbox/sale.json <<'END'
{"date": "2026-12-02T09:00:00+08:00", "changes": [
  {"action": "price", "isbn": "9787020002207", "price": 49.00},
  {"action": "withdraw", "isbn": "9787020002207", "stores": ["jd"]}]}
END
outbox send --store dangdang
outbox status
```

Each `send` logs what it did. The second was only for dangdang, so the table shows that jd's withdrawal
is still waiting:

```text
ISBN           TITLE   STORE     CONFIRMED  IN FLIGHT  WAITING   REJECTED
9787020002207  红楼梦  dangdang  ¥49.00     -          -         -
9787020002207  红楼梦  jd        ¥59.70     -          withdraw  -
```

## Commands

Run each command in the folder that has stores.json. In daily use, leave `outbox watch` running, and
look at `outbox status`. A run of `send` or `watch` is called a *sender*.

| Command | What it does |
|-|-|
| `outbox collect` | It queues the changes that are in inbox/, and sends nothing. |
| `outbox send` | It collects, and then tries everything that's pending once. |
| `outbox watch` | It keeps collecting and sending. It retries after 5 s, and doubles that up to 10 minutes. |
| `outbox status` | It prints the table, and the files that are waiting, being collected or refused. |
| `outbox sync --store NAME` | It collects, and then queues what that store is missing. It sends nothing. |
| `outbox prune` | It removes finished rows from the table. It collects and sends nothing. |

`send`, `watch`, `status` and `prune` take `--store NAME` too. After SIGTERM or Ctrl-C, a sender finishes
its current delivery.

The exit code is 1 if something was refused, was rejected or failed. It's 2 for a wrong option or
stores.json, or a repeated `--store` or `--like`.

## The editors' files

A file is UTF-8 JSON, as in the example, and its name ends in .json. Finish it elsewhere, and then copy
or move it into inbox/. One that's open for writing is left until it's closed.

A file has a `date`, which says when its changes were decided, and a list of `changes`. Each change has
an `isbn` and an `action`:

- `list` lists a book with a `title`, an `author` and a `price` in yuan, or replaces its record.
- `price` changes the book's `price`.
- `withdraw` takes the book off sale.

A change may name its `stores`. If it doesn't, a listing goes to every store, and other changes go to
those that have the book. If a book is listed again while its withdrawal is waiting, the store gets both,
and WAITING shows `withdraw, then list at ¥79.00`. The listing follows once the store confirms or rejects
the withdrawal.

A file is accepted or refused as a whole. It goes to accepted/, or to refused/, where a .txt file beside
it says why.

- A file waits in the inbox until its date. It's refused if one of its books already has a change with a
  later date.
- A file with the same bytes as one in accepted/ does nothing, whatever its name, and even if it's now
  out of date. So going back to an earlier price takes a new date. Asking again for a change that a
  store rejected takes a new date or a sync. A copy of a refused file is judged afresh.
- Different files may share a date. The one that's found last wins, or the last by name if they're found
  together.
- A refused file may be corrected where it lies, and then moved back to the inbox. If the original is
  dropped again meanwhile, it's refused under another name, such as a-ffe26aa92efd3a2d.2.json. So it is
  if anything else has its name, or its reason's. An unchanged earlier copy is kept only once.

## The stores' commands

stores.json gives each store a `command`, and says whether it `accepts` single `fields` or only whole
`records`. The command runs in the outbox's folder, and gets one line of JSON on standard input, like
one of these:

```json
{"store":"jd","isbn":"9787020002207","revision":1,"action":"list","title":"红楼梦","author":"曹雪芹","price":59.70}
{"store":"dangdang","isbn":"9787020002207","revision":2,"action":"price","price":49.00}
{"store":"jd","isbn":"9787020002207","revision":3,"action":"withdraw"}
```

A store that accepts `records` gets a whole `list` in place of a `price`. The way that the command ends
is the store's answer:

- Exit code 0 confirms the change. Withdrawing a book that the store doesn't have should exit with 0 too.
- Exit code 65 rejects it, for the reason on the last line of standard error. It isn't sent again.
- Any other ending is no answer, and so is taking longer than `timeout_seconds`, which is 60 unless you
  set it. The same line is sent again, and later changes wait behind it.

So the command has to be safe to repeat. `revision` only rises for a book and store. If a store may act
on a request after the command has ended, pass the revision on, so that the store can ignore a late one.

## Bringing a store up to date

`outbox sync --store NAME` queues books' latest records, which are what the editors last asked for,
whether or not it was confirmed. Senders may be running, and it's safe to run again if it's killed. This
goes on from the example. It adds a store, and gives it what dangdang has:

```sh
sed -i 's/^ "jd"/ "tmall": {"accepts": "fields", "command": ["sh", "-c", "cat >> sent"]},\n&/' stores.json
outbox sync --store tmall --like dangdang
```
```text
ISBN           TITLE   WHY  CHANGE
9787020002207  红楼梦  new  list at ¥49.00
books queued: 1
```

WHY gives one of three reasons:

- A book is `rejected` if it has a rejection, and nothing in flight or waiting. Every sync queues its
  whole listing, or a withdrawal if it's withdrawn there. If the store rejected a withdrawal and has
  confirmed nothing since, a withdrawal goes before the listing. REJECTED stays in the status until the
  store confirms something.
- With `--like OTHER`, a book is `new` if it's listed at OTHER, and has never had a row for this store,
  even a pruned one. It gets OTHER's latest record, with its price.
- With `--all`, every other book that's listed there is queued `again`, unless a whole listing is already
  waiting. It gets its whole listing, which absorbs a waiting price.

`--only ISBN` limits a sync to some books, and `--except ISBN` leaves some out, such as OTHER's
exclusives. Both may be repeated and may have hyphens, and `--except` wins. `--dry-run` prints what would
be queued as things stand, and collects and changes nothing. The exit code is 1 if a file was refused or
a book can't be read, and the other books are still done.

## Clearing finished rows

A row is finished if the book is withdrawn at that store, and CONFIRMED, IN FLIGHT, WAITING and REJECTED
all show `-`. It stays in the table until `outbox prune` removes it. In the example, jd's row is finished
once its withdrawal has been sent:

```sh
outbox send
outbox prune
```
```text
ISBN           STORE
9787020002207  jd
rows removed: 1
```

- Without `--store`, a prune covers every store that has rows, even one that has left stores.json.
- A row comes back if editors list the book at that store again.
- The outbox still remembers that the book was withdrawn there, and its revision and date. So a sync
  doesn't put the book back on sale.
- Senders may be running, and it's safe to run again if it's killed.
- The exit code is 1 if a book can't be read, and the other books are still done.

## When something goes wrong

**A folder is broken.** If inbox/ can't be read, as when it's a plain file or a link to a folder that has
gone, it's left alone. `collect`, `send`, `sync` and `status` report it, do the rest, and exit with 1,
and so does `status` for refused/. A watcher reports it, goes on delivering, and collects once it's back.
`prune` and a dry run don't read it.

**A run is suspended.** A run *holds* a book while it saves it, so one that's suspended, as by Ctrl-Z, may
hold it for long. After 3 s a sender says that it has passed that book over, and delivers the others. A
watcher comes back to it, and `send` exits with 1. If a store's answer couldn't be saved, that change is
sent again. A new file that names the book stays in the inbox, as do later ones that share a book with
it. `collect`, `sync` and `prune` wait for the book.

**A sender is killed.** A sender *locks* a book and store for each delivery, and the command has that
lock as descriptor 3. A `stet-exec` process supervises the command, and ends whatever it leaves running.
If the supervisor is killed too, the next sender kills what's left before it sends anything for that book
and store. While one of those processes still has the lock, senders leave the book and store alone, and
only kill it once it has run for 5 s longer than `timeout_seconds`. If one can't be killed, the attempt
counts as unanswered, and the next waits for it to end.

Senders find those processes in /proc, by two resource limits that every process inherits. A command's
soft limits on file size and data size (`ulimit -f` and `ulimit -d`) are set to a number above 2^61 that
stands for its book and store. So closing descriptors, clearing variables or calling `setsid` doesn't
hide a process.

## Limits

**Setting it up**

- Run all senders as one user on one machine, and keep the whole folder on one disk. Editors need to
  write to inbox/ and refused/, and shouldn't be able to write anything else.
- Restore state/ and accepted/ together, with senders stopped. Otherwise a withdrawal can be lost, and a
  watcher may be five minutes late.
- A prune frees no disk space. Before the first one, stop any sender from before `prune` was added, since
  it can't read a book that has a pruned row.

**Editors' changes**

- A `list` without `stores`, even to correct a title, puts a book back on sale where it was withdrawn.
- A withdrawal waits behind its store's backlog.
- A book that a store sold before you used the outbox has to be listed and sent before it can be
  withdrawn.
- A copy of a file that differs by even one byte is a different file, and can undo a correction of the
  same date. So give a correction a later date.
- The outbox can only see that a file is still open if it's a local file of the outbox's own user, unless
  the outbox runs as root.

**Waiting to collect**

- One run collects or syncs at a time. `collect`, `send` and `sync` wait their turn, even behind a run
  that's suspended, or a sync that's waiting for a held book.
- A stalled collection keeps watchers from collecting, though they go on delivering what's queued. So
  does a book's file that can't be opened, once a dropped file names that book.
- A lease on an inbox file, such as a file server may take, can hold a run up for 45 s.

**Stores' commands**

- A command's reason is read as UTF-8, and only its last 1,000 bytes are kept.
- Three kinds of work can escape the search for what a command left running, and then an older price may
  arrive last:
  - A process escapes if it has closed descriptor 3 and has both limits changed, as `sudo` may do. The
    outbox leaves a lower limit as it is, so don't run senders with both of them set.
  - A process escapes if the next sender can't see it in /proc, as when that runs in another container.
  - Work escapes if it's handed to something that the command didn't start, such as a daemon or `at`.

## What's proved, and what's only tested

`stet prove` checks the proofs, and `stet test --scripts` runs the tests. The proofs cover calls that
return. They don't rule out a panic, and they trust Stet's libraries and the operating system.

### Proved for every history

These rules hold for each book and store, after any sequence of files, syncs, prunes, attempts, lost
answers and rejections (src/histories.stet and src/book_histories.stet).

- When nothing is pending or rejected, the store shows what it would had every change been sent one by
  one, and that's what is recorded as confirmed.
- A price is never sent after one with a later date. Prices of the same date go in the order that they
  were queued. A sync repeats only the latest price, or starts a new row with the other store's.
- A listing and its withdrawal never cancel out once the listing has been attempted, and they do if
  nothing has ever been attempted there. A withdrawal is only sent if a listing has been attempted since
  the store last confirmed a withdrawal.
- When nothing is pending, the store shows no record from before the book's last withdrawal, unless it
  rejected that withdrawal. That's so even if the book was listed again, and that was rejected.
- Until the store answers an attempt, nothing else is sent, and the attempt isn't altered.
- What's recorded as confirmed or rejected is just what that store has said.
- Only a finished row is pruned, and it stays away until the book's next listing there. All that time,
  the store doesn't show the book.

Those proofs take three things as given:

- The store starts without the book, and only the outbox changes it there. So they don't cover a book
  that was already on sale, and it's only tested that `sync --all` restores lost listings.
- The store carries out what it confirms, and acts only while its command runs.
- A book and store have one delivery at a time. A lock sees to that, along with the killing of what an
  earlier attempt left running. That's only tested, and has the limits that are listed above.

### Proved for one step

The other proofs are each about one step, and not about a whole run. It's only tested that a command
takes just the right steps, and gives them its options and the right store's settings from stores.json.

**Queuing a file's changes to a book.** It's proved that each store gets exactly the changes that are for
it (src/routing.stet), once and in order. A book that can be read refuses them just if they're out of
date or impossible. But it skips a file with the same name and bytes as its last one, even if that's no
longer in accepted/. It's only tested that files are read correctly and taken in order, and that each
book gets its own changes.

**Taking a file.** It's proved that a file is only queued if its date has come, it isn't known to be
open, it wasn't found among the accepted, and none of its books has refused its changes. A copy for
finishing it after a crash is saved before any book changes, and is kept until the books are flushed to
disk. It's only tested that a copy is found among the accepted. It's also only tested that these steps
take a file whole and once, under any names and through any crash, or else keep it with a reason.

**Refusing a file.** It's proved that a refusal removes nothing from refused/, and makes no save or move
of the kind that replaces a file. It's only tested that the file gets the right name, that an earlier
copy is found, and that adding a reason keeps what's there.

**Syncing a book.** It's proved that a book is queued just when one of the three reasons applies, with
that record and the next revisions. What the editors asked for at the store, what's in flight, the
rejection, the book's date and the other stores' queues stay as they were. A withdrawn book isn't listed,
and repeating the step changes nothing. The row that's printed is only tested.

**Syncing a store.** It's proved that a sync first takes the lock that keeps other runs from collecting.
It skips a book that `--only` or `--except` leaves out, or that's found in a partly queued file, and it
flushes the books to disk afterward. A dry run only reads and locks files. It's only tested that every
book is reached, that a sync or a dry run never sees part of a file, and that a sync lasts through
crashes.

**Pruning a book.** It's proved that just its finished rows are removed, at the stores that were asked
for, so repeating it removes nothing. The other rows, the revisions and the book's date stay as they
were. Only `prune` does this, and it collects and sends nothing. It's only tested that every book is
reached, that the right table is printed, and that a prune lasts through crashes and loses nothing that
other runs save meanwhile.

**Saving a book.** It's proved that what's written reads back as the same book. It's only tested that it
goes to that book's file, and lasts.

**Starting a command.** It's proved that the lock for that book and store is taken first, and that the
command gets a copy of it. The book is saved first, with that delivery in flight. If one was in flight
already, the search for its processes has succeeded first. A store that accepts `records` never gets a
price by itself, unless that was already in flight. It's only tested that each book and store have a lock
of their own, that the search ends those processes and no others, and that the command gets the right
line.

**Recording a command's ending.** It's proved that a delivery is only confirmed if its command exited
with 0, and only rejected if it exited with 65. No other store's queue changes. The reason that's
recorded, the time limits and the handling of processes that are left running are only tested.

**Retrying.** It's proved that a pending change is due to be sent at once, unless the last attempt there
got no answer. Then it's due within 10 minutes. It's only tested that the delays are exact, and that
senders get round to everything that's due.

**Waiting for other runs.** It's proved that a watcher never asks to wait over 5 s at a time for a book,
a lock or its turn to collect. Nor does `send`, once it has collected. It's only tested that the other
books are then sent, and that the held one and its files follow later.

**Showing a row of the table.** It's proved that CONFIRMED is the confirmed price or `-`, and that a
confirmed price has that listing's title. The last three columns are `-` only if there's nothing to show.
A row is only hidden by `--store`, or if it's pruned. It's only tested that those columns have the right
words, that every other row is printed, and that the files are listed.

### How the rest is tested

- src/model.tests runs the whole program on generated files, syncs, prunes, answers and changes to
  stores.json. It compares what the stores get, and the tables, with a plain model that combines nothing.
- The other tests in src/ use a simulated machine to add kills, power cuts, a kill and then a power cut,
  and failing disks. They also try a file that's replaced or comes due as it's taken, a run that's
  suspended, broken folders, editors at work in refused/, and several senders, syncs and prunes at once.
- The scripts in test/ use real processes. They kill senders and supervisors during deliveries, to see
  that no older price arrives last. They suspend a sender, send, sync and prune a large catalog, and run
  the examples on this page.

### What's checked as it runs

Each time a book's saved state is read, it's checked against the queue's rules. One that fails is
reported and left as it is, and the other books go on. An answer is only recorded if the book still has
that delivery in flight.
