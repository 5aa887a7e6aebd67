# Storefront update outbox

Sends a publisher's listings, price changes and withdrawals to online bookstores, in order for each
book and store. Editors drop files in a folder, and any number of senders deliver them. Changes that
are still waiting are combined, and one that's in flight is left as it is. It runs on Linux.

Build it with `stet release -o out/outbox`, and put out/ on your PATH.

## Try it

In an empty folder, name the stores and drop a file of changes. These stores only write to a file.

```sh
cat > stores.json <<'END'
{"dangdang": {"accepts": "fields", "command": ["sh", "-c", "cat >> sent"]},
 "jd": {"accepts": "records", "command": ["sh", "-c", "cat >> sent"], "timeout_seconds": 30}}
END
mkdir inbox
cat > inbox/new.json <<'END'
{"date": "2026-12-01T09:00:00+08:00", "changes": [
  {"action": "list", "isbn": "978-7-02-000220-7", "title": "红楼梦", "author": "曹雪芹", "price": 59.70}]}
END
outbox send
cat > inbox/sale.json <<'END'
{"date": "2026-12-02T09:00:00+08:00", "changes": [
  {"action": "price", "isbn": "9787020002207", "price": 49.00},
  {"action": "withdraw", "isbn": "9787020002207", "stores": ["jd"]}]}
END
outbox send --store dangdang
outbox status
```
```
ISBN           TITLE   STORE     CONFIRMED  IN FLIGHT  WAITING   REJECTED
9787020002207  红楼梦  dangdang  ¥49.00     -          -         -
9787020002207  红楼梦  jd        ¥59.70     -          withdraw  -
```

| Command | What it does |
|-|-|
| `outbox collect` | Queues the changes in inbox/, and sends nothing |
| `outbox send` | Collects, and tries everything that's pending once |
| `outbox watch` | Keeps collecting and sending, and retries after 5 s, doubling up to 10 minutes |
| `outbox status` | Prints the table, and the files that are waiting, being collected or refused |
| `outbox sync --store NAME` | Collects, and queues what that store is missing. It sends nothing |
| `outbox prune` | Removes finished rows from the table. It collects and sends nothing |

`send`, `watch`, `status` and `prune` take `--store NAME` too. The exit code is 1 if something was
refused, was rejected or failed, and 2 for a wrong option or stores.json, or a repeated `--store` or
`--like`. After SIGTERM or Ctrl-C, a sender finishes its current delivery. Run all senders as one user
on one machine, and keep the whole folder on one disk. Editors need to write to inbox/ and refused/,
and shouldn't be able to write anything else.

If inbox/ can't be read, as when it's a plain file or a link to a folder that has gone, it's left alone.
`collect`, `send`, `sync` and `status` report it, do the rest, and exit with 1, and so does `status` for
refused/. A watcher reports it, goes on delivering, and collects once it's back. `prune` and a dry run
don't read it.

A run holds a book while it saves it, so one that's suspended, as by Ctrl-Z, may hold it for long. After
3 s a sender says that it has passed that book over, and delivers the others. A watcher comes back to it,
and `send` exits with 1. If a store's answer couldn't be saved, that change is sent again. A new file that
names the book stays in the inbox, as do later ones that share a book with it. `collect`, `sync` and
`prune` wait for the book. And `collect`, `send` and `sync` wait for any other run that's collecting or
syncing, even a suspended one.

## For editors

A file is UTF-8 JSON, and its name ends in .json. It's accepted or refused as a whole, and goes to
accepted/ or refused/, where a .txt file beside it says why.

A refused file may be corrected where it lies, and then moved back to the inbox. If the original is
dropped again meanwhile, it's refused under another name, such as a-ffe26aa92efd3a2d.2.json. So it is if
anything else has its name, or its reason's. An unchanged earlier copy is kept only once.

Finish a file elsewhere, and then copy or move it in. One that's open for writing is left until it's
closed, but the outbox can only see that for a local file of its own user's, unless it runs as root.

- `date` says when the changes were decided. The file waits in the inbox until then. It's refused if
  one of its books already has a change with a later date.
- A file with the same bytes as one in accepted/ does nothing, whatever its name, and even if it's now
  out of date. So going back to an earlier price takes a new date. Asking again for a change that a
  store rejected takes a new date or a sync. A copy of a refused file is judged afresh.
- Different files may share a date, and the one that's found last wins, or the last by name if they're
  found together. A copy that differs by even one byte is a different file, and can undo a correction
  of the same date. So give a correction a later date.
- `list` lists a book, or replaces its record. `price` changes its price, in yuan. `withdraw` removes it.
- Without `stores`, a listing goes to every store, and other changes go to those that have the book.
- If a book is listed again while its withdrawal is waiting, the store gets both, and WAITING shows
  `withdraw, then list at ¥79.00`. The listing follows once the store confirms or rejects the withdrawal.

## Bringing a store up to date

`outbox sync --store NAME` queues books' latest records, which are what the editors last asked for,
whether or not it was confirmed. Senders may be running, and it's safe to run again if it's killed.

| WHY | Option | Which books | What's queued |
|-|-|-|-|
| `rejected` | none | Those with a rejection, and nothing in flight or waiting | The whole listing, or a withdrawal if it's withdrawn there. If the store rejected a withdrawal and has confirmed nothing since, that goes before the listing |
| `new` | `--like OTHER` | Those that have never had a row for this store, even a pruned one, and are listed at OTHER | OTHER's latest record, with its price |
| `again` | `--all` | All others that are listed there, unless a whole listing is waiting | The whole listing, which absorbs a waiting price |

```
$ outbox sync --store jd --like dangdang
ISBN           TITLE   WHY       CHANGE
9787020002207  红楼梦  new       list at ¥49.00
9787536692930  三体    rejected  withdraw, then list at ¥79.00
books queued: 2
```

- `--only ISBN` limits it to some books, and `--except ISBN` leaves some out, such as OTHER's
  exclusives. Both may be repeated and may have hyphens, and `--except` wins.
- `--dry-run` prints what would be queued as things stand, and collects and changes nothing.
- REJECTED stays in the status until the store confirms something.
- The exit code is 1 if a file was refused or a book can't be read, and the other books are still done.

## Clearing finished rows

A row is finished if the book is withdrawn at that store, and CONFIRMED, IN FLIGHT, WAITING and
REJECTED all show `-`. It stays in the table until `outbox prune` removes it.

```
$ outbox prune
ISBN           STORE
9787020002207  dangdang
9787020002207  jd
rows removed: 2
```

- Without `--store`, it covers every store that has rows, even one that has left stores.json.
- A row comes back if editors list the book at that store again.
- The outbox still remembers that the book was withdrawn there, and its revision and date. So a prune
  frees no disk space, and a sync doesn't put the book back on sale.
- Senders may be running, and it's safe to run again if it's killed. But first stop any sender from
  before `prune` was added, since it can't read a book that has a pruned row.
- The exit code is 1 if a book can't be read, and the other books are still done.

## Delivery commands

A store's command runs in the outbox's folder, and gets one line of JSON on standard input:

```json
{"store":"jd","isbn":"9787020002207","revision":1,"action":"list","title":"红楼梦","author":"曹雪芹","price":59.70}
{"store":"dangdang","isbn":"9787020002207","revision":2,"action":"price","price":49.00}
{"store":"jd","isbn":"9787020002207","revision":3,"action":"withdraw"}
```

A store that accepts `records` gets a whole `list` in place of a `price`.

| The command | Means |
|-|-|
| exits with 0 | Confirmed. Withdrawing a book that the store doesn't have should exit with 0 too |
| exits with 65 | Rejected, for the reason on the last line of standard error. It isn't sent again |
| ends in any other way, or takes over `timeout_seconds` (60) | No answer. The same line is sent again, and later changes wait |

So the command has to be safe to repeat. `revision` only rises for a book and store. If a store may
act on a request after the command has ended, pass it on, so that the store can ignore a late one.

A `stet-exec` process supervises each command, and ends whatever that leaves running. If the supervisor
is killed, the next sender kills what's left before it sends anything for that book and store. While one
of those processes still holds the lock, which is descriptor 3, senders pass the pair over, and only kill
it once it has run for 5 s longer than `timeout_seconds`. If one can't be killed, the attempt counts as
unanswered, and the pair waits for it to end.

Senders find those processes in /proc, by two resource limits that every process inherits. A command's
soft limits on file size and data size (`ulimit -f` and `ulimit -d`) are set to a number above 2^61 that
stands for its book and store. So closing descriptors, clearing variables or calling `setsid` doesn't
hide a process. These can still escape, and then an older price may arrive last:

- A process that has closed descriptor 3, and has both limits changed, as `sudo` may do. The outbox
  leaves a lower limit as it is, so don't run senders with both of them set.
- One that the next sender can't see in /proc, as when that runs in another container.
- Work that's handed to something the command didn't start, such as a daemon or `at`.

## What's proved

These rules hold for each book and store, after any sequence of files, syncs, prunes, attempts, lost
answers and rejections (src/histories.stet and src/book_histories.stet).

- When nothing is pending or rejected, the store shows what it would had every change been sent one
  by one, and that's what is recorded as confirmed.
- A price is never sent after one with a later date. Prices of the same date go in the order that they
  were queued. A sync repeats only the latest price, or starts a new row with the other store's.
- A listing and its withdrawal never cancel out once the listing has been attempted, and they do if
  nothing has ever been attempted there. A withdrawal is only sent if a listing has been attempted
  since the store last confirmed a withdrawal.
- When nothing is pending, the store shows no record from before the book's last withdrawal, unless
  it rejected that withdrawal. That's so even if the book was listed again, and that was rejected.
- Until the store answers an attempt, nothing else is sent, and the attempt isn't altered.
- What's recorded as confirmed or rejected is just what that store has said.
- Only a finished row is pruned, and it stays away until the book's next listing there. All that time,
  the store doesn't show the book.

Those proofs take three things as given:

- The store starts without the book, and only the outbox changes it there. So they don't cover a book
  that was already on sale, and it's only tested that `sync --all` restores lost listings.
- The store carries out what it confirms, and acts only while its command runs.
- A book and store have one delivery at a time. A lock sees to that, along with the killing of what an
  earlier attempt left running. That's only tested, and has the limits that are listed above.

The other proofs are each about one step, and not about a whole run. It's only tested that a command
takes just the right steps, and gives them its options and the right store's settings from stores.json.

| Step | Proved | Only tested |
|-|-|-|
| Queuing a file's changes to a book | Each store gets exactly the changes that are for it (src/routing.stet), once and in order. A book that can be read refuses them just if they're out of date or impossible. But it skips a file with the same name and bytes as its last one, even if that's no longer in accepted/ | Reading the file, the order in which files are taken, and giving each book its own changes |
| Taking a file | Before it's queued, its date has come, it isn't known to be open, it wasn't found among the accepted, and none of its books has refused its changes. A copy for finishing it after a crash is saved before any book changes, and kept until the books are flushed to disk | Finding a copy among the accepted. That this takes it whole and once, under any names and through any crash, or keeps it with a reason |
| Refusing a file | It removes nothing from refused/, and makes no save or move of the kind that replaces a file | The name that it gets, finding an earlier copy, and that adding a reason keeps what's there |
| Syncing a book | It's queued just when the WHY table says so, with that record and the next revisions. What the editors asked for at the store, what's in flight, the rejection, the book's date and the other stores' queues stay as they were. A withdrawn book isn't listed. Repeating it changes nothing | The row that's printed |
| Syncing a store | It first takes the lock that keeps other runs from collecting. It skips a book that `--only` or `--except` leaves out, or that's found in a partly queued file. The books are flushed to disk afterward. A dry run only reads and locks files | That every book is reached. That a sync or a dry run never sees part of a file, and that a sync lasts through crashes |
| Pruning a book | Just its finished rows are removed, at the stores that were asked for, so repeating it removes nothing. The other rows, the revisions and the book's date stay as they were. Only `prune` does this, and it collects and sends nothing | The table that's printed, and that every book is reached. That a prune lasts through crashes, and loses nothing that other runs save meanwhile |
| Saving a book | What's written reads back as the same book | That it goes to that book's file, and lasts |
| Starting a command | The lock for that book and store is taken first, and the command gets a copy of it. The book is saved first, with that delivery in flight. If one was in flight already, the search for its processes has succeeded first. A store that accepts `records` never gets a price by itself, unless that was already in flight | That each book and store have a lock of their own. That the search finds and ends those processes, and no others. The line that the command gets |
| Recording its ending | A delivery is only confirmed if its command exited with 0, and only rejected if it exited with 65. No other store's queue changes | The reason that's recorded. Time limits, and processes that are left running |
| Retrying | A pending change is due to be sent at once, unless the last attempt there got no answer. Then it's due within 10 minutes | The exact delays, and that senders get round to everything that's due |
| Waiting for other runs | A watcher never asks to wait over 5 s at a time for a book, a pair or its turn to collect. Nor does `send`, once it has collected | That the other books are then sent, and that the held one and its files follow later |
| A row of the table | CONFIRMED is the confirmed price or `-`, and a confirmed price has that listing's title. The last three columns are `-` only if there's nothing to show. A row is only hidden by `--store`, or if it's pruned | Their wording, that every other row is printed, and the lists of files |

The proofs cover calls that return. They don't rule out a panic, and they trust Stet's libraries and
the operating system.

## How the rest is tested

- src/model.tests runs the whole program on generated files, syncs, prunes, answers and changes to
  stores.json. It compares what the stores get, and the tables, with a plain model that combines nothing.
- Simulations add kills, power cuts, a kill and then a power cut, failing disks, a file that's
  replaced or comes due as it's taken, a run that's suspended, broken folders, editors at work in
  refused/, and several senders, syncs and prunes at once.
- The scripts in test/ use real processes. They kill senders and supervisors during deliveries, to see
  that no older price arrives last. They suspend a sender, and send, sync and prune a large catalog.

## What's checked as it runs

Each time a book's saved state is read, it's checked against the queue's rules. One that fails is
reported and left as it is, and the other books go on. An answer is only recorded if the book still
has that delivery in flight.
