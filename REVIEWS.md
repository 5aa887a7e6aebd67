# Reviews

Bugs 1, 2, 4 and 5 have since been fixed, and a repeated `--store` is refused. The owner chose to leave the
rest as it is.

## 2027-01-07, at 7bb2a6e

Three bugs, each of which needs something unusual to happen first. None is in how changes are combined,
or in which rows `prune` picks.

**Tried on the built program, with nothing wrong:**
- Odd names (GBK, 255 bytes, newlines), titles, prices and dates, a byte order mark, 200 files of one
  date, links, pipes, a 3 GB file, and books that are cut short.
- Commands that hang, flood their output, stop, are missing or leave helpers. Signals to a sender's group.
- Six runs of 500 files and some copies, beside four processes that send, watch, collect, sync and prune,
  and are killed at random. The stores rejected some changes and lost some answers. Every file was taken
  once, no price went out of order, and the stores and the table ended as the editors had asked.
- 150,000 books in one file (76 s to collect, 3 s for `status`), 10,000 files (21 s), and 200,000 changes
  to one book (0.3 s).

Not tried: power cuts, a changed clock, network shares, and editors who are other users.

### Bug 1. If a command's supervisor is killed, an older price can reach the store last

stores.json is `{"jd": {"accepts": "records", "command": ["python3", "deliver.py"]}}`. The script calls
another program, as it might call curl, and its first delivery is slow:

```python
import os, subprocess, sys
delay = 0 if os.path.exists("supervisor") else 3
open("supervisor", "w").write(str(os.getppid()))
subprocess.run(f"sleep {delay}; cat >> sent", shell=True, input=sys.stdin.buffer.read(), check=True)
```

1. Drop a listing at ¥49, and start `outbox send`.
2. After a second, `kill -9` the sender and the process in `supervisor`. Those are the two that `pidof`
   lists, given the program's full path. Killing just the supervisor does it too.
3. Drop a price of ¥45 with a later date, run `outbox send`, and wait 3 seconds.

**Right:** the second sender passes the pair over while the first delivery's process is running, and
¥45 arrives last. See the spec's "An older price is never sent after a newer one", and rules 2 and 5 of
NOTES.md. README.md said that the lock lasts until all the command's processes have ended, and
test/lock.sh makes the same kill, with a shell script.

**Seen:** `sent` has ¥49, ¥45, and then ¥49. The store is left at ¥49, while `status` shows ¥45.00
confirmed and nothing pending, and a further `send` does nothing. Killing only the sender, or its process
group, is safe.

### Bug 2. A broken inbox stops deliveries, syncs and prunes

Collect a listing, and a second book's listing and withdrawal. Then replace inbox/ with a link to a folder
that has gone (`rmdir inbox; ln -s share/inbox inbox`), or with a plain file. An inbox that's a working
link is fine. Run `sync --store NAME --all`, `send`, `watch` and `prune`.

**Right:** the trouble is reported, and the rest is done. NOTES.md says "Trouble with the inbox doesn't
stop a sync", what's already queued needs no inbox to be sent, and a prune "collects nothing".

**Seen:** each prints only `outbox: "inbox": no such file or folder` (or `it isn't a folder`), and exits
with 1. Nothing is synced, sent or pruned. With the plain file, `status` prints no table either.

### Bug 3. A file that's removed from accepted/ and dropped again is called accepted, but isn't queued

With one store, send a.json, which lists a book and names no stores. Add a store `jd` to stores.json, empty
accepted/, drop the same a.json, and run `send`.

**Right:** `jd` gets the book. NOTES.md says that a file that's removed from accepted/ "no longer counts"
as accepted. And `jd` does get it if the same bytes are dropped as b.json.

**Seen:** it logs `accepted a-….json` and exits with 0, but queues nothing, and `jd` has no row. In a file
with two books, of which another file of the same date had since changed one, only that one was queued.

### For the owner to decide

Each of these was seen. Most are deliberate, and named in README.md or NOTES.md, but could hurt a user.

- **A withdrawal can be refused as out of date, and the book stays on sale.** It's enough that another
  store has a later price for that book, or that a later file is taken while the withdrawal's is still
  open. The other books in its file stay on sale too. Should a withdrawal always be taken?
- **A withdrawal waits for ever behind a price that gets no answer.** Only the store's command can free it.
- **A book that a store sold before the outbox was used can't be withdrawn directly.** A withdrawal alone
  is refused. A listing and a withdrawal together are accepted, and cancel out, so nothing is sent.
- **A copy with one more newline undoes a correction of the same date.** ¥5, corrected to ¥50, went back
  to ¥5 with exit code 0.
- **A price that arrives before its listing is refused,** even with a later date. The book then goes on
  sale at the listing's older price.
- **A command that exits with 0 but leaves a helper running is never confirmed,** so it's repeated. The
  reason shown is `its output may be truncated`, which doesn't point to the helper.
- **If a store rejects a withdrawal and then the listing after it, the table shows only the second.** So
  nothing there says that the withdrawn record is still on sale.
- **`send` is silent, and exits with 0,** when a withdrawal waits for a store that has left stores.json, or
  a file is named a.json.txt. Only `status` shows those. A pruned row of such a store comes back with the
  next listing, which is the open question in NOTES.md.
- **A rejection's reason keeps only its last 1,000 bytes,** so a long line loses its beginning, unmarked.
  That isn't documented.
- **`prune --store a --store b` prunes only b,** with exit code 0.

## 2027-01-07, at 952aeb8

A second look at the same code, where the first didn't go. Three more bugs, numbered on from those above,
which are still open. None of the three sends a wrong price or makes the table wrong.

**Tried on the built program, with nothing wrong:**
- 1,320 runs of `send`, each with a disk error, a full disk or a kill at one system call (by strace).
  After two more runs, the table and accepted/ were always right, and no revision had gone backward.
- SIGTERM, SIGINT and SIGHUP during collections, and to a sender and its supervisor together. So bug 1
  doesn't follow from a plain `kill`. A collection of 150,000 books that's killed leaves a readable plan.
- 75 random histories that were begun on three earlier builds, and finished on this one.
- A watcher beside other runs' collections: 9,000 deliveries in 8 MB, with no descriptors leaked. One
  under `nohup`, and one whose program is deleted or whose whole folder is renamed.
- Commands that exit with 0 or 65 only after their time limit, don't read their input, signal their own
  group or run `outbox` itself. Closed standard streams, and an ignored SIGCHLD.
- Every byte in a file's name, accepted and refused. Repeated keys, misspelled keys and deep nesting.
  A socket in the inbox, and a file that's opened over and over while `status` looks at it.
- Links in place of stores.json, state/, accepted/ and refused/. Those in state/ that lead out are
  reported as errors.

Still not tried: real power cuts, a changed clock, network shares, and editors who are other users.

### Bug 4. One suspended run can stop another sender's deliveries, for every book

With the stores `jd` and `dangdang`, collect 500 listings.

1. Start `outbox send --store jd`, and suspend it with Ctrl-Z (SIGTSTP). If `ls -A state/books` shows no
   name that ends in `.saving~`, resume it and try again. 14 of 100 random suspensions left one.
2. Run `outbox watch --store dangdang`.

**Right:** the watcher delivers at least the other 499 books. The spec asks for "independent senders",
which lock "one book and store pair at a time". NOTES.md says that while another run collects or syncs,
"a watcher goes on delivering". And src/sender.tests has "wherever another run is suspended, a watcher
delivers the other books".

**Seen:** it delivered 39 books, logged `waiting for the lock on state/books/….json`, and did nothing more
in two minutes. SIGTERM hadn't ended it 15 s later, though no command was running. It only moved again
when the first run was resumed. With a suspended `collect` of 500 prices, or `sync --store jd --all`, it
stopped after 7 books.

### Bug 5. A second copy of a refused file overwrites an editor's corrections to the first

1. Drop a.json with a price for a book that isn't listed, and run `collect`. It's refused.
2. Correct refused/a-….json where it is, and save it. README.md has editors write to that folder.
3. Before it's moved back, drop the original a.json again, as a colleague or a shared folder might, and
   run `collect`.

**Right:** the copy is refused, and the corrected file is kept, since it's the only copy of that work.

**Seen:** refused/a-….json has the original bytes again, and the corrections are gone. The log only
repeats the first refusal.

### Bug 6. If state/ is replaced under a watcher, changes wait up to five minutes without a word

Start `outbox watch`, and let it deliver a listing. Run `mv state state.old && cp -a state.old state`, as
in putting a copy in its place. Then drop a withdrawal.

**Right:** it's sent within seconds, or the watcher says that something is wrong.

**Seen:** the watcher logged `accepted` and kept running, but sent the withdrawal only after 297 s. It
doesn't recover then: the next file was accepted too, and was still unsent 20 s later.

### More for the owner to decide

Each of these was seen.

- **Restoring state/ from a backup can put a withdrawn book back on sale.** A withdrawal that came after
  the backup can't be replayed, since it's `already accepted`. `status` shows the book as confirmed, and
  `sync --all` lists it again, under a revision that the store has already had. README.md doesn't say that
  state/ and accepted/ have to be restored together.
- **Correcting a title undoes a withdrawal at one store.** The correction is a `list`, and with no `stores`
  it goes to every store, including the one where the book was withdrawn.
- **A withdrawal waits behind a store's whole backlog.** Behind 300 listings of 0.1 s each, a watcher sent
  it last, after 31 s. Behind a sync of a large catalog, that could be hours. Should withdrawals go first?
- **A stalled collection keeps watchers from collecting, and they don't say so.** It's enough that nobody
  reads the log of a `collect` of 2,500 files, as in a pager. A later withdrawal stayed in the inbox.
- **One book that can't be opened stops the inbox for all books,** once a file names it. I put a folder in
  its place, and a later withdrawal of another book wasn't collected. A plain file named `refused` stops
  the inbox too, and `status` then prints no table. Both are reported, with exit code 1.
- **A rejection's reason in GBK is garbled,** and the original isn't kept. README.md doesn't say that a
  command's standard error has to be UTF-8.
- **Any 13 digits with a correct check digit pass as an ISBN,** such as the placeholder 0000000000000 or
  the product barcode 6901234567892. Should it have to begin with 978 or 979?
- **A write lease on one inbox file held `status` up for 45 s.** Its holder didn't give it up when asked.
  A file server can take such leases for its clients.
