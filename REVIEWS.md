# Reviews

## 2027-01-07, at 7bb2a6e

Three bugs, each of which needs something unusual to happen first. None is in how changes are combined,
or in which rows `prune` picks.

**Tried on the built program, with nothing wrong:**
- Odd names (GBK, 255 bytes, newlines), titles, prices and dates, a byte order mark, 200 files of one
  date, links, pipes, a 3 GB file, and books that are cut short.
- Commands that hang, flood their output, stop, are missing or leave helpers. Signals to a sender's group.
- Six runs of 500 files and some copies, beside four processes that send, watch, collect, sync and prune,
  and are killed at random. The stores rejected some changes and lost some answers. Every file was taken
  once, no price went out of order, and the stores and the table ended as the editors had asked.
- 150,000 books in one file (76 s to collect, 3 s for `status`), 10,000 files (21 s), and 200,000 changes
  to one book (0.3 s).

Not tried: power cuts, a changed clock, network shares, and editors who are other users.

### Bug 1. If a command's supervisor is killed, an older price can reach the store last

stores.json is `{"jd": {"accepts": "records", "command": ["python3", "deliver.py"]}}`. The script calls
another program, as it might call curl, and its first delivery is slow:

```python
import os, subprocess, sys
delay = 0 if os.path.exists("supervisor") else 3
open("supervisor", "w").write(str(os.getppid()))
subprocess.run(f"sleep {delay}; cat >> sent", shell=True, input=sys.stdin.buffer.read(), check=True)
```

1. Drop a listing at ¥49, and start `outbox send`.
2. After a second, `kill -9` the sender and the process in `supervisor`. Those are the two that `pidof`
   lists, given the program's full path. Killing just the supervisor does it too.
3. Drop a price of ¥45 with a later date, run `outbox send`, and wait 3 seconds.

**Right:** the second sender passes the pair over while the first delivery's process is running, and
¥45 arrives last. See the spec's "An older price is never sent after a newer one", and rules 2 and 5 of
NOTES.md. README.md said that the lock lasts until all the command's processes have ended, and
test/lock.sh makes the same kill, with a shell script.

**Seen:** `sent` has ¥49, ¥45, and then ¥49. The store is left at ¥49, while `status` shows ¥45.00
confirmed and nothing pending, and a further `send` does nothing. Killing only the sender, or its process
group, is safe.

### Bug 2. A broken inbox stops deliveries, syncs and prunes

Collect a listing, and a second book's listing and withdrawal. Then replace inbox/ with a link to a folder
that has gone (`rmdir inbox; ln -s share/inbox inbox`), or with a plain file. An inbox that's a working
link is fine. Run `sync --store NAME --all`, `send`, `watch` and `prune`.

**Right:** the trouble is reported, and the rest is done. NOTES.md says "Trouble with the inbox doesn't
stop a sync", what's already queued needs no inbox to be sent, and a prune "collects nothing".

**Seen:** each prints only `outbox: "inbox": no such file or folder` (or `it isn't a folder`), and exits
with 1. Nothing is synced, sent or pruned. With the plain file, `status` prints no table either.

### Bug 3. A file that's removed from accepted/ and dropped again is called accepted, but isn't queued

With one store, send a.json, which lists a book and names no stores. Add a store `jd` to stores.json, empty
accepted/, drop the same a.json, and run `send`.

**Right:** `jd` gets the book. NOTES.md says that a file that's removed from accepted/ "no longer counts"
as accepted. And `jd` does get it if the same bytes are dropped as b.json.

**Seen:** it logs `accepted a-….json` and exits with 0, but queues nothing, and `jd` has no row. In a file
with two books, of which another file of the same date had since changed one, only that one was queued.

### For the owner to decide

Each of these was seen. Most are deliberate, and named in README.md or NOTES.md, but could hurt a user.

- **A withdrawal can be refused as out of date, and the book stays on sale.** It's enough that another
  store has a later price for that book, or that a later file is taken while the withdrawal's is still
  open. The other books in its file stay on sale too. Should a withdrawal always be taken?
- **A withdrawal waits for ever behind a price that gets no answer.** Only the store's command can free it.
- **A book that a store sold before the outbox was used can't be withdrawn directly.** A withdrawal alone
  is refused. A listing and a withdrawal together are accepted, and cancel out, so nothing is sent.
- **A copy with one more newline undoes a correction of the same date.** ¥5, corrected to ¥50, went back
  to ¥5 with exit code 0.
- **A price that arrives before its listing is refused,** even with a later date. The book then goes on
  sale at the listing's older price.
- **A command that exits with 0 but leaves a helper running is never confirmed,** so it's repeated. The
  reason shown is `its output may be truncated`, which doesn't point to the helper.
- **If a store rejects a withdrawal and then the listing after it, the table shows only the second.** So
  nothing there says that the withdrawn record is still on sale.
- **`send` is silent, and exits with 0,** when a withdrawal waits for a store that has left stores.json, or
  a file is named a.json.txt. Only `status` shows those. A pruned row of such a store comes back with the
  next listing, which is the open question in NOTES.md.
- **A rejection's reason keeps only its last 1,000 bytes,** so a long line loses its beginning, unmarked.
  That isn't documented.
- **`prune --store a --store b` prunes only b,** with exit code 0.
