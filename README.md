# Storefront update outbox

Sends a publisher's listings, price changes and withdrawals to online bookstores, in order for each
book and store. Editors drop files in a folder, and any number of senders deliver them. Changes that
are still waiting are combined, and one that's in flight is left as it is. It runs on Linux.

Build it with `stet release -o out/outbox`, and put out/ on your PATH.

## Try it

In an empty folder, name the stores and drop a file of changes. These stores only write to a file.

```sh
cat > stores.json <<'END'
{"dangdang": {"accepts": "fields", "command": ["sh", "-c", "cat >> sent"]},
 "jd": {"accepts": "records", "command": ["sh", "-c", "cat >> sent"], "timeout_seconds": 30}}
END
mkdir inbox
cat > inbox/new.json <<'END'
{"date": "2026-12-01T09:00:00+08:00", "changes": [
  {"action": "list", "isbn": "978-7-02-000220-7", "title": "红楼梦", "author": "曹雪芹", "price": 59.70}]}
END
outbox send
cat > inbox/sale.json <<'END'
{"date": "2026-12-02T09:00:00+08:00", "changes": [
  {"action": "price", "isbn": "9787020002207", "price": 49.00},
  {"action": "withdraw", "isbn": "9787020002207", "stores": ["jd"]}]}
END
outbox send --store dangdang
outbox status
```
```
ISBN           TITLE   STORE     CONFIRMED  IN FLIGHT  WAITING   REJECTED
9787020002207  红楼梦  dangdang  ¥49.00     -          -         -
9787020002207  红楼梦  jd        ¥59.70     -          withdraw  -
```

| Command | What it does |
|-|-|
| `outbox collect` | Queues the changes in inbox/, and sends nothing |
| `outbox send` | Collects, and tries everything that's pending once |
| `outbox watch` | Keeps collecting and sending, and retries after 5 s, doubling up to 10 minutes |
| `outbox status` | Prints the table, and the files that are waiting or were refused |

The last three take `--store NAME`. The exit code is 1 if something was refused, was rejected or
failed, and 2 for a wrong option or stores.json. After SIGTERM or Ctrl-C, a sender finishes its
current delivery. Run all senders as one user on one machine, and keep the whole folder on one disk.
Editors need to write to inbox/ and refused/, and shouldn't be able to write anything else.

## For editors

A file is UTF-8 JSON, and its name ends in .json. It's accepted or refused as a whole, and goes to
accepted/ or refused/, where a .txt file beside it says why.

- `date` says when the changes were decided. The file waits in the inbox until then. It's refused if
  one of its books already has a change with a later date.
- `list` lists a book, or replaces its record. `price` changes its price, in yuan. `withdraw` removes it.
- Without `stores`, a listing goes to every store, and other changes go to those that have the book.

## Delivery commands

A store's command runs in the outbox's folder, and gets one line of JSON on standard input:

```json
{"store":"jd","isbn":"9787020002207","revision":1,"action":"list","title":"红楼梦","author":"曹雪芹","price":59.70}
{"store":"dangdang","isbn":"9787020002207","revision":2,"action":"price","price":49.00}
{"store":"jd","isbn":"9787020002207","revision":3,"action":"withdraw"}
```

A store that accepts `records` gets a whole `list` in place of a `price`.

| The command | Means |
|-|-|
| exits with 0 | Confirmed. Withdrawing a book that the store doesn't have should exit with 0 too |
| exits with 65 | Rejected, for the reason on the last line of standard error. It isn't sent again |
| ends in any other way, or takes over `timeout_seconds` (60) | No answer. The same line is sent again, and later changes wait |

So the command has to be safe to repeat. `revision` only rises for a book and store. If a store may
act on a request after the command has ended, pass it on, so that the store can ignore a late one.

## What's proved

For one book at one store, after any sequence of changes, attempts, lost answers and rejections
(src/histories.stet), given a store that carries out what it confirms, and acts only while its
command runs:

- When nothing is pending or rejected, the store shows what it would had every change been sent one
  by one, and that's what is recorded as confirmed.
- Prices are sent in the order that they were queued. An older one never follows a newer one.
- A listing and its withdrawal never cancel out once the listing has been attempted. When nothing is
  pending, a withdrawn book is off sale, unless the store rejected the withdrawal.

Also:

- A book's changes are only queued in the order of their dates.
- Queuing a change, or trying again, doesn't alter the delivery that's in flight.
- A command is only run after a lock has been taken and its book has been saved. That it's the right
  lock, and that the save records the attempt, is only tested.

## What's only tested

Reading the editors' files, choosing a change's stores, the line that a command gets, the table and
the retries are tested by example. So is that a listing which was never attempted does cancel out.

That a file is taken whole and once, and that nothing queued is lost, is tested with simulated
kills, power cuts, failing disks and several senders at once. That a pair stays locked until its
command and all that it started have ended, even if the sender is killed, is tested with real
processes.

Each time a book's saved state is read, it's checked against the queue's rules. One that fails is
reported and left as it is, and the other books go on.
