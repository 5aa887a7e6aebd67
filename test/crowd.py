#!/usr/bin/env python3
# Four real watchers drain one outbox into unreliable stores, and are killed and replaced at random.
import collections
import datetime
import json
import os
import random
import subprocess
import time

PROGRAM = os.environ["PROGRAM"]
BOOKS = ["9787020002207", "9787536692930", "9787506365437"]
STORES = {"dangdang": "fields", "jd": "records"}

# The store has a lock of its own, to notice two deliveries for one pair at once. Sometimes it takes
# a change and then reports a failure.
DELIVER = r"""
read -r message || exit 1
isbn=${message#*isbn\":\"}
exec 9> "busy.$0.${isbn%%\"*}"
flock -n 9 || touch overlapped
sleep 0.03
echo "$message" >> arrived
test $(($$ % 23)) != 0
"""


def start_watcher():
    return subprocess.Popen([PROGRAM, "watch"], stderr=subprocess.DEVNULL)


def drop(number, changes):
    date = datetime.datetime.fromtimestamp(1_600_000_000 + number, datetime.timezone.utc)
    with open("inbox/.new", "w") as file:
        json.dump({"date": date.isoformat(), "changes": changes}, file)
    os.rename("inbox/.new", f"inbox/{number}.json")


def table_rows():
    lines = subprocess.check_output([PROGRAM, "status"], text=True).splitlines()
    return [line.split() for line in lines[1:]]


with open("stores.json", "w") as file:
    json.dump(
        {name: {"accepts": accepts, "command": ["sh", "-c", DELIVER, name]} for name, accepts in STORES.items()},
        file,
    )
os.mkdir("inbox")

# Each change's price is its number, so a lower price is an older one.
choices = random.Random(1)
wanted = {}
watchers = [start_watcher() for _ in range(4)]
try:
    for number in range(1, 151):
        isbn = choices.choice(BOOKS)
        if isbn not in wanted:
            change = {"action": "list", "title": "书", "author": "作者", "price": number}
            wanted[isbn] = number
        elif choices.random() < 0.2:
            change = {"action": "withdraw"}
            del wanted[isbn]
        else:
            change = {"action": "price", "price": number}
            wanted[isbn] = number
        drop(number, [{"isbn": isbn, **change}])

        time.sleep(choices.uniform(0, 0.08))
        victim = watchers.pop(choices.randrange(len(watchers)))
        victim.kill()
        victim.wait()
        watchers.append(start_watcher())
finally:
    for watcher in watchers:
        watcher.terminate()
        watcher.wait()

for _ in range(100):
    subprocess.run([PROGRAM, "send"], stderr=subprocess.DEVNULL)
    if all(row[4:] == ["-", "-", "-"] for row in table_rows()):
        break
    time.sleep(0.1)

assert not os.path.exists("overlapped"), "two deliveries for one pair ran at once"
assert not os.path.exists("refused") and len(os.listdir("accepted")) == 150

shown, newest = {}, collections.defaultdict(int)
for message in map(json.loads, open("arrived")):
    pair = (message["isbn"], message["store"])
    if message["action"] == "withdraw":
        shown.pop(pair, None)
        continue
    if message["action"] == "price":
        assert pair in shown and STORES[message["store"]] == "fields", message
    assert message["price"] >= newest[pair], f"an older price followed a newer one: {message}"
    shown[pair] = newest[pair] = message["price"]

assert shown == {(isbn, store): price for isbn, price in wanted.items() for store in STORES}, shown
for isbn, _, store, confirmed, *rest in table_rows():
    assert confirmed == (f"¥{wanted[isbn]}.00" if isbn in wanted else "-") and rest == ["-", "-", "-"]
