#!/usr/bin/env python3
# A store's command hands ¥49 to a second program, and then the command's supervisor is killed.
# That price mustn't arrive after the next one.
import json
import os
import signal
import subprocess
import time
from pathlib import Path

PROGRAM = os.environ["PROGRAM"]
NOVEL = "9787020002207"

# Only the first delivery is slow. It waits for the file `go`, or for the test's folder to vanish.
DELIVER = r"""
import os, subprocess, sys
script = "read -r line; "
if not os.path.exists("pids"):
    script += f"echo {os.getppid()} $$ > new; mv new pids; "
    script += "while test -e pids && test ! -e go; do sleep 0.05; done; "
script += 'echo "$line" >> arrived'
subprocess.run(["sh", "-c", script], input=sys.stdin.buffer.read(), check=True)
"""


def wait_for(what, is_true):
    deadline = time.monotonic() + 30
    while not is_true():
        assert time.monotonic() < deadline, f"still not true: {what}"
        time.sleep(0.05)


def is_running(pid):
    try:
        return Path(f"/proc/{pid}/stat").read_text().rsplit(") ")[-1][0] not in "ZX"
    except OSError:
        return False


class Outbox:
    def __init__(self, name):
        self.folder = Path(name)
        (self.folder / "inbox").mkdir(parents=True)
        (self.folder / "arrived").touch()
        store = {"accepts": "records", "command": ["python3", "-c", DELIVER]}
        (self.folder / "stores.json").write_text(json.dumps({"jd": store}))

    def drop(self, day, price):
        listing = {"action": "list", "isbn": NOVEL, "title": "书", "author": "作者", "price": price}
        contents = {"date": f"2020-01-0{day}T00:00:00Z", "changes": [listing]}
        (self.folder / f"inbox/{day}.json").write_text(json.dumps(contents))

    def send(self):
        return subprocess.Popen([PROGRAM, "send"], cwd=self.folder, stderr=subprocess.DEVNULL)

    def prices(self):
        return [json.loads(line)["price"] for line in (self.folder / "arrived").open()]

    # Returns the sender, and the pids of the supervisor and the second program.
    def begin_slow_delivery(self):
        self.drop(1, 49)
        sender = self.send()
        wait_for("the delivery has begun", (self.folder / "pids").exists)
        return sender, *map(int, (self.folder / "pids").read_text().split())

    def let_it_finish(self):
        (self.folder / "go").touch()


def check(kills_sender):
    outbox = Outbox(f"case-{kills_sender}")
    try:
        sender, supervisor, helper = outbox.begin_slow_delivery()

        # The sender is paused first, so that neither can clean up after the other.
        sender.send_signal(signal.SIGSTOP)
        os.kill(supervisor, signal.SIGKILL)
        sender.send_signal(signal.SIGKILL if kills_sender else signal.SIGCONT)
        sender.wait()

        outbox.drop(2, 45)
        outbox.send().wait()
        outbox.let_it_finish()
        wait_for("¥45 has arrived", lambda: outbox.send().wait() == 0 and 45 in outbox.prices())
        wait_for("the second program has ended", lambda: not is_running(helper))
        assert outbox.prices()[-1] == 45, f"the store got {outbox.prices()}"
    finally:
        outbox.let_it_finish()


for kills_sender in [False, True]:
    check(kills_sender)
