#!/usr/bin/env python3
# A store's command hands ¥49 to a second program, and then the command's supervisor is killed.
# However that program was started, and whether or not it ever ends, ¥45 has to arrive last.
import itertools
import json
import os
import signal
import subprocess
import tempfile
import time
from concurrent.futures import ThreadPoolExecutor
from pathlib import Path

PROGRAM = os.environ["PROGRAM"]
NOVEL = "9787020002207"

# Only the first delivery is slow. It waits for the file `go`, or for the test's folder to vanish.
DELIVER = r"""
import json, os, subprocess, sys
prefix, options = json.loads(sys.argv[1])
script = "read -r line; "
if not os.path.exists("pids"):
    script += f"echo {os.getppid()} $$ > new; mv new pids; "
    script += "while test -e pids && test ! -e go; do sleep 0.05; done; "
script += 'echo "$line" >> arrived'
quiet = {"stdout": subprocess.DEVNULL, "stderr": subprocess.DEVNULL}
subprocess.run([*prefix, "sh", "-c", script], input=sys.stdin.buffer.read(), check=True, **quiet, **options)
"""

# Each has the words that go before the second program, and options for subprocess.run.
WAYS_TO_START = [
    ([], {"close_fds": False}),
    ([], {"close_fds": True}),
    ([], {"env": {}, "start_new_session": True}),
    (["timeout", "600"], {"env": {}}),
    (["nohup", "setsid", "--fork", "--wait"], {"close_fds": False}),
    (["sh", "-c", 'ulimit -f 1000; trap "" TERM; "$@"', "sh"], {}),
]


def wait_for(what, is_true):
    deadline = time.monotonic() + 30
    while not is_true():
        assert time.monotonic() < deadline, f"still not true: {what}"
        time.sleep(0.05)


def is_running(pid):
    try:
        return Path(f"/proc/{pid}/stat").read_text().rsplit(") ")[-1][0] not in "ZX"
    except OSError:
        return False


class Outbox:
    def __init__(self, way):
        self.folder = Path(tempfile.mkdtemp(dir="."))
        self.way = way
        (self.folder / "inbox").mkdir(parents=True)
        (self.folder / "arrived").touch()
        self.set_time_limit(60)

    def set_time_limit(self, seconds):
        command = ["python3", "-c", DELIVER, json.dumps(self.way)]
        store = {"accepts": "records", "command": command, "timeout_seconds": seconds}
        (self.folder / "stores.json").write_text(json.dumps({"jd": store}))

    def drop(self, day, price):
        listing = {"action": "list", "isbn": NOVEL, "title": "书", "author": "作者", "price": price}
        contents = {"date": f"2020-01-0{day}T00:00:00Z", "changes": [listing]}
        (self.folder / f"inbox/{day}.json").write_text(json.dumps(contents))

    def send(self):
        return subprocess.Popen([PROGRAM, "send"], cwd=self.folder, stderr=subprocess.DEVNULL)

    def prices(self):
        return [json.loads(line)["price"] for line in (self.folder / "arrived").open()]

    # Returns the sender, and the pids of the supervisor and the second program.
    def begin_slow_delivery(self):
        self.drop(1, 49)
        sender = self.send()
        wait_for("the delivery has begun", (self.folder / "pids").exists)
        return sender, *map(int, (self.folder / "pids").read_text().split())

    def let_it_finish(self):
        (self.folder / "go").touch()


def check(way, kills_sender, hangs):
    outbox = Outbox(way)
    try:
        sender, supervisor, helper = outbox.begin_slow_delivery()

        # The sender is paused first, so that neither can clean up after the other.
        sender.send_signal(signal.SIGSTOP)
        os.kill(supervisor, signal.SIGKILL)
        sender.send_signal(signal.SIGKILL if kills_sender else signal.SIGCONT)
        sender.wait()

        outbox.drop(2, 45)
        outbox.send().wait()
        if hangs:
            outbox.set_time_limit(2)
        else:
            outbox.let_it_finish()
        wait_for("¥45 has arrived", lambda: outbox.send().wait() == 0 and 45 in outbox.prices())
        wait_for("the second program has ended", lambda: not is_running(helper))
        assert outbox.prices()[-1] == 45, f"the store got {outbox.prices()}"
    finally:
        outbox.let_it_finish()


# Another outbox has a delivery of the same book to the same store, which has to be left alone.
neighbor = Outbox(WAYS_TO_START[1])
neighbor.set_time_limit(600)
try:
    its_sender, _, _ = neighbor.begin_slow_delivery()
    cases = list(itertools.product(WAYS_TO_START, [False, True], [False, True]))
    with ThreadPoolExecutor(8) as pool:
        endings = [pool.submit(check, *case) for case in cases]
finally:
    neighbor.let_it_finish()

failures = [f"{case}: {end.exception()!r}" for case, end in zip(cases, endings) if end.exception()]
assert not failures, "\n".join(failures)
assert its_sender.wait() == 0 and neighbor.prices() == [49]
