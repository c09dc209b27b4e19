#!/usr/bin/env python3
"""Drives the built worker through a day far busier than any plant's, and kills it halfway."""
import collections
import json
import os
import subprocess
import time

TRUCKS, ORDERS, LOADS = 500, 2000, 200


class Worker:
    def __init__(self, *options):
        self.process = subprocess.Popen(
            [os.environ["PROGRAM"], "day", *options],
            stdin=subprocess.PIPE, stdout=subprocess.PIPE, text=True,
        )

    def tell(self, kind, **fields):
        self.process.stdin.write(json.dumps({"type": kind, **fields}) + "\n")
        self.process.stdin.flush()

    def next(self, kind):
        """Returns the next new notice of this kind. A notice may be repeated after the kill."""
        while not unread[kind]:
            line = self.process.stdout.readline()
            notice = json.loads(line)
            assert notice["type"] != "refused", line
            if notice["seq"] not in seen:
                unread[notice["type"]].append(notice)
            assert seen.setdefault(notice["seq"], line) == line
        return unread[kind].popleft()


seen = {}
unread = collections.defaultdict(collections.deque)
began = time.time()
worker = Worker()
worker.tell("mix", mix="C30", age_limit_minutes=90)
for number in range(ORDERS):
    worker.tell("order", order=f"O{number}", site=f"S{number}", mix="C30", m3=8 + 9 * (number % 5),
                m3_per_hour=30, drive_minutes=5 + number % 30)
    if number % 100 == 99:
        for _ in range(100):
            worker.next("heard")
for number in range(TRUCKS):
    worker.tell("ready", truck=f"T{number}", m3=8)
    worker.next("heard")

for count in range(LOADS):
    if count == LOADS // 2:
        worker.process.kill()
        worker.process.wait()
        worker = Worker("--washout", "10m", "--least-load", "4")
    load = worker.next("load")
    assert load["m3"] >= 4 or count <= LOADS // 2  # The first run may have made the next load.
    worker.tell("loaded", load=load["load"])
    worker.next("send")
    worker.tell("unloaded", load=load["load"], order=load["order"])
    worker.next("delivered")

for number in range(ORDERS):
    worker.tell("drive", order=f"O{number}", drive_minutes=1440)
    if number % 100 == 99:
        for _ in range(100):
            worker.next("drive_changed")

worker.process.communicate()
assert worker.process.returncode == 0
with open("day/log.jsonl") as file:
    log = file.readlines()
assert all(log[seq - 1] == line for seq, line in seen.items())
assert [json.loads(line)["seq"] for line in log] == list(range(1, len(log) + 1))
assert sum('"type":"delivered"' in line for line in log) == LOADS
kinds = collections.Counter(json.loads(line)["type"] for line in log)
assert kinds["out_of_reach"] == ORDERS - kinds["completed"]
print(f"{len(log)} lines in {time.time() - began:.1f} s")
