#!/usr/bin/env python3
"""Four real tills trade baskets while they're killed at random. Then every item is accounted for.

Each scan is of a product that's never scanned again, so a lost or doubled item has a name.
"""
import collections
import concurrent.futures
import os
import random
import subprocess
import threading

COMMAND = [os.environ["PROGRAM"], "--store", "shop"]
TILLS, LIVES, SCANS_PER_TILL = 4, 60, 1000


def baskets(*arguments, check=True):
    return subprocess.run([*COMMAND, *arguments], capture_output=True, text=True, check=check).stdout


def listed(status):
    return [line.split()[0] for line in baskets("list").splitlines() if status in line]


def codes_in(lines):
    """The products on a bill, each as many times as it was counted."""
    rows = [line.split() for line in lines if " x " in line]
    return [row[0] for row in rows for _ in range(int(row[2]))]


class Till:
    def __init__(self, number):
        self.name = str(number)
        self.random = random.Random(number)
        self.unused = [str(number * SCANS_PER_TILL + n) for n in range(SCANS_PER_TILL)]
        self.sent, self.confirmed, self.closed = set(), set(), []

    def ask(self, line):
        self.process.stdin.write(f"{line}\n".encode())
        reply = []
        while not reply or not reply[-1].startswith(("ok", "refused")):
            reply.append(self.process.stdout.readline().decode())
            if not reply[-1].endswith("\n"):
                raise BrokenPipeError
        return reply

    def serve_customer(self, parked):
        self.ask(f"resume {parked.pop()}" if parked and self.random.random() < 0.5 else "new")
        if self.unused:
            code = self.unused.pop()
            self.sent.add(code)
            if self.ask(code)[-1].startswith("ok"):
                self.confirmed.add(code)
        if parked:
            self.ask(f"join {parked.pop()}")
        if codes := codes_in(self.ask("total")):
            parked.append(self.ask(f"split {self.random.choice(codes)}")[-1].split()[5][:-1])
        last = self.ask(self.random.choice(["park", "park", "close"]))[-1]
        if last.startswith("ok closed"):
            self.closed.append(last.split()[2])

    def live_once(self):
        for basket in listed("abandoned"):
            baskets("recover", basket, check=False)  # Another supervisor may get there first.
        parked = listed("parked")
        self.random.shuffle(parked)
        pipes = dict(stdin=subprocess.PIPE, stdout=subprocess.PIPE, bufsize=0)
        with subprocess.Popen([*COMMAND, "till", self.name], **pipes) as self.process:
            self.serve_customer(parked)  # So that there are sales even on a slow disk.
            threading.Timer(self.random.uniform(0, 0.06), self.process.kill).start()
            try:
                while True:
                    self.serve_customer(parked)
            except BrokenPipeError:
                assert self.process.wait() == -9

    def work(self):
        for _ in range(LIVES):
            self.live_once()


with open("list.csv", "w") as price_list:
    price_list.write("code;name;from;price\n")
    price_list.writelines(f"{code};Item;1;1\n" for code in range(TILLS * SCANS_PER_TILL))
baskets("prices", "list.csv")

tills = [Till(number) for number in range(TILLS)]
with concurrent.futures.ThreadPoolExecutor(TILLS) as pool:
    list(pool.map(Till.work, tills))
for basket in listed("abandoned"):
    baskets("recover", basket)
assert listed("parked") == listed("")

finished = [name for name in os.listdir("shop/finished") if not name.startswith(".")]
shown = {basket: baskets("show", basket).splitlines() for basket in listed("") + finished}
found = collections.Counter(code for lines in shown.values() for code in codes_in(lines))
confirmed = set().union(*(till.confirmed for till in tills))
sent = set().union(*(till.sent for till in tills))
closed = [basket for till in tills for basket in till.closed]

assert confirmed and confirmed <= set(found) <= sent, "an item was lost, or made up"
assert set(found.values()) == {1}, "an item is in two baskets"
assert len(closed) == len(set(closed)), "a basket was closed twice"
assert all(shown[basket][0].endswith("is closed") for basket in closed)
print(f"{len(confirmed)} scans in {len(shown)} baskets outlasted {TILLS * LIVES} kills")
