#!/usr/bin/env python3
"""A till whose scanner is unplugged parks its basket. A read from a lost terminal is an error."""
import os
import pty
import subprocess

COMMAND = [os.environ["PROGRAM"], "--store", "shop"]

with open("list.csv", "w") as price_list:
    price_list.write("code;name;from;price\n10;Leite;1;5,49\n")
subprocess.run([*COMMAND, "prices", "list.csv"], check=True)

scanner, terminal = pty.openpty()
pipes = dict(stdin=terminal, stdout=subprocess.PIPE, stderr=subprocess.PIPE, text=True)
with subprocess.Popen([*COMMAND, "till", "1"], **pipes) as till:
    os.write(scanner, b"new\n10\n")
    replies = [till.stdout.readline(), till.stdout.readline()]
    os.close(scanner)
    rest, errors = till.communicate(timeout=30)

assert all(reply.startswith("ok") for reply in replies), replies
assert rest == "ok parked 1-1\n", rest
assert till.returncode == 3 and "standard input" in errors, (till.returncode, errors)
