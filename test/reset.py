#!/usr/bin/env python3
# Gives the built program's reset real outputs that stall, close or fill up.
import os
import subprocess

from program import run, start

count = 20000  # The work list is then far more than a pipe holds.
plan = "move 7 8\nend\n"


def stock(aisle):
    return "".join(f"{n:05} {aisle} A\n" for n in range(count))


def is_unchanged():
    return run("list").stdout == stock(7) and os.listdir("db") == ["table"]


# Starts a reset, and reads only the first line of its work list.
def stalled_reset(*options):
    reset = start("reset", *options, stdin=subprocess.PIPE, stdout=subprocess.PIPE)
    reset.stdin.write(plan)
    reset.stdin.close()
    assert reset.stdout.readline() == "move 00000 from 7 A to 8 A\n"
    return reset


run("create", check=True)
run("load", text=stock(7), check=True)

with open("/dev/full", "w") as full:
    assert run("reset", text=plan, stdout=full).code == 101 and is_unchanged()

with stalled_reset() as reset:
    reset.stdout.close()
    assert reset.wait() == 101 and is_unchanged()

with stalled_reset() as reset:
    reset.kill()
    assert reset.wait() == -9 and run("list").stdout == stock(7)

# A stalled preview holds up no writer.
with stalled_reset("--preview"):
    assert run("put", "00000", "7", "A").code == 0 and is_unchanged()

# During a stalled reset, scans see the old table, and a writer waits.
with stalled_reset() as reset:
    writer = start("put", "late", "7", "A")
    assert run("scan", text="".join(f"{n:05}\n" for n in range(count))).stdout == stock(7)
    assert writer.poll() is None
    assert len(reset.stdout.readlines()) == count - 1
    assert (reset.wait(), writer.wait()) == (0, 0)
    assert run("list").stdout == stock(8) + "late 7 A\n"

# A preview refuses a linked table, as every writer does.
os.rename("db/table", "db/real")
os.symlink("real", "db/table")
assert run("reset", text=plan).code == run("reset", "--preview", text=plan).code == 3
