#!/usr/bin/env python3
# Changes the file that the built program has as its input.
import contextlib
import fcntl
import glob
import os
import random
import signal
import subprocess
import time

from program import run, start

changed = 'cuckoo: "standard input": it has changed since it was read\n'


def write(text, mode="w"):
    with open("items", mode) as file:
        file.write(text)


def start_load():
    with open("items") as items:
        return start("load", stdin=items, stderr=subprocess.PIPE)


def has_open(process, path):
    with contextlib.suppress(FileNotFoundError):
        return any(os.path.samefile(fd, path) for fd in glob.glob(f"/proc/{process.pid}/fd/*"))


# Gives a load that's waiting for its turn.
@contextlib.contextmanager
def waiting_load():
    turn = os.open("db", os.O_RDONLY)
    fcntl.flock(turn, fcntl.LOCK_EX)
    load = start_load()
    while not has_open(load, "db"):
        assert load.poll() is None
    yield load
    os.close(turn)


def is_drafted(barcode):
    with contextlib.suppress(FileNotFoundError), open("db/table.draft", "rb") as draft:
        return barcode.encode() in draft.read()


# Gives a load that's stopped somewhere between the barcodes `first` and `last`.
@contextlib.contextmanager
def reading_load():
    load = start_load()
    while True:
        load.send_signal(signal.SIGSTOP)
        assert os.WIFSTOPPED(os.waitpid(load.pid, os.WUNTRACED)[1])
        if is_drafted("first"):
            break
        load.send_signal(signal.SIGCONT)
        time.sleep(0.002)
    assert not is_drafted("last")
    yield load
    load.send_signal(signal.SIGCONT)


def outcome(load):
    message = load.communicate(timeout=60)[1]
    return load.returncode, message, run("list").stdout


run("create", check=True)
for text, mode in [("111 12 top\n222 12 top\n333 12 top\n", "w"), ("333 12 top\n", "a")]:
    write("111 7 top\n222 7 top\n")
    with waiting_load() as load:
        write(text, mode)
    seen = outcome(load)
    assert seen == (3, changed, ""), seen


def stock(count, aisle):
    return f"first {aisle} top\n" * count + f"last {aisle} top\n"


# However the file changes, and whenever it does before its last line is read, no mixture of the two
# lists is saved, and no part of one.
rng = random.Random(1)
count = 500000
before = stock(count, 17)
for _ in range(3):
    changes = [
        (stock(rng.randrange(2 * count), rng.choice([8, 18, 108])), "w"),
        (stock(count, 18), "r+"),
        (before[: rng.randrange(len(before))], "w"),
        ("late 1 top\n"[: rng.randrange(1, 12)], "a"),
        ("", "w"),
    ]
    for text, mode in changes:
        for held in waiting_load, reading_load:
            write(before)
            os.utime("items", (0, 0))  # Or the change might come within one tick of the clock.
            with held() as load:
                write(text, mode)
            seen = outcome(load)
            assert seen == (3, changed, ""), (len(text), mode, seen)
            assert os.listdir("db") == ["table"]

# A file that stays still is read to its end, even if a load that never began has had it first.
write(before.rstrip())
with open("items") as items:
    assert run("load", folder="absent", stdin=items).code == 3
    assert run("load", stdin=items).code == 0 and run("list").stdout == stock(1, 17)
