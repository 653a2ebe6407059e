#!/usr/bin/env python3
# Leaves the output of each of the built program's readers unread, and has a writer run meanwhile.
import contextlib
import itertools
import os
import select
import subprocess

from older_format import older_table
from program import run, start

# An older table with one item in two places gives the readers the most to say on standard error.
table = older_table(["000000000000 0 B\n", "0000000000000 0 A\n"])
os.mkdir("db")


def restore():
    with open("db/table", "wb") as file:
        file.write(table)


# A scanner that only reads its answers gets them all, and holds up no writer.
restore()
pipes = {name: subprocess.PIPE for name in ["stdin", "stdout", "stderr"]}
with start("scan", bufsize=1, **pipes) as scan:
    try:
        for n in range(1, 2001):
            scan.stdin.write(f"{n:012}\n")
            assert select.select([scan.stdout], [], [], 20)[0], f"barcode {n} got no answer"
            assert scan.stdout.readline() == f"{n:012} ?\n"
        assert run("put", "555", "1", "A").code == 0
    finally:
        scan.kill()
    assert len(scan.stderr.readlines()) == 1


def full_pipe():
    unread, pipe = os.pipe()
    os.set_blocking(pipe, False)
    with contextlib.suppress(BlockingIOError):
        while True:
            os.write(pipe, bytes(4096))
    os.set_blocking(pipe, True)
    return unread, pipe


# No reader holds up a writer, whichever output it's waiting on and whatever it has to say.
questions = "000000000001\n" + "0000000000000\n" * 2000 + "a misread\n"
readers = [
    (["scan"], questions),
    (["get", "000000000001"], ""),
    (["list"], ""),
    (["check"], ""),
    (["reset", "--preview"], "put 555 2 A\nend\n"),
]
for (words, text), output in itertools.product(readers, ["stdout", "stderr"]):
    restore()
    unread, pipe = full_pipe()
    streams = {"stdout": subprocess.DEVNULL, "stderr": subprocess.DEVNULL, output: pipe}
    with start(*words, stdin=subprocess.PIPE, **streams) as reader:
        try:
            reader.communicate(text, timeout=0.3)
        except subprocess.TimeoutExpired:
            assert run("put", "555", "1", "A").code == 0
        finally:
            reader.kill()
    os.close(unread)
    os.close(pipe)
