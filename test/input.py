#!/usr/bin/env python3
# Changes the file that the built program has as its input.
import contextlib
import fcntl
import glob
import os
import subprocess

command = [os.environ["PROGRAM"], "db"]
changed = 'cuckoo: "standard input": it has changed since it was read\n'


def run(*words, **options):
    return subprocess.run(command + list(words), text=True, capture_output=True, **options)


def write(text, mode="w"):
    with open("items", mode) as file:
        file.write(text)


def start_load():
    with open("items") as items:
        return subprocess.Popen(command + ["load"], text=True, stdin=items, stderr=subprocess.PIPE)


def has_open(process, path):
    with contextlib.suppress(FileNotFoundError):
        return any(os.path.samefile(fd, path) for fd in glob.glob(f"/proc/{process.pid}/fd/*"))


# Gives a load that's waiting for its turn.
@contextlib.contextmanager
def waiting_load():
    turn = os.open("db", os.O_RDONLY)
    fcntl.flock(turn, fcntl.LOCK_EX)
    load = start_load()
    while not has_open(load, "db"):
        assert load.poll() is None
    yield load
    os.close(turn)


def outcome(load):
    message = load.communicate(timeout=60)[1]
    return load.returncode, message, run("list").stdout


run("create", check=True)
for text, mode in [("111 12 top\n222 12 top\n333 12 top\n", "w"), ("333 12 top\n", "a")]:
    write("111 7 top\n222 7 top\n")
    with waiting_load() as load:
        write(text, mode)
    seen = outcome(load)
    assert seen == (3, changed, ""), seen
