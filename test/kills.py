#!/usr/bin/env python3
# Kills the built program in the middle of real puts and deletes, on a table that needs chains,
# while a scanner keeps asking for barcodes that nobody changes.
import random
import subprocess
import threading
import time
from concurrent.futures import ThreadPoolExecutor

from program import run, start

rng = random.Random(1)


def listed():
    return dict(line.split(" ", 1) for line in run("list", check=True).stdout.splitlines())


steady = "".join(f"steady{n} A {n}\n" for n in range(30))
run(*"create --pages 32 --slots 2 --reserve 2 --max-moves 6 --seed 1".split(), check=True)
run("load", text=steady, check=True)

is_done = threading.Event()
scans = []


def scan():
    barcodes = "".join(f"steady{n}\n" for n in range(30))
    while not is_done.is_set():
        scans.append(run("scan", text=barcodes).stdout == steady)


scanning = ThreadPoolExecutor().submit(scan)
try:
    started = time.monotonic()
    run("put", "timed", "A", "0", check=True)
    put_seconds = time.monotonic() - started

    before = listed()
    for turn in range(400):
        barcode = str(rng.randrange(40))
        after = dict(before)
        if rng.random() < 0.25:
            words = ["delete", barcode]
            after.pop(barcode, None)
        else:
            words = ["put", barcode, "B", str(turn)]
            after[barcode] = f"B {turn}"

        writer = start(*words, stderr=subprocess.DEVNULL)
        time.sleep(rng.uniform(0, 2 * put_seconds))
        writer.kill()
        code = writer.wait()
        now = listed()
        assert code in (0 if barcode in before or words[0] == "put" else 1, -9), (words, code)
        assert now == after or (code == -9 and now == before), (words, code, before, now)
        before = now
finally:
    is_done.set()
    scanning.result()  # This fails if a scan ran out of time.

assert scans and all(scans), "a scan missed a record that was only being moved"
