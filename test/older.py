#!/usr/bin/env python3
# Writes a large table in the first version of the format, without the program's help, and has the
# built program read it and convert it.
import contextlib
import itertools
import os
import select
import struct
import subprocess

from program import run, start

half, slots, seed = 512, 51, 1
mask = 2**64 - 1


def rotate(x, bits):
    return (x << bits | x >> 64 - bits) & mask


def sip_rounds(count, a, b, c, d):
    for _ in range(count):
        a, c = a + b & mask, c + d & mask
        b, d = rotate(b, 13) ^ a, rotate(d, 16) ^ c
        a, c = rotate(a, 32) + d & mask, c + b & mask
        b, d, c = rotate(b, 17) ^ c, rotate(d, 21) ^ a, rotate(c, 32)
    return a, b, c, d


def siphash(field):
    a, b, c, d = struct.unpack(">4Q", b"somepseudorandomlygeneratedbytes")
    a, c = a ^ seed, c ^ seed
    for word in struct.unpack("<6Q", field) + (len(field) << 56,):
        a, b, c, d = sip_rounds(2, a, b, c, d ^ word)
        a ^= word
    a, b, c, d = sip_rounds(4, a, b, c ^ 0xFF, d)
    return a ^ b ^ c ^ d


crc_table = list(range(256))
for _ in range(8):
    crc_table = [crc >> 1 ^ 0x82F63B78 * (crc & 1) for crc in crc_table]


def sealed(contents):
    body, crc = contents.ljust(4092, b"\0"), 0xFFFFFFFF
    for byte in body:
        crc = crc >> 8 ^ crc_table[(crc ^ byte) & 0xFF]
    return struct.pack("<I", crc ^ 0xFFFFFFFF) + body


def older_table(lines):
    pages = [[] for _ in range(1 + 2 * half)]
    for line in lines:
        slot = struct.pack("48s16s16s", *line.encode().split())
        high, low = divmod(siphash(slot[:48]), 2**32)
        homes = pages[1 + (low * half >> 32)], pages[1 + half + (high * half >> 32)]
        min(homes, key=len).append(slot)
    assert max(map(len, pages)) <= slots

    header = b"cuckoo file\x01" + struct.pack("<QI3B", seed, half, slots, 16, 2)
    blocks = [struct.pack("<IQ", len(page), n) + b"".join(page) for n, page in enumerate(pages)]
    return sealed(header) + bytes(4096) + b"".join(map(sealed, blocks))


def barcodes(lines):
    return "".join(line.split()[0] + "\n" for line in lines)


# A third of the items were saved in long form, and a few of those in short form too, elsewhere.
shorts = [f"{n * 22222223:012} {n % 40} A\n" for n in range(45000)]
longs = ["0" + line for line in shorts]
dropped = [line.replace("A", "B") for line in shorts[::300]]
saved = [longs[n] if n % 3 == 0 else shorts[n] for n in range(len(shorts))] + dropped
clashes = "".join(
    f"cuckoo: one item, two places: {kept.strip()} wins over {line}"
    for kept, line in zip(longs[::300], dropped)
)

os.mkdir("db")
table = older_table(saved)
with open("db/table", "wb") as file:
    file.write(table)

assert run("scan", text=barcodes(saved)) == (0, "".join(saved), "")
assert run("list") == (0, "".join(longs), clashes)

# No place is dropped unless it can be named.
with open("/dev/full", "w") as full:
    assert run("load", stderr=full).code == 101
with open("db/table", "rb") as file:
    assert file.read() == table and os.listdir("db") == ["table"]

assert run("load") == (0, "", clashes)
assert run("scan", text=barcodes(shorts + longs)) == (0, "".join(shorts + longs), "")
assert run("list") == (0, "".join(longs), "")
assert "pages: 1024 of 51 slots\n" in run("check").stdout


def restore(contents):
    with open("db/table", "wb") as file:
        file.write(contents)


# A scanner that only reads its answers gets them all, and holds up no writer.
small = older_table(dropped[:1] + longs[:1])
restore(small)
pipes = {name: subprocess.PIPE for name in ["stdin", "stdout", "stderr"]}
with start("scan", bufsize=1, **pipes) as scan:
    try:
        for n in range(1, 2001):
            scan.stdin.write(f"{n:012}\n")
            assert select.select([scan.stdout], [], [], 20)[0], f"barcode {n} got no answer"
            assert scan.stdout.readline() == f"{n:012} ?\n"
        assert run("put", "555", "1", "A").code == 0
    finally:
        scan.kill()
    assert len(scan.stderr.readlines()) == 1


def full_pipe():
    unread, pipe = os.pipe()
    os.set_blocking(pipe, False)
    with contextlib.suppress(BlockingIOError):
        while True:
            os.write(pipe, bytes(4096))
    os.set_blocking(pipe, True)
    return unread, pipe


# No reader holds up a writer, whichever output it's waiting on and whatever it has to say.
questions = "000000000001\n" + barcodes(longs[:1]) * 2000 + "a misread\n"
readers = [
    (["scan"], questions),
    (["get", "000000000001"], ""),
    (["list"], ""),
    (["check"], ""),
    (["reset", "--preview"], "put 555 2 A\nend\n"),
]
for (words, text), output in itertools.product(readers, ["stdout", "stderr"]):
    restore(small)
    unread, pipe = full_pipe()
    streams = {"stdout": subprocess.DEVNULL, "stderr": subprocess.DEVNULL, output: pipe}
    with start(*words, stdin=subprocess.PIPE, **streams) as reader:
        try:
            reader.communicate(text, timeout=0.3)
        except subprocess.TimeoutExpired:
            assert run("put", "555", "1", "A").code == 0
        finally:
            reader.kill()
    os.close(unread)
    os.close(pipe)
