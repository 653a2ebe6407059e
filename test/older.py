#!/usr/bin/env python3
# Has the built program read and convert a large table in the first version of the format.
import os

from older_format import older_table
from program import run


def barcodes(lines):
    return "".join(line.split()[0] + "\n" for line in lines)


# A third of the items were saved in long form, and a few of those in short form too, elsewhere.
shorts = [f"{n * 22222223:012} {n % 40} A\n" for n in range(45000)]
longs = ["0" + line for line in shorts]
dropped = [line.replace("A", "B") for line in shorts[::300]]
saved = [longs[n] if n % 3 == 0 else shorts[n] for n in range(len(shorts))] + dropped
clashes = "".join(
    f"cuckoo: one item, two places: {kept.strip()} wins over {line}"
    for kept, line in zip(longs[::300], dropped)
)

os.mkdir("db")
table = older_table(saved)
with open("db/table", "wb") as file:
    file.write(table)

assert run("scan", text=barcodes(saved)) == (0, "".join(saved), "")
assert run("list") == (0, "".join(longs), clashes)

# No place is dropped unless it can be named.
with open("/dev/full", "w") as full:
    assert run("load", stderr=full).code == 101
with open("db/table", "rb") as file:
    assert file.read() == table and os.listdir("db") == ["table"]

assert run("load") == (0, "", clashes)
assert run("scan", text=barcodes(shorts + longs)) == (0, "".join(shorts + longs), "")
assert run("list") == (0, "".join(longs), "")
assert "pages: 1024 of 51 slots\n" in run("check").stdout
