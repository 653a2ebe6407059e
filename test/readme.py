#!/usr/bin/env python3
# Runs each example in README.md, in order, and expects just the output that's shown.
import os
import pathlib
import re
import subprocess

readme = (pathlib.Path(__file__).parent.parent / "README.md").read_text(encoding="utf-8")
examples = re.findall(r"^    \$ (.*)\n((?:    [^$].*\n)*)", readme, re.MULTILINE)
assert examples

os.symlink(os.environ["PROGRAM"], "cuckoo")
for command, shown in examples:
    done = subprocess.run(command, shell=True, text=True, capture_output=True, timeout=60)
    expected = re.sub(r"^    ", "", shown, flags=re.MULTILINE)
    code = 1 if " ?\n" in expected else 0  # A scan exits with 1 after a miss.
    assert (done.returncode, done.stdout, done.stderr) == (code, expected, ""), done
