# How the scripts run the built program. The table is in the folder db, unless they name another.
import os
import subprocess
from typing import NamedTuple


class Outcome(NamedTuple):
    code: int
    stdout: str
    stderr: str


def command(words, folder):
    return [os.environ["PROGRAM"], folder, *words]


# Runs a command to its end. Its input is `text` and its output is kept, unless the options give it
# other streams. With check=True, it has to exit with 0.
def run(*words, text="", folder="db", **options):
    options = {"stdout": subprocess.PIPE, "stderr": subprocess.PIPE, **options}
    if "stdin" not in options:
        options["input"] = text
    done = subprocess.run(command(words, folder), text=True, timeout=60, **options)
    return Outcome(done.returncode, done.stdout, done.stderr)


def start(*words, **options):
    return subprocess.Popen(command(words, "db"), text=True, **options)
