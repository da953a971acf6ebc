#!/usr/bin/env python3
"""A repeat that can't fit in memory has to stop at once, and not fill the machine first."""

import os
import subprocess
import sys
import time

MAX_RESIDENT_BYTES = 300_000_000

# No machine could hold this many events, though a list could number them.
SOURCE = """\
import timelines { Fraction, Piece }

fn main() {
  endless = Piece.single(1, Fraction(1)).repeat(100_000_000_000_000)
  Console.print("{endless.length()}")
}
"""


def resident_bytes(process):
    with open(f"/proc/{process.pid}/statm") as sizes:
        return int(sizes.read().split()[1]) * os.sysconf("SC_PAGE_SIZE")


os.makedirs("tmp", exist_ok=True)
with open("tmp/endless.stet", "w") as source:
    source.write(SOURCE)

subprocess.run(["stet", "build", "tmp/endless.stet", "-o", "tmp/endless"], check=True)
program = subprocess.Popen(["tmp/endless"], stderr=subprocess.PIPE, text=True)
try:
    while program.poll() is None:
        if resident_bytes(program) > MAX_RESIDENT_BYTES:
            sys.exit("the repeat was filling memory, and had to be killed")
        time.sleep(0.01)
finally:
    program.kill()

report = program.stderr.read()
if "ran out of memory" not in report or "Piece.repeat" not in report:
    sys.exit(f"the repeat ended with {program.returncode}: {report}")
