#!/usr/bin/env python3
"""A repeat that can't fit in memory has to stop at once, and not fill the machine first."""

import os
import subprocess
import sys
import time

MAX_RESIDENT_BYTES = 300_000_000


def resident_bytes(process):
    with open(f"/proc/{process.pid}/statm") as sizes:
        return int(sizes.read().split()[1]) * os.sysconf("SC_PAGE_SIZE")


os.makedirs("tmp", exist_ok=True)
subprocess.run(["stet", "build", "test/programs/endless.stet", "-o", "tmp/endless"], check=True)
program = subprocess.Popen(["tmp/endless"], stderr=subprocess.PIPE, text=True)
try:
    while program.poll() is None:
        if resident_bytes(program) > MAX_RESIDENT_BYTES:
            sys.exit("the repeat was filling memory, and had to be killed")
        time.sleep(0.01)
finally:
    program.kill()

report = program.stderr.read()
if "ran out of memory" not in report or "Piece.repeat" not in report:
    sys.exit(f"the repeat ended with {program.returncode}: {report}")
