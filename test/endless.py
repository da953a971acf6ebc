#!/usr/bin/env python3
"""A result that can't fit in memory has to stop at once, and not fill the machine first."""

import os
import subprocess
import sys
import time

MAX_RESIDENT_BYTES = 300_000_000

# No machine could hold this many events or sections, though a list could number them.
SOURCE = """\
import timelines { Fraction, Piece }

fn main() {
  note = Piece.single(1, Fraction(1))
  bar = Piece<Int>.rest(Fraction(1)).named("bar")
  [call] = Env.args() else panic("name a call")
  endless = match call {
    "events" => note.repeat(100_000_000_000_000)
    "sections" => bar.repeat(100_000_000_000_000)
    "loop" => note.loop(Fraction(100_000_000_000_000))
    "place" => bar.repeat(300_000).place_at_every(bar.repeat(300_000), :end, "bar")
    "fit" => bar.repeat(300_000).fit_in_every(note.repeat(300_000), "bar")
    "refused" => {
      cluster = note.with_marks(Fraction(0), Fraction(0)).repeat(300_000)
      bar.repeat(300_000).fit_in_every(cluster, "bar")
    }
    else => panic("no such call")
  }

  Console.print("{endless.length()}")
}
"""

# What each call's report has to say.
REPORTS = {
    "events": ["ran out of memory", "Piece.repeat"],
    "sections": ["ran out of memory", "Piece.repeat"],
    "loop": ["ran out of memory", "Piece.repeat"],
    "place": ["ran out of memory", "Piece.make_room"],
    "fit": ["ran out of memory", "Piece.make_room"],
    "refused": ["a piece that has no length"],
}


def resident_bytes(process):
    with open(f"/proc/{process.pid}/statm") as sizes:
        return int(sizes.read().split()[1]) * os.sysconf("SC_PAGE_SIZE")


os.makedirs("tmp", exist_ok=True)
with open("tmp/endless.stet", "w") as source:
    source.write(SOURCE)

subprocess.run(["stet", "build", "tmp/endless.stet", "-o", "tmp/endless"], check=True)
for call, phrases in REPORTS.items():
    program = subprocess.Popen(["tmp/endless", call], stderr=subprocess.PIPE, text=True)
    try:
        while program.poll() is None:
            if resident_bytes(program) > MAX_RESIDENT_BYTES:
                sys.exit(f"{call}: the program was filling memory, and had to be killed")
            time.sleep(0.01)
    finally:
        program.kill()

    report = program.stderr.read()
    if not all(phrase in report for phrase in phrases):
        sys.exit(f"{call}: the program ended with {program.returncode}: {report}")
