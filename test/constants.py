#!/usr/bin/env python3
"""A constant has to build just when README.md says, and otherwise stop with the words it gives."""

import os
import subprocess
import sys

MESSAGE = "A constant can't hold a Frozen"

SOURCE = """\
import timelines { Fraction, Piece }

fn ramp(notes: Int) -> Piece<Int> {
  var piece = Piece<Int>.rest(Fraction(0))
  for at in 0..notes { piece = piece.then(Piece.single(at, Fraction(60, 100 + at))) }
  piece
}

const kept = (VALUE) catch _ { panic("it was refused") }

fn main() { Console.print("{kept == (VALUE)}") }
"""

# Whether a constant can hold each value.
CASES = {
    "ramp(13)": True,
    "ramp(14)": False,
    # The limit is on each term, at 2^63.
    "Piece.single(1, Fraction(Int.max_value(), Int.max_value() - 1)).reverse().exit": True,
    "ramp(0).exit.sub(Fraction(1, Int.max_value()))": True,
    "ramp(0).exit.add(Fraction(Int.min_value()))": False,
    "ramp(0).exit.add(Fraction(1, Int.min_value()))": False,
    # Only the times that it holds count, but those include a partial event's whole span.
    "ramp(14).trim(to: ramp(13).exit).with_marks(Fraction(0), Fraction(1))": True,
    "ramp(14).trim(to: Fraction(15, 2)).with_marks(Fraction(0), Fraction(1))": False,
}

with open("README.md") as page:
    if MESSAGE not in page.read():
        sys.exit("the README doesn't give the message")

os.makedirs("tmp", exist_ok=True)
for value, builds in CASES.items():
    with open("tmp/constant.stet", "w") as source:
        source.write(SOURCE.replace("VALUE", value))

    run = subprocess.run(["stet", "run", "tmp/constant.stet"], capture_output=True, text=True)
    if not (run.stdout == "true\n" if builds else run.returncode != 0 and MESSAGE in run.stderr):
        sys.exit(f"{value} ended with {run.returncode}: {run.stdout}{run.stderr}")
