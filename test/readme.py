#!/usr/bin/env python3
"""Each program in README.md has to print just what's shown under it."""

import os
import re
import subprocess
import sys

with open("README.md") as page:
    readme = page.read()

examples = re.findall(r"```stet\n(.*?)```\n```\n(.*?)```", readme, re.DOTALL)
if not examples or len(examples) != readme.count("```stet"):
    sys.exit("the README needs programs, each followed by its output")

os.makedirs("tmp", exist_ok=True)
for number, (program, shown) in enumerate(examples, 1):
    path = f"tmp/readme_{number}.stet"
    with open(path, "w") as source:
        # Inside its own folder, the package has no scope.
        source.write(program.replace("import local/timelines", "import timelines"))

    run = subprocess.run(["stet", "run", path], stdout=subprocess.PIPE, text=True, check=True)
    if run.stdout != shown:
        sys.exit(f"the README's program {number} printed:\n{run.stdout}")
