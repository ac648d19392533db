#!/usr/bin/env python3
# Checks that README.md shows the first drawing as it is, and that its commands print what it says.
import os
import re
import shutil
import subprocess
import textwrap
from pathlib import Path

PROJECT = Path(__file__).resolve().parent.parent

readme = (PROJECT / "README.md").read_text(encoding="utf-8")
blocks = [textwrap.dedent(block) for block in re.findall(r"\n\n((?:\n?    .*\n)+)", readme)]
assert blocks[0] == (PROJECT / "examples" / "first.txt").read_text()

# A block that ends with a run of puff is followed by a block with what that prints.
shutil.copytree(PROJECT / "examples", "examples")
runs = 0
for block, expected in zip(blocks, blocks[1:]):
    program, *arguments = block.splitlines()[-1].split()
    if program == "tmp/puff":
        printed = subprocess.check_output([os.environ["PROGRAM"], *arguments], text=True)
        assert printed == expected, (arguments, printed)
        runs += 1
assert runs > 0
