#!/usr/bin/env python3
"""Runs README.md's commands in order, with the built program, $PROGRAM, and checks what they print."""
import os
import re
import shutil
import subprocess
from pathlib import Path

PROJECT = Path(__file__).resolve().parent.parent

# A command follows "$ " in an indented block, and its output lasts until the next or the block's end.
EXAMPLE = re.compile(r"^    \$ (.*)\n((?:    (?!\$ ).*\n|\n)*)", re.MULTILINE)

shutil.copytree(PROJECT / "example", "example")
Path("tmp").mkdir()
Path("tmp/darllen").symlink_to(os.environ["PROGRAM"])

examples = EXAMPLE.findall((PROJECT / "README.md").read_text("utf-8"))
assert examples
for command, shown in examples:
    printed = subprocess.run(command, shell=True, check=True, stdout=subprocess.PIPE).stdout.decode()
    expected = "".join(line[4:] + "\n" for line in shown.rstrip("\n").splitlines())
    assert printed == expected, f"{command} printed:\n{printed}"
