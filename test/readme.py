#!/usr/bin/env python3
"""Runs each example in README.md as it's shown, with the built program in place of the release."""
import os
import re
import shutil
import subprocess
from pathlib import Path

PROJECT = Path(__file__).parent / ".."
README = (PROJECT / "README.md").read_text("utf-8")


def check_samples():
    """The first example's files have the row and the picture that are shown."""
    row, picture = re.search(r"made_from\n    (.*)\n\n((?:    .*\n)+)", README).groups()
    assert re.sub("  +", "\t", row) in Path("tmp/subset/combinations.tsv").read_text("utf-8").splitlines()
    assert picture.replace("    ", "") in Path("tmp/subset/preview.txt").read_text("utf-8")


shutil.copytree(PROJECT / "examples", "examples")
examples = re.findall(r"    out/bdf-subset (.*)\n\nThat prints `(.*?)`", README)
assert len(examples) == README.count("    out/bdf-subset ") > 0
for number, (arguments, summary) in enumerate(examples):
    ran = subprocess.run([os.environ["PROGRAM"], *arguments.split()], capture_output=True, text=True)
    assert (ran.returncode, ran.stdout, ran.stderr) == (0, summary + "\n", ""), ran
    if number == 0:
        check_samples()
