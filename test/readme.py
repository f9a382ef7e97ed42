#!/usr/bin/env python3
"""Each example in README.md runs as shown, apart from its times."""
import os
import re
import subprocess
import textwrap
from pathlib import Path


def without_times(text):
    return re.sub(r"after \d+\.\d+s", "after a while", text).strip()


os.symlink(os.environ["PROGRAM"], "whichstage")
os.environ["PATH"] = f"{os.getcwd()}:{os.environ['PATH']}"

readme = Path(__file__).resolve().parent.with_name("README.md").read_text()
examples = re.findall(r"^    \$ (.*)\n((?:    .*\n|\n)*)", readme, re.MULTILINE)
assert examples
for command, shown in examples:
    printed = subprocess.run(
        command, shell=True, stdout=subprocess.PIPE, stderr=subprocess.STDOUT, text=True, timeout=50).stdout
    assert without_times(printed) == without_times(textwrap.dedent(shown)), (command, printed)
