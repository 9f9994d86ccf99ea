#!/usr/bin/env python3
"""Runs the commands in README.md on the built program, $PROGRAM, and compares what they print."""
import re
import shutil
import subprocess
import sys
import textwrap
from pathlib import Path

PROJECT = Path(__file__).resolve().parent.parent
shutil.copytree(PROJECT / "example", "example")

# A command is an indented line that begins with $. Its output is the indented lines after it.
steps = re.findall(r"^    \$ (.*)\n((?:\n*    (?!\$ ).*\n)*)",
                   (PROJECT / "README.md").read_text(encoding="utf-8"), re.MULTILINE)
assert steps

# The relay takes any free port.
with subprocess.Popen([sys.executable, "example/relay.py", "0"], stdout=subprocess.PIPE) as relay:
    try:
        port = relay.stdout.readline().split()[-1].decode()
        for shown, output in steps:
            command = shown.replace("out/delay-notifier", '"$PROGRAM"').replace("2525", port)
            run = subprocess.run(command, shell=True, stdout=subprocess.PIPE,
                                 stderr=subprocess.STDOUT, encoding="utf-8", timeout=60)
            assert (run.returncode, run.stdout) == (0, textwrap.dedent(output)), run
    finally:
        relay.kill()
