#!/usr/bin/env python3
"""Runs the examples in README.md as they're shown, but for the port, on the built server."""
import json
import os
import re
import shutil
import subprocess
import sys

from service import HERE, serving

if not shutil.which("curl"):
    with open(os.environ["SKIP_FILE"], "w") as file:
        file.write("the examples need curl")
    sys.exit()

with open(os.path.join(HERE, "..", "README.md")) as file:
    section = file.read().split("\n## From a new score to its release\n")[1].split("\n## ")[0]
commands = "\n".join(line for line in section.splitlines() if line.startswith("    "))
commands = commands.replace(":8080", f":{os.environ['PORT']}")

with serving():
    printed = subprocess.run(["bash", "-ec", commands], stdout=subprocess.PIPE, text=True,
                             check=True, timeout=60).stdout

replies = [json.loads(line) for line in printed.splitlines()]
assert len(replies) == commands.count("\n    post $") and all("error" not in it for it in replies)

# Each piece of a reply that the text quotes was really sent.
quoted = re.findall(r'`("[^`]+)`', section)
assert quoted
for piece in quoted:
    assert piece in printed, piece
