#!/usr/bin/env python3
"""Runs README.md's examples with the built program, $PROGRAM, and compares what they print."""
import pathlib
import re
import subprocess

project = pathlib.Path(__file__).resolve().parent.parent
readme = (project / "README.md").read_text(encoding="utf-8")
examples = re.findall(r"^\$ tmp/treegrade ([^\n]*)\n(.*?)^```", readme, re.MULTILINE | re.DOTALL)
assert examples

for arguments, shown in examples:
    command = f'"$PROGRAM" {arguments}'
    run = subprocess.run(command, shell=True, cwd=project, capture_output=True, text=True, timeout=50)
    assert (run.stdout, run.stderr) == (shown, ""), run
