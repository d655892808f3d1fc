#!/usr/bin/env python3
"""Runs the `sh` blocks of README.md in order. Each has to print just the `text` block after it."""
import os
import pathlib
import re

import program

readme = (pathlib.Path(__file__).parent.parent / "README.md").read_text(encoding="utf-8")
steps = re.findall(r"```sh\n(.*?)```(?:\s*```text\n(.*?)```)?", readme, re.DOTALL)
assert steps

os.mkdir("bin")
os.symlink(os.environ["PROGRAM"], "bin/standalone")
os.environ["PATH"] = os.path.abspath("bin") + os.pathsep + os.environ["PATH"]
for commands, shown in steps:
    run = program.run(["sh", "-ec", commands])
    assert (run.stdout, run.stderr) == (shown, ""), run
    assert run.returncode == (1 if "left out" in shown else 0), run
