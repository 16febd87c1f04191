#!/usr/bin/env python3
"""Follows README.md as a newcomer would, and expects each of its programs to print what it shows."""
import pathlib
import re
import shlex
import subprocess
import tempfile

package = pathlib.Path.cwd()
blocks = re.findall(r"^```(\w+)\n(.*?)^```$", (package / "README.md").read_text(), re.M | re.S)
[setup] = [text for kind, text in blocks if kind == "sh"]
programs = [text for kind, text in blocks if kind == "stet"]
outputs = [text for kind, text in blocks if kind == "text"]
assert len(programs) == len(outputs) > 0

with tempfile.TemporaryDirectory() as folder:
    commands = setup.replace("PATH/TO/THIS/FOLDER", shlex.quote(str(package)))
    subprocess.run(["sh", "-ec", commands], cwd=folder, check=True)
    project = pathlib.Path(folder, "survey")
    for program, expected in zip(programs, outputs):
        (project / "src/main.stet").write_text(program)
        printed = subprocess.check_output(["stet", "run"], cwd=project, text=True)
        assert printed == expected, printed
