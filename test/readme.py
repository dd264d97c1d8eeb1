#!/usr/bin/env python3
# Checks that the README shows the files in example/, and that its commands print what it says.
import re
import shutil
import subprocess
from pathlib import Path

project = Path(__file__).resolve().parent.parent
readme = (project / "README.md").read_text()

for name in ["confrender.json", "upstream.tmpl", "pool.json"]:
    shutil.copy(project / "example" / name, name)
    assert Path(name).read_text() in readme, name

session = "".join(re.findall(r"```console\n(.*?)```", readme, re.DOTALL))
steps = re.findall(r"^\$ (.*)\n((?:[^$].*\n)*)", session, re.MULTILINE)
assert steps
for command, shown in steps:
    line = command.replace("../tmp/main", '"$PROGRAM"') + " 2>&1"
    printed = subprocess.run(line, shell=True, capture_output=True, text=True).stdout
    assert printed == shown, (command, printed)
