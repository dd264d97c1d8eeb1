#!/usr/bin/env python3
# Runs the built program, $PROGRAM, on 600 services, whose reloads need more open files than it has.
import json
import os
import resource
import subprocess
import time
from pathlib import Path

names = [f"s{number}" for number in range(600)]
Path("confrender.json").write_text(json.dumps({
    "state_folder": "state",
    "quiet": "100ms",
    "retry": "1s",
    "sources": {},
    "services": {name: {
        "folder": f"etc/{name}",
        "files": {"conf": "conf.tmpl"},
        "check": ["true"],
        "reload": ["sleep", "3"],
        "health": {"command": ["true"], "delay": "1ms", "timeout": "30s"},
    } for name in names},
}))
Path("conf.tmpl").write_text("new")


def limit_open_files():
    resource.setrlimit(resource.RLIMIT_NOFILE, (512, 512))


with open("log", "w") as output:
    command = [os.environ["PROGRAM"], "run"]
    renderer = subprocess.Popen(command, stderr=output, preexec_fn=limit_open_files)
try:
    deadline = time.monotonic() + 180
    while (log := Path("log").read_text()).count("reloaded, and healthy") < len(names):
        assert "rolled back" not in log and "rejected" not in log, log[-2000:]
        assert time.monotonic() < deadline, log[-2000:]
        time.sleep(0.2)
    assert "too many files are open" in log
    assert all(Path("etc", name, "conf").read_text() == "new" for name in names)
finally:
    renderer.terminate()
    renderer.wait()
