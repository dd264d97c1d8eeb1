#!/usr/bin/env python3
# Times the built program, $PROGRAM, on 1,000 services whose templates' paths have a link or a `..`.
import json
import os
import subprocess
import time
from pathlib import Path

names = [f"s{number}" for number in range(1000)]


def wait_for(condition, failure):
    began = time.monotonic()
    while not condition():
        assert time.monotonic() < began + 120, failure
        time.sleep(0.02)
    return time.monotonic() - began


def cpu_seconds(process):
    fields = Path(f"/proc/{process.pid}/stat").read_text().split()
    return (int(fields[13]) + int(fields[14])) / os.sysconf("SC_CLK_TCK")


def measure(templates):
    """Returns the share of a core when idle, and the times that a change and its rollback take."""
    Path("app.json").write_text('{"word": "a"}')
    Path("confrender.json").write_text(json.dumps({
        "state_folder": "state",
        "sources": {"app": {"file": "app.json"}},
        "services": {name: {
            "folder": f"etc/{name}",
            "files": {"conf": f"{templates}/{name}"},
            "check": ["true"],
            "reload": ["true"],
            "health": {"command": ["false"], "delay": "1s", "timeout": "2s"},
        } for name in names},
    }))
    with open("log", "w") as output:
        renderer = subprocess.Popen([os.environ["PROGRAM"], "run"], stderr=output)
    try:
        wait_for(lambda: Path("log").read_text().count("unchanged") == len(names), "it didn't start")
        time.sleep(2)
        before = cpu_seconds(renderer)
        time.sleep(4)
        share = (cpu_seconds(renderer) - before) / 4
        Path("app.json").write_text('{"word": "b"}')
        arrival = wait_for(lambda: Path("etc/s0/conf").read_text() == "b", "there was no change")
        rollback = wait_for(lambda: Path("etc/s0/conf").read_text() == "a", "there was no rollback")
    finally:
        renderer.terminate()
        renderer.wait()
    print(f"{templates}: {share:.0%} of a core, {arrival:.1f}s and {rollback:.1f}s")
    return share, arrival, rollback


Path("releases/1").mkdir(parents=True)
Path("app").mkdir()
os.symlink("../releases/1", "app/cur")
Path("srv/site/shared/config").mkdir(parents=True)
os.symlink(Path("releases/1").resolve(), "srv/site/shared/config/cur")
for name in names:
    Path("releases/1", name).write_text("{{ app.word }}" if name == "s0" else "a")
    Path("etc", name).mkdir(parents=True)
    Path("etc", name, "conf").write_text("a")

# A change is first seen at any time in a poll, which is a second.
_, plain_arrival, plain_rollback = measure("releases/1")
for templates in ["app/cur", "app/../releases/1", f"{Path.cwd()}/srv/site/shared/config/cur"]:
    share, arrival, rollback = measure(templates)
    assert share < 0.5 and arrival < plain_arrival + 2 and rollback < plain_rollback + 1
