#!/usr/bin/env python3
# Times the built program, $PROGRAM, on 1,000 services whose templates' paths have a link or a `..`.
import os
import sys
import time
from pathlib import Path

sys.path.insert(0, str(Path(__file__).resolve().parent.parent / "test"))
from harness import clear_log, log, service, start, wait_for, write_config

names = [f"s{number}" for number in range(1000)]
conf = Path("etc/s0/conf")


def cpu_seconds(process):
    fields = Path(f"/proc/{process.pid}/stat").read_text().split()
    return (int(fields[13]) + int(fields[14])) / os.sysconf("SC_CLK_TCK")


def measure(templates):
    """Returns the share of a core when idle, and the times that a change and its rollback take."""
    Path("app.json").write_text('{"word": "a"}')
    write_config({name: service(
        folder=f"etc/{name}",
        files={"conf": f"{templates}/{name}"},
        health={"command": ["false"], "delay": "1s", "timeout": "2s"},
    ) for name in names})
    clear_log()
    renderer = start("run")
    try:
        wait_for(lambda: log().count("unchanged") == len(names), "it didn't start", 120)
        time.sleep(2)
        before = cpu_seconds(renderer)
        time.sleep(4)
        share = (cpu_seconds(renderer) - before) / 4
        Path("app.json").write_text('{"word": "b"}')
        arrival = wait_for(lambda: conf.read_text() == "b", "there was no change", 120)
        rollback = wait_for(lambda: conf.read_text() == "a", "there was no rollback", 120)
    finally:
        renderer.terminate()
        renderer.wait()
    print(f"{templates}: {share:.0%} of a core, {arrival:.1f}s and {rollback:.1f}s")
    return share, arrival, rollback


Path("releases/1").mkdir(parents=True)
Path("app").mkdir()
os.symlink("../releases/1", "app/cur")
Path("srv/site/shared/config").mkdir(parents=True)
os.symlink(Path("releases/1").resolve(), "srv/site/shared/config/cur")
for name in names:
    Path("releases/1", name).write_text("{{ app.word }}" if name == "s0" else "a")
    Path("etc", name).mkdir(parents=True)
    Path("etc", name, "conf").write_text("a")

# A change is first seen at any time in a poll, which is a second.
_, plain_arrival, plain_rollback = measure("releases/1")
for templates in ["app/cur", "app/../releases/1", f"{Path.cwd()}/srv/site/shared/config/cur"]:
    share, arrival, rollback = measure(templates)
    assert share < 0.5 and arrival < plain_arrival + 2 and rollback < plain_rollback + 1
