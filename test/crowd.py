#!/usr/bin/env python3
# Runs the built program, $PROGRAM, on 600 services, whose reloads need more open files than it has.
import resource
from pathlib import Path

from harness import log, service, start, wait_for, write_config

names = [f"s{number}" for number in range(600)]
write_config({name: service(
    folder=f"etc/{name}",
    reload=["sleep", "3"],
    health={"command": ["true"], "delay": "1ms", "timeout": "30s"},
) for name in names}, sources={}, quiet="100ms", retry="1s")
Path("web.tmpl").write_text("new")


def limit_open_files():
    resource.setrlimit(resource.RLIMIT_NOFILE, (512, 512))


def are_all_healthy():
    logged = log()
    assert "rolled back" not in logged and "rejected" not in logged, logged[-2000:]
    return logged.count("reloaded, and healthy") >= len(names)


renderer = start("run", preexec_fn=limit_open_files)
try:
    wait_for(are_all_healthy, "some services didn't get their files", seconds=180, pause=0.2)
    assert "too many files are open" in log()
    assert all(Path("etc", name, "conf").read_text() == "new" for name in names)
finally:
    renderer.terminate()
    renderer.wait()
