#!/usr/bin/env python3
# Runs the built program, $PROGRAM, with real files and real commands.
import os
from pathlib import Path

from harness import mode, run, run_tests, service, write_config, write_json


def set_up():
    write_config({"web": service(
        check=["grep", "-x", "listen [0-9]*", "{staged}/conf"],
        reload=["sh", "-c", "cat etc/conf >> loads"],
        health={
            "command": ["grep", "-vx", "listen 13", "etc/conf"], "delay": "10ms", "timeout": "1s",
        },
    )})
    Path("web.tmpl").write_text("listen {{ app.port }}\n")
    assert deploy(80) == 0


def deploy(port, **options):
    """Returns the exit code."""
    write_json("app.json", {"port": port})
    return run("once", **options).returncode


def loads():
    return Path("loads").read_text().splitlines()


def test_the_same_files_are_previewed_and_loaded_once():
    assert run("preview web").stdout == "listen 80\n"
    assert deploy(80) == 0 and loads() == ["listen 80"]


def test_refused_files_are_not_loaded_and_unhealthy_ones_are_rolled_back():
    assert deploy("eighty") == 1 and loads() == ["listen 80"]
    assert deploy(13) == 1 and loads() == ["listen 80", "listen 13", "listen 80"]
    assert Path("etc/conf").read_text() == "listen 80\n"


def test_the_umask_decides_a_new_files_mode_and_a_replaced_one_keeps_its_own():
    os.remove("etc/conf")
    assert deploy(81, umask=0o027) == 0 and mode("etc/conf") == 0o640
    assert deploy(82, umask=0o022) == 0 and mode("etc/conf") == 0o640


run_tests(globals(), set_up)
