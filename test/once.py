#!/usr/bin/env python3
# Runs the built program, $PROGRAM, with real files and real commands.
import os
import shutil
from pathlib import Path

from harness import mode, run, run_tests, service, write_config, write_json


def configure(**settings):
    write_config({"web": service(**{
        "check": ["grep", "-x", "listen [0-9]*", "{staged}/conf"],
        "reload": ["sh", "-c", "cat etc/conf >> loads"],
        "health": {
            "command": ["grep", "-vx", "listen 13", "etc/conf"], "delay": "10ms", "timeout": "1s",
        },
        **settings,
    })})


def set_up():
    configure()
    Path("web.tmpl").write_text("listen {{ app.port }}\n")
    assert deploy(80) == 0


def deploy(port, **options):
    """Returns the exit code."""
    write_json("app.json", {"port": port})
    return run("once", **options).returncode


def expect_once(code, words):
    result = run("once")
    assert (result.returncode, result.stdout) == (code, "") and words in result.stderr, result


def loads():
    return Path("loads").read_text().splitlines()


def test_the_same_files_are_previewed_and_loaded_once():
    assert run("preview web").stdout == "listen 80\n"
    assert deploy(80) == 0 and loads() == ["listen 80"]


def test_refused_files_are_not_loaded_and_unhealthy_ones_are_rolled_back():
    assert deploy("eighty") == 1 and loads() == ["listen 80"]
    assert deploy(13) == 1 and loads() == ["listen 80", "listen 13", "listen 80"]
    assert Path("etc/conf").read_text() == "listen 80\n"


def test_the_umask_decides_a_new_files_mode_and_a_replaced_one_keeps_its_own():
    os.remove("etc/conf")
    assert deploy(81, umask=0o027) == 0 and mode("etc/conf") == 0o640
    assert deploy(82, umask=0o022) == 0 and mode("etc/conf") == 0o640


def test_a_source_that_is_cut_off_is_not_an_empty_one():
    Path("web.tmpl").write_text("{% if app.hosts %}some{% else %}none{% endif %}\n")
    Path("app.json").write_text('{"hosts": ["a", "b"')
    expect_once(1, "unreachable")
    assert Path("etc/conf").read_text() == "listen 80\n"


def test_a_checker_that_is_killed_has_rejected_nothing():
    configure(check=["sh", "-c", "[ -e ready ] || kill -9 $$"])
    write_json("app.json", {"port": 81})
    expect_once(1, "killed")
    Path("ready").touch()
    expect_once(0, "healthy")


def test_a_file_that_was_edited_by_hand_is_put_back():
    Path("etc/conf").write_text("listen 9\n")
    expect_once(0, "edited")
    assert loads() == ["listen 80", "listen 80"]


def test_a_file_that_is_already_right_gets_its_mode_with_no_record_and_no_command():
    shutil.rmtree("state")
    configure(check=["false"], reload=["false"], modes={"conf": "700"})
    expect_once(0, "is now 700")
    assert mode("etc/conf") == 0o700


run_tests(globals(), set_up)
