#!/usr/bin/env python3
# Runs the built program, $PROGRAM, on real modes and umasks.
import os
import threading
from pathlib import Path

from harness import log, mode, run, run_tests, service, start, wait_for, write_config, write_json


def set_up():
    Path("db.tmpl").write_text("password {{ app.password }}\n")
    Path("start.tmpl").write_text("#!/bin/sh\nexit 0\n")


def modes_with(db_mode):
    """other.conf has no entry."""
    return {"db.conf": db_mode, "bin/start": "755", "shared.conf": "0666"}


def configure(db_mode, **settings):
    write_config({"db": service(
        files={
            "db.conf": "db.tmpl",
            "bin/start": "start.tmpl",
            "shared.conf": "db.tmpl",
            "other.conf": "db.tmpl",
        },
        modes=modes_with(db_mode),
        check=["{staged}/bin/start"],
        reload=["sh", "-c", "echo >> reloads"],
        health={"command": ["grep", "-qv", "sick", "etc/db.conf"], "delay": "1ms", "timeout": "1s"},
    )}, **settings)


def once(password, db_mode, umask=0o022):
    configure(db_mode)
    write_json("app.json", {"password": password})
    return run("once", umask=umask, timeout=60)


def deploy(password, db_mode, umask=0o022):
    """Expects the files to be accepted with their modes, and returns the log."""
    result = once(password, db_mode, umask)
    assert result.returncode == 0 and have_their_modes("etc", db_mode), result.stderr
    return result.stderr


def have_their_modes(folder, db_mode):
    modes = modes_with(db_mode)
    return all(mode(f"{folder}/{name}") == int(given, 8) for name, given in modes.items())


def test_the_umask_only_decides_for_what_has_no_entry():
    deploy("one", "0600", umask=0o077)
    assert have_their_modes("state/db/staged", "0600")
    assert mode("etc/other.conf") == 0o600 and mode("etc/bin") == 0o700


def test_a_replaced_file_gets_its_new_mode_or_keeps_its_own_if_it_has_no_entry():
    deploy("one", "0600")
    os.chmod("etc/other.conf", 0o604)
    deploy("two", "0640")
    assert mode("etc/other.conf") == 0o604


def test_a_mode_alone_causes_no_reload():
    deploy("one", "0640")
    os.chmod("etc/db.conf", 0o644)
    assert "db.conf" in deploy("one", "600")
    assert Path("reloads").read_text() == "\n"


def test_a_rollback_brings_back_the_mode_that_was_there():
    deploy("one", "0640")
    deploy("one", "600")
    assert once("sick", "644").returncode == 1
    assert mode("etc/db.conf") == 0o600 and Path("etc/db.conf").read_text() == "password one\n"


def test_no_draft_is_more_open_than_its_mode():
    draft_modes = set()
    is_done = threading.Event()

    def look():
        """Notes the mode of each draft, which somebody could open even while it's empty."""
        while not is_done.is_set():
            for name in os.listdir("etc"):
                if "db.conf" in name and name != "db.conf":
                    try:
                        draft_modes.add(mode(f"etc/{name}"))
                    except FileNotFoundError:
                        pass

    deploy("one", "600")
    looker = threading.Thread(target=look)
    looker.start()
    try:
        for count in range(20):
            os.chmod("etc/db.conf", 0o666)
            deploy(str(count) * 2_000_000, "600", umask=0)
    finally:
        is_done.set()
        looker.join()
    assert draft_modes <= {0o600}, draft_modes


def test_a_private_file_that_keeps_changing_places_with_the_accepted_one_stays_private():
    def swap_and_count_chmods():
        for name in ["accepted", "private"] * 100:
            os.chmod("accepted", 0o600)
            os.link(name, "new")
            os.replace("new", "etc/db.conf")
            assert mode("private") == 0o600
        return log().count("is now 644")

    deploy("one", "644")
    configure("644", poll="1ms")
    os.remove("app.json")
    Path("private").write_text("password two\n")
    os.chmod("private", 0o600)
    os.rename("etc/db.conf", "accepted")
    renderer = start("run")
    try:
        wait_for(lambda: swap_and_count_chmods() >= 100, "the accepted file got no mode", pause=0)
    finally:
        renderer.kill()


run_tests(globals(), set_up)
