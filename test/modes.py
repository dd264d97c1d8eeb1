#!/usr/bin/env python3
# Runs the built program, $PROGRAM, on real modes and umasks, while a thread looks at its drafts.
import json
import os
import subprocess
import threading
import time
from pathlib import Path

modes = {"db.conf": "0600", "bin/start": "755", "shared.conf": "0666"}


def once(password, umask=0o022):
    Path("app.json").write_text(json.dumps({"password": password}))
    Path("confrender.json").write_text(json.dumps({
        "state_folder": "state",
        "sources": {"app": {"file": "app.json"}},
        "services": {"db": {
            "folder": "etc",
            "files": {
                "db.conf": "db.tmpl",
                "bin/start": "start.tmpl",
                "shared.conf": "db.tmpl",
                "other.conf": "db.tmpl",
            },
            "modes": modes,
            "check": ["{staged}/bin/start"],
            "reload": ["sh", "-c", "echo >> reloads"],
            "health": {
                "command": ["grep", "-qv", "sick", "etc/db.conf"], "delay": "1ms", "timeout": "1s",
            },
        }},
    }))
    command = [os.environ["PROGRAM"], "once"]
    return subprocess.run(command, umask=umask, capture_output=True, text=True, timeout=60)


def mode(path):
    return os.lstat(path).st_mode & 0o7777


def have_their_modes(folder):
    return all(mode(f"{folder}/{name}") == int(given, 8) for name, given in modes.items())


Path("db.tmpl").write_text("password {{ app.password }}\n")
Path("start.tmpl").write_text("#!/bin/sh\nexit 0\n")
assert once("one", umask=0o077).returncode == 0
assert have_their_modes("etc") and have_their_modes("state/db/staged")
assert mode("etc/other.conf") == 0o600 and mode("etc/bin") == 0o700

os.chmod("etc/other.conf", 0o604)
modes["db.conf"] = "0640"
assert once("two").returncode == 0
assert have_their_modes("etc") and mode("etc/other.conf") == 0o604

# A mode alone causes no reload, and a rollback brings back the one that was there.
os.chmod("etc/db.conf", 0o644)
modes["db.conf"] = "600"
assert "db.conf" in once("two").stderr
assert have_their_modes("etc") and Path("reloads").read_text() == "\n\n"
modes["db.conf"] = "644"
assert once("sick").returncode == 1
assert mode("etc/db.conf") == 0o600 and Path("etc/db.conf").read_text() == "password two\n"


def look():
    """Notes the mode of each draft of db.conf, which somebody could open even while it's empty."""
    while not is_done.is_set():
        for name in os.listdir("etc"):
            if "db.conf" in name and name != "db.conf":
                try:
                    draft_modes.add(mode(f"etc/{name}"))
                except FileNotFoundError:
                    pass


modes["db.conf"] = "600"
draft_modes = set()
is_done = threading.Event()
looker = threading.Thread(target=look)
looker.start()
try:
    for count in range(20):
        os.chmod("etc/db.conf", 0o666)
        assert once(str(count) * 2_000_000, umask=0).returncode == 0 and have_their_modes("etc")
finally:
    is_done.set()
    looker.join()
assert draft_modes <= {0o600}, draft_modes

# A private file keeps changing places with the accepted one, which run gives its mode each time.
modes["db.conf"] = "644"
assert once("one").returncode == 0
config = json.loads(Path("confrender.json").read_text())
Path("confrender.json").write_text(json.dumps({**config, "poll": "1ms"}))
os.remove("app.json")
Path("private").write_text("password two\n")
os.chmod("private", 0o600)
os.rename("etc/db.conf", "accepted")
with open("log", "w") as log:
    renderer = subprocess.Popen([os.environ["PROGRAM"], "run"], stderr=log)
try:
    deadline = time.monotonic() + 30
    while Path("log").read_text().count("is now 644") < 100:
        assert time.monotonic() < deadline, "the accepted file didn't get its mode"
        for name in ["accepted", "private"] * 100:
            os.chmod("accepted", 0o600)
            os.link(name, "new")
            os.replace("new", "etc/db.conf")
            assert mode("private") == 0o600
finally:
    renderer.kill()
