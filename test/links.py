#!/usr/bin/env python3
# Runs the built program, $PROGRAM, on real links and pipes, while links are swapped under it.
import os
import threading
from pathlib import Path

from harness import run, service, write_config, write_json


def preview(source, stdin=""):
    write_config({"web": service()}, sources={"app": {"file": source, "timeout": "2s"}})
    return run("preview web", input=stdin, timeout=30)


Path("web.tmpl").write_text("{{ app[0] }}")
for folder, word in [("etc/real", "plain"), ("private", "secret")]:
    Path(folder).mkdir(parents=True)
    write_json(f"{folder}/x", [word])

# A source may be a pipe, inside a service's folder or not.
assert preview("/dev/stdin", '["piped"]').stdout == "piped"
for pipe in ["pipe", "etc/pipe"]:
    os.mkfifo(pipe)
    threading.Thread(target=Path(pipe).write_text, args=['["piped"]'], daemon=True).start()
    assert preview(pipe).stdout == "piped"
assert "unreachable" in preview("etc/pipe").stderr
os.symlink("../pipe", "etc/out")
assert "leads out" in preview("etc/out").stderr
if Path("/proc/self").exists():
    assert preview("/proc/self/cwd/etc/real/x").stdout == "plain"
    assert "leads out" in preview("/proc/self/cwd/etc/out").stderr


def swap():
    """Has etc/d and etc/real/y be a link that stays inside, one that doesn't, and no link."""
    while not is_done.is_set():
        for target in ["real", "../private"]:
            os.symlink(target, "etc/new")
            os.replace("etc/new", "etc/d")
        os.remove("etc/d")
        os.rename("etc/spare", "etc/d")
        os.rename("etc/d", "etc/spare")
        for target in ["x", "../../private/x"]:
            os.symlink(target, "etc/new")
            os.replace("etc/new", "etc/real/y")
        os.link("etc/real/x", "etc/new")
        os.replace("etc/new", "etc/real/y")


Path("etc/spare").mkdir()
Path("etc/spare/x").write_text('["plain"]')
os.symlink("etc", "alias")
is_done = threading.Event()
swapper = threading.Thread(target=swap)
swapper.start()
try:
    paths = ["etc/d/x", "alias/d/x", "etc/real/y", "alias/real/y"]
    outputs = {preview(path).stdout for path in paths * 250}
finally:
    is_done.set()
    swapper.join()
assert outputs == {"plain", ""}, outputs
