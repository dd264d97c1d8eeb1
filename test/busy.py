#!/usr/bin/env python3
# Times a rollback of the built program, $PROGRAM, while another service is slow to render.
import json
import os
import signal
import subprocess
import time
from pathlib import Path


def service(name):
    return {
        "folder": name,
        "files": {"conf": f"{name}.tmpl"},
        "check": ["true"],
        "reload": ["touch", f"{name}.reloaded"],
        "health": {"command": ["false"], "delay": "100ms", "timeout": "1s"},
    }


def wait_for(condition, seconds, failure):
    deadline = time.monotonic() + seconds
    while not condition():
        assert time.monotonic() < deadline, failure
        time.sleep(0.01)


Path("confrender.json").write_text(json.dumps({
    "state_folder": "state",
    "poll": "50ms",
    "quiet": "50ms",
    "sources": {"pool": {"file": "pool.json"}},
    "services": {"web": service("web"), "mesh": service("mesh")},
}))
Path("web.tmpl").write_text("new")
Path("web").mkdir()
Path("web/conf").write_text("old")

# This looks at every pair of hosts, which takes minutes.
Path("mesh.tmpl").write_text(
    "{% for a in pool %}{% for b in pool %}{% if a == b %}x{% endif %}{% endfor %}{% endfor %}"
)

renderer = subprocess.Popen([os.environ["PROGRAM"], "run"])
try:
    wait_for(Path("web.reloaded").exists, 30, "web wasn't reloaded")
    Path("pool.json").write_text(json.dumps(list(range(30_000))))
    wait_for(lambda: Path("web/conf").read_text() == "old", 0.1 + 1 + 2, "the rollback is late")

    # Nor does a signal wait for the rendering.
    renderer.terminate()
    assert renderer.wait(30) == -signal.SIGTERM
    assert not Path("mesh/conf").exists()
finally:
    renderer.kill()
