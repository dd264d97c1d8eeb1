#!/usr/bin/env python3
# Times a rollback of the built program, $PROGRAM, while another service is slow to render.
import signal
from pathlib import Path

from harness import service, start, wait_for, write_config, write_json

write_config({name: service(
    folder=name,
    files={"conf": f"{name}.tmpl"},
    reload=["touch", f"{name}.reloaded"],
    health={"command": ["false"], "delay": "100ms", "timeout": "1s"},
) for name in ["web", "mesh"]}, poll="50ms", quiet="50ms")
Path("web.tmpl").write_text("new")
Path("web").mkdir()
Path("web/conf").write_text("old")

# This looks at every pair of hosts, which takes minutes.
Path("mesh.tmpl").write_text(
    "{% for a in app %}{% for b in app %}{% if a == b %}x{% endif %}{% endfor %}{% endfor %}"
)

renderer = start("run")
try:
    wait_for(Path("web.reloaded").exists, "web wasn't reloaded")
    write_json("app.json", list(range(30_000)))
    wait_for(lambda: Path("web/conf").read_text() == "old", "the rollback is late", 0.1 + 1 + 2)

    # Nor does a signal wait for the rendering.
    renderer.terminate()
    assert renderer.wait(30) == -signal.SIGTERM
    assert not Path("mesh/conf").exists()
finally:
    renderer.kill()
