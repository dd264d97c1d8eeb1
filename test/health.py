#!/usr/bin/env python3
# Times the health checks of the built program, $PROGRAM, with real commands and a real endpoint.
# Each case is a service, and they're all checked at once.
import http.server
import subprocess
import threading
import time
from pathlib import Path

from harness import PROGRAM, service, write_config


def reloads(name):
    path = Path(f"{name}.reloads")
    return [float(line) for line in path.read_text().split()] if path.exists() else []


class Handler(http.server.BaseHTTPRequestHandler):
    def do_GET(self):
        name = self.path[1:]
        if name == "url_hangs":
            time.sleep(30)
            return
        is_up = name == "url_late" and time.time() >= reloads(name)[0] + 2.9
        time.sleep(0.3)
        self.send_response(200 if is_up else 503)
        self.end_headers()

    def log_message(self, *_):
        pass


class Server(http.server.ThreadingHTTPServer):
    def handle_error(self, *_):
        pass  # A probe that's cut off hangs up before its answer.


server = Server(("127.0.0.1", 0), Handler)
threading.Thread(target=server.serve_forever, daemon=True).start()

# Each has a delay and a timeout, a command (or None for the URL), and the reason for its rollback
# (or None if it keeps its files). UP exists once the service's time in `warm_ups` has passed.
cases = {
    "late": (1, 2, "test -e UP", None),
    "later": (1, 1, "test -e UP", None),
    "brief": (0.1, 0.4, "test -e UP", None),
    "slow": (0.1, 3, "sleep 2", None),
    "url_late": (1, 2, None, None),
    "sick": (0.1, 1, "echo overloaded; exit 1", "sh exited with 1: overloaded"),
    "hangs": (0.1, 1, "sleep 30", "sh didn't answer in 1s"),
    "stubborn": (0.1, 1, "trap '' TERM; setsid sleep 30 & sleep 30", "sh didn't answer in 1s"),
    "url_sick": (0.1, 1, None, "it answered with status 503"),
    "url_hangs": (0.1, 1, None, "no response in time"),
}
warm_ups = {"late": 2.3, "later": 1.7, "brief": 0.2}

services = {}
for name, (delay, timeout, command, _) in cases.items():
    health = {"delay": f"{delay * 1000:.0f}ms", "timeout": f"{timeout * 1000:.0f}ms"}
    if command:
        health["command"] = ["sh", "-c", command.replace("UP", f"{name}.up")]
    else:
        health["url"] = f"http://127.0.0.1:{server.server_port}/{name}"
    reload = f"date +%s.%N >> {name}.reloads"
    if name in warm_ups:
        reload += f"; (sleep {warm_ups[name]}; touch {name}.up) &"
    services[name] = service(folder=name, reload=["sh", "-c", reload], health=health)
    Path(name).mkdir()
    Path(name, "conf").write_text("old")

write_config(services, sources={})
Path("web.tmpl").write_text("new")

# The log says that a check has failed just before its rollback begins.
renderer = subprocess.Popen([PROGRAM, "once"], stderr=subprocess.PIPE, text=True)
logged = {line.rstrip(): time.time() for line in renderer.stderr}
assert renderer.wait() == 1, logged

for name, (delay, timeout, _, reason) in cases.items():
    assert Path(name, "conf").read_text() == ("old" if reason else "new"), (name, logged)
    if reason:
        line = f"{name}: the health check failed: {reason}"
        assert line in logged, (line, logged)
        overrun = logged[line] - (reloads(name)[0] + delay + timeout)
        print(f"{name} overran by {overrun:.2f}s")
        assert 0 <= overrun <= 2
