#!/usr/bin/env python3
# Runs the built program, $PROGRAM, against a real endpoint, real commands and real signals.
import http.server
import json
import os
import signal
import subprocess
import threading
import time
from pathlib import Path

hosts = ["a"]
is_cut_off = False
probes = 0


class Handler(http.server.BaseHTTPRequestHandler):
    def do_GET(self):
        global probes
        if self.path == "/health":
            probes += 1
            status, body = (503 if "sick" in loads()[-1] else 200), ""
        else:
            status, body = 200, json.dumps({"hosts": hosts})
        # There's no length, so the client can't tell that a body was cut off.
        self.send_response(status)
        self.end_headers()
        self.wfile.write((body[:11] if is_cut_off else body).encode())

    def log_message(self, *_):
        pass


def loads():
    return Path("loads").read_text().splitlines()


def log():
    return Path("log").read_text()


def wait_for(condition):
    deadline = time.monotonic() + 30
    while not condition():
        assert time.monotonic() < deadline, f"gave up waiting, after {loads()}\n{log()}"
        time.sleep(0.02)


def start():
    return subprocess.Popen([os.environ["PROGRAM"], "run"], stderr=open("log", "a"))


server = http.server.ThreadingHTTPServer(("127.0.0.1", 0), Handler)
threading.Thread(target=server.serve_forever, daemon=True).start()
address = f"http://127.0.0.1:{server.server_port}"

# The reload leaves a process behind, as one that restarts a service does.
reload = "cat etc/hosts >> loads; (sleep 1; touch survived) &"
Path("confrender.json").write_text(json.dumps({
    "state_folder": "state",
    "poll": "50ms",
    "quiet": "200ms",
    "sources": {"pool": {"url": f"{address}/pool"}},
    "services": {"proxy": {
        "folder": "etc",
        "files": {"hosts": "hosts.tmpl"},
        "check": ["test", "-s", "{staged}/hosts"],
        "reload": ["sh", "-c", reload],
        "health": {"url": f"{address}/health", "delay": "50ms", "timeout": "3s"},
    }},
}))
Path("hosts.tmpl").write_text('{{ pool.hosts | join(" ") }}\n')
Path("loads").touch()

renderer = start()
try:
    wait_for(lambda: "healthy" in log())
    wait_for(Path("survived").exists)
    os.chmod("etc/hosts", 0o640)

    is_cut_off = True
    wait_for(lambda: "source pool is unreachable" in log())
    is_cut_off = False
    wait_for(lambda: "unchanged" in log())

    hosts = ["a", "b"]
    wait_for(lambda: log().count("healthy") == 2)

    # It's killed in the middle of a health check, and the next run rolls back.
    probes = 0
    hosts = ["a", "sick"]
    wait_for(lambda: probes > 0)
    renderer.kill()
    renderer.wait()
    renderer = start()
    wait_for(lambda: "no input has changed" in log())
    assert "proxy: rolled back: pool.hosts[1]\n" in log(), log()
    assert loads() == ["a", "a b", "a sick", "a b"], loads()
    assert Path("etc/hosts").read_text() == "a b\n"
    assert os.stat("etc/hosts").st_mode & 0o777 == 0o640

    renderer.terminate()
    assert renderer.wait(30) == -signal.SIGTERM
    time.sleep(1)  # The last reload's process ends by itself.
finally:
    renderer.kill()
