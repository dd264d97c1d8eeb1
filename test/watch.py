#!/usr/bin/env python3
# Runs the built program, $PROGRAM, against a real endpoint, real commands and real signals.
import http.server
import json
import os
import signal
import threading
import time
from pathlib import Path

from harness import log, mode, service, start, wait_for, write_config

hosts = ["a"]
is_cut_off = False
probes = 0


class Handler(http.server.BaseHTTPRequestHandler):
    def do_GET(self):
        global probes
        if self.path == "/health":
            probes += 1
            status, body = (503 if "sick" in loads()[-1] else 200), ""
        else:
            status, body = 200, json.dumps({"hosts": hosts})
        # There's no length, so the client can't tell that a body was cut off.
        self.send_response(status)
        self.end_headers()
        self.wfile.write((body[:11] if is_cut_off else body).encode())

    def log_message(self, *_):
        pass


def loads():
    return Path("loads").read_text().splitlines()


server = http.server.ThreadingHTTPServer(("127.0.0.1", 0), Handler)
threading.Thread(target=server.serve_forever, daemon=True).start()
address = f"http://127.0.0.1:{server.server_port}"

# The reload leaves a process behind, as one that restarts a service does.
reload = "cat etc/hosts >> loads; (sleep 1; touch survived) &"
proxy = service(
    files={"hosts": "hosts.tmpl"},
    check=["test", "-s", "{staged}/hosts"],
    reload=["sh", "-c", reload],
    health={"url": f"{address}/health", "delay": "50ms", "timeout": "3s"},
)
sources = {"pool": {"url": f"{address}/pool"}}
write_config({"proxy": proxy}, sources=sources, poll="50ms", quiet="200ms")
Path("hosts.tmpl").write_text('{{ pool.hosts | join(" ") }}\n')
Path("loads").touch()

renderer = start("run")
try:
    wait_for(lambda: "healthy" in log(), "the first files weren't accepted")
    wait_for(Path("survived").exists, "the reload's process was killed")
    os.chmod("etc/hosts", 0o640)

    is_cut_off = True
    wait_for(lambda: "source pool is unreachable" in log(), "a cut-off answer was used")
    is_cut_off = False
    wait_for(lambda: "unchanged" in log(), "the source didn't come back")

    hosts = ["a", "b"]
    wait_for(lambda: log().count("healthy") == 2, "the new host wasn't accepted")

    # It's killed in the middle of a health check, and the next run rolls back.
    probes = 0
    hosts = ["a", "sick"]
    wait_for(lambda: probes > 0, "there was no health check")
    renderer.kill()
    renderer.wait()
    renderer = start("run")
    wait_for(lambda: "no input has changed" in log(), "the files weren't rejected")
    assert "proxy: rolled back: pool.hosts[1]\n" in log(), log()
    assert loads() == ["a", "a b", "a sick", "a b"], loads()
    assert Path("etc/hosts").read_text() == "a b\n"
    assert mode("etc/hosts") == 0o640

    renderer.terminate()
    assert renderer.wait(30) == -signal.SIGTERM
    time.sleep(1)  # The last reload's process ends by itself.
finally:
    renderer.kill()
