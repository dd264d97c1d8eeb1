#!/usr/bin/env python3
# Runs the built program, $PROGRAM, against real https endpoints, as a source and as a health check.
import http.server
import json
import os
import shutil
import ssl
import subprocess
import sys
import threading
from pathlib import Path

from harness import run, service, write_config

if not shutil.which("openssl"):
    Path(os.environ["SKIP_FILE"]).write_text("there's no openssl command to make certificates with")
    sys.exit()


def make_certificate(name, *options):
    subprocess.run(
        ["openssl", "req", "-x509", "-days", "2", "-subj", f"/CN={name}", "-nodes"]
        + ["-newkey", "ec", "-pkeyopt", "ec_paramgen_curve:prime256v1"]
        + ["-keyout", f"{name}.key", "-out", f"{name}.pem", *options],
        check=True,
        capture_output=True,
    )


port = 80
asked = []


class Handler(http.server.BaseHTTPRequestHandler):
    def do_GET(self):
        asked.append(self.path)
        body = json.dumps({"port": port}).encode()
        self.send_response({"/app": 200, "/up": 200, "/sick": 503, "/moved": 302}[self.path])
        self.send_header("Location", "/app")
        self.send_header("Content-Length", str(len(body)))
        self.end_headers()
        self.wfile.write(body)

    def log_message(self, *_):
        pass


# Returns the address of an endpoint, whose certificate this authority made for this host.
def serve(name, authority, host):
    make_certificate(
        name,
        *["-CA", f"{authority}.pem", "-CAkey", f"{authority}.key"],
        *["-addext", f"subjectAltName={host}", "-addext", "basicConstraints=CA:FALSE"],
    )
    context = ssl.SSLContext(ssl.PROTOCOL_TLS_SERVER)
    context.load_cert_chain(f"{name}.pem", f"{name}.key")
    server = http.server.ThreadingHTTPServer(("127.0.0.1", 0), Handler)
    server.socket = context.wrap_socket(server.socket, server_side=True)
    threading.Thread(target=server.serve_forever, daemon=True).start()
    return f"https://127.0.0.1:{server.server_port}"


make_certificate("trusted")
make_certificate("stranger")
good = serve("good", "trusted", "IP:127.0.0.1")
untrusted = serve("untrusted", "stranger", "IP:127.0.0.1")
misnamed = serve("misnamed", "trusted", "DNS:other.example")

# A source that was taken for an empty one would give port 1.
Path("web.tmpl").write_text("listen {{ app.port | default(1) }}")


# Offers a new port, and expects this line in the log. Returns whether the port was installed.
def takes_new_port(source, health, line):
    global port
    port += 1
    asked.clear()
    web = service(health={"url": health, "delay": "10ms", "timeout": "1s"})
    write_config({"web": web}, sources={"app": {"url": source}})
    environment = {**os.environ, "SSL_CERT_FILE": os.path.abspath("trusted.pem")}
    result = run("once", env=environment, timeout=60)
    print(result.stderr)
    assert line in result.stderr, (source, health, result.stderr)
    outcome = (result.returncode, Path("etc/conf").read_text())
    assert outcome in [(0, f"listen {port}"), (1, "listen 81")], (source, health, outcome)
    return result.returncode == 0


assert takes_new_port(f"{good}/app", f"{good}/up", "reloaded, and healthy")
assert asked == ["/app", "/up"], asked

for address in [untrusted, misnamed]:
    assert not takes_new_port(f"{address}/app", f"{good}/up", "source app is unreachable")
    assert asked == [], asked
    assert not takes_new_port(f"{good}/app", f"{address}/up", "the health check failed")
    assert asked == ["/app"], asked

assert not takes_new_port(f"{good}/app", f"{good}/sick", "it answered with status 503")

# A redirect isn't followed, even to an address that would do.
assert not takes_new_port(f"{good}/moved", f"{good}/up", "unreachable: it answered with status 302")
assert not takes_new_port(f"{good}/app", f"{good}/moved", "failed: it answered with status 302")
