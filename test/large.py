#!/usr/bin/env python3
# Runs the built program, $PROGRAM, on a large source, and on many services at once.
import os
from pathlib import Path

from harness import run, service, write_config, write_json

HOSTS = int(os.environ.get("HOSTS", 100_000))
SERVICES = int(os.environ.get("SERVICES", 100))


def deploy(services, hosts, port):
    """Returns the log."""
    write_config({f"s{number}": service(folder=f"etc/{number}") for number in range(services)})
    write_json("app.json", {f"host{number}": {"port": port} for number in range(hosts)})
    result = run("once")
    assert result.returncode == 0, result.stderr[-2000:]
    return result.stderr


Path("web.tmpl").write_text("""\
{% for name, host in app %}
server {{ name }}:{{ host.port }} of {{ app | length }}
{% endfor %}
""")

deploy(1, HOSTS, port=80)
assert deploy(1, HOSTS, port=81).count(".port") == HOSTS
installed = Path("etc/0/conf").read_text()
assert installed.count(":81 ") == HOSTS
assert run("preview s0").stdout == installed

assert deploy(SERVICES, 10, port=82).count("reloaded, and healthy") == SERVICES
