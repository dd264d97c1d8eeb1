#!/usr/bin/env python3
# Puts 100,000 hosts through all seven list filters of the built program, $PROGRAM.
import json
import os
import random
import resource
import subprocess
from pathlib import Path

Path("confrender.json").write_text(json.dumps({
    "state_folder": "state",
    "sources": {"pool": {"file": "pool.json"}},
    "services": {"web": {
        "folder": "etc",
        "files": {"conf": "web.tmpl"},
        "check": ["true"],
        "reload": ["true"],
        "health": {"command": ["true"], "delay": "1ms"},
    }},
}))
Path("web.tmpl").write_text("""\
{% for zone, members in pool | by(it.name) | where(it.up) | sort(it.weight) | reverse
    | unique(it.port) | group(it.zone) %}
{{ zone }} {{ members | pick(it.name) | join(",") }}
{% endfor %}
""")

random.seed(1)
hosts = [{
    "name": f"host{index}",
    "zone": f"z{index % 50}",
    "weight": random.randrange(1000),
    "port": random.randrange(1_000_000),
    "up": index % 10 > 0,
} for index in range(100_000)]


def expected():
    ordered = sorted((h for h in hosts if h["up"]), key=lambda h: (h["weight"], h["name"]))
    ports, zones = set(), {}
    for host in reversed(ordered):
        if host["port"] not in ports:
            ports.add(host["port"])
            zones.setdefault(host["zone"], []).append(host["name"])
    return "".join(f"{zone} {','.join(zones[zone])}\n" for zone in sorted(zones))


def deploy():
    """Shuffles the hosts, runs the program and returns its log."""
    random.shuffle(hosts)
    Path("pool.json").write_text(json.dumps(hosts))
    result = subprocess.run([os.environ["PROGRAM"], "once"], capture_output=True, text=True)
    assert result.returncode == 0 and Path("etc/conf").read_text() == expected(), result.stderr
    return result.stderr


changed = hosts[1]
deploy()
assert deploy() == "web: the files are unchanged\n"
changed["zone"] = "new"
hosts.append({"name": "added", "zone": "new", "weight": 1000, "port": 1, "up": True})
assert deploy().startswith('web: changed: pool, pool[name="host1"].zone\n')

# This goes by the processor's time, since the machine may be busy.
seconds = resource.getrusage(resource.RUSAGE_CHILDREN).ru_utime / 3
assert seconds < 10, f"each run took {seconds:.1f}s"
