#!/usr/bin/env python3
# Puts 100,000 hosts through all seven list filters of the built program, $PROGRAM.
import random
import resource
from pathlib import Path

from harness import run, service, write_config, write_json

write_config({"web": service()}, sources={"pool": {"file": "pool.json"}})
Path("web.tmpl").write_text("""\
{% for zone, members in pool | by(it.name) | where(it.up) | sort(it.weight) | reverse
    | unique(it.port) | group(it.zone) %}
{{ zone }} {{ members | pick(it.name) | join(",") }}
{% endfor %}
""")

random.seed(1)
hosts = [{
    "name": f"host{index}",
    "zone": f"z{index % 50}",
    "weight": random.randrange(1000),
    "port": random.randrange(1_000_000),
    "up": index % 10 > 0,
} for index in range(100_000)]


def expected():
    ordered = sorted((h for h in hosts if h["up"]), key=lambda h: (h["weight"], h["name"]))
    ports, zones = set(), {}
    for host in reversed(ordered):
        if host["port"] not in ports:
            ports.add(host["port"])
            zones.setdefault(host["zone"], []).append(host["name"])
    return "".join(f"{zone} {','.join(zones[zone])}\n" for zone in sorted(zones))


def deploy():
    """Shuffles the hosts, runs the program and returns its log."""
    random.shuffle(hosts)
    write_json("pool.json", hosts)
    result = run("once")
    assert result.returncode == 0 and Path("etc/conf").read_text() == expected(), result.stderr
    return result.stderr


changed = hosts[1]
deploy()
assert deploy() == "web: the files are unchanged\n"
changed["zone"] = "new"
hosts.append({"name": "added", "zone": "new", "weight": 1000, "port": 1, "up": True})
assert deploy().startswith('web: changed: pool, pool[name="host1"].zone\n')

# This goes by the processor's time, since the machine may be busy.
seconds = resource.getrusage(resource.RUSAGE_CHILDREN).ru_utime / 3
assert seconds < 10, f"each run took {seconds:.1f}s"
