#!/usr/bin/env python3
# Measures the memory that the built program, $PROGRAM, takes for a source with a long key.
import os
from pathlib import Path

from harness import clear_log, log, service, start, write_config, write_json

MB = 10**6
LOOP = "{% for key, numbers in app %}{% for n in numbers %}BODY{% endfor %}{% endfor %}"


def measure(command, source, template):
    """Returns the exit code, the log and the most bytes that were in use."""
    write_json("app.json", source)
    Path("web.tmpl").write_text(template)
    clear_log()
    child = start(command)
    _, status, usage = os.wait4(child.pid, 0)
    unit = 1 if os.uname().sysname == "Darwin" else 1024
    return os.waitstatus_to_exitcode(status), log(), usage.ru_maxrss * unit


def expect_error(command, source, template):
    code, logged, peak = measure(command, source, template)
    assert peak < 1000 * MB, f"{template} took {peak // MB} MB"
    assert code == 1 and "256 MiB" in logged, logged[:200]
    assert logged.count("\n") == 1 and len(logged) < 120, logged[:200]


def expect_output(source, template, output, most=100 * MB):
    code, logged, peak = measure("once", source, template)
    assert peak < most, f"{template} took {peak // MB} MB"
    assert code == 0 and Path("etc/conf").read_text() == output, logged[:200]


write_config({"web": service()})

# Every way of reading the values under a long key.
READERS = [
    LOOP.replace("BODY", "{{ n }}"),
    LOOP.replace("BODY", "{% if n %}{% endif %}"),
    LOOP.replace("BODY", "{{ n.missing | default(0) }}"),
    "{{ app | json }}",
]
JOIN = '{% for numbers in app %}{{ numbers | join(",") }}{% endfor %}'

for scale in [1, 10]:
    key, count = "k" * 40_000 * scale, 20_000 * scale
    numbers, members = [1] * count, {f"m{index}": 1 for index in range(count)}
    for template in READERS + [JOIN]:
        expect_error("once", {key: numbers}, template)
    for template in READERS:
        expect_error("preview web", {key: members}, template)
    for inside in [numbers, members]:
        expect_output({key: inside}, LOOP.replace("BODY", "x"), "x" * count, 100 * MB * scale)

# A long key alone is no error.
expect_output({"k" * 1_000_000: [1, 2, 3]}, LOOP.replace("BODY", "{{ n }}"), "123")

# A long key that's printed or joined for each item, or quoted until it has grown.
PRINTERS = [
    LOOP.replace("BODY", "{{ key }}"),
    "{% for key, numbers in app %}{{ numbers | join(key) }}{% endfor %}",
    "{% for key, numbers in app %}{{ key" + " | json" * 30 + " == 1 }}{% endfor %}",
]
for scale in [1, 10]:
    for template in PRINTERS:
        expect_error("once", {"k" * 40_000 * scale: [1] * 20_000 * scale}, template)

# Each of these bytes takes six as JSON.
expect_error("once", [[1] * 20_000, "\x01" * 10_000], "{{ app[0] | join(app[1]) | json }}")

# The list filters, under a long key. They hold no name for an item that they don't read.
FILTER = "{% for key, numbers in app %}{{ numbers | BODY | length }}{% endfor %}"
source = {"k" * 400_000: list(range(200_000))}
for body in ["reverse | where(true) | sort(1) | pick(it.missing)", "by(it) | pick(it)"]:
    expect_output(source, FILTER.replace("BODY", body), "200000", 300 * MB)
for body in ["unique(1)", "group(1)"]:
    expect_output(source, FILTER.replace("BODY", body), "1", 300 * MB)

# Each of these reads the items, or works out the key for each, in a result or in its name.
for name in ["where", "sort", "unique", "group"]:
    for value in ["it", "key"]:
        expect_error("once", source, FILTER.replace("BODY", f"{name}({value})"))
for value in ["key", "key | json", "it[key]", "numbers", "app | where(true)"]:
    expect_error("once", source, FILTER.replace("BODY", f"pick({value})"))

# A filter that's inside another counts for both, and the lists that it reads share their names.
source = {"k" * 400_000: [1, 2], "many": [1] * 200_000}
MANY = FILTER.replace("numbers | BODY", "app.many | BODY")
for value in ["numbers | pick(key)", "numbers | group(key)"]:
    expect_error("once", source, MANY.replace("BODY", f"pick({value})"))
source["many"] = [1] * 2_000
expect_output(source, MANY.replace("BODY", "pick((app[key] | reverse)[0])"), "20002000")
