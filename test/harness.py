"""What the scripts share. Each runs the built program, $PROGRAM, in an empty folder."""
import json
import os
import subprocess
import time
from pathlib import Path

PROGRAM = os.environ["PROGRAM"]


def service(**settings):
    """By default it renders web.tmpl as etc/conf, and all of its commands pass."""
    return {
        "folder": "etc",
        "files": {"conf": "web.tmpl"},
        "check": ["true"],
        "reload": ["true"],
        "health": {"command": ["true"], "delay": "1ms"},
        **settings,
    }


def write_json(path, value):
    Path(path).write_text(json.dumps(value))


def write_config(services, **settings):
    """By default the one source is app, in app.json."""
    write_json("confrender.json", {
        "state_folder": "state",
        "sources": {"app": {"file": "app.json"}},
        "services": services,
        **settings,
    })


def run(command, **options):
    """Runs a command such as "preview web" to its end, and captures its output."""
    words = [PROGRAM, *command.split()]
    return subprocess.run(words, capture_output=True, text=True, **options)


def start(command, **options):
    """Starts a command, whose log is added to what `log` returns."""
    with open("log", "a") as output:
        return subprocess.Popen([PROGRAM, *command.split()], stderr=output, **options)


def log():
    return Path("log").read_text()


def clear_log():
    Path("log").write_text("")


def wait_for(condition, failure, seconds=30, pause=0.01):
    """Returns how long it took for the condition to hold."""
    began = time.monotonic()
    while not condition():
        assert time.monotonic() < began + seconds, f"{failure}\n{log()[-2000:]}"
        time.sleep(pause)
    return time.monotonic() - began


def mode(path):
    return os.lstat(path).st_mode & 0o7777


def run_tests(names, set_up):
    """Calls each function whose name begins with test_, after `set_up`, in a folder of its own."""
    top = Path.cwd()
    for name, test in list(names.items()):
        if name.startswith("test_"):
            (top / name).mkdir()
            os.chdir(top / name)
            set_up()
            test()
