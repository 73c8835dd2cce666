#!/usr/bin/env python3
"""Runs README.md's examples in order, and compares what they print with what it shows."""
import json
import os
import pathlib
import re
import subprocess
import sys

PROJECT = pathlib.Path(__file__).resolve().parent.parent
sys.dont_write_bytecode = True
sys.path.insert(0, str(PROJECT / "demo"))
from providers import Providers

examples = re.findall(r"^    \$ (.*)\n((?:    [^$].*\n)*)", (PROJECT / "README.md").read_text(), re.M)

# The first two are stood in for, so as to try $PROGRAM, and on a port that's free.
assert [command for command, _ in examples[:2]] == [
    "stet build", "python3 demo/providers.py demo/calendars.json &"]
os.mkdir("tmp")
os.symlink(os.environ["PROGRAM"], "tmp/main")
providers = Providers(json.loads((PROJECT / "demo/calendars.json").read_text()), 0)
os.mkdir("demo")
journey = (PROJECT / "demo/biscuit.json").read_text()
pathlib.Path("demo/biscuit.json").write_text(journey.replace(":8700/", f":{providers.server_port}/"))
os.environ["XDG_STATE_HOME"] = os.getcwd()

for command, shown in examples[2:]:
    run = subprocess.run(command, shell=True, capture_output=True, text=True, timeout=60)
    assert run.returncode == (4 if "Stopped, " in shown else 0), run
    printed = re.sub(r"[0-9a-f-]{36}-\d+-\d+", "b6a5…", run.stdout)
    assert not shown or printed == re.sub(r"(?m)^    ", "", shown), run

assert not any(providers.live(name) for name in providers.calendars), "cancel left something"
