#!/usr/bin/env python3
"""Runs the built worker against stand-in telescopes, with real pipes, sockets and time."""
import json
import os
import signal
import subprocess
import sys
from pathlib import Path

example = Path(__file__).resolve().parent.parent / "example"
sys.path.insert(0, str(example))
sys.dont_write_bytecode = True
import telescopes

signal.alarm(60)
telescopes.start(int(os.environ["PORT"]))
site = json.loads((example / "observatory.json").read_text())
site["minimum_gap_seconds"] = 3
for telescope in site["telescopes"]:
    telescope.update(
        url=os.environ["URL"], exposure_seconds=1, settle_seconds=2, turn_seconds_per_degree=0
    )
Path("site.json").write_text(json.dumps(site))

worker = subprocess.Popen(
    ["timeout", "50", os.environ["PROGRAM"], "run", "site.json", "--json"],
    stdin=subprocess.PIPE,
    stdout=subprocess.PIPE,
    text=True,
)


def send(kind, **fields):
    print(json.dumps({"type": kind, **fields}), file=worker.stdin, flush=True)


def next_event(kind):
    return next(event for event in map(json.loads, worker.stdout) if event["type"] == kind)


long_ago = "2000-01-01T00:00:00Z"
always = {"patches": ["a1", "c1"], "start": long_ago, "end": "9999-01-01T00:00:00Z"}
for name in ["wide", "quick"]:
    send("visibility", telescope=name, windows=[always])
send("alert", id="false", revision=1, event_time=long_ago, map={"a1": 0.6, "c1": 0.4})
shared, unshared = next_event("assigned"), next_event("assigned")
assert (shared["patches"], unshared["patches"]) == (["a1"], ["c1"])

send("alert", id="real", revision=1, event_time=long_ago, map={"a1": 0.75, "b1": 0.25})
send("retraction", id="false")
worker.stdin.close()
assert next_event("returned")["id"] == unshared["id"]
first, second = next_event("observed"), next_event("observed")
assert first["id"] == shared["id"] and second["patches"] == ["a1"]
assert round(telescopes.seconds(second["start"]) - telescopes.seconds(first["end"]), 3) >= 3

final = {event["alert"]: event for event in map(json.loads, worker.stdout)}
assert (final["real"]["covered"], final["real"]["covered_twice"]) == (0.75, 0.75)
assert final["false"]["retracted"]
assert worker.wait() == 0
