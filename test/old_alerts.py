#!/usr/bin/env python3
"""Checks that alerts which need no more looks cost little more than retracted ones do.

Usage: old_alerts.py [PATCHES [OLD_ALERTS]]
"""
import json
import os
import resource
import subprocess
import sys
from pathlib import Path

sys.dont_write_bytecode = True
from sky import Sky, at, visibility

sky = Sky(int(sys.argv[1]) if len(sys.argv) > 1 else 49_152)
ids = [f"old{i}" for i in range(int(sys.argv[2]) if len(sys.argv) > 2 else 50)]
Path("site.json").write_text(json.dumps({**sky.site, "default_terms": {"deadline_seconds": 86400}}))

model = sky.alert(0, "old", 1, 0, 250)
old = "".join(json.dumps({**model, "id": id, "event_time": at(-1440 * (2 + i))}) + "\n" for i, id in enumerate(ids))
night = [visibility(0, t, [{"patches": sky.names, "start": at(0), "end": at(45)}]) for t in sky.site["telescopes"]]
night.append(sky.alert(0, "new", 1, 0, 100))


def rehearse(notices):
    """Returns the lines that aren't about old alerts, and the time taken.

    That's processor time, which depends less on what else the machine is doing.
    """
    Path("script.jsonl").write_text(old + "\n".join(map(json.dumps, notices)))
    before = resource.getrusage(resource.RUSAGE_CHILDREN).ru_utime
    output = subprocess.check_output([os.environ["PROGRAM"], "rehearse", "site.json", "script.jsonl"], text=True)
    seconds = resource.getrusage(resource.RUSAGE_CHILDREN).ru_utime - before
    return [line for line in output.splitlines() if " old" not in line], seconds


expected, usual = rehearse([dict(at=at(0), type="retraction", id=id) for id in ids] + night)
lines, seconds = rehearse(night)
print(f"retracted: {usual:.1f} s, past their deadline: {seconds:.1f} s")
assert lines == expected and sum(" takes " in line for line in lines) > 100
assert seconds < 2 * usual
