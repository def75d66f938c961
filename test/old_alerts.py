#!/usr/bin/env python3
"""Checks that alerts which need no more looks cost little more than retracted ones do.

Usage: old_alerts.py [PATCHES [OLD_ALERTS]]
"""
import json
import os
import resource
import subprocess
import sys
from pathlib import Path

sys.dont_write_bytecode = True
from sky import Sky, at, visibility

sky = Sky(int(sys.argv[1]) if len(sys.argv) > 1 else 49_152)
ids = [f"old{i}" for i in range(int(sys.argv[2]) if len(sys.argv) > 2 else 50)]
Path("site.json").write_text(json.dumps({**sky.site, "default_terms": {"deadline_seconds": 86400}}))

model = sky.alert(0, "old", 1, 0, 250)
old = "".join(json.dumps({**model, "id": id, "event_time": at(-1440 * (2 + i))}) + "\n" for i, id in enumerate(ids))
windows = [visibility(0, t, [{"patches": sky.names, "start": at(0), "end": at(45)}]) for t in sky.site["telescopes"]]
search = windows + [sky.alert(0, "new", 1, 0, 100)]

# Small notices of every kind but reports and statuses, which ask about whole maps. Each comes at a
# moment of its own, so each is followed by a round of planning.
chatter = []
for i, patch in enumerate(sky.names[:100]):
    look = dict(patches=[patch], start=at(-2), end=at(-1))
    chatter += [
        dict(type="observed", **look),
        dict(type="rejected", **look),
        dict(type="terms", id=f"brief{i}", weight=2),
        dict(type="alert", id=f"brief{i}", revision=1, event_time=at(0), map={patch: 1}),
        dict(type="alert", id=f"brief{i}", revision=2, event_time=at(0), map={patch: 0.5}),
        dict(type="retraction", id=f"brief{i}"),
        dict(type="visibility", telescope="t8", windows=[]),
    ]
chatter = [{**notice, "at": at(minute)} for minute, notice in enumerate(chatter)]


def rehearse(notices):
    """Returns the lines that aren't about old alerts, and the time taken.

    That's processor time, which depends less on what else the machine is doing.
    """
    Path("script.jsonl").write_text(old + "\n".join(map(json.dumps, notices)))
    before = resource.getrusage(resource.RUSAGE_CHILDREN).ru_utime
    output = subprocess.check_output([os.environ["PROGRAM"], "rehearse", "site.json", "script.jsonl"], text=True)
    seconds = resource.getrusage(resource.RUSAGE_CHILDREN).ru_utime - before
    return [line for line in output.splitlines() if " old" not in line], seconds


def for_old_alerts(**fields):
    return [dict(at=at(0), id=id, **fields) for id in ids]


retracted = for_old_alerts(type="retraction")
paused = for_old_alerts(type="terms", region=0, deadline_seconds=10**9)
for work, notices in [("a search", search), ("small notices", chatter)]:
    expected, usual = rehearse(retracted + notices)
    assert len(expected) > 300
    for state, terms in [("past their deadline", []), ("with a region of 0", paused)]:
        lines, seconds = rehearse(terms + notices)
        print(f"{work}: {seconds:.1f} s with alerts {state}, and {usual:.1f} s if they're retracted", flush=True)
        assert lines == expected and seconds < 2 * usual
