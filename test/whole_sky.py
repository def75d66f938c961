#!/usr/bin/env python3
"""Rehearses three alerts with four telescopes, on a whole sky, without terms, with them, and with
rejections.

Usage: whole_sky.py [PATCHES [MINUTES]]
"""
import itertools
import json
import os
import subprocess
import sys
import time
from pathlib import Path

sys.dont_write_bytecode = True
from sky import Sky, at, visibility

count = int(sys.argv[1]) if len(sys.argv) > 1 else 49_152
minutes = int(sys.argv[2]) if len(sys.argv) > 2 else 45
sky = Sky(count)
site, names, telescopes, alert = sky.site, sky.names, sky.site["telescopes"], sky.alert

# For the widest field, each patch rises at a moment of its own in the first minute, which gives the
# planner the most starts to judge. Every five minutes, a refresh's windows begin "now".
rising = [
    {"patches": [name], "start": f"2027-03-01T00:00:{60 * i / count:09.6f}Z", "end": at(minutes)}
    for i, name in enumerate(names)
]
script = [
    visibility(minute, t, [{"patches": names, "start": at(minute), "end": at(minutes)}])
    for minute in range(0, minutes, 5)
    for t in telescopes
]
script[0] = visibility(0, telescopes[0], rising)
alerts = [alert(0, "A", 1, 0, 100), alert(3, "B", 1, 2, 120), alert(5, "C", 1, 4, 250), alert(8, "A", 2, 0, 90)]
script += alerts + [dict(at=at(9), type="retraction", id="C")]
newest = {each["id"]: each for each in alerts}
Path("site.json").write_text(json.dumps(site))


def rehearse(title, notices):
    """Returns the events and the final reports, whose coverage it recounts."""
    Path("script.jsonl").write_text("\n".join(map(json.dumps, notices)))
    began = time.monotonic()
    output = subprocess.check_output([os.environ["PROGRAM"], "rehearse", "site.json", "script.jsonl", "--json", "--clouds", "10"])
    events = [json.loads(line) for line in output.splitlines()]
    assigned = sum(event["type"] == "assigned" for event in events)
    print(f"{title}: {assigned} assignments in {time.monotonic() - began:.1f} s")
    assert not any(event.get("reason") == "out_of_sight" for event in events)

    looks = set()
    for event in events:
        if event["type"] in ["observed", "rejected"]:
            named = {(patch, event["start"]) for patch in event["patches"]}
            looks = looks | named if event["type"] == "observed" else looks - named
    reports = {event["alert"]: event for event in events if event["type"] == "coverage"}
    for name, last in newest.items():
        seen = {patch for patch, start in looks if start >= last["event_time"]}
        assert abs(reports[name]["covered"] - sum(last["map"][patch] for patch in seen)) < 1e-7
    return events, reports


plain, reports = rehearse("without terms", script)
assert reports["A"]["covered"] > 0.5 and reports["A"]["covered_twice"] > 0.25, reports

# A searches its likeliest 90%. B searches the whole sky, until a deadline in the middle of the night.
deadline = minutes // 2
terms = [
    dict(at=at(0), type="terms", id="A", weight=100, region=0.9),
    dict(at=at(0), type="terms", id="B", weight=7, deadline_seconds=60 * (deadline - 2)),
]
asks = [dict(at=at(minute), type="status") for minute in range(10, minutes, 10)]
events, _ = rehearse("with terms", terms + script + asks)

shares = {name: round(share * 1e12) for name, share in newest["A"]["map"].items()}
ranked = sorted(shares.values(), reverse=True)
floor = next(share for share, total in zip(ranked, itertools.accumulate(ranked)) if total >= 9 * 10**11)
region = {name for name, share in shares.items() if share >= floor}
outside = sum(share for share in ranked if share < floor) / 1e12

late = [event for event in events if event["type"] == "assigned" and event["start"] > at(deadline)]
assert late and all(job["alerts"] == ["A"] and region.issuperset(job["patches"]) for job in late)

statuses = [event for event in events if event["type"] == "status"]
assert [status["alert"] for status in statuses] == ["A", "B"] * len(asks)
for status in statuses:
    assert abs(sum(status[part] for part in ["done", "to_do", "out_of_reach", "outside_region"]) - 1) < 1e-6
assert abs(statuses[0]["outside_region"] - outside) < 1e-6
assert statuses[-1]["to_do"] == 0 and len(statuses[-1]["unreachable_patches"]) > count / 2

# A survey of the whole sky proves bad, and so does one of our own looks. Each notice names every
# patch twice, and backwards.
ours = next(event for event in plain if event["type"] == "observed" and event["start"] > at(2))
spoiled = [dict(at=at(6), type="observed", patches=names, start=at(5), end=at(6))]
spoiled += [dict(at=at(7), type="rejected", patches=names[::-1] * 2, start=start) for start in [at(5), ours["start"]]]
events, _ = rehearse("with rejections", script + spoiled)
survey, own = [event["patches"] for event in events if event["type"] == "rejected"]
assert survey == names and own == ours["patches"]
