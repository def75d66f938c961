#!/usr/bin/env python3
"""Keeps the built worker busy while a telescope answers it, with real pipes, sockets and time.

Usage: busy.py [PATCHES]
"""
import json
import os
import signal
import subprocess
import sys
import threading
import time
from concurrent.futures import ThreadPoolExecutor
from datetime import datetime, timezone
from http.server import ThreadingHTTPServer
from pathlib import Path

sys.path.insert(0, str(Path(__file__).resolve().parent.parent / "example"))
sys.dont_write_bytecode = True
from sky import Sky
from telescopes import Telescope, seconds

sky = Sky(int(sys.argv[1]) if len(sys.argv) > 1 else 49_152)
long_ago = "2000-01-01T00:00:00Z"
whole_sky = {**sky.alert(0, "A", 1, 0, 100), "event_time": long_ago}
timeout = 3
nights = {}


def sleep_until(moment):
    time.sleep(max(moment - time.time(), 0))


class Dome(Telescope):
    def do_POST(self):
        night = nights[self.path.split("/")[1]]
        job = json.loads(self.rfile.read(int(self.headers["Content-Length"])))
        if seconds(job["start"]) < time.time():
            return self.reply(409, {"error": "too late to start"})
        sleep_until(seconds(job["end"]))
        night.answered[job["id"]] = time.time()
        self.reply(200, {"outcome": "observed"})

    def do_DELETE(self):
        self.reply(200, {})


class Night:
    """A worker whose telescope can see two patches, and has just been assigned the first."""

    def __init__(self, name):
        nights[name] = self
        self.answered = {}
        telescope = dict(sky.site["telescopes"][-1], name="t", url=f"{os.environ['URL']}/{name}")
        telescope.update(exposure_seconds=1, settle_seconds=3, turn_seconds_per_degree=0)
        site = dict(sky.site, telescopes=[telescope], timeout_seconds=timeout)
        Path(f"{name}.json").write_text(json.dumps(site))
        command = ["timeout", "100", os.environ["PROGRAM"], "run", f"{name}.json", "--json"]
        pipe = subprocess.PIPE
        self.worker = subprocess.Popen(command, stdin=pipe, stdout=pipe, stderr=pipe, text=True)

        sets = datetime.fromtimestamp(time.time() + 300, timezone.utc).isoformat()
        window = dict(patches=["p0", "p1"], start=long_ago, end=sets)
        self.send([whole_sky, dict(type="visibility", telescope="t", windows=[window])])
        self.job = next(event for event in map(json.loads, self.worker.stdout) if event["type"] == "assigned")
        self.end = seconds(self.job["end"])

    def send(self, notices):
        self.worker.stdin.write("".join(json.dumps(notice) + "\n" for notice in notices))
        self.worker.stdin.flush()

    def finish(self, last_notices, reads_from=0):
        """Returns how each job ended, in order. Nothing is read before `reads_from`."""
        threading.Thread(target=lambda: (self.send(last_notices), self.worker.stdin.close())).start()
        sleep_until(reads_from)
        threading.Thread(target=self.worker.stderr.read).start()
        ends = [event for event in map(json.loads, self.worker.stdout) if event["type"] in ["observed", "returned"]]
        self.worker.wait()
        for look in ends:
            if look["type"] == "observed":
                assert abs(seconds(look["end"]) - self.answered[look["id"]]) < 1, "it isn't as of its arrival"
        return [event.get("reason", "observed") for event in ends]


def unread_output(night):
    ends = night.finish([dict(type="report")] * 2000, reads_from=night.end + timeout + 1)
    assert ends == ["observed", "observed"], ends


def burst_of_looks(night):
    looks = [dict(type="observed", patches=[patch], start=long_ago, end="2000-01-01T00:01:00Z") for patch in sky.names[2:15_002]]
    ends = night.finish(looks)
    assert ends == ["observed", "observed"], ends


cases = [unread_output, burst_of_looks]
server = ThreadingHTTPServer(("127.0.0.1", int(os.environ["PORT"])), Dome)
threading.Thread(target=server.serve_forever, daemon=True).start()
with ThreadPoolExecutor(3) as pool:
    problems = [pool.submit(lambda case: case(Night(case.__name__)), case) for case in cases]
for case, problem in zip(cases, problems):
    print(f"{case.__name__}: {problem.exception()!r}" if problem.exception() else f"{case.__name__}: passed")
assert not any(problem.exception() for problem in problems)
