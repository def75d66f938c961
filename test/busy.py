#!/usr/bin/env python3
"""Keeps the built worker busy while a telescope answers it, with real pipes, sockets and time.
However it's kept busy, each job has to end as it would have if the worker were idle.

Usage: busy.py [PATCHES]
"""
import json
import os
import signal
import subprocess
import sys
import threading
import time
from concurrent.futures import ThreadPoolExecutor
from datetime import datetime, timezone
from http.server import ThreadingHTTPServer
from pathlib import Path

sys.path.insert(0, str(Path(__file__).resolve().parent.parent / "example"))
sys.dont_write_bytecode = True
from sky import Sky
from telescopes import Telescope, seconds

sky = Sky(int(sys.argv[1]) if len(sys.argv) > 1 else 49_152)
long_ago = "2000-01-01T00:00:00Z"
whole_sky = {**sky.alert(0, "A", 1, 0, 100), "event_time": long_ago}
timeout = 3
nights = {}


def sleep_until(moment):
    time.sleep(max(moment - time.time(), 0))


class Dome(Telescope):
    def do_POST(self):
        night = nights[self.path.split("/")[1]]
        job = json.loads(self.rfile.read(int(self.headers["Content-Length"])))
        if job["telescope"] == "broken":
            sleep_until(seconds(job["start"]))
            return self.reply(500, {})
        if seconds(job["start"]) < time.time():
            return self.reply(409, {"error": "too late to start"})
        sleep_until(seconds(job["end"]) + (0 if night.answered else night.first_delay))
        night.answered[job["id"]] = time.time()
        self.reply(200, {"outcome": "observed"})

    def do_DELETE(self):
        self.reply(200, {})


class Night:
    """A worker whose telescope t can see two patches, and has just been assigned the first.

    Another telescope fails at a third patch before t answers, so the worker has something to log.
    """

    def __init__(self, name, first_notices=(), first_delay=0):
        nights[name] = self
        self.answered, self.first_delay = {}, first_delay
        telescope = dict(sky.site["telescopes"][-1], name="t", url=f"{os.environ['URL']}/{name}")
        telescope.update(exposure_seconds=1, settle_seconds=3, turn_seconds_per_degree=0)
        site = dict(sky.site, telescopes=[telescope, dict(telescope, name="broken")], timeout_seconds=timeout)
        Path(f"{name}.json").write_text(json.dumps(site))
        command = ["timeout", "100", os.environ["PROGRAM"], "run", f"{name}.json", "--json"]
        pipe = subprocess.PIPE
        self.worker = subprocess.Popen(command, stdin=pipe, stdout=pipe, stderr=pipe, text=True)

        sets = datetime.fromtimestamp(time.time() + 200, timezone.utc).isoformat()
        window = dict(patches=["p0", "p1"], start=long_ago, end=sets)
        self.send([*first_notices, whole_sky, dict(type="visibility", telescope="t", windows=[window])])
        self.job = next(event for event in map(json.loads, self.worker.stdout) if event["type"] == "assigned")
        self.end = seconds(self.job["end"])
        self.after_timeout = self.end + timeout + 2
        self.send([dict(type="visibility", telescope="broken", windows=[dict(window, patches=["p2"])])])
        next(event for event in map(json.loads, self.worker.stdout) if event["type"] == "assigned")

    def send(self, notices):
        self.worker.stdin.write("".join(json.dumps(notice) + "\n" for notice in notices))
        self.worker.stdin.flush()

    def finish(self, last_notices, reads_from=0):
        """Returns how each of t's jobs ended, in order. Nothing is read before `reads_from`."""
        threading.Thread(target=lambda: (self.send(last_notices), self.worker.stdin.close())).start()
        sleep_until(reads_from)
        threading.Thread(target=self.worker.stderr.read).start()
        events = [json.loads(line) for line in self.worker.stdout if '"telescope":"t"' in line]
        ends = [event for event in events if event["type"] != "assigned"]
        self.worker.wait()
        for look in ends:
            if look["type"] == "observed":
                assert abs(seconds(look["end"]) - self.answered[look["id"]]) < 1, "it isn't as of its arrival"
        return [event.get("reason", "observed") for event in ends]


def unread_output(name):
    night = Night(name)
    ends = night.finish([dict(type="report")] * 2000, night.after_timeout)
    assert ends == ["observed", "observed"], ends


def unread_errors(name):
    night = Night(name)
    ends = night.finish([dict(type="nonsense")] * 5000, night.after_timeout)
    assert ends == ["observed", "observed"], ends


def burst_of_looks(name):
    look = dict(type="observed", start=long_ago, end="2000-01-01T00:01:00Z")
    ends = Night(name).finish([dict(look, patches=[patch]) for patch in sky.names[3:15_003]])
    assert ends == ["observed", "observed"], ends


def long_computation(name):
    paused = [dict(type="terms", id=f"B{i}", region=0) for i in range(50)]
    night = Night(name, paused + [dict(whole_sky, id=terms["id"]) for terms in paused])
    sleep_until(night.end - 0.5)
    ends = night.finish([dict(type="status")] * 60)
    assert ends == ["observed", "observed"], ends


def stalled(name, first_delay=0):
    """Ten statuses are more than a pipe holds, so the worker stalls with no notices waiting."""
    night = Night(name, first_delay=first_delay)
    night.send([dict(type="status")] * 10)
    sleep_until(night.end - 1)
    return night


def late_answer(name):
    night = stalled(name, first_delay=timeout + 1)
    ends = night.finish([], night.after_timeout)
    assert ends == ["timed_out", "observed"], ends


def retraction_after_answer(name):
    night = stalled(name)
    sleep_until(night.end + 2)
    ends = night.finish([dict(type="retraction", id="A")], night.after_timeout)
    assert ends == ["observed"], ends


def hole_before_answer(name):
    night = stalled(name)
    ends = night.finish([dict(type="visibility", telescope="t", windows=[])], night.after_timeout)
    assert ends == ["out_of_sight"], ends


def signal_after_answer(name):
    night = stalled(name)
    sleep_until(night.end + 2)
    night.worker.send_signal(signal.SIGTERM)
    ends = night.finish([], time.time() + 0.5)
    assert ends == ["observed"], ends


cases = [
    long_computation,
    unread_output,
    unread_errors,
    burst_of_looks,
    late_answer,
    retraction_after_answer,
    hole_before_answer,
    signal_after_answer,
]
server = ThreadingHTTPServer(("127.0.0.1", int(os.environ["PORT"])), Dome)
server.handle_error = lambda *_: None  # The worker hangs up on an error's reply.
threading.Thread(target=server.serve_forever, daemon=True).start()
with ThreadPoolExecutor(4) as pool:
    problems = [pool.submit(case, case.__name__) for case in cases]
for case, problem in zip(cases, problems):
    print(f"{case.__name__}: {problem.exception()!r}" if problem.exception() else f"{case.__name__}: passed")
assert not any(problem.exception() for problem in problems)
