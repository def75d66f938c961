"""Stand-ins for the telescopes, on a clear night. Usage: telescopes.py PORT SECONDS_TO_RUN"""
import json
import sys
import threading
import time
from datetime import datetime
from http.server import BaseHTTPRequestHandler, ThreadingHTTPServer

cancellations = {}


def cancellation(job_id):
    return cancellations.setdefault(job_id, threading.Event())


def seconds(timestamp):
    return datetime.fromisoformat(timestamp.replace("Z", "+00:00")).timestamp()


class Telescope(BaseHTTPRequestHandler):
    def do_POST(self):
        job = json.loads(self.rfile.read(int(self.headers["Content-Length"])))
        if seconds(job["start"]) < time.time():
            self.reply(409, {"error": "too late to start"})
        elif not cancellation(job["id"]).wait(seconds(job["end"]) - time.time()):
            self.reply(200, {"outcome": "observed"})

    def do_DELETE(self):
        cancellation(int(self.path.rsplit("/", 1)[1])).set()
        self.reply(200, {})

    def reply(self, status, value):
        body = json.dumps(value).encode()
        self.send_response(status)
        self.send_header("Content-Type", "application/json")
        self.send_header("Content-Length", str(len(body)))
        self.end_headers()
        self.wfile.write(body)

    def log_message(self, *_):
        pass


def start(port):
    server = ThreadingHTTPServer(("127.0.0.1", port), Telescope)
    threading.Thread(target=server.serve_forever, daemon=True).start()


if __name__ == "__main__":
    start(int(sys.argv[1]))
    time.sleep(float(sys.argv[2]))
