"""Serves the built page, and drives Chromium, for the scripts in test/."""
import contextlib
import fcntl
import functools
import http.server
import itertools
import json
import os
import shutil
import signal
import subprocess
import sys
import tempfile
import threading
import time


class Tab:
    """A tab in Chromium, driven by the DevTools protocol over a pair of pipes."""

    def __init__(self, requests, replies):
        self.requests, self.replies = requests, replies
        self.ids, self.session = itertools.count(1), {}
        target = self.call("Target.createTarget", url="about:blank")
        self.session = self.call("Target.attachToTarget", flatten=True, **target)

    def call(self, method, **params):
        request = {"id": next(self.ids), "method": method, "params": params, **self.session}
        self.requests.write(json.dumps(request).encode() + b"\0")
        self.requests.flush()
        while (reply := self.next_message()).get("id") != request["id"]:
            pass
        if "error" in reply or "exceptionDetails" in reply["result"]:
            sys.exit(f"{method} failed: {reply}")
        return reply["result"]

    def next_message(self):
        message = bytearray()
        while (byte := self.replies.read(1)) != b"\0":
            message += byte or sys.exit("Chromium stopped")
        return json.loads(message)

    def run(self, function, selector):
        code = f"({function})({json.dumps(selector)})"
        return self.call("Runtime.evaluate", expression=code, returnByValue=True)["result"].get("value")

    def wait_for(self, selector):
        while not self.run("selector => document.querySelector(selector) != null", selector):
            time.sleep(0.1)

    def click(self, selector):
        self.wait_for(selector)
        self.run("selector => document.querySelector(selector).click()", selector)


def move_pipes():
    # Chromium reads requests from descriptor 3, and replies on 4.
    for standard, wanted in [(0, 3), (1, 4)]:
        os.dup2(fcntl.fcntl(standard, fcntl.F_DUPFD_CLOEXEC, 10), wanted)
    os.dup2(2, 1)


def new_profile():
    return tempfile.TemporaryDirectory(ignore_cleanup_errors=True)


@contextlib.contextmanager
def open_chromium(profile):
    """Gives a tab. Afterward the browser is killed, as a crash would, with no chance to save."""
    names = [os.environ.get("CHROME"), os.environ.get("CHROME_PATH"), "chromium", "google-chrome"]
    program = next((name for name in names if name and shutil.which(name)), None)
    if program is None:
        sys.exit("This needs Chromium, on PATH or in CHROME_PATH")

    flags = ["--headless", "--remote-debugging-pipe", "--disable-gpu",
             "--disable-background-networking", f"--user-data-dir={profile}"]
    # Chromium keeps its sandbox unless whoever runs the tests has turned it off for Stet.
    if os.environ.get("STET_NO_BROWSER_SANDBOX") == "1":
        flags.append("--no-sandbox")
    chromium = subprocess.Popen(
        [program, *flags], stdin=subprocess.PIPE, stdout=subprocess.PIPE,
        stderr=subprocess.DEVNULL, close_fds=False, preexec_fn=move_pipes, start_new_session=True)
    try:
        yield Tab(chromium.stdin, chromium.stdout)
    finally:
        os.killpg(chromium.pid, signal.SIGKILL)
        chromium.wait()


class QuietFiles(http.server.SimpleHTTPRequestHandler):
    def log_message(self, *_):
        pass


def serve_site():
    files = functools.partial(QuietFiles, directory=os.environ["SITE"])
    server = http.server.ThreadingHTTPServer(("127.0.0.1", 0), files)
    threading.Thread(target=server.serve_forever, daemon=True).start()
    return f"http://127.0.0.1:{server.server_port}/"


def set_time_limit(seconds):
    signal.signal(signal.SIGALRM, lambda *_: sys.exit("Timed out waiting for the page"))
    signal.alarm(seconds)
