#!/usr/bin/env python3
"""A passing that's in the strip is still there after the browser has been killed.

A page test can't kill its browser, so this drives Chromium through its debugging pipe.
"""
import fcntl
import functools
import http.server
import json
import os
import shutil
import signal
import subprocess
import sys
import tempfile
import threading
import time

CHROMIUM = os.environ.get("CHROME_PATH") or shutil.which("chromium")
PANELS = "[...document.querySelectorAll('.panels canvas')].map(panel => panel.ariaLabel)"


class Browser:
    """Chromium with the page open. It's killed at the end of its `with` block."""

    def __init__(self, profile):
        its_input, self.requests = os.pipe()
        self.replies, its_output = os.pipe()

        def connect():
            copies = [fcntl.fcntl(end, fcntl.F_DUPFD, 10) for end in (its_input, its_output)]
            os.dup2(copies[0], 3)
            os.dup2(copies[1], 4)

        self.process = subprocess.Popen(
            [CHROMIUM, "--headless", "--no-sandbox", "--disable-background-networking",
             "--remote-debugging-pipe", f"--user-data-dir={profile}"],
            preexec_fn=connect, close_fds=False, start_new_session=True, stderr=subprocess.DEVNULL,
        )
        os.close(its_input)
        os.close(its_output)
        self.unread, self.session = b"", {}

    def __enter__(self):
        tab = self.call("Target.createTarget", url=f"http://127.0.0.1:{server.server_port}/")
        self.session = self.call("Target.attachToTarget", **tab, flatten=True)
        return self

    def __exit__(self, *_):
        os.killpg(self.process.pid, signal.SIGKILL)
        self.process.wait()

    def call(self, method, **params):
        request = {"id": 1, "method": method, "params": params, **self.session}
        os.write(self.requests, json.dumps(request).encode() + b"\0")
        while True:
            while b"\0" not in self.unread:
                self.unread += os.read(self.replies, 1 << 16) or sys.exit("Chromium has stopped.")
            text, self.unread = self.unread.split(b"\0", 1)
            reply = json.loads(text)
            if "id" in reply:
                return reply.get("result", {})

    def ask(self, code):
        reply = self.call("Runtime.evaluate", expression=code, returnByValue=True)
        return reply.get("result", {}).get("value")

    def wait_for(self, code, seconds=60):
        deadline = time.monotonic() + seconds
        while not self.ask(code) and time.monotonic() < deadline:
            time.sleep(0.1)

    def click(self, selector):
        element = f"document.querySelector({json.dumps(selector)})"
        self.wait_for(f"{element} != null")
        self.ask(f"{element}.click()")

    def play_a_day(self):
        self.click(".arranging .choice")
        self.click(".arranging .main-button[aria-disabled=false]")
        self.click(".parted .main-button")


class QuietHandler(http.server.SimpleHTTPRequestHandler):
    def log_message(self, *_):
        pass


if not CHROMIUM:
    with open(os.environ["SKIP_FILE"], "w") as reason:
        reason.write("Chromium isn't installed.")
    sys.exit(0)

handler = functools.partial(QuietHandler, directory=os.environ["SITE"])
server = http.server.ThreadingHTTPServer(("127.0.0.1", 0), handler)
threading.Thread(target=server.serve_forever, daemon=True).start()

with tempfile.TemporaryDirectory(ignore_cleanup_errors=True) as profile:
    # Chromium is quick to put a site's first save on the disk, and slow with those that follow.
    with Browser(profile) as browser:
        browser.play_a_day()
        browser.play_a_day()
        played = browser.ask(PANELS)
        assert len(played) == 2, played
        time.sleep(2)

    with Browser(profile) as browser:
        browser.wait_for(f"{PANELS}.length == 2", seconds=20)
        kept = browser.ask(PANELS)
        assert kept == played, f"played {played}, but kept {kept}"
