"""Drives Chromium through its debugging pipe, for the failures that a page test can't cause."""
import fcntl
import functools
import http.server
import itertools
import json
import os
import shutil
import signal
import subprocess
import sys
import threading
import time

CHROMIUM = os.environ.get("CHROME_PATH") or shutil.which("chromium")


# With this preloaded, the game's time stands still but for `pass`, however fast this machine is.
HELD_CLOCK = """{
  const nextFrame = requestAnimationFrame
  let gameTime = 0
  window.requestAnimationFrame = draw => nextFrame(() => draw(gameTime))

  // The game counts at most a quarter of a second to a frame.
  window.pass = async milliseconds => {
    await new Promise(nextFrame)
    for (const end = gameTime + milliseconds; gameTime < end; await new Promise(nextFrame)) {
      gameTime = Math.min(gameTime + 250, end)
    }
    await new Promise(nextFrame)
  }
}"""


class Browser:
    """Chromium with the page open. It's killed at the end of its `with` block."""

    def __init__(self, address, profile, flags=()):
        self.address = address
        its_input, self.requests = os.pipe()
        self.replies, its_output = os.pipe()

        def connect():
            copies = [fcntl.fcntl(end, fcntl.F_DUPFD, 10) for end in (its_input, its_output)]
            os.dup2(copies[0], 3)
            os.dup2(copies[1], 4)

        self.process = subprocess.Popen(
            [CHROMIUM, "--headless", "--no-sandbox", "--disable-background-networking",
             "--remote-debugging-pipe", f"--user-data-dir={profile}", *flags],
            preexec_fn=connect, close_fds=False, start_new_session=True, stderr=subprocess.DEVNULL,
        )
        os.close(its_input)
        os.close(its_output)
        self.unread, self.session = b"", {}

    def __enter__(self):
        tab = self.call("Target.createTarget", url="about:blank")
        self.session = self.call("Target.attachToTarget", **tab, flatten=True)
        self.load()
        return self

    def __exit__(self, *_):
        os.killpg(self.process.pid, signal.SIGKILL)
        self.process.wait()

    def call(self, method, **params):
        request = {"id": 1, "method": method, "params": params, **self.session}
        os.write(self.requests, json.dumps(request).encode() + b"\0")
        while True:
            while b"\0" not in self.unread:
                self.unread += os.read(self.replies, 1 << 16) or sys.exit("Chromium has stopped.")
            text, self.unread = self.unread.split(b"\0", 1)
            reply = json.loads(text)
            if "id" in reply:
                assert "error" not in reply, f"{method} failed: {reply['error']}"
                return reply["result"]

    def run(self, code):
        """Returns the value of some JavaScript, once any promise that it makes has been kept."""
        reply = self.call("Runtime.evaluate", expression=code, returnByValue=True, awaitPromise=True)
        assert "exceptionDetails" not in reply, f"{code} threw {reply['exceptionDetails']}"
        return reply["result"].get("value")

    def load(self):
        reply = self.call("Page.navigate", url=self.address)
        assert "errorText" not in reply, f"the page didn't load: {reply['errorText']}"

    def preload(self, code):
        """Runs the code before the page's own, from the next time that it's loaded."""
        self.call("Page.enable")
        self.call("Page.addScriptToEvaluateOnNewDocument", source=code)

    def resize(self, width, height):
        self.call("Emulation.setDeviceMetricsOverride", width=width, height=height,
                  deviceScaleFactor=1, mobile=False)

    def open_after(self, heard, unheard=()):
        """Opens a game in which she has heard and missed these words, a text for each day so far."""
        diary = json.dumps({"passings": [
            {"heard": got.split(), "unheard": missed.split()}
            for got, missed in itertools.zip_longest(heard, unheard, fillvalue="")
        ]})
        self.wait_for("document.querySelector('.panels') != null")

        # A diary in localStorage counts until a day has been played.
        self.run(f"localStorage.diary = {json.dumps(diary)}")
        self.load()
        self.wait_for(
            f"document.querySelector('.caption h2')?.textContent.startsWith('Day {len(heard) + 1}:')")

    def choose(self, clauses):
        """Chooses the clauses that begin with these words, in this order."""
        for clause in clauses:
            self.run(f"""[...document.querySelectorAll(".clause")]
                .find(choice => choice.textContent.startsWith({json.dumps(clause)})).click()""")

    def becomes_true(self, code, seconds=60):
        deadline = time.monotonic() + seconds
        while not self.run(code):
            if time.monotonic() > deadline:
                return False
            time.sleep(0.1)
        return True

    def wait_for(self, code, seconds=60):
        assert self.becomes_true(code, seconds), f"after {seconds} s, this is still false: {code}"

    def click(self, selector):
        """Clicks the first element that matches and isn't disabled, as soon as there is one."""
        enabled = f"{selector}:not(:disabled, [aria-disabled=true])"
        element = f"document.querySelector({json.dumps(enabled)})"
        self.wait_for(f"{element} != null")
        self.run(f"{element}.click()")


class QuietHandler(http.server.SimpleHTTPRequestHandler):
    def log_message(self, *_):
        pass


def skip(reason):
    with open(os.environ["SKIP_FILE"], "w") as file:
        file.write(reason)
    sys.exit(0)


def serve_site():
    """Serves the built site until the script ends, and returns its address."""
    if not CHROMIUM:
        skip("Chromium isn't installed.")
    handler = functools.partial(QuietHandler, directory=os.environ["SITE"])
    server = http.server.ThreadingHTTPServer(("127.0.0.1", 0), handler)
    threading.Thread(target=server.serve_forever, daemon=True).start()
    return f"http://127.0.0.1:{server.server_port}/"
