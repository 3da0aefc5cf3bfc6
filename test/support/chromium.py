"""Drives Chromium through its debugging pipe, for what a page test can't cause or see."""
import fcntl
import functools
import http.server
import json
import os
import shutil
import signal
import subprocess
import sys
import tempfile
import threading
import time

CHROMIUM = os.environ.get("CHROME_PATH") or shutil.which("chromium")


class Browser:
    """Serves the built site and opens it in Chromium, with a new profile, for one `with` block.

    `preload` is JavaScript that runs before the page's own. A step that fails stops the script.
    """

    def __init__(self, flags=(), preload=""):
        self.flags, self.preload = flags, preload

    def __enter__(self):
        if not CHROMIUM:
            skip("Chromium isn't installed.")
        self.address = serve_site()
        self.profile = tempfile.TemporaryDirectory(ignore_cleanup_errors=True)
        self.start()
        return self

    def __exit__(self, *_):
        self.kill()
        self.profile.cleanup()

    def start(self):
        its_input, self.requests = os.pipe()
        self.replies, its_output = os.pipe()

        def connect():
            copies = [fcntl.fcntl(end, fcntl.F_DUPFD, 10) for end in (its_input, its_output)]
            os.dup2(copies[0], 3)
            os.dup2(copies[1], 4)

        self.process = subprocess.Popen(
            [CHROMIUM, "--headless", "--no-sandbox", "--disable-background-networking",
             "--remote-debugging-pipe", f"--user-data-dir={self.profile.name}", *self.flags],
            preexec_fn=connect, close_fds=False, start_new_session=True, stderr=subprocess.DEVNULL,
        )
        os.close(its_input)
        os.close(its_output)
        self.unread, self.session = b"", {}
        tab = self.call("Target.createTarget", url="about:blank")
        self.session = self.call("Target.attachToTarget", **tab, flatten=True)
        self.call("Page.enable")
        self.call("Page.addScriptToEvaluateOnNewDocument", source=self.preload)
        self.load()

    def kill(self):
        os.killpg(self.process.pid, signal.SIGKILL)
        self.process.wait()

    def call(self, method, **params):
        request = {"id": 1, "method": method, "params": params, **self.session}
        os.write(self.requests, json.dumps(request).encode() + b"\0")
        while True:
            while b"\0" not in self.unread:
                self.unread += os.read(self.replies, 1 << 16) or sys.exit("Chromium has stopped.")
            text, self.unread = self.unread.split(b"\0", 1)
            reply = json.loads(text)
            if "id" in reply:
                assert "error" not in reply, f"{method} failed: {reply['error']}"
                return reply["result"]

    def run(self, code):
        """Returns the value of some JavaScript, once any promise that it makes has been kept."""
        reply = self.call("Runtime.evaluate", expression=code, returnByValue=True, awaitPromise=True)
        assert "exceptionDetails" not in reply, f"{code} threw {reply['exceptionDetails']}"
        return reply["result"].get("value")

    def load(self):
        reply = self.call("Page.navigate", url=self.address)
        assert "errorText" not in reply, f"the page didn't load: {reply['errorText']}"

    def resize(self, width, height, density=1):
        self.call("Emulation.setDeviceMetricsOverride", width=width, height=height,
                  deviceScaleFactor=density, mobile=False)

    def emulate(self, settings):
        """Sets what media queries find, as in {"forced-colors": "active"}."""
        self.call("Emulation.setEmulatedMedia",
                  features=[{"name": name, "value": value} for name, value in settings.items()])

    def texts(self, selector):
        return self.run(
            f"[...document.querySelectorAll({json.dumps(selector)})].map(it => it.textContent)")

    def becomes_true(self, code, seconds=60):
        deadline = time.monotonic() + seconds
        while not self.run(code):
            if time.monotonic() > deadline:
                return False
            time.sleep(0.1)
        return True

    def wait_for(self, code, seconds=60):
        assert self.becomes_true(code, seconds), f"after {seconds} s, this is still false: {code}"

    def wait_for_element(self, selector):
        self.wait_for(f"document.querySelector({json.dumps(selector)}) != null")

    def click(self, selector):
        """Clicks the first element that matches and isn't disabled, as soon as there is one."""
        enabled = f"{selector}:not(:disabled, [aria-disabled=true])"
        self.wait_for_element(enabled)
        self.run(f"document.querySelector({json.dumps(enabled)}).click()")


class QuietHandler(http.server.SimpleHTTPRequestHandler):
    def log_message(self, *_):
        pass


def skip(reason):
    with open(os.environ["SKIP_FILE"], "w") as file:
        file.write(reason)
    sys.exit(0)


def serve_site():
    """Serves the built site until the script ends, and returns its address."""
    handler = functools.partial(QuietHandler, directory=os.environ["SITE"])
    server = http.server.ThreadingHTTPServer(("127.0.0.1", 0), handler)
    threading.Thread(target=server.serve_forever, daemon=True).start()
    return f"http://127.0.0.1:{server.server_port}/"
