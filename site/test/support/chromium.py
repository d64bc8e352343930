"""Opens the built site in Chromium, for what a page test can't do."""
import contextlib
import fcntl
import functools
import http.server
import json
import os
import shutil
import subprocess
import tempfile
import threading
import time


class Tab:
    """Speaks the DevTools protocol over a pair of pipes."""

    def __init__(self, requests, replies):
        self.requests, self.replies = requests, replies
        self.unread, self.last_id, self.session = b"", 0, {}
        target = self.call("Target.createTarget", url="about:blank")
        self.session = self.call("Target.attachToTarget", flatten=True, **target)

    def call(self, method, **params):
        self.last_id += 1
        request = {"id": self.last_id, "method": method, "params": params, **self.session}
        os.write(self.requests, json.dumps(request).encode() + b"\0")
        while True:
            while b"\0" not in self.unread:
                more = os.read(self.replies, 1 << 16)
                assert more, "Chromium has gone"
                self.unread += more
            text, self.unread = self.unread.split(b"\0", 1)
            reply = json.loads(text)
            if reply.get("id") == self.last_id:
                assert "error" not in reply, reply
                return reply["result"]

    def run(self, script, **options):
        reply = self.call("Runtime.evaluate", expression=script, returnByValue=True, **options)
        assert "exceptionDetails" not in reply, reply
        return reply["result"].get("value")

    def texts(self, selector):
        return self.run(f"[...document.querySelectorAll({selector!r})].map(it => it.innerText)")

    def button(self, label):
        """A script that finds the button."""
        return f"""[...document.querySelectorAll("button")]
          .find(it => (it.ariaLabel ?? it.textContent.trim()) == {label!r})"""

    def is_disabled(self, label):
        return self.run(f"{self.button(label)}?.disabled")

    def click(self, label):
        expect(lambda: self.is_disabled(label), False)
        self.run(f"{self.button(label)}.click()")

    def resize(self, width, height):
        size = {"width": width, "height": height, "deviceScaleFactor": 1, "mobile": False}
        self.call("Emulation.setDeviceMetricsOverride", **size)

    def drag(self, selector, across=0, down=0, button="left", pointer="mouse"):
        """Drags from an element's middle, and waits for the page to draw what came of it."""
        box = self.run(f"document.querySelector({selector!r}).getBoundingClientRect().toJSON()")
        x, y = box["x"] + box["width"] / 2, box["y"] + box["height"] / 2
        for kind, share in [("mousePressed", 0), ("mouseMoved", 1), ("mouseReleased", 1)]:
            place = {"x": x + across * share, "y": y + down * share}
            how = {"button": button, "pointerType": pointer, "clickCount": 1}
            self.call("Input.dispatchMouseEvent", type=kind, **place, **how)
        for _ in range(2):
            self.run("new Promise(requestAnimationFrame)", awaitPromise=True)

    def choose_files(self, selector, paths):
        field = self.call("Runtime.evaluate", expression=f"document.querySelector({selector!r})")
        self.call("DOM.setFileInputFiles", files=paths, objectId=field["result"]["objectId"])


def expect(question, answer):
    """Gives the page some time to come to this answer."""
    deadline = time.monotonic() + 20
    while (seen := question()) != answer:
        assert time.monotonic() < deadline, f"expected {answer!r}, but saw {seen!r}"
        time.sleep(0.02)


class QuietHandler(http.server.SimpleHTTPRequestHandler):
    def log_message(self, *_):
        pass


@contextlib.contextmanager
def open_site():
    handler = functools.partial(QuietHandler, directory=os.environ["SITE"])
    server = http.server.ThreadingHTTPServer(("127.0.0.1", 0), handler)
    threading.Thread(target=server.serve_forever, daemon=True).start()

    program = os.environ.get("CHROME_PATH") or shutil.which("chromium") or "google-chrome"
    flags = ["--headless", "--remote-debugging-pipe"]
    if os.environ.get("STET_NO_BROWSER_SANDBOX"):
        flags.append("--no-sandbox")

    # Chromium reads from descriptor 3, and writes to 4.
    (its_input, requests), (replies, its_output) = os.pipe(), os.pipe()

    def connect():
        ends = [fcntl.fcntl(end, fcntl.F_DUPFD_CLOEXEC, 5) for end in (its_input, its_output)]
        for number, end in enumerate(ends, start=3):
            os.dup2(end, number)

    with tempfile.TemporaryDirectory(ignore_cleanup_errors=True) as profile:
        browser = subprocess.Popen(
            [program, *flags, f"--user-data-dir={profile}"],
            preexec_fn=connect,
            close_fds=False,
            stderr=subprocess.DEVNULL,
        )
        os.close(its_output)
        try:
            tab = Tab(requests, replies)
            tab.call("Page.navigate", url=f"http://127.0.0.1:{server.server_port}/")
            yield tab
        finally:
            browser.terminate()
            browser.wait()
