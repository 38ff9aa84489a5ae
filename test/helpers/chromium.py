"""Drives the built page in Chromium, with its canvases on a GPU that can be crashed."""
import contextlib
import functools
import http.server
import json
import os
import shutil
import signal
import subprocess
import tempfile
import threading
import time

FLAGS = [
    "--headless", "--remote-debugging-pipe", "--window-size=1366,900", "--no-first-run",
    "--enable-gpu", "--ignore-gpu-blocklist", "--use-angle=swiftshader", "--enable-unsafe-swiftshader",
    "--disable-gpu-process-crash-limit", "--disable-background-networking",
    # Tails then keep still, so that two pictures can be compared.
    "--force-prefers-reduced-motion",
]

# Reads a copy, since Chromium takes a canvas off the GPU if it's often read.
READ_PIXELS = """
  function pixelsOf(canvas, left = 0) {
    const pen = new OffscreenCanvas(canvas.width, canvas.height).getContext("2d", {willReadFrequently: true})
    pen.drawImage(canvas, 0, 0)
    return pen.getImageData(left, 0, canvas.width - left, canvas.height).data
  }

  function digestOf(pixels) {
    return pixels.reduce((digest, part) => (digest * 31 + part) | 0, 0)
  }
"""


class Tab:
    def __init__(self, browser):
        self.browser, self.sent, self.unread, self.session = browser, 0, b"", None
        target = self.send("Target.createTarget", url="about:blank")["targetId"]
        self.session = self.send("Target.attachToTarget", targetId=target, flatten=True)["sessionId"]
        self.send("Page.enable")
        self.send("Page.addScriptToEvaluateOnNewDocument", source=READ_PIXELS)

    def send(self, method, **params):
        self.sent += 1
        message = {"id": self.sent, "method": method, "params": params}
        if self.session and not method.startswith("Browser."):
            message["sessionId"] = self.session
        self.browser.stdin.write(json.dumps(message).encode() + b"\0")
        self.browser.stdin.flush()
        while True:
            while b"\0" not in self.unread:
                more = self.browser.stdout.read1()
                assert more, "Chromium has stopped"
                self.unread += more
            text, self.unread = self.unread.split(b"\0", 1)
            reply = json.loads(text)
            if reply.get("id") == self.sent:
                assert "error" not in reply, reply
                return reply["result"]

    def run(self, code):
        reply = self.send("Runtime.evaluate", expression=code, awaitPromise=True, returnByValue=True)
        assert "exceptionDetails" not in reply, reply
        return reply["result"].get("value")

    def wait_until(self, condition):
        deadline = time.monotonic() + 240
        while not self.run(f"Boolean({condition})"):
            assert time.monotonic() < deadline, f"gave up waiting for {condition}"
            time.sleep(0.05)

    def wait_for_frame(self):
        self.run("new Promise(done => requestAnimationFrame(() => requestAnimationFrame(done)))")

    # They ease into their poses, which takes five seconds, or two with Fast.
    def let_animals_settle(self, seconds):
        time.sleep(seconds)
        self.wait_for_frame()

    def text(self, selector):
        return self.run(f"document.querySelector({selector!r}).innerText")

    def click(self, label):
        self.run(f"""[...document.querySelectorAll("button")]
          .find(it => (it.ariaLabel ?? it.innerText.trim()) == {label!r}).click()""")
        self.wait_for_frame()

    # This is for the whole valley, which is 53 meters wide.
    def pixel_of(self, column, row):
        box = self.run("valley.getBoundingClientRect().toJSON()")
        scale = box["width"] / 53
        x, y = column + row % 2 / 2 + 3.5, row * 3**0.5 / 2 + 3
        return {"x": box["x"] + x * scale, "y": box["y"] + y * scale}

    def drag(self, start, end):
        for kind, patch in [("mousePressed", start), ("mouseMoved", end), ("mouseReleased", end)]:
            self.send("Input.dispatchMouseEvent", type=kind, button="left", **self.pixel_of(*patch))
        self.point_away()

    # The cursor goes when the pointer leaves the valley.
    def point_away(self):
        for place in [self.pixel_of(0, 0), {"x": 0, "y": 0}]:
            self.send("Input.dispatchMouseEvent", type="mouseMoved", **place)
        self.wait_for_frame()

    def zoom_in(self):
        for kind, rows in [("touchStart", [14, 18]), ("touchMove", [12, 20]), ("touchEnd", [])]:
            fingers = [{"id": id, **self.pixel_of(10, row)} for id, row in enumerate(rows)]
            self.send("Input.dispatchTouchEvent", type=kind, touchPoints=fingers)
        self.wait_until("document.querySelector('.whole-valley')")

    def reload(self):
        self.run("window.isStale = true")
        self.send("Page.reload")
        self.wait_until("window.valley && !window.isStale")
        self.wait_for_frame()

    # A digest of each canvas that's on the page, which is 0 for a blank one.
    def pictures(self):
        return self.run("[...document.querySelectorAll('canvas')].map(it => digestOf(pixelsOf(it)))")

    # Wherever a frame isn't opaque, the frames before it show through.
    def can_smear(self):
        return self.run("pixelsOf(valley).some((part, i) => i % 4 == 3 && part < 255)")

    # The keys are pressed on the valley while its canvas is lost. This returns two seconds after
    # the browser has given it back.
    def reset_graphics(self, keys=()):
        self.run(f"""
          window.isRestored = false
          valley.oncontextrestored = () => isRestored = true
          valley.oncontextlost = () => {json.dumps(keys)}.forEach(key =>
            valley.dispatchEvent(new KeyboardEvent("keydown", {{key, bubbles: true}})))
        """)
        self.send("Browser.crashGpuProcess")
        self.wait_until("isRestored")
        time.sleep(2)
        self.wait_for_frame()


class QuietHandler(http.server.SimpleHTTPRequestHandler):
    def log_message(self, *_):
        pass


def find_chromium():
    names = ["chromium", "chromium-browser", "google-chrome", "chrome"]
    found = os.environ.get("CHROME_PATH") or next(filter(None, map(shutil.which, names)), None)
    assert found, "this test needs Chromium"
    return found


@contextlib.contextmanager
def open_page():
    handler = functools.partial(QuietHandler, directory=os.environ["SITE"])
    server = http.server.ThreadingHTTPServer(("127.0.0.1", 0), handler)
    threading.Thread(target=server.serve_forever, daemon=True).start()
    with tempfile.TemporaryDirectory(ignore_cleanup_errors=True) as profile:
        # Chromium has no sandbox as root. It takes commands on descriptor 3, and answers on 4.
        flags = FLAGS + [f"--user-data-dir={profile}"] + ["--no-sandbox"] * (os.geteuid() == 0)
        browser = subprocess.Popen(
            ["sh", "-c", 'exec "$@" 3<&0 4>&1 >/dev/null 2>&1', "sh", find_chromium(), *flags],
            stdin=subprocess.PIPE, stdout=subprocess.PIPE, start_new_session=True,
        )
        try:
            tab = Tab(browser)
            tab.send("Page.navigate", url=f"http://127.0.0.1:{server.server_port}/")
            tab.wait_until("window.valley")
            tab.wait_for_frame()
            yield tab
        finally:
            os.killpg(browser.pid, signal.SIGKILL)
            browser.wait()
