"""The built site in Chromium, with the real clock, workers and audio that page tests lack."""
import base64
import contextlib
import functools
import http.server
import json
import os
import subprocess
import tempfile
import threading
import time
import zlib

# The codes of two fires. The second is Supper with its top right log split in two.
SUPPER = "....bwW.." "..wwwwW.." ".wW.wwwW." "........." "........." "35"
SPLIT = SUPPER.replace("wwwW.....", "wWwW.....")

WATCH_FRAMES = """
  var longestFrame = 0, lastFrame = 0;
  requestAnimationFrame(function watch(now) {
    longestFrame = Math.max(longestFrame, now - lastFrame);
    lastFrame = now;
    requestAnimationFrame(watch);
  });
"""


class Tab:
    """Talks to Chromium by its DevTools protocol, in which a zero byte ends each message."""

    def __init__(self, browser, url):
        self.browser, self.url, self.session = browser, url, {}
        target = self.call("Target.createTarget", url="about:blank")
        self.session = self.call("Target.attachToTarget", flatten=True, **target)
        self.call("Page.enable")

    def call(self, method, **params):
        request = {"id": 1, "method": method, "params": params, **self.session}
        self.browser.stdin.write(json.dumps(request).encode() + b"\0")
        self.browser.stdin.flush()
        while True:
            reply = self.receive()
            if "id" in reply:
                assert "result" in reply, reply
                return reply["result"]

    def receive(self):
        return json.loads(b"".join(iter(lambda: self.browser.stdout.read(1) or b"\0", b"\0")))

    def run(self, script):
        answer = self.call("Runtime.evaluate", expression=script, returnByValue=True, userGesture=True)
        assert "exceptionDetails" not in answer, answer
        return answer["result"].get("value")

    def wait_until(self, condition):
        deadline = time.monotonic() + 120
        while not self.run(condition):
            assert time.monotonic() < deadline, f"this never came true: {condition}"
            time.sleep(0.02)

    def visit(self, prelude=""):
        self.call("Page.addScriptToEvaluateOnNewDocument", source=prelude)
        self.call("Page.navigate", url=self.url)
        self.wait_until("document.querySelector('canvas') !== null")

    def reload(self):
        self.run("void setTimeout(() => location.reload(), 20)")
        while self.receive().get("method") != "Page.frameNavigated":
            pass
        self.wait_until("document.querySelector('canvas') !== null")

    def text(self, selector):
        return self.run(f"document.querySelector({selector!r}).textContent")

    def click(self, selector):
        self.wait_until(f"document.querySelector({selector!r}) !== null")
        self.run(f"document.querySelector({selector!r}).click()")

    def press(self, key):
        for kind in ["keyDown", "keyUp"]:
            self.call("Input.dispatchKeyEvent", type=kind, key=key)

    def choose_log(self, column, row):
        for _ in range(45):
            if self.text(".chosen").startswith(f"Row {row}, from column {column}:"):
                return
            self.press("ArrowDown")
        raise AssertionError("no log begins there")


def sealed(text):
    return f"{text}{zlib.crc32(text.encode()):08x}"


def link_to(name, code):
    return "#" + base64.urlsafe_b64encode(sealed(f"{name}/{code}").encode()).decode().rstrip("=")


class QuietFiles(http.server.SimpleHTTPRequestHandler):
    def log_message(self, *_):
        pass


@contextlib.contextmanager
def open_tab():
    files = functools.partial(QuietFiles, directory=os.environ.get("SITE", "site/tmp/site"))
    server = http.server.ThreadingHTTPServer(("127.0.0.1", 0), files)
    threading.Thread(target=server.serve_forever, daemon=True).start()
    with tempfile.TemporaryDirectory(ignore_cleanup_errors=True) as profile:
        # Chromium reads its commands from descriptor 3, and answers on 4.
        browser = subprocess.Popen(
            ["sh", "-c", 'exec "$@" 3<&0 4>&1 >/dev/null 2>&1', "sh",
             os.environ.get("CHROME_PATH", "chromium"), "--headless", "--no-sandbox",
             "--disable-gpu", "--disable-background-networking", "--remote-debugging-pipe",
             f"--user-data-dir={profile}"],
            stdin=subprocess.PIPE, stdout=subprocess.PIPE)
        try:
            yield Tab(browser, f"http://127.0.0.1:{server.server_port}/")
        finally:
            browser.terminate()
            browser.wait()
