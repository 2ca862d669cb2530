"""Serves the built page, and drives Chromium for the scripts beside this file."""
import functools
import http.server
import json
import os
import shutil
import subprocess
import sys
import tempfile
import threading
import time

PRESS = """label => [...document.querySelectorAll("button")]
  .find(button => (button.ariaLabel ?? button.innerText.trim()) == label).click()"""


class Browser:
    """Talks to Chromium over its debugging pipe."""

    def __init__(self, chromium, origin):
        self.chromium, self.origin = chromium, origin
        self.unread, self.calls = b"", 0

    def call(self, method, **params):
        return self.send({"method": method, "params": params})

    def send(self, message):
        self.calls += 1
        self.chromium.stdin.write(json.dumps({"id": self.calls, **message}).encode() + b"\0")
        self.chromium.stdin.flush()
        while True:
            while b"\0" not in self.unread:
                self.unread += self.chromium.stdout.read1() or sys.exit("Chromium has ended")
            text, self.unread = self.unread.split(b"\0", 1)
            reply = json.loads(text)
            if reply.get("id") == self.calls:
                return reply["result"]

    def open_blank_tab(self):
        return Tab(self, self.call("Target.createTarget", url="about:blank"))

    def open_together(self, queries, context):
        """Opens the page with each query, and waits for none before it starts the next."""
        targets = [self.call("Target.createTarget", url=f"{self.origin}/{query}", **context) for query in queries]
        return [Tab(self, target) for target in targets]


class Tab:
    def __init__(self, browser, target):
        self.browser = browser
        self.session = browser.call("Target.attachToTarget", flatten=True, **target)

    def call(self, method, **params):
        return self.browser.send({"method": method, "params": params, **self.session})

    def run(self, code):
        """Gives the value of some JavaScript, which can click a button with `press(label)`."""
        block = f"{{ const press = {PRESS}; {code} }}"
        reply = self.call("Runtime.evaluate", expression=block, awaitPromise=True, returnByValue=True)
        assert "exceptionDetails" not in reply, reply
        return reply["result"].get("value")

    def run_before_each_page(self, code):
        self.call("Page.enable")
        self.call("Page.addScriptToEvaluateOnNewDocument", source=code)

    def press(self, *labels):
        """Clicks these buttons, with no time in between for the page's timers."""
        self.run("; ".join(f"press({json.dumps(label)})" for label in labels))

    def wait_until(self, condition):
        deadline = time.monotonic() + 30
        while not self.run(condition):
            assert time.monotonic() < deadline, f"never true: {condition}"
            time.sleep(0.02)

    def wait_for(self, selector):
        self.wait_until(f"document.querySelector({json.dumps(selector)}) != null")

    def open_valley(self, letters):
        """Opens a friend's valley, with nothing saved. After these letters of its link, it's snow."""
        origin = self.browser.origin
        self.call("Storage.clearDataForOrigin", origin=origin, storageTypes="local_storage")
        self.call("Page.navigate", url=f"{origin}/?valley={letters.ljust(165, 's')}")
        self.wait_for("#board")


class Files(http.server.SimpleHTTPRequestHandler):
    def log_message(self, *_):
        pass


def run_checks(checks, set_up=lambda browser: browser.open_blank_tab()):
    """Calls each check with what `set_up` makes of the browser, which by default is one tab."""
    program = os.environ.get("CHROME_PATH") or shutil.which("chromium") or sys.exit("needs Chromium")
    files = functools.partial(Files, directory=os.environ["SITE"])
    server = http.server.ThreadingHTTPServer(("127.0.0.1", 0), files)
    threading.Thread(target=server.serve_forever, daemon=True).start()
    with tempfile.TemporaryDirectory(ignore_cleanup_errors=True) as profile:
        flags = ["--headless", "--remote-debugging-pipe", f"--user-data-dir={profile}"]
        if os.geteuid() == 0:
            flags.append("--no-sandbox")  # Chromium can't start its sandbox as root.

        # Chromium expects the pipe on descriptors 3 and 4.
        shell = ["sh", "-c", 'exec "$@" 3<&0 4>&1 </dev/null >/dev/null 2>&1', "sh"]
        pipes = {"stdin": subprocess.PIPE, "stdout": subprocess.PIPE}
        with subprocess.Popen([*shell, program, *flags], **pipes) as chromium:
            try:
                subject = set_up(Browser(chromium, f"http://127.0.0.1:{server.server_port}"))
                for check in checks:
                    check(subject)
            finally:
                chromium.terminate()
