"""What the scripts share: serving the built page, and driving it in a real Chromium."""
import contextlib
import functools
import http.server
import json
import os
import shutil
import signal
import subprocess
import sys
import threading
import time

CHROMIUM = os.environ.get("CHROME_PATH") or shutil.which("chromium")


class Tab:
    """Drives a page by Chromium's DevTools protocol. `script` runs before the page's own."""

    def __init__(self, browser, url, script=""):
        self.browser, self.calls, self.session = browser, 0, {}
        target = self.call("Target.createTarget", url="about:blank")
        self.session = self.call("Target.attachToTarget", flatten=True, **target)
        self.call("Page.enable")
        self.call("Page.addScriptToEvaluateOnNewDocument", source=script)
        self.call("Page.navigate", url=url)

    def call(self, method, **params):
        self.calls += 1
        request = {"id": self.calls, "method": method, "params": params, **self.session}
        self.browser.stdin.write(json.dumps(request).encode() + b"\0")
        self.browser.stdin.flush()
        while True:
            reply = json.loads(b"".join(iter(self.read_byte, b"\0")))
            if reply.get("id") == self.calls:
                return reply["result"]

    def read_byte(self):
        return self.browser.stdout.read(1) or sys.exit("Chromium has gone.")

    def evaluate(self, script):
        reply = self.call("Runtime.evaluate", expression=script, returnByValue=True)
        return reply["result"].get("value")

    def wait_for(self, script):
        deadline = time.monotonic() + 60
        while not self.evaluate(f"Boolean({script})"):
            assert time.monotonic() < deadline, f"This never came true: {script}"
            time.sleep(0.05)

    def click(self, label):
        button = f"""[...document.querySelectorAll("button:enabled")]
            .find(it => it.textContent.trim() == {json.dumps(label)})"""
        self.wait_for(button)
        self.evaluate(f"{button}.click()")

    def type(self, text):
        self.wait_for('document.activeElement.matches("input")')
        self.call("Input.insertText", text=text)


@contextlib.contextmanager
def open_then_kill(profile, url, script):
    command = [CHROMIUM, "--headless", "--no-sandbox", "--disable-background-networking",
               "--remote-debugging-pipe", f"--user-data-dir={profile}", "about:blank"]
    # Chromium takes its commands on descriptor 3, and answers on 4.
    browser = subprocess.Popen(
        ["sh", "-c", 'exec "$@" 3<&0 4>&1 </dev/null >/dev/null 2>&1', "sh", *command],
        stdin=subprocess.PIPE, stdout=subprocess.PIPE, start_new_session=True)
    try:
        yield Tab(browser, url, script)
    finally:
        os.killpg(browser.pid, signal.SIGKILL)
        browser.wait()


def hand_over(tab):
    tab.click("Collect sorts")
    tab.type("otter")
    tab.click("Lock and hand over")


def start_turn(tab, name):
    tab.wait_for('document.body.textContent.includes("Start sorting")')
    tab.type(name)
    tab.click("Start sorting")


class QuietHandler(http.server.SimpleHTTPRequestHandler):
    def log_message(self, *_):
        pass


def serve_or_skip():
    """Returns the page's address. If there's no Chromium, it ends the script as skipped."""
    if not CHROMIUM:
        with open(os.environ["SKIP_FILE"], "w") as reason:
            reason.write("Chromium wasn't found.")
        sys.exit()

    handler = functools.partial(QuietHandler, directory=os.environ["SITE"])
    server = http.server.ThreadingHTTPServer(("127.0.0.1", 0), handler)
    threading.Thread(target=server.serve_forever, daemon=True).start()
    return f"http://127.0.0.1:{server.server_port}/"
