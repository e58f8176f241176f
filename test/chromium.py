"""Serves the built site from a folder, and drives a tab of Chromium, for the scripts beside this."""
import contextlib
import http.server
import json
import os
import shutil
import signal
import subprocess
import tempfile
import threading
import time

RIDE_KEY, RECORD_KEY, EVENINGS_KEY = "brass-ring-ride", "brass-ring-record", "brass-ring-evenings"


class Site(http.server.SimpleHTTPRequestHandler):
    may_copy = True

    def translate_path(self, path):
        name = path.split("?")[0]
        return os.environ["SITE"] + name.removeprefix("/fair") if name.startswith("/fair/") else ""

    def end_headers(self):
        self.send_header("Cache-Control", "no-store")
        if not Site.may_copy:
            self.send_header("Permissions-Policy", "clipboard-write=()")
        super().end_headers()

    def log_message(self, *_):
        pass


class Tab:
    def __init__(self, chromium, folder):
        self.chromium, self.folder, self.calls, self.session = chromium, folder, 0, {}
        target = self.call("Target.createTarget", url="about:blank")
        self.session = self.call("Target.attachToTarget", flatten=True, **target)
        self.call("Emulation.setFocusEmulationEnabled", enabled=True)

    def call(self, method, **params):
        self.calls += 1
        request = {"id": self.calls, "method": method, "params": params, **self.session}
        self.chromium.stdin.write(json.dumps(request).encode() + b"\0")
        self.chromium.stdin.flush()
        while True:
            message = bytearray()
            while (byte := self.chromium.stdout.read(1)) != b"\0":
                assert byte, "Chromium has gone"
                message += byte
            if (reply := json.loads(message)).get("id") == self.calls:
                return reply.get("result", {})

    # The value of some JavaScript, or None if it throws.
    def ask(self, code):
        reply = self.call("Runtime.evaluate", expression=code, userGesture=True, awaitPromise=True, returnByValue=True)
        return None if "exceptionDetails" in reply else reply.get("result", {}).get("value")

    # Waits for some JavaScript to give anything that's true, and returns that.
    def wait_for(self, code):
        for _ in range(600):
            if value := self.ask(code):
                return value
            time.sleep(0.05)
        raise AssertionError(f"never true: {code}")

    def resize(self, width, height):
        self.call("Emulation.setDeviceMetricsOverride", width=width, height=height, deviceScaleFactor=1, mobile=True)

    def click(self, label):
        self.wait_for(f"{button(label)}.click() ?? true")

    def press_enter(self):
        for kind in "keyDown", "keyUp":
            self.call("Input.dispatchKeyEvent", type=kind, key="Enter", windowsVirtualKeyCode=13, text="\r")

    def stored(self, key):
        return json.loads(self.ask(f"localStorage['{key}']") or "null")

    def put_save(self, text):
        self.ask(f"localStorage['{RIDE_KEY}'] = {json.dumps(text)}")

    # Opens a whole address, and waits for your turn, or else for whatever `until` selects.
    def load(self, address, until=".controls.ready"):
        self.call("Page.navigate", url=address)
        self.wait_for(f"document.querySelector('{until}') != null")

    def reload(self):
        self.ask("window.is_stale = true")
        self.call("Page.reload")
        self.wait_for("!window.is_stale && document.querySelector('.controls.ready') != null")

    # Opens a link to the game, and waits until the page has read it and cleared it from the address.
    def follow_link(self, query):
        self.load(self.folder + query)
        self.wait_for(f"location.href == '{self.folder}'")

    def copy_link(self):
        self.click("Copy link")
        return self.wait_for("document.querySelector('dialog [role=status]').innerText").strip()


def button(label):
    return f"[...document.querySelectorAll('button')].find(b => (b.ariaLabel ?? b.innerText) == '{label}')"


@contextlib.contextmanager
def open_tab():
    signal.signal(signal.SIGALRM, signal.default_int_handler)
    signal.alarm(240)
    server = http.server.ThreadingHTTPServer(("127.0.0.1", 0), Site)
    threading.Thread(target=server.serve_forever, daemon=True).start()
    program = os.environ.get("CHROME_PATH") or shutil.which("chromium") or "google-chrome"
    with tempfile.TemporaryDirectory(ignore_cleanup_errors=True) as profile:
        # Chromium takes its orders on descriptor 3, answers on 4, and ends when 3 is closed.
        command = ["sh", "-c", 'exec "$@" 3<&0 4>&1 >/dev/null 2>&1', "sh", program, "--headless",
                   "--no-sandbox", "--remote-debugging-pipe", f"--user-data-dir={profile}"]
        with subprocess.Popen(command, stdin=subprocess.PIPE, stdout=subprocess.PIPE) as chromium:
            try:
                yield Tab(chromium, f"http://127.0.0.1:{server.server_port}/fair/")
            finally:
                chromium.terminate()
