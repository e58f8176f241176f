#!/usr/bin/env python3
"""Copies a link from the built site in Chromium, on a small phone.

A page test can't serve the site from a folder, or have the browser refuse to copy.
"""
import http.server
import json
import os
import shutil
import signal
import subprocess
import tempfile
import threading
import time


class Site(http.server.SimpleHTTPRequestHandler):
    may_copy = True

    def translate_path(self, path):
        name = path.split("?")[0]
        return os.environ["SITE"] + name.removeprefix("/fair") if name.startswith("/fair/") else ""

    def end_headers(self):
        self.send_header("Cache-Control", "no-store")
        if not Site.may_copy:
            self.send_header("Permissions-Policy", "clipboard-write=()")
        super().end_headers()

    def log_message(self, *_):
        pass


class Tab:
    def __init__(self, chromium):
        self.chromium, self.calls, self.session = chromium, 0, {}
        target = self.call("Target.createTarget", url="about:blank")
        self.session = self.call("Target.attachToTarget", flatten=True, **target)

    def call(self, method, **params):
        self.calls += 1
        request = {"id": self.calls, "method": method, "params": params, **self.session}
        self.chromium.stdin.write(json.dumps(request).encode() + b"\0")
        self.chromium.stdin.flush()
        while True:
            message = bytearray()
            while (byte := self.chromium.stdout.read(1)) != b"\0":
                assert byte, "Chromium has gone"
                message += byte
            if (reply := json.loads(message)).get("id") == self.calls:
                return reply.get("result", {})

    # Waits for some JavaScript to give anything that's true, and returns that.
    def wait_for(self, code):
        for _ in range(300):
            reply = self.call("Runtime.evaluate", expression=code, userGesture=True, awaitPromise=True)
            if value := reply.get("result", {}).get("value"):
                return value
            time.sleep(0.1)
        raise AssertionError(f"never true: {code}")

    def click(self, label):
        buttons = "[...document.querySelectorAll('button')]"
        self.wait_for(f"{buttons}.find(b => (b.ariaLabel ?? b.innerText) == '{label}').click() ?? true")

    def visit(self, query):
        self.call("Page.navigate", url=FOLDER + query)
        self.wait_for(f"location.href == '{FOLDER}'")

    def copy_link(self):
        self.click("Copy link")
        return self.wait_for("document.querySelector('dialog [role=status]').innerText").strip()


def check(tab):
    tab.call("Emulation.setDeviceMetricsOverride", width=320, height=600, deviceScaleFactor=1, mobile=True)
    tab.call("Emulation.setFocusEmulationEnabled", enabled=True)
    tab.visit("?ticket=3&from=mail")
    tab.click("Peek")
    tab.click("New ride")
    assert tab.copy_link() == "Link copied."
    tab.call("Browser.setPermission", permission={"name": "clipboard-read"}, setting="granted")
    assert tab.wait_for("navigator.clipboard.readText()") == FOLDER + "?ticket=3"

    # This link has to wait at the booth, which is then at its fullest.
    Site.may_copy = False
    tab.visit("?evening=3")
    words = tab.copy_link()
    assert words.endswith(f"\n{FOLDER}?ticket=3") and "Link copied." not in words, words
    tab.wait_for("""{
      const booth = document.querySelector('dialog'), box = booth.getBoundingClientRect()
      booth.scrollWidth <= booth.clientWidth && box.left >= 0 && box.right <= 320 && box.top >= 0 && box.bottom <= 600
    }""")


signal.signal(signal.SIGALRM, signal.default_int_handler)
signal.alarm(120)
server = http.server.ThreadingHTTPServer(("127.0.0.1", 0), Site)
FOLDER = f"http://127.0.0.1:{server.server_port}/fair/"
threading.Thread(target=server.serve_forever, daemon=True).start()
program = os.environ.get("CHROME_PATH") or shutil.which("chromium") or "google-chrome"
with tempfile.TemporaryDirectory(ignore_cleanup_errors=True) as profile:
    # Chromium takes its orders on descriptor 3, answers on 4, and ends when 3 is closed.
    command = ["sh", "-c", 'exec "$@" 3<&0 4>&1 >/dev/null 2>&1', "sh", program, "--headless",
               "--no-sandbox", "--remote-debugging-pipe", f"--user-data-dir={profile}"]
    with subprocess.Popen(command, stdin=subprocess.PIPE, stdout=subprocess.PIPE) as chromium:
        try:
            check(Tab(chromium))
        finally:
            chromium.terminate()
