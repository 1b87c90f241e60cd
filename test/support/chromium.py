"""Drives the built site in Chromium, for the browser settings that a page test can't change."""
import contextlib
import functools
import http.server
import json
import os
import shutil
import subprocess
import tempfile
import threading
import time


class Site(http.server.SimpleHTTPRequestHandler):
    def translate_path(self, path):
        return super().translate_path(path if "." in path else "/index.html")

    def log_message(self, *_):
        pass


class Browser:
    def __init__(self, process, origin):
        self.process, self.origin, self.last_id, self.unread = process, origin, 0, b""

    def send(self, method, params, session=None):
        self.last_id += 1
        message = {"id": self.last_id, "method": method, "params": params}
        if session:
            message["sessionId"] = session
        self.process.stdin.write(json.dumps(message).encode() + b"\0")
        self.process.stdin.flush()
        while True:
            while b"\0" not in self.unread:
                more = self.process.stdout.read1()
                assert more, "Chromium has gone"
                self.unread += more
            text, self.unread = self.unread.split(b"\0", 1)
            reply = json.loads(text)
            if reply.get("id") == self.last_id:
                assert "error" not in reply, (method, reply["error"])
                return reply["result"]

    def fresh_tab(self):
        """A tab with storage of its own."""
        return Tab(self, self.send("Target.createBrowserContext", {}))


class Tab:
    def __init__(self, browser, context):
        self.browser = browser
        target = browser.send("Target.createTarget", {"url": "about:blank", **context})
        self.session = browser.send("Target.attachToTarget", {**target, "flatten": True})["sessionId"]

    def send(self, method, **params):
        return self.browser.send(method, params, self.session)

    def set_up(self, width=1280, font=16, scheme="light", forced_colors="none", has_touch=False):
        self.send("Emulation.setTouchEmulationEnabled", enabled=has_touch)
        self.send("Emulation.setDeviceMetricsOverride", width=width, height=800, deviceScaleFactor=1, mobile=False)
        self.send("Page.setFontSizes", fontSizes={"standard": font})
        media = {"prefers-color-scheme": scheme, "forced-colors": forced_colors, "prefers-reduced-motion": "reduce"}
        self.send("Emulation.setEmulatedMedia", features=[{"name": k, "value": v} for k, v in media.items()])

    def run(self, script):
        reply = self.send("Runtime.evaluate", expression=script, returnByValue=True, awaitPromise=True)
        assert "exceptionDetails" not in reply, reply["exceptionDetails"]
        return reply["result"].get("value")

    def wait_for(self, script):
        deadline = time.monotonic() + 30
        while not self.run(f"Boolean({script})"):
            assert time.monotonic() < deadline, f"never true: {script}"
            time.sleep(0.02)

    def settle(self):
        self.run("new Promise(done => requestAnimationFrame(() => requestAnimationFrame(done)))")

    def visit(self, path):
        self.run("window.isOld = true")
        self.send("Page.navigate", url=self.browser.origin + path)
        self.wait_for("!window.isOld && document.querySelector('main')")
        self.settle()

    def click(self, *targets):
        """A target is a selector that begins with # or [, or else a control's words or label."""
        for target in targets:
            quoted = json.dumps(target)
            found = f"document.querySelector({quoted})" if target[0] in "#[" else (
                "[...document.querySelectorAll('button, a')]"
                f".findLast(it => (it.ariaLabel ?? it.textContent.trim()) == {quoted})")
            self.wait_for(found)
            self.run(f"{found}.click()")
            self.settle()


def find_chromium():
    names = [os.environ.get("CHROME"), os.environ.get("CHROME_PATH"), "chromium", "chromium-browser", "google-chrome"]
    found = next(filter(None, (name and shutil.which(name) for name in names)), None)
    assert found, "Chromium isn't on PATH, nor named by CHROME or CHROME_PATH"
    return found


@contextlib.contextmanager
def open_browser():
    handler = functools.partial(Site, directory=os.environ["SITE"])
    with http.server.ThreadingHTTPServer(("127.0.0.1", 0), handler) as server, \
            tempfile.TemporaryDirectory(ignore_cleanup_errors=True) as profile:
        threading.Thread(target=server.serve_forever, daemon=True).start()
        flags = ["--headless", "--remote-debugging-pipe", f"--user-data-dir={profile}", "--no-first-run"]
        if os.geteuid() == 0:
            flags.append("--no-sandbox")  # Chromium won't start as root with it.

        # Chromium takes its commands on descriptor 3, answers on 4, and quits when they close.
        command = ["sh", "-c", 'exec "$@" 3<&0 4>&1 </dev/null >/dev/null 2>&1', "sh", find_chromium(), *flags]
        with subprocess.Popen(command, stdin=subprocess.PIPE, stdout=subprocess.PIPE) as process:
            yield Browser(process, f"http://127.0.0.1:{server.server_port}")
        server.shutdown()
