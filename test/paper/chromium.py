"""Serves the built site, and drives Chromium over its DevTools pipe."""
import base64
import contextlib
import functools
import http.server
import json
import os
import shutil
import subprocess
import tempfile
import threading
import time


class QuietHandler(http.server.SimpleHTTPRequestHandler):
    def log_message(self, *_):
        pass


def find_chromium():
    names = [os.environ.get("CHROME"), os.environ.get("CHROME_PATH"), "chromium",
             "chromium-browser", "google-chrome", "chrome-headless-shell"]
    for name in filter(None, names):
        if shutil.which(name):
            return name
    raise SystemExit("This needs Chromium, on PATH or in CHROME_PATH.")


@contextlib.contextmanager
def open_tab(site):
    handler = functools.partial(QuietHandler, directory=site)
    with http.server.ThreadingHTTPServer(("127.0.0.1", 0), handler) as server, \
            tempfile.TemporaryDirectory(ignore_cleanup_errors=True) as profile:
        threading.Thread(target=server.serve_forever, daemon=True).start()
        flags = ["--headless", "--remote-debugging-pipe", "--disable-background-networking",
                 f"--user-data-dir={profile}"]
        if os.geteuid() == 0:
            flags.append("--no-sandbox")  # Chromium has none for root, in Stet's tests either.

        # Chromium takes commands on descriptor 3, and answers on 4.
        with subprocess.Popen(
            ["sh", "-c", 'exec "$@" 3<&0 4>&1 >/dev/null 2>&1', "sh", find_chromium(), *flags],
            stdin=subprocess.PIPE, stdout=subprocess.PIPE,
        ) as process:
            try:
                yield Tab(process, f"http://127.0.0.1:{server.server_port}/")
            finally:
                process.terminate()
                server.shutdown()


class Tab:
    def __init__(self, process, address):
        self.process, self.unread, self.last_id, self.session = process, b"", 0, {}
        target = self.call("Target.createTarget", url="about:blank")
        self.session = self.call("Target.attachToTarget", flatten=True, **target)
        self.call("Page.enable")
        self.address = address
        self.load()

    def receive(self):
        while b"\0" not in self.unread:
            chunk = self.process.stdout.read1(1 << 20)
            assert chunk, "Chromium has stopped"
            self.unread += chunk
        message, self.unread = self.unread.split(b"\0", 1)
        return json.loads(message)

    def call(self, method, **params):
        self.last_id += 1
        command = {"id": self.last_id, "method": method, "params": params, **self.session}
        self.process.stdin.write(json.dumps(command).encode() + b"\0")
        self.process.stdin.flush()
        while (reply := self.receive()).get("id") != self.last_id:
            pass
        assert "result" in reply, reply
        return reply["result"]

    def run(self, script):
        reply = self.call("Runtime.evaluate", expression=script, returnByValue=True)
        assert "exceptionDetails" not in reply, reply
        return reply["result"].get("value")

    def wait_for(self, selector):
        deadline = time.monotonic() + 120
        while not self.run(f"document.querySelector({json.dumps(selector)}) != null"):
            assert time.monotonic() < deadline, f"{selector} never appeared"
            time.sleep(0.05)

    def load(self):
        self.call("Page.navigate", url=self.address)
        self.wait_for(".app")

    def click(self, label):
        self.run("[...document.querySelectorAll('button, label, [role=tab]')]"
                 f".find(it => it.textContent.trim() == {json.dumps(label)}).click()")

    def print_to_pdf(self, paper):
        """The paper is upright, in inches, so only the page's own styles can turn it."""
        reply = self.call("Page.printToPDF", paperWidth=paper[0], paperHeight=paper[1],
                          preferCSSPageSize=True)
        return base64.b64decode(reply["data"])
