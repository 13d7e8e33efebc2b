"""Drives the built site in Chromium, for the devices that Stet's page tests don't have."""
import contextlib
import fcntl
import functools
import http.server
import json
import os
import shutil
import signal
import subprocess
import tempfile
import threading


class QuietFiles(http.server.SimpleHTTPRequestHandler):
    def log_message(self, *_):
        pass


class Tab:
    def __init__(self, commands, replies, address):
        self.commands, self.replies, self.address = commands, replies, address
        self.unread = b""
        self.session = {}
        target = self.send("Target.createTarget", url="about:blank")
        self.session = self.send("Target.attachToTarget", flatten=True, **target)
        self.send("Page.enable")

    def next_message(self):
        while b"\0" not in self.unread:
            more = os.read(self.replies, 1 << 16)
            assert more, "Chromium has gone"
            self.unread += more
        message, self.unread = self.unread.split(b"\0", 1)
        return json.loads(message)

    def send(self, method, **params):
        command = {"id": 1, "method": method, "params": params, **self.session}
        os.write(self.commands, json.dumps(command).encode() + b"\0")
        while "id" not in (reply := self.next_message()):
            pass
        assert "result" in reply, reply
        return reply["result"]

    def ask(self, expression):
        """The value of some JavaScript, once the page has drawn what's happened so far."""
        drawn = "new Promise(go => requestAnimationFrame(() => requestAnimationFrame(go)))"
        reply = self.send(
            "Runtime.evaluate",
            expression=f"{drawn}.then(() => {expression})",
            awaitPromise=True,
            returnByValue=True,
        )
        assert "exceptionDetails" not in reply, reply
        return reply["result"].get("value")

    def count(self, selector):
        return self.ask(f"document.querySelectorAll({json.dumps(selector)}).length")

    def visit(self, width, height, saved=None):
        """Loads the page on a touch screen, with just this text saved."""
        self.send("Storage.clearDataForOrigin", origin=self.address, storageTypes="local_storage")
        self.send("Emulation.setTouchEmulationEnabled", enabled=True)
        self.send(
            "Emulation.setDeviceMetricsOverride",
            width=width,
            height=height,
            deviceScaleFactor=1,
            mobile=True,
        )
        self.load()
        if saved:
            self.ask(f"localStorage.setItem('pruning-the-dungeon', {json.dumps(saved)})")
            self.load()

    def load(self):
        self.send("Page.navigate", url=self.address)
        while self.next_message().get("method") != "Page.loadEventFired":
            pass
        while not self.count("main"):
            pass


@contextlib.contextmanager
def open_tab(seconds=240):
    """Serves the site that's in SITE, and gives up after so many seconds."""

    def give_up(*_):
        raise TimeoutError(f"this took over {seconds} seconds")

    signal.signal(signal.SIGALRM, give_up)
    signal.alarm(seconds)
    files = functools.partial(QuietFiles, directory=os.environ["SITE"])
    server = http.server.ThreadingHTTPServer(("127.0.0.1", 0), files)
    threading.Thread(target=server.serve_forever, daemon=True).start()

    # Chromium reads its commands from file 3, and writes its replies to file 4.
    (its_commands, commands), (replies, its_replies) = os.pipe(), os.pipe()

    def connect_pipes():
        ends = [fcntl.fcntl(end, fcntl.F_DUPFD, 5) for end in (its_commands, its_replies)]
        os.dup2(ends[0], 3)
        os.dup2(ends[1], 4)

    program = os.environ.get("CHROME_PATH") or shutil.which("chromium") or "google-chrome"
    with tempfile.TemporaryDirectory(ignore_cleanup_errors=True) as profile:
        flags = ["--headless", "--remote-debugging-pipe", f"--user-data-dir={profile}"]
        if os.geteuid() == 0:
            flags.append("--no-sandbox")  # It won't start as root without this.
        browser = subprocess.Popen(
            [program, *flags], preexec_fn=connect_pipes, close_fds=False, stderr=subprocess.DEVNULL
        )
        os.close(its_replies)
        try:
            yield Tab(commands, replies, f"http://127.0.0.1:{server.server_port}")
        finally:
            browser.terminate()
            browser.wait()
