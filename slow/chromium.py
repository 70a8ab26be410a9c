# Drives a headless Chromium, over the pipe that its developer tools use.
import base64
import contextlib
import json
import subprocess
import tempfile
import time

COMMAND = 'exec timeout 300 chromium --remote-debugging-pipe "$@" 3<&0 4>&1 >/dev/null 2>&1'
FLAGS = ["--headless", "--no-sandbox", "--disable-gpu", "--disable-background-networking"]


class Tab:
    def __init__(self, process):
        self.process, self.session, self.count, self.unread = process, {}, 0, b""
        target = self.call("Target.createTarget", url="about:blank")
        self.session = self.call("Target.attachToTarget", **target, flatten=True)

    def call(self, method, **params):
        self.count += 1
        message = {"id": self.count, "method": method, "params": params, **self.session}
        self.process.stdin.write(json.dumps(message).encode() + b"\0")
        self.process.stdin.flush()
        while True:
            while b"\0" not in self.unread:
                more = self.process.stdout.read1()
                assert more, "Chromium has stopped"
                self.unread += more
            text, self.unread = self.unread.split(b"\0", 1)
            if (answer := json.loads(text)).get("id") == self.count:
                return answer["result"]

    def picture(self, url):
        """A PNG of what the page shows after a second, whether or not it has loaded."""
        self.call("Page.navigate", url=url)
        time.sleep(1)
        return base64.b64decode(self.call("Page.captureScreenshot")["data"])

    def evaluate(self, script):
        return self.call("Runtime.evaluate", expression=script, awaitPromise=True)["result"]["value"]


@contextlib.contextmanager
def open_tab(*flags):
    with tempfile.TemporaryDirectory(ignore_cleanup_errors=True) as profile:
        command = ["sh", "-c", COMMAND, "sh", *FLAGS, f"--user-data-dir={profile}", *flags]

        # Chromium stops when its pipe is closed.
        with subprocess.Popen(command, stdin=subprocess.PIPE, stdout=subprocess.PIPE) as process:
            yield Tab(process)
