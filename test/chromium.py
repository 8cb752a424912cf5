"""Opens the built site in Chromium, for the scripts that need what test_tabs hasn't got."""
import contextlib
import functools
import http.server
import json
import os
import shutil
import subprocess
import sys
import tempfile
import threading


class Tab:
    def __init__(self, browser):
        self.browser = browser
        self.replies = b""
        self.calls = 0
        self.session = {}
        target = self.call("Target.createTarget", url="about:blank")
        self.session = self.call("Target.attachToTarget", flatten=True, **target)

    def call(self, method, **params):
        """Makes one call of Chromium's DevTools protocol, and returns its result."""
        self.calls += 1
        request = {"id": self.calls, "method": method, "params": params, **self.session}
        self.browser.stdin.write(json.dumps(request).encode() + b"\0")
        while True:
            while b"\0" not in self.replies:
                self.replies += self.browser.stdout.read(1 << 20) or sys.exit("Chromium has gone.")
            text, self.replies = self.replies.split(b"\0", 1)
            reply = json.loads(text)
            if reply.get("id") == self.calls:
                assert "error" not in reply, reply
                return reply["result"]

    def run(self, function, *arguments):
        """Calls a JavaScript function in the page, once it has been drawn and is still."""
        source = f"""(async () => {{
          do await new Promise(requestAnimationFrame)
          while (!document.querySelector("main")
            || document.getAnimations().some(it => it instanceof CSSTransition))
          return ({function})(...{json.dumps(arguments)})
        }})()"""
        reply = self.call("Runtime.evaluate", expression=source, awaitPromise=True, returnByValue=True)
        assert "exceptionDetails" not in reply, reply
        return reply["result"].get("value")

    def resize(self, width, height):
        self.call(
            "Emulation.setDeviceMetricsOverride",
            width=width, height=height, deviceScaleFactor=1, mobile=False,
        )


class QuietFiles(http.server.SimpleHTTPRequestHandler):
    def log_message(self, *_):
        pass


def find_chromium():
    named = os.environ.get("CHROME") or os.environ.get("CHROME_PATH")
    names = ["chrome-headless-shell", "chromium", "chromium-browser", "google-chrome"]
    return named or next(filter(shutil.which, names), None) or sys.exit("This needs Chromium.")


@contextlib.contextmanager
def open_tab(has_touch=False, media={}):
    """Shows the default design. `media` gives the values of media features, by their names."""
    files = functools.partial(QuietFiles, directory=os.environ["SITE"])
    server = http.server.ThreadingHTTPServer(("127.0.0.1", 0), files)
    threading.Thread(target=server.serve_forever, daemon=True).start()
    with tempfile.TemporaryDirectory(ignore_cleanup_errors=True) as profile:
        flags = ["--headless", "--disable-background-networking", f"--user-data-dir={profile}"]
        if os.environ.get("STET_NO_BROWSER_SANDBOX") == "1":
            flags.append("--no-sandbox")

        # It takes calls on descriptor 3, answers on 4, and quits once they're closed.
        piped = 'exec "$@" --remote-debugging-pipe 3<&0 4>&1 </dev/null >/dev/null 2>&1'
        command = ["sh", "-c", piped, "sh", find_chromium(), *flags]
        with subprocess.Popen(command, stdin=subprocess.PIPE, stdout=subprocess.PIPE, bufsize=0) as browser:
            tab = Tab(browser)
            features = [{"name": name, "value": value} for name, value in media.items()]
            tab.call("Emulation.setEmulatedMedia", features=features)
            tab.call("Emulation.setTouchEmulationEnabled", enabled=has_touch)
            tab.call("Page.navigate", url=f"http://127.0.0.1:{server.server_port}/")
            yield tab
