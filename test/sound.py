#!/usr/bin/env python3
"""Plays the built site in Chromium, for what a page test can't see: the state of the browser's sound."""
import fcntl, functools, http.server, json, os, shutil, subprocess, sys, tempfile, threading, time

# This runs before the page. It makes Chromium as strict as a phone, which starts or wakes its sound
# only while a press is being handled.
STRICT_BROWSER = """
const isPressed = () => window.event?.isTrusted && /click|key|pointerup|cancel/.test(window.event.type)
window.contexts = []
window.AudioContext = class extends AudioContext {
  constructor() {
    super()
    contexts.push(this)
    if (!isPressed()) this.suspend()
  }
  resume() { return isPressed() ? super.resume() : new Promise(() => {}) }
}
"""

IS_RUNNING = "contexts.length == 1 && contexts[0].state == 'running'"


class Browser:
    """Talks to Chromium's DevTools, which reads its file 3 and writes its file 4."""

    def __init__(self, path, profile):
        (its_input, self.requests), (replies, its_output) = os.pipe(), os.pipe()

        def place_pipes():
            moved = [fcntl.fcntl(end, fcntl.F_DUPFD, 10) for end in (its_input, its_output)]
            for end, number in zip(moved, (3, 4)):
                os.dup2(end, number)

        flags = ["--headless", "--no-sandbox", "--remote-debugging-pipe", f"--user-data-dir={profile}"]
        self.process = subprocess.Popen(
            [path, *flags], preexec_fn=place_pipes, close_fds=False, stderr=subprocess.DEVNULL
        )
        os.close(its_input)
        os.close(its_output)
        self.replies, self.sent = os.fdopen(replies, "rb"), 0

    def call(self, method, params, **envelope):
        self.sent += 1
        request = {"id": self.sent, "method": method, "params": params, **envelope}
        os.write(self.requests, json.dumps(request).encode() + b"\0")
        while True:
            message = json.loads(b"".join(iter(self.read_byte, b"\0")))
            if message.get("id") == self.sent:
                assert "error" not in message, message
                return message["result"]

    def read_byte(self):
        return self.replies.read(1) or sys.exit("Chromium has gone")


class Tab:
    """A phone with the title open, and nothing stored."""

    def __init__(self, browser):
        self.browser = browser

    def __enter__(self):
        self.context = self.browser.call("Target.createBrowserContext", {})
        target = self.browser.call("Target.createTarget", {"url": "about:blank", **self.context})
        self.session = self.browser.call("Target.attachToTarget", {"flatten": True, **target})
        self.call("Page.enable")
        self.call("Emulation.setDeviceMetricsOverride", width=390, height=800, deviceScaleFactor=1, mobile=True)
        self.call("Page.addScriptToEvaluateOnNewDocument", source=STRICT_BROWSER)
        self.call("Page.navigate", url=os.environ["URL"])
        self.wait_for("document.querySelector('.title')")
        return self

    def __exit__(self, *_):
        self.browser.call("Target.disposeBrowserContext", self.context)

    def call(self, method, **params):
        return self.browser.call(method, params, **self.session)

    def run(self, script):
        reply = self.call("Runtime.evaluate", expression=script, awaitPromise=True, returnByValue=True)
        assert "exceptionDetails" not in reply, reply
        return reply["result"].get("value")

    def wait_for(self, condition):
        deadline = time.monotonic() + 30
        while not self.run(f"!!({condition})"):
            assert time.monotonic() < deadline, f"never true: {condition}"
            time.sleep(0.02)

    def tap(self, label):
        button = f"[...document.querySelectorAll('button')].find(it => (it.ariaLabel ?? it.innerText) == '{label}')"
        self.wait_for(button)
        box = self.run(f"{button}.getBoundingClientRect().toJSON()")
        self.tap_at(box["x"] + box["width"] / 2, box["y"] + box["height"] / 2)

    def tap_at(self, x, y):
        self.call("Input.dispatchTouchEvent", type="touchStart", touchPoints=[{"x": x, "y": y}])
        self.call("Input.dispatchTouchEvent", type="touchEnd", touchPoints=[])


def the_tap_that_takes_the_stage_starts_the_sound(browser):
    with Tab(browser) as tab:
        assert tab.run("contexts.length") == 0
        tab.tap("Take the stage")
        tab.wait_for(IS_RUNNING)


CHECKS = [
    the_tap_that_takes_the_stage_starts_the_sound,
]


class Site(http.server.SimpleHTTPRequestHandler):
    def log_message(self, *_):
        pass


def main():
    names = [os.environ.get("CHROME"), os.environ.get("CHROME_PATH"), "chromium", "google-chrome"]
    path = next(filter(None, (name and shutil.which(name) for name in names)), None)
    if not path:
        with open(os.environ["SKIP_FILE"], "w") as reason:
            reason.write("Chromium wasn't found")
        return

    with tempfile.TemporaryDirectory(ignore_cleanup_errors=True) as profile:
        browser = Browser(path, profile)
        try:
            handler = functools.partial(Site, directory=os.environ["SITE"])
            server = http.server.ThreadingHTTPServer(("127.0.0.1", int(os.environ["PORT"])), handler)
            threading.Thread(target=server.serve_forever, daemon=True).start()
            for check in CHECKS:
                print(check.__name__.replace("_", " "), flush=True)
                check(browser)
        finally:
            browser.process.terminate()
            browser.process.wait()


if __name__ == "__main__":
    main()
