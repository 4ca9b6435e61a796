"""What the scripts in this folder share: Chromium, a tab to play the built site in, and a runner.

This file has no #! line, so `stet test` doesn't take it for a script. No script imports another.
"""
import fcntl, functools, http.server, json, os, shutil, subprocess, sys, tempfile, threading, time

# Each key's `key`, `code` and Windows number, which DevTools needs all of.
KEYS = {
    "escape": ("Escape", "Escape", 27),
    "space": (" ", "Space", 32),
    "left": ("ArrowLeft", "ArrowLeft", 37),
    "m": ("m", "KeyM", 77),
    "p": ("p", "KeyP", 80),
}

# The next three are JavaScript that runs before the page. Every tab has this one.
ERROR_LOG = """
window.errors = []
for (const name of ['error', 'unhandledrejection']) addEventListener(name, () => errors.push(name))
console.error = message => errors.push(`${message}`)
"""

# Makes Chromium as strict as a phone, which starts or wakes its sound only while a press is being
# handled. It also counts the notes, and measures what comes out.
STRICT_SOUND = """
const isPressed = () => window.event?.isTrusted && /click|key|pointerup|cancel/.test(window.event.type)
Object.assign(window, { contexts: [], notes: 0 })
window.AudioContext = class extends AudioContext {
  constructor() {
    super()
    contexts.push(this)
    this.meter = new AnalyserNode(this)
    this.meter.connect(new GainNode(this, { gain: 0 })).connect(super.destination)
    if (!isPressed()) this.suspend()
  }
  get destination() { return this.meter }
  resume() { return isPressed() ? super.resume() : new Promise(() => {}) }
}
const start = AudioScheduledSourceNode.prototype.start
AudioScheduledSourceNode.prototype.start = function (when) { notes += 1; start.call(this, when) }
window.isAudible = () => contexts.some(context => {
  const samples = new Float32Array(2048)
  context.meter.getFloatTimeDomainData(samples)
  return context.state == 'running' && samples.some(sample => sample != 0)
})
"""

# Each frame is a tenth of a second of the act, and comes as soon as it can. The slowest is noted.
FAST_FRAMES = """
let now = 0
window.longestFrame = 0
window.requestAnimationFrame = draw => setTimeout(() => {
  const start = performance.now()
  draw(now += 100)
  setTimeout(() => longestFrame = Math.max(longestFrame, performance.now() - start))
})
window.cancelAnimationFrame = clearTimeout
"""


class Browser:
    """Talks to Chromium's DevTools, which reads its file 3 and writes its file 4."""

    def __init__(self, path, profile, site):
        self.site = site
        (its_input, self.requests), (replies, its_output) = os.pipe(), os.pipe()

        def place_pipes():
            moved = [fcntl.fcntl(end, fcntl.F_DUPFD, 10) for end in (its_input, its_output)]
            for end, number in zip(moved, (3, 4)):
                os.dup2(end, number)

        flags = ["--headless", "--no-sandbox", "--remote-debugging-pipe", f"--user-data-dir={profile}"]
        self.process = subprocess.Popen(
            [path, *flags], preexec_fn=place_pipes, close_fds=False, stderr=subprocess.DEVNULL
        )
        os.close(its_input)
        os.close(its_output)
        self.replies, self.sent = os.fdopen(replies, "rb"), 0

    def call(self, method, params, **envelope):
        self.sent += 1
        request = {"id": self.sent, "method": method, "params": params, **envelope}
        os.write(self.requests, json.dumps(request).encode() + b"\0")
        while True:
            message = json.loads(b"".join(iter(self.read_byte, b"\0")))
            if message.get("id") == self.sent:
                assert "error" not in message, message
                return message["result"]

    def read_byte(self):
        return self.replies.read(1) or sys.exit("Chromium has gone")


class Tab:
    """A window with the title open and nothing stored, which is pressed by a finger or by a mouse.

    `query` ends the page's address, and `script` is JavaScript to run before the page.
    """

    def __init__(self, browser, query="", size=(390, 800), is_touch=True, script=""):
        self.browser, self.query, self.size, self.is_touch, self.script = browser, query, size, is_touch, script

    def __enter__(self):
        self.context = self.browser.call("Target.createBrowserContext", {})
        target = self.browser.call("Target.createTarget", {"url": "about:blank", **self.context})
        self.session = self.browser.call("Target.attachToTarget", {"flatten": True, **target})
        width, height = self.size
        self.call("Page.enable")
        self.call(
            "Emulation.setDeviceMetricsOverride", width=width, height=height, deviceScaleFactor=1, mobile=self.is_touch
        )
        self.call("Page.addScriptToEvaluateOnNewDocument", source=ERROR_LOG + self.script)
        self.visit(f"/{self.query}")
        self.wait_for("document.querySelector('.title')")

        # The touch screen comes after the page has loaded, so the page can't count on knowing of it.
        self.call("Emulation.setTouchEmulationEnabled", enabled=self.is_touch, maxTouchPoints=5)
        self.settle()
        return self

    def __exit__(self, *_):
        errors = self.run("errors")
        self.browser.call("Target.disposeBrowserContext", self.context)
        assert errors == [], errors

    def call(self, method, **params):
        return self.browser.call(method, params, **self.session)

    def visit(self, address):
        self.call("Page.navigate", url=self.browser.site + address)

    def run(self, script):
        reply = self.call("Runtime.evaluate", expression=script, awaitPromise=True, returnByValue=True)
        assert "exceptionDetails" not in reply, reply
        return reply["result"].get("value")

    def has(self, selector):
        return self.run(f"!!document.querySelector('{selector}')")

    def wait_for(self, condition):
        deadline = time.monotonic() + 30
        while not self.run(f"!!({condition})"):
            assert time.monotonic() < deadline, f"never true: {condition}"
            time.sleep(0.02)

    def settle(self):
        """Gives the page three frames to draw what has just been done."""
        for _ in range(3):
            self.run("new Promise(requestAnimationFrame)")

    def wait_for_the_stage(self):
        """Waits out the half second in which the stage slides over a wide window, as an act begins."""
        self.wait_for("document.querySelector('.stage').offsetLeft == 0")

    def tap(self, label):
        button = f"[...document.querySelectorAll('button')].find(it => (it.ariaLabel ?? it.innerText) == '{label}')"
        self.wait_for(button)
        box = self.run(f"{button}.getBoundingClientRect().toJSON()")
        self.tap_at(box["x"] + box["width"] / 2, box["y"] + box["height"] / 2)

    def tap_at(self, x, y):
        """Taps or clicks a place on the page, wherever a zoom has put that on the screen."""
        left, top = self.run("[visualViewport.offsetLeft, visualViewport.offsetTop]")
        x, y = x - left, y - top
        if self.is_touch:
            self.touch("touchStart", (x, y))
            self.touch("touchEnd")
        else:
            self.move_mouse(x, y)
            self.mouse_down(x, y)
            self.mouse_up(x, y)
        self.settle()

    def touch(self, kind, *places):
        """Sends a touch event, with a place for each finger that's down."""
        fingers = [{"id": n, "x": x, "y": y} for n, (x, y) in enumerate(places)]
        self.call("Input.dispatchTouchEvent", type=kind, touchPoints=fingers)

    def move_mouse(self, x, y, held="none"):
        self.call("Input.dispatchMouseEvent", type="mouseMoved", x=x, y=y, button=held)

    def mouse_down(self, x, y, button="left"):
        self.call("Input.dispatchMouseEvent", type="mousePressed", x=x, y=y, button=button, clickCount=1)

    def mouse_up(self, x, y, button="left"):
        self.call("Input.dispatchMouseEvent", type="mouseReleased", x=x, y=y, button=button, clickCount=1)

    def set_key(self, name, is_down):
        key, code, number = KEYS[name]
        kind = "rawKeyDown" if is_down else "keyUp"
        self.call("Input.dispatchKeyEvent", type=kind, key=key, code=code, windowsVirtualKeyCode=number)

    def press(self, name):
        self.set_key(name, is_down=True)
        self.set_key(name, is_down=False)


class Site(http.server.SimpleHTTPRequestHandler):
    def log_message(self, *_):
        pass


def run_checks(checks):
    """Serves the built site, and calls each check with the same Browser."""
    names = [os.environ.get("CHROME"), os.environ.get("CHROME_PATH"), "chromium", "google-chrome"]
    path = next(filter(None, (name and shutil.which(name) for name in names)), None)
    if not path:
        with open(os.environ["SKIP_FILE"], "w") as reason:
            reason.write("Chromium wasn't found")
        return

    handler = functools.partial(Site, directory=os.environ["SITE"])
    server = http.server.ThreadingHTTPServer(("127.0.0.1", 0), handler)
    threading.Thread(target=server.serve_forever, daemon=True).start()
    with tempfile.TemporaryDirectory(ignore_cleanup_errors=True) as profile:
        browser = Browser(path, profile, f"http://127.0.0.1:{server.server_port}")
        try:
            for check in checks:
                print(check.__name__.replace("_", " "), flush=True)
                check(browser)
        finally:
            browser.process.terminate()
            browser.process.wait()
