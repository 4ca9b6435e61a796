#!/usr/bin/env python3
"""Plays the built site in Chromium, for what a page test can't see: the state of the browser's sound."""
import fcntl, functools, http.server, json, os, shutil, subprocess, sys, tempfile, threading, time

# This runs before the page. It makes Chromium as strict as a phone, which starts or wakes its sound
# only while a press is being handled. It also counts the notes, and measures what comes out.
STRICT_BROWSER = """
const isPressed = () => window.event?.isTrusted && /click|key|pointerup|cancel/.test(window.event.type)
Object.assign(window, { contexts: [], notes: 0 })
window.AudioContext = class extends AudioContext {
  constructor() {
    super()
    contexts.push(this)
    this.meter = new AnalyserNode(this)
    this.meter.connect(new GainNode(this, { gain: 0 })).connect(super.destination)
    if (!isPressed()) this.suspend()
  }
  get destination() { return this.meter }
  resume() { return isPressed() ? super.resume() : new Promise(() => {}) }
}
const start = AudioScheduledSourceNode.prototype.start
AudioScheduledSourceNode.prototype.start = function (when) { notes += 1; start.call(this, when) }
window.isAudible = () => contexts.some(context => {
  const samples = new Float32Array(2048)
  context.meter.getFloatTimeDomainData(samples)
  return context.state == 'running' && samples.some(sample => sample != 0)
})
"""

REFUSALS = [
    "delete window.AudioContext",
    "window.AudioContext = class { constructor() { throw new DOMException('', 'NotSupportedError') } }",
    """window.AudioContext = class extends AudioContext {
      constructor() { super(); this.suspend() }
      get state() { return 'suspended' }
      resume() { return Promise.reject(new DOMException('', 'NotAllowedError')) }
    }""",
]

ERROR_LOG = """
window.errors = []
for (const name of ['error', 'unhandledrejection']) addEventListener(name, () => errors.push(name))
console.error = message => errors.push(`${message}`)
"""

IS_RUNNING = "contexts.length == 1 && contexts[0].state == 'running'"


class Browser:
    """Talks to Chromium's DevTools, which reads its file 3 and writes its file 4."""

    def __init__(self, path, profile, site):
        self.site = site
        (its_input, self.requests), (replies, its_output) = os.pipe(), os.pipe()

        def place_pipes():
            moved = [fcntl.fcntl(end, fcntl.F_DUPFD, 10) for end in (its_input, its_output)]
            for end, number in zip(moved, (3, 4)):
                os.dup2(end, number)

        flags = ["--headless", "--no-sandbox", "--remote-debugging-pipe", f"--user-data-dir={profile}"]
        self.process = subprocess.Popen(
            [path, *flags], preexec_fn=place_pipes, close_fds=False, stderr=subprocess.DEVNULL
        )
        os.close(its_input)
        os.close(its_output)
        self.replies, self.sent = os.fdopen(replies, "rb"), 0

    def call(self, method, params, **envelope):
        self.sent += 1
        request = {"id": self.sent, "method": method, "params": params, **envelope}
        os.write(self.requests, json.dumps(request).encode() + b"\0")
        while True:
            message = json.loads(b"".join(iter(self.read_byte, b"\0")))
            if message.get("id") == self.sent:
                assert "error" not in message, message
                return message["result"]

    def read_byte(self):
        return self.replies.read(1) or sys.exit("Chromium has gone")


class Tab:
    """A phone with the title open, and nothing stored."""

    def __init__(self, browser, audio=STRICT_BROWSER, query=""):
        self.browser, self.audio, self.query = browser, audio, query

    def __enter__(self):
        self.context = self.browser.call("Target.createBrowserContext", {})
        target = self.browser.call("Target.createTarget", {"url": "about:blank", **self.context})
        self.session = self.browser.call("Target.attachToTarget", {"flatten": True, **target})
        self.call("Page.enable")
        self.call("Emulation.setDeviceMetricsOverride", width=390, height=800, deviceScaleFactor=1, mobile=True)
        self.call("Page.addScriptToEvaluateOnNewDocument", source=ERROR_LOG + self.audio)
        self.call("Page.navigate", url=f"{self.browser.site}/{self.query}")
        self.wait_for("document.querySelector('.title')")
        return self

    def __exit__(self, *_):
        errors = self.run("errors")
        self.browser.call("Target.disposeBrowserContext", self.context)
        assert errors == [], errors

    def call(self, method, **params):
        return self.browser.call(method, params, **self.session)

    def run(self, script):
        reply = self.call("Runtime.evaluate", expression=script, awaitPromise=True, returnByValue=True)
        assert "exceptionDetails" not in reply, reply
        return reply["result"].get("value")

    def wait_for(self, condition):
        deadline = time.monotonic() + 30
        while not self.run(f"!!({condition})"):
            assert time.monotonic() < deadline, f"never true: {condition}"
            time.sleep(0.02)

    def tap(self, label):
        button = f"[...document.querySelectorAll('button')].find(it => (it.ariaLabel ?? it.innerText) == '{label}')"
        self.wait_for(button)
        box = self.run(f"{button}.getBoundingClientRect().toJSON()")
        self.tap_at(box["x"] + box["width"] / 2, box["y"] + box["height"] / 2)

    def tap_at(self, x, y):
        self.call("Input.dispatchTouchEvent", type="touchStart", touchPoints=[{"x": x, "y": y}])
        self.call("Input.dispatchTouchEvent", type="touchEnd", touchPoints=[])

    def press(self, key, code, number):
        for kind in ("rawKeyDown", "keyUp"):
            self.call("Input.dispatchKeyEvent", type=kind, key=key, code=code, windowsVirtualKeyCode=number)

    def pause_and_stop_the_sound(self):
        self.tap("Pause")
        self.wait_for("document.querySelector('.interval')")
        self.run("contexts[0].suspend()")


def the_tap_that_takes_the_stage_starts_the_sound(browser):
    with Tab(browser) as tab:
        assert tab.run("contexts.length") == 0
        tab.tap("Take the stage")
        tab.wait_for(IS_RUNNING)


def each_press_that_ends_a_pause_wakes_the_sound(browser):
    with Tab(browser) as tab:
        tab.tap("Take the stage")
        for go_on in [
            lambda: tab.tap("Skate on"),
            lambda: tab.tap("Start a new act"),
            lambda: tab.tap_at(5, 400),
            lambda: tab.press("p", "KeyP", 80),
            lambda: tab.press("Escape", "Escape", 27),
        ]:
            tab.pause_and_stop_the_sound()
            go_on()
            tab.wait_for(IS_RUNNING)


def a_muted_page_starts_no_sound_until_the_press_that_unmutes_it(browser):
    for unmute in [lambda tab: tab.tap("Mute"), lambda tab: tab.press("m", "KeyM", 77)]:
        with Tab(browser) as tab:
            for label in ["Mute", "Watch the understudy", "Pause", "Skate on"]:
                tab.tap(label)
            tab.wait_for("document.querySelector('.star')")
            assert tab.run("contexts.length") == 0
            unmute(tab)
            tab.wait_for(IS_RUNNING)
            tab.wait_for("isAudible()")


def muting_cuts_a_fanfare_short(browser):
    with Tab(browser) as tab:
        tab.tap("Watch the understudy")
        tab.wait_for("document.querySelector('.cheering') && isAudible()")
        tab.press("m", "KeyM", 77)

        # The meter looks back a twentieth of a second.
        tab.wait_for(f"contexts[0].currentTime > {tab.run('contexts[0].currentTime')} + 0.2")
        assert not tab.run("isAudible()")


def notes_are_not_saved_up_while_the_sound_is_stopped(browser):
    with Tab(browser) as tab:
        tab.tap("Watch the understudy")
        tab.wait_for(IS_RUNNING)
        notes = tab.run("contexts[0].suspend().then(() => notes)")
        tab.wait_for("document.querySelector('.cheering')")
        assert tab.run("notes") == notes


def the_act_plays_on_if_sound_is_refused(browser):
    for refusal in REFUSALS:
        with Tab(browser, refusal) as tab:
            for label in ["Watch the understudy", "Pause", "Skate on"]:
                tab.tap(label)
            tab.wait_for("document.querySelector('.star')")


CHECKS = [
    the_tap_that_takes_the_stage_starts_the_sound,
    each_press_that_ends_a_pause_wakes_the_sound,
    a_muted_page_starts_no_sound_until_the_press_that_unmutes_it,
    muting_cuts_a_fanfare_short,
    notes_are_not_saved_up_while_the_sound_is_stopped,
    the_act_plays_on_if_sound_is_refused,
]


class Site(http.server.SimpleHTTPRequestHandler):
    def log_message(self, *_):
        pass


def main(checks):
    names = [os.environ.get("CHROME"), os.environ.get("CHROME_PATH"), "chromium", "google-chrome"]
    path = next(filter(None, (name and shutil.which(name) for name in names)), None)
    if not path:
        with open(os.environ["SKIP_FILE"], "w") as reason:
            reason.write("Chromium wasn't found")
        return

    handler = functools.partial(Site, directory=os.environ["SITE"])
    server = http.server.ThreadingHTTPServer(("127.0.0.1", 0), handler)
    threading.Thread(target=server.serve_forever, daemon=True).start()
    with tempfile.TemporaryDirectory(ignore_cleanup_errors=True) as profile:
        browser = Browser(path, profile, f"http://127.0.0.1:{server.server_port}")
        try:
            for check in checks:
                print(check.__name__.replace("_", " "), flush=True)
                check(browser)
        finally:
            browser.process.terminate()
            browser.process.wait()


if __name__ == "__main__":
    main(CHECKS)
