#!/usr/bin/env python3
"""Plays the built site in Chromium, and measures every sample that reaches its audio output."""
import random, sys

sys.dont_write_bytecode = True
from harness import Tab, run_checks

# This runs before the page. The sound goes to a tape, which is made as fast as it can be, and stops
# for each frame. A frame is a tenth of a second of the act, and takes `step` seconds of tape.
RECORDING_STUDIO = """
function record(seconds, step, sampleRate) {
  const tape = new OfflineAudioContext({ length: seconds * sampleRate, sampleRate })
  Object.defineProperty(tape, 'state', { value: 'running' })
  window.AudioContext = function () { return tape }

  let waiting = new Map(), requests = 0, frames = 0, recording, samples
  window.requestAnimationFrame = draw => (waiting.set(++requests, draw), requests)
  window.cancelAnimationFrame = request => waiting.delete(request)
  const roll = () => recording ? tape.resume() : recording = tape.startRendering()

  window.playUntil = async time => {
    while (frames * step < time) {
      const due = waiting
      waiting = new Map()
      due.forEach(draw => draw(frames * 100))
      await scheduler.postTask(() => {})
      const stopped = tape.suspend(++frames * step)
      roll()
      await stopped
    }
  }
  window.stopRecording = async () => { roll(); samples = (await recording).getChannelData(0) }
  window.peak = (from, to) =>
    samples.subarray(from * sampleRate, to * sampleRate).reduce((most, it) => Math.max(most, Math.abs(it)), 0)
  window.isClipped = () => samples.some((it, n) => Math.abs(it) > 0.1 && it == samples[n + 1] && it == samples[n + 2])
}
"""


class Studio(Tab):
    """A tab whose sound goes to a tape, and whose act moves only when it's told to."""

    def __init__(self, browser, query, seconds, step=0.1, rate=48000):
        super().__init__(browser, query, script=f"{RECORDING_STUDIO}record({seconds + 1}, {step}, {rate})")

    def settle(self):
        """There's nothing to wait for, since no frame comes until `play_until`."""

    def begin(self, label):
        self.tap(label)
        self.wait_for("document.querySelector('.readout')")

    def play_until(self, seconds):
        self.run(f"playUntil({seconds})")

    def peaks(self, *spans):
        """Ends the recording, and gives the largest sample between each pair of times."""
        self.run("stopRecording()")
        found = [self.run(f"peak({start}, {end})") for start, end in spans]
        print("  peaks:", *(f"{peak:.3f}" for peak in found), flush=True)
        return found

    def broken(self):
        return int(self.run("document.querySelectorAll('.tally dd')[2].textContent"))

    def is_over(self):
        return self.has(".review")


GALA = "?stage=4217&bill=gala"


def plates_that_fall_together_make_a_crash_and_not_a_blast(browser):
    with Studio(browser, GALA, 45) as tab:
        tab.begin("Rehearse the ending")
        counts = []
        for seconds in [25, 26, 45]:
            tab.play_until(seconds)
            counts.append(tab.broken())
        assert counts == [2, 15, 17] and tab.is_over()
        crash, whole = tab.peaks((25, 26), (0, 45))
        assert 0.2 <= crash < 0.7 and whole < 0.7


def a_lone_crash_keeps_its_level(browser):
    with Studio(browser, GALA, 32) as tab:
        tab.begin("Take the stage")
        tab.play_until(32)
        [crash] = tab.peaks((29, 32))
        assert 0.2 <= crash <= 0.26


def the_understudy_keeps_her_level_and_her_applause(browser):
    with Studio(browser, GALA, 125) as tab:
        tab.begin("Watch the understudy")
        tab.play_until(125)
        assert tab.run("document.querySelector('.score').textContent") == "4,890 applause"
        [loudest] = tab.peaks((0, 45))
        assert 0.25 <= loudest <= 0.31


def however_sounds_pile_up_they_stay_under_the_ceiling_and_are_not_clipped(browser):
    """A short step squeezes the act's sounds together, until dozens of every kind ring at once."""
    draw, faults = random.Random(1), []
    for label in ["Take the stage", "Rehearse the ending", "Watch the understudy"]:
        for step in [0.1, 0.03, 0.01, 0.003]:
            query = f"?stage={draw.randint(1, 999_999)}&bill={draw.choice(['matinee', 'evening', 'gala'])}"
            rate, seconds = draw.choice([44100, 48000, 96000]), 1810 * step + 4
            with Studio(browser, query, seconds, step, rate) as tab:
                tab.begin(label)
                frames = 0
                while not tab.is_over():
                    x, y, is_hooking = draw.randrange(390), draw.randrange(200, 450), draw.random() < 0.3
                    tab.move_mouse(x, y)
                    tab.set_key("space", is_down=is_hooking)
                    frames += draw.randint(10, 100)
                    tab.play_until(min(frames, 1810) * step)
                [loudest] = tab.peaks((0, seconds))
                if not 0.2 <= loudest < 0.7 or tab.run("isClipped()"):
                    faults.append((label, query, step, rate, loudest))
    assert faults == [], faults


CHECKS = [
    a_lone_crash_keeps_its_level,
    the_understudy_keeps_her_level_and_her_applause,
    plates_that_fall_together_make_a_crash_and_not_a_blast,
    however_sounds_pile_up_they_stay_under_the_ceiling_and_are_not_clipped,
]

if __name__ == "__main__":
    run_checks(CHECKS)
