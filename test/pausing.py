#!/usr/bin/env python3
"""Plays the built site in Chromium, for what a page test can't do: press outside an open dialog."""
import sys

sys.dont_write_bytecode = True
import sound
from sound import STRICT_BROWSER
from zoom import Phone

SPEAKER = "document.querySelector('[aria-label=Mute]')"


class Screen(Phone):
    """A window that's pressed by a finger, or else by a mouse."""

    def __init__(self, browser, width, height, is_touch):
        super().__init__(browser, width, height, STRICT_BROWSER)
        self.is_touch = is_touch

    def __enter__(self):
        super().__enter__()
        self.call("Emulation.setTouchEmulationEnabled", enabled=self.is_touch)
        return self

    def tap_at(self, x, y):
        if self.is_touch:
            return super().tap_at(x, y)
        for kind in ("mousePressed", "mouseReleased"):
            self.call("Input.dispatchMouseEvent", type=kind, x=x, y=y, button="left", clickCount=1)
        self.settle()

    def is_paused(self):
        return self.run("!!document.querySelector('.interval:modal')")

    def is_muted(self):
        return self.run(f"{SPEAKER}.ariaPressed") == "true"


def the_speaker_button_mutes_in_the_interval_and_the_backdrop_ends_it(browser):
    for width, height, is_touch in [(390, 800, True), (667, 320, True), (1280, 800, False)]:
        with Screen(browser, width, height, is_touch) as tab:
            tab.tap("Take the stage")
            tab.tap("Pause")
            loud_icon = tab.run(f"{SPEAKER}.innerHTML")
            for is_muting in [True, False]:
                tab.tap("Mute")
                assert tab.is_paused() and tab.is_muted() == is_muting
                assert (tab.run(f"{SPEAKER}.innerHTML") != loud_icon) == is_muting
            tab.tap_at(5, height / 2)
            assert not tab.is_paused()
            tab.wait_for("isAudible()")


CHECKS = [the_speaker_button_mutes_in_the_interval_and_the_backdrop_ends_it]

if __name__ == "__main__":
    sound.main(CHECKS)
