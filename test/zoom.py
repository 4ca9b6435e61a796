#!/usr/bin/env python3
"""Pinches the built site in Chromium. In a page test, a zoom ends when the fingers lift."""
import random, sys

sys.dont_write_bytecode = True
import sound
from ghosts import FAST_FRAMES
from sound import Tab

COUNT_IN_VIEW = """[...document.querySelectorAll('.stage, .toolbar button, .pad')].filter(part => {
  const box = part.getBoundingClientRect(), view = visualViewport
  const [left, top] = [box.left - view.offsetLeft, box.top - view.offsetTop]
  return box.width && left > -1 && top > -1 && left + box.width < view.width + 1 && top + box.height < view.height + 1
}).length"""


class Phone(Tab):
    """Its places are on the screen, whatever the zoom."""

    def __init__(self, browser, width, height, script=""):
        super().__init__(browser, script, "?stage=4217")
        self.width, self.height = width, height

    def __enter__(self):
        super().__enter__()
        self.call("Emulation.setTouchEmulationEnabled", enabled=True, maxTouchPoints=5)
        self.call(
            "Emulation.setDeviceMetricsOverride", width=self.width, height=self.height, deviceScaleFactor=1, mobile=True
        )
        self.settle()
        return self

    def settle(self):
        for _ in range(3):
            self.run("new Promise(requestAnimationFrame)")

    def scale(self):
        return round(self.run("visualViewport.scale"), 3)

    def zoom_to(self, scale):
        self.call("Emulation.setPageScaleFactor", pageScaleFactor=scale)
        self.settle()
        assert self.scale() == scale

    def tap_at(self, x, y):
        left, top = self.run("[visualViewport.offsetLeft, visualViewport.offsetTop]")
        super().tap_at(x - left, y - top)
        self.settle()

    def pinch(self, x, y, start, end):
        """Moves two fingers, side by side about a place, from one distance apart to another.

        Chromium ignores the part of a pinch where they're less than about 125 pixels apart.
        """
        for step in range(7):
            reach, scale = (start + (end - start) * step / 6) / 2, self.scale()
            fingers = [{"id": n, "x": (x + way * reach) / scale, "y": y / scale} for n, way in enumerate([-1, 1])]
            self.call("Input.dispatchTouchEvent", type="touchMove" if step else "touchStart", touchPoints=fingers)
        self.call("Input.dispatchTouchEvent", type="touchEnd", touchPoints=[])
        self.settle()

    def is_skating(self):
        return self.run("!!document.querySelector('.pads')")


def an_act_that_begins_or_goes_on_zoomed_is_whole_after_one_pinch(browser):
    with Phone(browser, 844, 390) as tab:
        for (x, y), button in [((260, 300), "Take the stage"), ((422, 120), "Skate on")]:
            tab.pinch(x, y, 140, 230)
            assert 1.3 < tab.scale() < 1.7, tab.scale()
            tab.tap(button)
            assert tab.is_skating()
            tab.pinch(422, 195, 300, 60)
            assert tab.scale() == 1, tab.scale()
            tab.wait_for(f"{COUNT_IN_VIEW} == 6")
            tab.pinch(422, 195, 60, 300)
            assert tab.scale() == 1 and tab.is_skating()
            tab.tap("Pause")


def a_pinch_anywhere_on_an_act_zooms_out_and_none_zooms_in(browser):
    draw, faults = random.Random(1), []
    for width, height, button in [
        (844, 390, "Take the stage"), (390, 800, "Take the stage"), (1024, 768, "Watch the understudy")
    ]:
        with Phone(browser, width, height) as tab:
            tab.tap(button)
            # These have a finger on a button in each corner, and the others are anywhere.
            places = [(width - 180, 30), (200, height - 50), (width - 200, height - 50)]
            places += [(draw.randrange(155, width - 155), draw.randrange(5, height - 5)) for _ in range(4)]
            for x, y in places:
                tab.zoom_to(draw.choice([1.05, 1.5, 2]))
                tab.pinch(x, y, 300, 60)
                if tab.scale() != 1:
                    faults.append(f"trapped at {x},{y} of {width}x{height}")
                tab.zoom_to(1)
                tab.pinch(x, y, 60, 300)
                if tab.scale() != 1:
                    faults.append(f"zoomed in at {x},{y} of {width}x{height}")
            assert tab.run("!!document.querySelector('.readout') && !document.querySelector('.interval')")
    assert faults == [], faults


def a_finger_steers_a_zoomed_act(browser):
    with Phone(browser, 844, 390) as tab:
        tab.tap("Take the stage")
        tab.zoom_to(1.5)
        for x in range(200, 300, 20):
            kind = "touchMove" if x > 200 else "touchStart"
            tab.call("Input.dispatchTouchEvent", type=kind, touchPoints=[{"x": x, "y": 150}])
        tab.settle()
        assert tab.run("!!document.querySelector('.target')")


def the_review_is_pinched_larger_and_the_stage_beside_it_zooms_out(browser):
    with Phone(browser, 844, 390, FAST_FRAMES) as tab:
        tab.tap("Rehearse the ending")
        tab.wait_for("document.querySelector('.review:not(.settling)')")
        tab.pinch(200, 60, 140, 230)
        assert tab.scale() > 1.3
        tab.pinch(710, 195, 260, 60)
        assert tab.scale() == 1


CHECKS = [
    an_act_that_begins_or_goes_on_zoomed_is_whole_after_one_pinch,
    a_pinch_anywhere_on_an_act_zooms_out_and_none_zooms_in,
    a_finger_steers_a_zoomed_act,
    the_review_is_pinched_larger_and_the_stage_beside_it_zooms_out,
]

if __name__ == "__main__":
    sound.main(CHECKS)
