#!/usr/bin/env python3
"""Pinches the built site in Chromium. In a page test, a zoom ends when the fingers lift."""
import sys

sys.dont_write_bytecode = True
import sound
from sound import Tab

COUNT_IN_VIEW = """[...document.querySelectorAll('.stage, .toolbar button, .pad')].filter(part => {
  const box = part.getBoundingClientRect(), view = visualViewport
  const [left, top] = [box.left - view.offsetLeft, box.top - view.offsetTop]
  return box.width && left > -1 && top > -1 && left + box.width < view.width + 1 && top + box.height < view.height + 1
}).length"""


class Phone(Tab):
    """Its places are on the screen, whatever the zoom."""

    def __init__(self, browser, width, height):
        super().__init__(browser, "", "?stage=4217")
        self.width, self.height = width, height

    def __enter__(self):
        super().__enter__()
        self.call("Emulation.setTouchEmulationEnabled", enabled=True, maxTouchPoints=5)
        self.call(
            "Emulation.setDeviceMetricsOverride", width=self.width, height=self.height, deviceScaleFactor=1, mobile=True
        )
        self.settle()
        return self

    def settle(self):
        for _ in range(3):
            self.run("new Promise(requestAnimationFrame)")

    def scale(self):
        return round(self.run("visualViewport.scale"), 3)

    def tap_at(self, x, y):
        left, top = self.run("[visualViewport.offsetLeft, visualViewport.offsetTop]")
        super().tap_at(x - left, y - top)
        self.settle()

    def pinch(self, x, y, start, end):
        """Moves two fingers, side by side about a place, from one distance apart to another."""
        for step in range(7):
            reach, scale = (start + (end - start) * step / 6) / 2, self.scale()
            fingers = [{"id": n, "x": (x + way * reach) / scale, "y": y / scale} for n, way in enumerate([-1, 1])]
            self.call("Input.dispatchTouchEvent", type="touchMove" if step else "touchStart", touchPoints=fingers)
        self.call("Input.dispatchTouchEvent", type="touchEnd", touchPoints=[])
        self.settle()

    def is_skating(self):
        return self.run("!!document.querySelector('.pads')")


def an_act_that_begins_or_goes_on_zoomed_is_whole_after_one_pinch(browser):
    with Phone(browser, 844, 390) as tab:
        for (x, y), button in [((260, 300), "Take the stage"), ((422, 120), "Skate on")]:
            tab.pinch(x, y, 140, 230)
            assert 1.3 < tab.scale() < 1.7, tab.scale()
            tab.tap(button)
            assert tab.is_skating()
            tab.pinch(422, 195, 300, 60)
            assert tab.scale() == 1, tab.scale()
            tab.wait_for(f"{COUNT_IN_VIEW} == 6")
            tab.pinch(422, 195, 60, 300)
            assert tab.scale() == 1 and tab.is_skating()
            tab.tap("Pause")


CHECKS = [an_act_that_begins_or_goes_on_zoomed_is_whole_after_one_pinch]

if __name__ == "__main__":
    sound.main(CHECKS)
