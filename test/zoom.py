#!/usr/bin/env python3
"""Pinches the built site in Chromium. In a page test, a zoom ends when the fingers lift."""
import random, sys

sys.dont_write_bytecode = True
from harness import FAST_FRAMES, Tab, run_checks

COUNT_IN_VIEW = """[...document.querySelectorAll('.stage, .toolbar button, .pad')].filter(part => {
  const box = part.getBoundingClientRect(), view = visualViewport
  const [left, top] = [box.left - view.offsetLeft, box.top - view.offsetTop]
  return box.width && left > -1 && top > -1 && left + box.width < view.width + 1 && top + box.height < view.height + 1
}).length"""


def open_phone(browser, width, height, script=""):
    return Tab(browser, "?stage=4217", (width, height), script=script)


def scale_of(tab):
    return round(tab.run("visualViewport.scale"), 3)


def zoom_to(tab, scale):
    tab.call("Emulation.setPageScaleFactor", pageScaleFactor=scale)
    tab.settle()
    assert scale_of(tab) == scale


def pinch(tab, x, y, start, end):
    """Moves two fingers, side by side about a place on the screen, from one distance apart to another.

    Chromium ignores the part of a pinch where they're less than about 125 pixels apart.
    """
    for step in range(7):
        reach, scale = (start + (end - start) * step / 6) / 2, scale_of(tab)
        fingers = [((x + way * reach) / scale, y / scale) for way in [-1, 1]]
        tab.touch("touchMove" if step else "touchStart", *fingers)
    tab.touch("touchEnd")
    tab.settle()


def is_skating(tab):
    return tab.has(".pads")


def an_act_that_begins_or_goes_on_zoomed_is_whole_after_one_pinch(browser):
    with open_phone(browser, 844, 390) as tab:
        for (x, y), button in [((260, 300), "Take the stage"), ((422, 120), "Skate on")]:
            pinch(tab, x, y, 140, 230)
            assert 1.3 < scale_of(tab) < 1.7, scale_of(tab)
            tab.tap(button)
            assert is_skating(tab)
            pinch(tab, 422, 195, 300, 60)
            assert scale_of(tab) == 1, scale_of(tab)
            tab.wait_for(f"{COUNT_IN_VIEW} == 6")
            pinch(tab, 422, 195, 60, 300)
            assert scale_of(tab) == 1 and is_skating(tab)
            tab.tap("Pause")


def a_pinch_anywhere_on_an_act_zooms_out_and_none_zooms_in(browser):
    draw, faults = random.Random(1), []
    for width, height, button in [
        (844, 390, "Take the stage"), (390, 800, "Take the stage"), (1024, 768, "Watch the understudy")
    ]:
        with open_phone(browser, width, height) as tab:
            tab.tap(button)
            # These have a finger on a button in each corner, and the others are anywhere.
            places = [(width - 180, 30), (200, height - 50), (width - 200, height - 50)]
            places += [(draw.randrange(155, width - 155), draw.randrange(5, height - 5)) for _ in range(4)]
            for x, y in places:
                zoom_to(tab, draw.choice([1.05, 1.5, 2]))
                pinch(tab, x, y, 300, 60)
                if scale_of(tab) != 1:
                    faults.append(f"trapped at {x},{y} of {width}x{height}")
                zoom_to(tab, 1)
                pinch(tab, x, y, 60, 300)
                if scale_of(tab) != 1:
                    faults.append(f"zoomed in at {x},{y} of {width}x{height}")
            assert tab.has(".readout") and not tab.has(".interval")
    assert faults == [], faults


def a_finger_steers_a_zoomed_act(browser):
    with open_phone(browser, 844, 390) as tab:
        tab.tap("Take the stage")
        tab.wait_for_the_stage()
        zoom_to(tab, 1.5)
        for x in range(200, 300, 20):
            tab.touch("touchMove" if x > 200 else "touchStart", (x, 150))
        tab.settle()
        assert tab.has(".target")


def the_review_is_pinched_larger_and_the_stage_beside_it_zooms_out(browser):
    with open_phone(browser, 844, 390, FAST_FRAMES) as tab:
        tab.tap("Rehearse the ending")
        tab.wait_for("document.querySelector('.review:not(.settling)')")
        pinch(tab, 200, 60, 140, 230)
        assert scale_of(tab) > 1.3
        pinch(tab, 710, 195, 260, 60)
        assert scale_of(tab) == 1


CHECKS = [
    an_act_that_begins_or_goes_on_zoomed_is_whole_after_one_pinch,
    a_pinch_anywhere_on_an_act_zooms_out_and_none_zooms_in,
    a_finger_steers_a_zoomed_act,
    the_review_is_pinched_larger_and_the_stage_beside_it_zooms_out,
]

if __name__ == "__main__":
    run_checks(CHECKS)
