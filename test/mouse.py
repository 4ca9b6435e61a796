#!/usr/bin/env python3
"""Plays the built site in Chromium, for what a page test can't do: hold the mouse's other buttons."""
import sys

sys.dont_write_bytecode = True
from harness import Tab, run_checks

PLACE_OF = """
window.placeOf = selector => {
  const { e, f } = document.querySelector(selector).transform.baseVal[0].matrix
  return { x: e, y: f }
}
window.gap = (a, b) => Math.hypot(placeOf(a).x - placeOf(b).x, placeOf(a).y - placeOf(b).y)
"""


def only_the_left_button_holds_the_hook_and_she_follows_the_pointer_with_any(browser):
    for button in ["left", "right", "middle"]:
        with Tab(browser, "?stage=4217", (1280, 800), is_touch=False, script=PLACE_OF) as tab:
            tab.tap("Take the stage")
            tab.wait_for_the_stage()
            tab.move_mouse(300, 400)
            tab.mouse_down(300, 400, button)
            tab.settle()
            assert tab.run("placeOf('.target').x") < 0, button
            tab.move_mouse(1000, 400, held=button)
            tab.wait_for("placeOf('.target').x > 0")

            # A pad lights up while its control is held, even where the styles hide it.
            assert tab.has(".pad-hook.held") == (button == "left"), button
            if button != "left":
                tab.wait_for("gap('.skater', '.target') < 60")


if __name__ == "__main__":
    run_checks([only_the_left_button_holds_the_hook_and_she_follows_the_pointer_with_any])
