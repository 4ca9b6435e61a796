#!/usr/bin/env python3
"""Plays the built site in Chromium, for what a page test can't do: press outside an open dialog, and
come back to a page that the browser has kept."""
import random, sys, time

sys.dont_write_bytecode = True
import sound
from sound import STRICT_BROWSER
from zoom import Phone

SPEAKER = "document.querySelector('[aria-label=Mute]')"


class Screen(Phone):
    """A window that's pressed by a finger, or else by a mouse."""

    def __init__(self, browser, width, height, is_touch):
        super().__init__(browser, width, height, STRICT_BROWSER)
        self.is_touch = is_touch

    def __enter__(self):
        super().__enter__()
        self.call("Emulation.setTouchEmulationEnabled", enabled=self.is_touch)
        return self

    def tap_at(self, x, y):
        if self.is_touch:
            return super().tap_at(x, y)
        self.call("Input.dispatchMouseEvent", type="mouseMoved", x=x, y=y)
        for kind in ("mousePressed", "mouseReleased"):
            self.call("Input.dispatchMouseEvent", type=kind, x=x, y=y, button="left", clickCount=1)
        self.settle()

    def is_paused(self):
        return self.run("!!document.querySelector('.interval:modal')")

    def is_muted(self):
        return self.run(f"{SPEAKER}.ariaPressed") == "true"


def the_speaker_button_mutes_in_the_interval_and_the_backdrop_ends_it(browser):
    for width, height, is_touch in [(390, 800, True), (667, 320, True), (1280, 800, False)]:
        with Screen(browser, width, height, is_touch) as tab:
            tab.tap("Take the stage")
            tab.tap("Pause")
            loud_icon = tab.run(f"{SPEAKER}.innerHTML")
            for is_muting in [True, False]:
                tab.tap("Mute")
                assert tab.is_paused() and tab.is_muted() == is_muting
                assert (tab.run(f"{SPEAKER}.innerHTML") != loud_icon) == is_muting
            tab.tap_at(5, height / 2)
            assert not tab.is_paused()
            tab.wait_for("isAudible()")


def a_press_outside_the_card_mutes_on_the_speaker_and_ends_the_pause_anywhere_else(browser):
    draw, faults = random.Random(1), []
    drawn = [(draw.randint(360, 1400), draw.randint(560, 900), draw.random() < 0.5) for _ in range(3)]
    for width, height, is_touch in [(360, 560, True), (667, 320, False), *drawn]:
        with Screen(browser, width, height, is_touch) as tab:
            tab.tap("Take the stage")
            box = tab.run(f"{SPEAKER}.getBoundingClientRect().toJSON()")
            x, y = box["x"] + box["width"] / 2, box["y"] + box["height"] / 2
            on_it = [(x + draw.randint(-12, 12), y + draw.randint(-12, 12)) for _ in range(3)]

            # The last of these is on the edge of Pause, since a small window's card covers its middle.
            for place in [*on_it, (draw.randrange(width), height - 1), (x - 60, y), (x + 18, y + 48)]:
                if not tab.is_paused():
                    tab.press("p", "KeyP", 80)
                    tab.settle()
                was_muted = tab.is_muted()
                tab.tap_at(*place)
                if not tab.is_paused() == (tab.is_muted() != was_muted) == (place in on_it):
                    faults.append(f"{place[0]:.0f},{place[1]:.0f} of {width}x{height}")
    assert faults == [], faults


def each_key_works_once_after_a_press_on_the_speaker_in_the_interval(browser):
    with Screen(browser, 1280, 800, False) as tab:
        tab.tap("Take the stage")
        for key in [("p", "KeyP", 80), ("Escape", "Escape", 27)]:
            tab.tap("Pause")
            tab.tap("Mute")
            tab.press("m", "KeyM", 77)
            assert tab.is_paused() and not tab.is_muted()
            tab.press(*key)
            tab.settle()
            assert not tab.is_paused()


KEYS = {"left": ("ArrowLeft", "ArrowLeft", 37), "hook": (" ", "Space", 32)}

# Notes the figures and her place as the page goes. A page that's loaded afresh has no note.
NOTE_THE_ACT = """
window.actNow = () => [...document.querySelectorAll('.readout')].map(it => it.textContent)
  + document.querySelector('.skater').getAttribute('transform')
for (const name of ['pagehide', 'visibilitychange']) addEventListener(name, () => window.actThen ??= actNow())
"""


def begin_an_act(tab, held=None, button="Take the stage"):
    tab.tap(button)
    tab.wait_for("document.querySelector('.pads')")
    tab.run(NOTE_THE_ACT)
    if held in KEYS:
        name, code, number = KEYS[held]
        tab.call("Input.dispatchKeyEvent", type="rawKeyDown", key=name, code=code, windowsVirtualKeyCode=number)
    elif held == "mouse":
        tab.call("Input.dispatchMouseEvent", type="mousePressed", x=640, y=400, button="left", clickCount=1)
    if held:
        tab.wait_for("document.querySelector('.held')")


def come_from_another_page(tab):
    for address, arrival in [("/licenses.txt", "pre"), ("/?stage=4217", ".title")]:
        tab.call("Page.navigate", url=tab.browser.site + address)
        tab.wait_for(f"document.querySelector('{arrival}')")


def go_through_history(tab, steps, arrival):
    history = tab.call("Page.getNavigationHistory")
    tab.call("Page.navigateToHistoryEntry", entryId=history["entries"][history["currentIndex"] + steps]["id"])
    tab.wait_for(f"document.querySelector('{arrival}')")


def is_as_she_left_it(tab):
    """Whether the interval is up over an act that hasn't moved, and nothing is held after it."""
    tab.settle()
    assert tab.run("'actThen' in window"), "the browser didn't keep the page"
    if not (tab.is_paused() and tab.run("actNow() == actThen")):
        return False
    tab.tap("Skate on")
    tab.call("Input.dispatchMouseEvent", type="mouseMoved", x=640, y=400)
    tab.settle()
    return tab.run("!document.querySelector('.held, .interval') && !!document.querySelector('.target')")


def back_and_then_forward_finds_the_interval_up_and_nothing_held(browser):
    for key, seconds in [("left", 3), ("hook", 0), (None, 0)]:
        with Screen(browser, 1280, 800, False) as tab:
            come_from_another_page(tab)
            begin_an_act(tab, key)
            go_through_history(tab, -1, "pre")
            time.sleep(seconds)
            go_through_history(tab, 1, ".theater")
            assert is_as_she_left_it(tab), key


def by_going_back(tab):
    go_through_history(tab, -1, "pre")
    go_through_history(tab, 1, ".theater")


def by_going_to_another_address(tab):
    tab.call("Page.navigate", url=f"{tab.browser.site}/icon.svg")
    tab.wait_for("!document.querySelector('.theater')")
    go_through_history(tab, -1, ".theater")


def by_opening_another_tab(tab):
    tab.browser.call("Target.createTarget", {"url": "about:blank", **tab.context})
    tab.wait_for("document.hidden")
    tab.call("Page.bringToFront")


def by_minimizing_the_window(tab):
    window = tab.call("Browser.getWindowForTarget")["windowId"]
    for state, is_hidden in [("minimized", "true"), ("normal", "false")]:
        tab.call("Browser.setWindowBounds", windowId=window, bounds={"windowState": state})
        tab.wait_for(f"document.hidden == {is_hidden}")


# Browsers differ in which events they send, as when a phone is locked, so any one has to be enough.
def by_a_lone_visibilitychange(tab):
    tab.run("document.dispatchEvent(new Event('visibilitychange', { bubbles: true }))")


def by_a_lone_pagehide(tab):
    tab.run("dispatchEvent(new PageTransitionEvent('pagehide', { persisted: true }))")


def however_she_leaves_her_act_waits_with_nothing_held(browser):
    faults = []
    for leave in [
        by_going_back, by_going_to_another_address, by_opening_another_tab, by_minimizing_the_window,
        by_a_lone_visibilitychange, by_a_lone_pagehide,
    ]:
        for held, button in [("left", "Rehearse the ending"), ("mouse", "Take the stage")]:
            with Screen(browser, 1280, 800, False) as tab:
                come_from_another_page(tab)
                begin_an_act(tab, held, button)
                leave(tab)
                if not is_as_she_left_it(tab):
                    faults.append(f"{leave.__name__} with {held} held")
    assert faults == [], faults


def leaving_from_the_interval_does_not_end_it(browser):
    with Screen(browser, 1280, 800, False) as tab:
        come_from_another_page(tab)
        begin_an_act(tab)
        tab.tap("Pause")
        by_going_back(tab)
        assert is_as_she_left_it(tab)


CHECKS = [
    the_speaker_button_mutes_in_the_interval_and_the_backdrop_ends_it,
    a_press_outside_the_card_mutes_on_the_speaker_and_ends_the_pause_anywhere_else,
    each_key_works_once_after_a_press_on_the_speaker_in_the_interval,
    back_and_then_forward_finds_the_interval_up_and_nothing_held,
    however_she_leaves_her_act_waits_with_nothing_held,
    leaving_from_the_interval_does_not_end_it,
]

if __name__ == "__main__":
    sound.main(CHECKS)
