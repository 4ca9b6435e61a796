#!/usr/bin/env python3
"""Plays the built site in Chromium, for what a page test can't do: press outside an open dialog, and
come back to a page that the browser has kept."""
import random, sys, time

sys.dont_write_bytecode = True
from harness import STRICT_SOUND, Tab, run_checks

SPEAKER = "document.querySelector('[aria-label=Mute]')"


def open_window(browser, width=1280, height=800, is_touch=False):
    return Tab(browser, "?stage=4217", (width, height), is_touch, STRICT_SOUND)


def is_paused(tab):
    return tab.has(".interval:modal")


def is_muted(tab):
    return tab.run(f"{SPEAKER}.ariaPressed") == "true"


def the_speaker_button_mutes_in_the_interval_and_the_backdrop_ends_it(browser):
    for width, height, is_touch in [(390, 800, True), (667, 320, True), (1280, 800, False)]:
        with open_window(browser, width, height, is_touch) as tab:
            tab.tap("Take the stage")
            tab.tap("Pause")
            loud_icon = tab.run(f"{SPEAKER}.innerHTML")
            for is_muting in [True, False]:
                tab.tap("Mute")
                assert is_paused(tab) and is_muted(tab) == is_muting
                assert (tab.run(f"{SPEAKER}.innerHTML") != loud_icon) == is_muting
            tab.tap_at(5, height / 2)
            assert not is_paused(tab)
            tab.wait_for("isAudible()")


def a_press_outside_the_card_mutes_on_the_speaker_and_ends_the_pause_anywhere_else(browser):
    draw, faults = random.Random(1), []
    drawn = [(draw.randint(360, 1400), draw.randint(560, 900), draw.random() < 0.5) for _ in range(3)]
    for width, height, is_touch in [(360, 560, True), (667, 320, False), *drawn]:
        with open_window(browser, width, height, is_touch) as tab:
            tab.tap("Take the stage")
            box = tab.run(f"{SPEAKER}.getBoundingClientRect().toJSON()")
            x, y = box["x"] + box["width"] / 2, box["y"] + box["height"] / 2
            on_it = [(x + draw.randint(-12, 12), y + draw.randint(-12, 12)) for _ in range(3)]

            # The last of these is on the edge of Pause, since a small window's card covers its middle.
            for place in [*on_it, (draw.randrange(width), height - 1), (x - 60, y), (x + 18, y + 48)]:
                if not is_paused(tab):
                    tab.press("p")
                    tab.settle()
                was_muted = is_muted(tab)
                tab.tap_at(*place)
                if not is_paused(tab) == (is_muted(tab) != was_muted) == (place in on_it):
                    faults.append(f"{place[0]:.0f},{place[1]:.0f} of {width}x{height}")
    assert faults == [], faults


def each_key_works_once_after_a_press_on_the_speaker_in_the_interval(browser):
    with open_window(browser) as tab:
        tab.tap("Take the stage")
        for key in ["p", "escape"]:
            tab.tap("Pause")
            tab.tap("Mute")
            tab.press("m")
            assert is_paused(tab) and not is_muted(tab)
            tab.press(key)
            tab.settle()
            assert not is_paused(tab)


# Notes the figures and her place as the page goes. A page that's loaded afresh has no note.
NOTE_THE_ACT = """
window.actNow = () => [...document.querySelectorAll('.readout')].map(it => it.textContent)
  + document.querySelector('.skater').getAttribute('transform')
for (const name of ['pagehide', 'visibilitychange']) addEventListener(name, () => window.actThen ??= actNow())
"""


def begin_an_act(tab, held=None, button="Take the stage"):
    tab.tap(button)
    tab.wait_for("document.querySelector('.pads')")
    tab.run(NOTE_THE_ACT)
    if held == "mouse":
        tab.mouse_down(640, 400)
    elif held:
        tab.set_key(held, is_down=True)
    if held:
        tab.wait_for("document.querySelector('.held')")


def come_from_another_page(tab):
    for address, arrival in [("/licenses.txt", "pre"), ("/?stage=4217", ".title")]:
        tab.visit(address)
        tab.wait_for(f"document.querySelector('{arrival}')")


def go_through_history(tab, steps, arrival):
    history = tab.call("Page.getNavigationHistory")
    tab.call("Page.navigateToHistoryEntry", entryId=history["entries"][history["currentIndex"] + steps]["id"])
    tab.wait_for(f"document.querySelector('{arrival}')")


def is_as_she_left_it(tab):
    """Whether the interval is up over an act that hasn't moved, and nothing is held after it."""
    tab.settle()
    assert tab.run("'actThen' in window"), "the browser didn't keep the page"
    if not (is_paused(tab) and tab.run("actNow() == actThen")):
        return False
    tab.tap("Skate on")
    tab.move_mouse(640, 400)
    tab.settle()
    return not tab.has(".held, .interval") and tab.has(".target")


def back_and_then_forward_finds_the_interval_up_and_nothing_held(browser):
    for key, seconds in [("left", 3), ("space", 0), (None, 0)]:
        with open_window(browser) as tab:
            come_from_another_page(tab)
            begin_an_act(tab, key)
            go_through_history(tab, -1, "pre")
            time.sleep(seconds)
            go_through_history(tab, 1, ".theater")
            assert is_as_she_left_it(tab), key


def by_going_back(tab):
    go_through_history(tab, -1, "pre")
    go_through_history(tab, 1, ".theater")


def by_going_to_another_address(tab):
    tab.visit("/icon.svg")
    tab.wait_for("!document.querySelector('.theater')")
    go_through_history(tab, -1, ".theater")


def by_opening_another_tab(tab):
    tab.browser.call("Target.createTarget", {"url": "about:blank", **tab.context})
    tab.wait_for("document.hidden")
    tab.call("Page.bringToFront")


def by_minimizing_the_window(tab):
    window = tab.call("Browser.getWindowForTarget")["windowId"]
    for state, is_hidden in [("minimized", "true"), ("normal", "false")]:
        tab.call("Browser.setWindowBounds", windowId=window, bounds={"windowState": state})
        tab.wait_for(f"document.hidden == {is_hidden}")


# Browsers differ in which events they send, as when a phone is locked, so any one has to be enough.
def by_a_lone_visibilitychange(tab):
    tab.run("document.dispatchEvent(new Event('visibilitychange', { bubbles: true }))")


def by_a_lone_pagehide(tab):
    tab.run("dispatchEvent(new PageTransitionEvent('pagehide', { persisted: true }))")


def however_she_leaves_her_act_waits_with_nothing_held(browser):
    faults = []
    for leave in [
        by_going_back, by_going_to_another_address, by_opening_another_tab, by_minimizing_the_window,
        by_a_lone_visibilitychange, by_a_lone_pagehide,
    ]:
        for held, button in [("left", "Rehearse the ending"), ("mouse", "Take the stage")]:
            with open_window(browser) as tab:
                come_from_another_page(tab)
                begin_an_act(tab, held, button)
                leave(tab)
                if not is_as_she_left_it(tab):
                    faults.append(f"{leave.__name__} with {held} held")
    assert faults == [], faults


def leaving_from_the_interval_does_not_end_it(browser):
    with open_window(browser) as tab:
        come_from_another_page(tab)
        begin_an_act(tab)
        tab.tap("Pause")
        by_going_back(tab)
        assert is_as_she_left_it(tab)


def the_understudy_skates_on_after_another_tab_has_been_in_front(browser):
    with open_window(browser) as tab:
        tab.tap("Watch the understudy")
        by_opening_another_tab(tab)
        tab.wait_for("!document.hidden")
        place = "document.querySelector('.skater').getAttribute('transform')"
        tab.wait_for(f"{place} != '{tab.run(place)}'")
        assert tab.has(".readout") and not is_paused(tab)


CHECKS = [
    the_speaker_button_mutes_in_the_interval_and_the_backdrop_ends_it,
    a_press_outside_the_card_mutes_on_the_speaker_and_ends_the_pause_anywhere_else,
    each_key_works_once_after_a_press_on_the_speaker_in_the_interval,
    back_and_then_forward_finds_the_interval_up_and_nothing_held,
    however_she_leaves_her_act_waits_with_nothing_held,
    leaving_from_the_interval_does_not_end_it,
    the_understudy_skates_on_after_another_tab_has_been_in_front,
]

if __name__ == "__main__":
    run_checks(CHECKS)
