#!/usr/bin/env python3
"""Plays the built site in Chromium, for what a page test can't see: the state of the browser's sound."""
import sys

sys.dont_write_bytecode = True
from harness import STRICT_SOUND, Tab, run_checks

REFUSALS = [
    "delete window.AudioContext",
    "window.AudioContext = class { constructor() { throw new DOMException('', 'NotSupportedError') } }",
    """window.AudioContext = class extends AudioContext {
      constructor() { super(); this.suspend() }
      get state() { return 'suspended' }
      resume() { return Promise.reject(new DOMException('', 'NotAllowedError')) }
    }""",
]

IS_RUNNING = "contexts.length == 1 && contexts[0].state == 'running'"


def pause_and_stop_the_sound(tab):
    tab.tap("Pause")
    tab.wait_for("document.querySelector('.interval')")
    tab.run("contexts[0].suspend()")


def the_tap_that_takes_the_stage_starts_the_sound(browser):
    with Tab(browser, script=STRICT_SOUND) as tab:
        assert tab.run("contexts.length") == 0
        tab.tap("Take the stage")
        tab.wait_for(IS_RUNNING)


def each_press_that_ends_a_pause_wakes_the_sound(browser):
    with Tab(browser, script=STRICT_SOUND) as tab:
        tab.tap("Take the stage")
        for go_on in [
            lambda: tab.tap("Skate on"),
            lambda: tab.tap("Start a new act"),
            lambda: tab.tap_at(5, 400),
            lambda: tab.press("p"),
            lambda: tab.press("escape"),
        ]:
            pause_and_stop_the_sound(tab)
            go_on()
            tab.wait_for(IS_RUNNING)


def a_muted_page_starts_no_sound_until_the_press_that_unmutes_it(browser):
    for unmute in [lambda tab: tab.tap("Mute"), lambda tab: tab.press("m")]:
        with Tab(browser, script=STRICT_SOUND) as tab:
            for label in ["Mute", "Watch the understudy", "Pause", "Skate on"]:
                tab.tap(label)
            tab.wait_for("document.querySelector('.star')")
            assert tab.run("contexts.length") == 0
            unmute(tab)
            tab.wait_for(IS_RUNNING)
            tab.wait_for("isAudible()")


def muting_cuts_a_fanfare_short(browser):
    with Tab(browser, script=STRICT_SOUND) as tab:
        tab.tap("Watch the understudy")
        tab.wait_for("document.querySelector('.cheering') && isAudible()")
        tab.press("m")

        # The meter looks back a twentieth of a second.
        tab.wait_for(f"contexts[0].currentTime > {tab.run('contexts[0].currentTime')} + 0.2")
        assert not tab.run("isAudible()")


def notes_are_not_saved_up_while_the_sound_is_stopped(browser):
    with Tab(browser, script=STRICT_SOUND) as tab:
        tab.tap("Watch the understudy")
        tab.wait_for(IS_RUNNING)
        notes = tab.run("contexts[0].suspend().then(() => notes)")
        tab.wait_for("document.querySelector('.cheering')")
        assert tab.run("notes") == notes


def the_act_plays_on_if_sound_is_refused(browser):
    for refusal in REFUSALS:
        with Tab(browser, script=refusal) as tab:
            for label in ["Watch the understudy", "Pause", "Skate on"]:
                tab.tap(label)
            tab.wait_for("document.querySelector('.star')")


CHECKS = [
    the_tap_that_takes_the_stage_starts_the_sound,
    each_press_that_ends_a_pause_wakes_the_sound,
    a_muted_page_starts_no_sound_until_the_press_that_unmutes_it,
    muting_cuts_a_fanfare_short,
    notes_are_not_saved_up_while_the_sound_is_stopped,
    the_act_plays_on_if_sound_is_refused,
]

if __name__ == "__main__":
    run_checks(CHECKS)
