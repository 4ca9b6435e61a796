#!/usr/bin/env python3
"""Plays the built site in Chromium, with its real storage holding twenty of the longest acts."""
import base64, json, struct, sys

sys.dont_write_bytecode = True
from harness import FAST_FRAMES, Tab, run_checks

LISTED = "[...document.querySelectorAll('.your-stages li')].map(it => it.textContent)"


def longest_act(stage):
    """Three minutes, with a pass every half second. This is also the format that's been released."""
    ticks = range(3 * 60 * 60 + 1)
    poses = b"".join(struct.pack(">HHBB", 100 + tick % 800, 540, 0, 200) for tick in ticks)
    cheers = [{"tick": tick, "applause": tick // 3} for tick in ticks[30::30]]
    booking = {"stage": stage, "bill": "evening"}
    return json.dumps({"booking": booking, "score": 5600, "poses": base64.b64encode(poses).decode(), "cheers": cheers})


def open_with_twenty(tab, query):
    kept = "\n".join(longest_act(stage) for stage in range(1, 21))
    tab.run(f"localStorage.ghosts = {json.dumps(kept)}; localStorage.is_muted = true")
    tab.visit(f"/{query}")
    tab.wait_for(f"{LISTED}.length == 20")
    print(f"  the title was up in {tab.run('performance.now()'):.0f} ms", flush=True)


def finish_an_act(tab):
    tab.tap("Take the stage")
    for waiting in range(16, -1, -1):
        tab.wait_for(f"document.querySelectorAll('.tally dd')[1]?.textContent <= {waiting}")
    tab.wait_for("document.querySelector('.review:not(.settling)')")
    print(f"  the longest frame took {tab.run('longestFrame'):.0f} ms", flush=True)
    return tab.run("document.querySelector('.race').textContent")


def listed_after_reload(tab):
    tab.visit("/")
    tab.wait_for(f"{LISTED}.length")
    return tab.run(LISTED)


def a_new_stage_is_saved_and_pushes_out_the_stalest(browser):
    with Tab(browser, script=FAST_FRAMES) as tab:
        open_with_twenty(tab, "?stage=4217")
        assert finish_an_act(tab) == "Your ghost will skate here next time"
        earlier = [f"Stage {stage} · Evening show 5,600" for stage in range(1, 20)]
        assert listed_after_reload(tab) == ["Stage 4217 · Evening show 500"] + earlier


def the_longest_ghost_is_raced_and_stays(browser):
    with Tab(browser, script=FAST_FRAMES) as tab:
        open_with_twenty(tab, "?stage=20")
        assert finish_an_act(tab) == "5,100 behind your ghost"
        assert listed_after_reload(tab) == [f"Stage {stage} · Evening show 5,600" for stage in [20, *range(1, 20)]]


if __name__ == "__main__":
    run_checks([a_new_stage_is_saved_and_pushes_out_the_stalest, the_longest_ghost_is_raced_and_stays])
