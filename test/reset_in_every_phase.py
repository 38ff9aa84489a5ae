#!/usr/bin/env -S python3 -B
"""A reset of the graphics changes nothing in the game, and leaves nothing undrawn.

It compares every canvas that's on the page, so a new one is covered too.
"""
import time

from helpers.chromium import open_page


def everything(tab):
    return {
        "pictures": tab.pictures(),
        "markup": tab.run("document.body.innerHTML"),
        "storage": tab.run("JSON.stringify(localStorage)"),
    }


# They ease into their poses, which takes five seconds, or two with Fast.
def let_animals_settle(tab, seconds):
    time.sleep(seconds)
    tab.wait_for_frame()


def expect_reset_to_change_nothing(tab, phase):
    let_animals_settle(tab, 2)
    before = everything(tab)
    tab.reset_graphics()
    changed = [part for part, now in everything(tab).items() if now != before[part]]
    assert not changed and 0 not in before["pictures"], f"{phase}, a reset changed the {changed}"


with open_page() as tab:
    # New ground and a new kind of plant are first drawn while the graphics are away.
    drag = ["Enter"] + ["ArrowUp"] * 5 + ["Enter"]
    tab.reset_graphics(keys=["5", *drag, "3", *drag])
    assert tab.text(".seeds b") == "56"
    tab.click("Move")
    tab.point_away()
    let_animals_settle(tab, 2)
    planted = tab.pictures()
    tab.reload()
    tab.click("Move")
    let_animals_settle(tab, 5)
    assert tab.pictures() == planted, "what was planted during a reset isn't drawn as a reload draws it"

    tab.drag((2, 10), (3, 28))
    tab.zoom_in()
    tab.click("Sedge")
    expect_reset_to_change_nothing(tab, "while planting")

    tab.click("Call the herd")
    tab.click("Fast")
    tab.click("Pause")
    tab.click("How to play")
    expect_reset_to_change_nothing(tab, "while paused")

    tab.click("Close")
    tab.click("Skip")
    expect_reset_to_change_nothing(tab, "when the season was over")
