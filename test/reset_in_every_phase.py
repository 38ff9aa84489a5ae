#!/usr/bin/env -S python3 -B
"""A reset of the graphics changes nothing in the game, and leaves nothing undrawn.

It compares every canvas that's on the page, so a new one is covered too.
"""
from helpers.chromium import open_page


def everything(tab):
    return {
        "pictures": tab.pictures(),
        "markup": tab.run("document.body.innerHTML"),
        "storage": tab.run("JSON.stringify(localStorage)"),
    }


def expect_reset_to_change_nothing(tab, phase, seconds=2):
    tab.let_animals_settle(seconds)
    before = everything(tab)
    tab.reset_graphics()
    changed = [part for part, now in everything(tab).items() if now != before[part]]
    assert not changed and 0 not in before["pictures"], f"{phase}, a reset changed the {changed}"


with open_page() as tab:
    tab.click("Move")
    tab.drag((2, 10), (3, 28))
    tab.zoom_in()
    tab.click("Sedge")
    expect_reset_to_change_nothing(tab, "while planting", seconds=5)

    tab.click("Call the herd")
    tab.click("Fast")
    tab.click("Pause")
    tab.click("How to play")
    expect_reset_to_change_nothing(tab, "while paused")

    tab.click("Close")
    tab.click("Skip")
    expect_reset_to_change_nothing(tab, "when the season was over")
