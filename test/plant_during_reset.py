#!/usr/bin/env -S python3 -B
"""New ground and a new kind of plant are first drawn while the browser's graphics are away."""
from helpers.chromium import open_page

DRAG = ["Enter"] + ["ArrowUp"] * 5 + ["Enter"]

with open_page() as tab:
    tab.reset_graphics(keys=["5", *DRAG, "3", *DRAG])
    assert tab.text(".seeds b") == "56"

    # Move hides the flag, which a reload doesn't keep.
    tab.click("Move")
    tab.point_away()
    tab.let_animals_settle(5)
    planted = tab.pictures()

    tab.reload()
    tab.click("Move")
    tab.let_animals_settle(5)
    assert tab.pictures() == planted, "what was planted isn't drawn as a reload draws it"
