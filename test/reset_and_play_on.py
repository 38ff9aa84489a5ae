#!/usr/bin/env -S python3 -B
"""The browser's graphics are reset behind How to play, and again while the herd walks."""
from helpers.chromium import open_page

# An animal's legs depend on how far it has walked, so this leaves out the shore.
EAST_OF_SHORE = "digestOf(pixelsOf(valley, 500))"

with open_page() as tab:
    unplanted = tab.run(EAST_OF_SHORE)
    tab.drag((8, 8), (12, 8))
    assert tab.text(".seeds b") == "88"
    tab.click("How to play")

    # There are three portraits, the valley and seven tools.
    before = tab.pictures()
    assert len(before) == 11 and 0 not in before, before
    tab.reset_graphics()
    assert tab.pictures() == before, f"{before} became {tab.pictures()}"

    tab.click("Close")
    tab.click("Undo")
    assert tab.text(".seeds b") == "100" and tab.run(EAST_OF_SHORE) == unplanted

    tab.click("Call the herd")
    tab.reset_graphics()
    assert not tab.can_smear()
    tab.click("Fast")
    tab.wait_until("document.body.innerText.includes('Next season')")
    assert tab.text(".tally").split()[:4] == ["mouthfuls", "160", "steps", "139"]
    assert "You earn 106 seeds." in tab.text(".verdict")
    tab.click("Replan")
    assert tab.run(EAST_OF_SHORE) == unplanted
