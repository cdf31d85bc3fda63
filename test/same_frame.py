#!/usr/bin/env python3
"""Save and the next press come within one frame, which a page test's can't."""
from pictures import expect_pictures, open_lesson

with open_lesson() as tab:
    tab.press("Trace")
    tab.click("Save", "New sheet")
    expect_pictures(tab, ["level"])
    tab.press("Fetch print 1")
    tab.click("Save", "Take home")
    expect_pictures(tab, ["level"] * 3)
    tab.press("Trace", "Start over")
    tab.click("Save", "New lesson")
    expect_pictures(tab, ["level"] * 4)
    assert tab.run("document.querySelector('.clearing button:last-child').disabled")
