#!/usr/bin/env python3
"""Save is pressed again before the last picture has come."""
from pictures import expect_pictures, held_up, open_lesson

with open_lesson() as tab:
    tab.press("Trace", "New sheet")
    tab.type("r")
    tab.press("Trace")
    with held_up(tab):
        tab.press("Save", "Save", "Fetch print 1", "Save")
    expect_pictures(tab, ["turned", "level"])
    tab.press("Save")
    expect_pictures(tab, ["turned", "level", "level"])
