#!/usr/bin/env python3
"""Whatever comes between two Saves in one frame, each has the sheet that it was pressed for."""
import pathlib
import sys

sys.path.append(str(pathlib.Path(__file__).parent.parent / "test"))
from pictures import expect_pictures, open_lesson

# A turned outline hangs, a level one is on the bench, and the bar is turned.
CASES = [
    (["Tap the paper"], ["level"]),
    (["Trace"], ["level", "levelturned"]),
    (["New sheet"], ["level", "blank"]),
    (["Take home"], ["level", "level", "blank"]),
    (["Fetch print 1"], ["level", "turned"]),
    (["Fetch print 1", "Save", "Fetch print 1"], ["level", "turned"]),
]

with open_lesson() as tab:
    expected = []
    for between, outlines in CASES:
        tab.press("Trace", "New sheet")
        tab.type("r")
        tab.press("Trace", "Fetch print 1")
        tab.click("Save", *between, "Save")
        expected += outlines
        expect_pictures(tab, expected)
        tab.start_over()
