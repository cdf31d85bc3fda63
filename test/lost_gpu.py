#!/usr/bin/env python3
"""The GPU goes in the middle of reading a picture back, which a page test's GPU can't."""
from pictures import expect_pictures, held_up, open_lesson, wait_for_read

with open_lesson() as tab:
    tab.press("Trace")
    with held_up(tab):
        tab.press("Save")
        wait_for_read(tab)
        tab.call("Browser.crashGpuProcess")
    expect_pictures(tab, ["level"])

    tab.press("Save")
    expect_pictures(tab, ["level"] * 2)
    tab.start_over()
    tab.press("Trace", "Save")
    expect_pictures(tab, ["level"] * 3)
