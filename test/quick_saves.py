#!/usr/bin/env python3
"""Save is pressed again before the last picture has come."""
import contextlib

from browser import wait_until
from pictures import expect_pictures, held_up, one_long_frame, open_lesson, wait_for_read

with open_lesson() as tab:
    tab.press("Trace", "New sheet")
    tab.type("r")
    tab.press("Trace")
    with held_up(tab):
        tab.press("Save", "Save", "Fetch print 1", "Save")
    expect_pictures(tab, ["turned", "level"])
    tab.press("Save")
    expected = ["turned", "level", "level"]
    expect_pictures(tab, expected)

    # A press just before a picture comes is a repeat and one just after isn't, even in one frame.
    for is_pressed_after in [False, True]:
        with contextlib.ExitStack() as frame:
            with held_up(tab):
                tab.click("Save")
                wait_for_read(tab)
                frame.enter_context(one_long_frame(tab))
                tab.click("Save")
            wait_until(lambda: tab.run("files.length") > len(expected), "the picture")
            if is_pressed_after:
                tab.click("Save")
        expected += ["level"] * (1 + is_pressed_after)
        expect_pictures(tab, expected)
