#!/usr/bin/env python3
"""The mouse's right button works no tool.

A page test's right click is over before the next frame, so it couldn't work one anyway.
"""
from browser import open_first_screen

with open_first_screen() as tab:
    for tool in ["Rose", "Shaker"]:
        tab.press(tool)
        tab.mouse("mousePressed", 140, 100, buttons=2, button="right")
        tab.frames()
        tab.mouse("mouseReleased", 140, 100, button="right")
        tab.frames()
        assert tab.figures() == [285_000, 15_000, 0, 300_000], f"the right button works {tool}"
