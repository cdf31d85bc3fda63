#!/usr/bin/env python3
"""The mouse is let go while the browser asks about leaving, and the pupil stays.

A page test can't do this, since its tab always agrees to leave.
"""
from browser import open_lesson, wait_until


def let_go_unheard(tab, x, y):
    tab.mouse("mousePressed", x, y, buttons=1)
    tab.frames()
    tab.events.clear()
    tab.post("Page.reload")
    while "Page.javascriptDialogOpening" not in tab.events:
        tab.receive()
    tab.mouse("mouseReleased", x, y)
    tab.call("Page.handleJavaScriptDialog", accept=False)
    tab.frames()


with open_lesson() as tab:
    tab.press("Trace", "Shaker")
    for x in [30, 250]:
        tab.mouse("mousePressed", x, 60, buttons=1)
        tab.frames(10)
        tab.mouse("mouseReleased", x, 60)

    for tool in ["Rose", "Shaker"]:
        tab.press(tool)
        let_go_unheard(tab, 30, 60)
        before = tab.figures()
        tab.frames()
        assert tab.figures() == before, f"{tool} works on before the mouse moves"
        tab.mouse("mouseMoved", 250, 60)
        tab.frames()
        assert tab.figures() == before, f"{tool} follows the mouse"

        tab.mouse("mousePressed", 250, 60, buttons=1)
        wait_until(lambda: tab.figures() != before, "a new press to work")
        tab.mouse("mouseReleased", 250, 60)
