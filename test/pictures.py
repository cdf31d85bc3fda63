"""Reads the pictures that the page downloads, and can keep the GPU from handing one over."""
import contextlib
import os
import time

import browser

SPY = """
window.files = [];
const address_of = URL.createObjectURL;
URL.createObjectURL = file => (files.push(file), address_of(file));

window.gate = null;
const read = GPUBuffer.prototype.mapAsync;
GPUBuffer.prototype.mapAsync = async function (...args) {
  if (gate && this.size >= 1960 * 1400 * 4) {
    gate.is_reached = true;
    await gate.promise;
  }

  return read.apply(this, args);
};

window.late_frames = null;
const on_frame = requestAnimationFrame;
window.requestAnimationFrame = draw =>
  on_frame(now => late_frames ? late_frames.push(draw) : draw(now));

// A level bar's outline goes through the first place, and that of one that's turned by 15 degrees
// through the second.
window.outline_in = async file => {
  const pen = new OffscreenCanvas(1960, 1400).getContext("2d");
  pen.drawImage(await createImageBitmap(file), 0, 0);
  const is_dark = (x, y) => pen.getImageData(x * 7, y * 7, 1, 1).data[0] < 120;
  return (is_dark(170, 90) ? "level" : "") + (is_dark(166.4, 117.4) ? "turned" : "") || "blank";
};
"""


def open_lesson():
    return browser.open_lesson(SPY)


@contextlib.contextmanager
def held_up(tab):
    """No picture can come meanwhile."""
    tab.run("gate = Promise.withResolvers(); null")
    yield
    tab.run("gate.resolve(); gate = null")


@contextlib.contextmanager
def one_long_frame(tab):
    tab.run("late_frames = []")
    yield
    tab.run("late_frames.forEach(draw => requestAnimationFrame(draw)); late_frames = null")


def wait_for_read(tab):
    browser.wait_until(lambda: tab.run("gate.is_reached"), "a picture to be read")


def expect_pictures(tab, outlines):
    """Just these have come, and no other follows."""
    def count():
        return len(os.listdir(tab.downloads)) if os.path.isdir(tab.downloads) else 0

    browser.wait_until(lambda: count() >= len(outlines), f"{len(outlines)} pictures", seconds=60)
    tab.frames(10)
    time.sleep(1)
    seen = tab.run("Promise.all(files.map(outline_in))")
    assert seen == outlines and count() == len(outlines), seen
