#!/usr/bin/env python3
"""Checks that the valley stays put in a Chromium whose scrollbar takes up room, which a page test's doesn't."""
import sys

sys.dont_write_bytecode = True
import driver

FRAME = "new Promise(done => requestAnimationFrame(() => requestAnimationFrame(done)))"
VALLEY = "document.querySelector('#board').getBoundingClientRect().toJSON()"


def after_a_chorus(tab, width, height):
    tab.call("Emulation.setDeviceMetricsOverride", width=width, height=height, deviceScaleFactor=1, mobile=False)
    tab.open_valley("x")
    for button in ["Your Own Valley", "Shovel", "Sound the siren", "Skip to the end"]:
        tab.press(button)
        tab.run(FRAME)


def mouse(tab, kind, valley, column, row):
    scale = valley["width"] / 1000
    x = valley["x"] + scale * (50 + 62 * column + 31 * (row % 2))
    y = valley["y"] + scale * (150 + 48 * row)
    button = "none" if kind == "mouseMoved" else "left"
    tab.call("Input.dispatchMouseEvent", type=kind, x=x, y=y, button=button, clickCount=1)
    tab.run(FRAME)


def a_scrollbar_that_comes_or_goes_leaves_the_valley_alone(tab):
    # Ghost's card makes the page too long for each of these, and losing the chorus makes it fit.
    for width, height in [(1280, 800), (1440, 820), (1700, 800), (800, 1400)]:
        after_a_chorus(tab, width, height)
        valley = tab.run(VALLEY)
        lengths = []
        for kind, spot in [("mouseMoved", (7, 5)), ("mouseMoved", (6, 7)), ("mousePressed", (6, 7)), ("mouseReleased", (6, 7))]:
            mouse(tab, kind, valley, *spot)
            assert tab.run(VALLEY) == valley, (width, height, kind, valley, tab.run(VALLEY))
            assert tab.run("document.documentElement.scrollWidth <= document.documentElement.clientWidth")
            lengths.append(tab.run("document.documentElement.scrollHeight"))
        assert lengths[0] > height, (width, height, lengths)


driver.run_checks([a_scrollbar_that_comes_or_goes_leaves_the_valley_alone])
