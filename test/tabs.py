#!/usr/bin/env python3
"""Opens puzzles at the same moment in real tabs, which hear of each other's saves a little late."""
import sys
import time

sys.dont_write_bytecode = True
import driver

TITLES = ["P0", "P1", "P2"]

# The title, the address's query, and the puzzles in the row.
ON_SHOW = """[
  document.querySelector("h2")?.innerText,
  location.search,
  [...document.querySelectorAll(".friends-puzzles button")].map(button => button.ariaLabel).sort(),
]"""


def link(title):
    return f"?puzzle={title.encode().hex()}-1-P-{'s' * 60}x{'s' * 104}"


def expect(tabs, shown, row):
    """Waits for each tab to have its title and its query from `shown`, and this row."""
    deadline = time.monotonic() + 20
    for tab, (title, query) in zip(tabs, shown):
        while (seen := tab.run(ON_SHOW)) != [title, query, row]:
            assert time.monotonic() < deadline, (title, row, seen)
            time.sleep(0.05)


def open_three(browser):
    """Gives a context with nothing saved before, and its tabs: the three puzzles, and one with no link."""
    context = browser.call("Target.createBrowserContext")
    tabs = browser.open_together(map(link, TITLES), context)
    shown = [(title, link(title)) for title in TITLES]
    expect(tabs, shown, TITLES)
    tabs += browser.open_together([""], context)
    expect(tabs, shown + [("First Light", "")], TITLES)
    return context, tabs


def puzzles_that_open_together_keep_their_tabs_and_are_all_in_the_row(browser):
    for _ in range(10):
        context, _ = open_three(browser)
        browser.call("Target.disposeBrowserContext", **context)


def and_one_that_is_forgotten_leaves_every_tab_until_it_is_opened_again(browser):
    context, tabs = open_three(browser)
    last = tabs[-1]
    last.press("P1")
    last.press("Forget this puzzle")
    last.wait_for("dialog[open]")
    last.press("Forget it")
    shown = [("P0", link("P0")), ("Your Own Valley", ""), ("P2", link("P2")), ("Your Own Valley", "")]
    expect(tabs, shown, ["P0", "P2"])
    for tab in tabs:
        tab.run("document.querySelector('h2').innerText = 'Reloading'")
        tab.call("Page.reload")
    expect(tabs, shown, ["P0", "P2"])
    tabs += browser.open_together([link("P1")], context)
    expect(tabs, shown + [("P1", link("P1"))], TITLES)


driver.run_checks([
    puzzles_that_open_together_keep_their_tabs_and_are_all_in_the_row,
    and_one_that_is_forgotten_leaves_every_tab_until_it_is_opened_again,
], set_up=lambda browser: browser)
