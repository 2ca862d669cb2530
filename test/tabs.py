#!/usr/bin/env python3
"""Opens puzzles at the same moment in real tabs, which hear of each other's saves a little late."""
import sys
import time

sys.dont_write_bytecode = True
import listen

TITLES = ["P0", "P1", "P2"]

# The title, the address's query, and the puzzles in the row.
ON_SHOW = """[
  document.querySelector("h2")?.innerText,
  location.search,
  [...document.querySelectorAll(".dares button")].map(button => button.ariaLabel).sort(),
]"""


def link(title):
    return f"?puzzle={title.encode().hex()}-1-P-{'s' * 60}x{'s' * 104}"


def open_together(tab, context, queries):
    """Gives a session for each new tab. `tab` talks to whichever is put in its `session`."""
    tab.session = {}
    targets = [tab.call("Target.createTarget", url=f"{tab.origin}/{query}", **context) for query in queries]
    return [tab.call("Target.attachToTarget", flatten=True, **target) for target in targets]


def expect(tab, sessions, shown, row):
    """Waits for each tab to have its title and its query from `shown`, and this row."""
    deadline = time.monotonic() + 20
    for session, (title, query) in zip(sessions, shown):
        tab.session = session
        while (seen := tab.run(ON_SHOW)) != [title, query, row]:
            assert time.monotonic() < deadline, (title, row, seen)
            time.sleep(0.05)


def press(tab, label):
    tab.run(f"{listen.RECORDER}; press({label!r})")


def open_three(tab):
    tab.session = {}
    context = tab.call("Target.createBrowserContext")
    sessions = open_together(tab, context, map(link, TITLES))
    shown = [(title, link(title)) for title in TITLES]
    expect(tab, sessions, shown, TITLES)
    sessions += open_together(tab, context, [""])
    expect(tab, sessions, shown + [("First Light", "")], TITLES)
    return context, sessions


def puzzles_that_open_together_keep_their_tabs_and_are_all_in_the_row(tab):
    for _ in range(10):
        context, _ = open_three(tab)
        tab.session = {}
        tab.call("Target.disposeBrowserContext", **context)


def and_one_that_is_forgotten_leaves_every_tab_until_it_is_opened_again(tab):
    context, sessions = open_three(tab)
    press(tab, "P1")
    press(tab, "Forget this puzzle")
    tab.wait_for("dialog[open]")
    press(tab, "Forget it")
    shown = [("P0", link("P0")), ("Your Own Valley", ""), ("P2", link("P2")), ("Your Own Valley", "")]
    expect(tab, sessions, shown, ["P0", "P2"])
    for tab.session in sessions:
        tab.run("document.querySelector('h2').innerText = 'Reloading'")
        tab.call("Page.reload")
    expect(tab, sessions, shown, ["P0", "P2"])
    sessions += open_together(tab, context, [link("P1")])
    expect(tab, sessions, shown + [("P1", link("P1"))], TITLES)


listen.main([
    puzzles_that_open_together_keep_their_tabs_and_are_all_in_the_row,
    and_one_that_is_forgotten_leaves_every_tab_until_it_is_opened_again,
])
