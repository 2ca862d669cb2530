#!/usr/bin/env python3
"""Shares a valley in a Chromium whose clipboard refuses, which a page test's never does."""
import sys

sys.dont_write_bytecode = True
import driver

REFUSE = "navigator.clipboard.writeText = () => Promise.reject(new DOMException('', 'NotAllowedError'))"
ADVICE = "This browser wouldn't copy it, so select the link and copy it yourself."


def a_link_that_cannot_be_copied_stays_on_show(tab):
    tab.open_valley("xP")
    tab.run(REFUSE)
    tab.press("Share")
    tab.wait_for("dialog[open]")
    tab.press("Copy")
    tab.wait_until(f"document.body.innerText.includes({ADVICE!r})")
    assert tab.run("document.querySelector('dialog[open] input').value") == tab.run("location.href")


driver.run_checks([a_link_that_cannot_be_copied_stays_on_show])
