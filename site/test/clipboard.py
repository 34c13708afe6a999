#!/usr/bin/env python3
"""Copies a link on the built page. A page test can't make the browser refuse the clipboard."""
from chromium import run_checks, wait_until


def if_the_browser_refuses_the_clipboard_the_page_says_so(browser):
    with browser.visitor() as visitor:
        browser.call("Browser.setPermission", permission={"name": "clipboard-write"},
                     setting="denied", browserContextId=visitor.context)
        tab = visitor.open()
        tab.press("Copy a link")
        [notice] = wait_until(lambda: tab.texts(".toast"), "there's a notice")
        assert notice.startswith("This browser wouldn't copy the link."), notice


run_checks(if_the_browser_refuses_the_clipboard_the_page_says_so)
