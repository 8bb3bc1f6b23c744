#!/usr/bin/env python3
"""Starts the page after a crash, which takes the browser's latest writes and gives them back late."""
import base64
import json
import sys
import time
from concurrent.futures import ThreadPoolExecutor

sys.dont_write_bytecode = True
from support.chromium import Browser, served_site

EXAMPLES = ["Little Hearts", "Snowdrop Lace", "Pumpkin Seed", "Sailor Stripes"]
SENT = {"name": "Sent", "chart": {"rounds": ["[kkkk]"], "body_start": 0, "body_end": 1}}
LINK = "#hat/" + base64.urlsafe_b64encode(json.dumps(SENT).encode()).decode().rstrip("=")
OPEN_HAT = "aside .name"


def work_and_crash(browser, site, clicks):
    """Chromium writes the first round to disk within the 10 seconds, and not what follows."""
    browser.visit(site)
    browser.click("Knit along")
    browser.click("Round done")
    time.sleep(10)
    for label in clicks:
        browser.click(label)
    time.sleep(2)
    browser.kill()
    browser.start()


def expect_hats(browser, names):
    browser.click("My hats")
    browser.expect(".gallery .name", names)
    browser.click("Close")


def expect_told_of_sent(browser):
    browser.wait_for("document.body.textContent.includes('“Sent” is now among your hats')")


def a_link_is_kept_with_the_work_before(browser, site):
    work_and_crash(browser, site, ["Round done"])
    browser.visit(site + LINK)
    expect_told_of_sent(browser)
    for _ in ["at once", "after a reload"]:
        expect_hats(browser, EXAMPLES + ["Sent"])
        browser.expect(OPEN_HAT, ["Sent"])
        browser.visit(site)

    for label in ["My hats", "Open Little Hearts", "Knit along"]:
        browser.click(label)
    browser.expect(".tally", ["2 of 51 rounds done, in size 32 weeks"])


def run(case):
    with served_site() as site, Browser() as browser:
        case(browser, site)


with ThreadPoolExecutor() as pool:
    list(pool.map(run, [a_link_is_kept_with_the_work_before]))
