#!/usr/bin/env python3
"""Starts the page after a crash, which takes the browser's latest writes and gives them back late."""
import base64
import json
import random
import sys
import time
from concurrent.futures import ThreadPoolExecutor

sys.dont_write_bytecode = True
from support.chromium import Browser, served_site

EXAMPLES = ["Little Hearts", "Snowdrop Lace", "Pumpkin Seed", "Sailor Stripes"]
SENT = {"name": "Sent", "chart": {"rounds": ["[kkkk]"], "body_start": 0, "body_end": 1}}
LINK = "#hat/" + base64.urlsafe_b64encode(json.dumps(SENT).encode()).decode().rstrip("=")
OPEN_HAT = "aside .name"


def work_and_crash(browser, site, clicks):
    """Chromium writes the first round to disk within the 10 seconds, and not what follows."""
    browser.visit(site)
    browser.click("Knit along")
    browser.click("Round done")
    time.sleep(10)
    for label in clicks:
        browser.click(label)
    time.sleep(2)
    browser.kill()
    browser.start()


def expect_hats(browser, names):
    browser.click("My hats")
    browser.expect(".gallery .name", names)
    browser.click("Close")


def expect_told_of_sent(browser):
    browser.wait_for("document.body.textContent.includes('“Sent” is now among your hats')")


def a_link_is_kept_with_the_work_before(browser, site):
    work_and_crash(browser, site, ["Round done"])
    browser.visit(site + LINK)
    expect_told_of_sent(browser)
    for _ in ["at once", "after a reload"]:
        expect_hats(browser, EXAMPLES + ["Sent"])
        browser.expect(OPEN_HAT, ["Sent"])
        browser.visit(site)

    for label in ["My hats", "Open Little Hearts", "Knit along"]:
        browser.click(label)
    browser.expect(".tally", ["2 of 51 rounds done, in size 32 weeks"])


def the_last_size_is_open(browser, site):
    work_and_crash(browser, site, ["24 weeks"] + ["Round done"] * 7)
    browser.visit(site)
    browser.click("Knit along")
    browser.expect(".tally", ["7 of 39 rounds done, in size 24 weeks"])
    browser.expect(".now .words", ["[k2, k3 CC, k3] 8 times"])


def the_last_hat_is_open(browser, site):
    work_and_crash(browser, site, ["My hats", "Open Pumpkin Seed"] + ["Round done"] * 3)
    browser.visit(site)
    browser.click("Knit along")
    browser.expect(OPEN_HAT, ["Pumpkin Seed"])
    browser.expect(".tally", ["3 of 38 rounds done, in size 32 weeks"])


# Holds up each opening of IndexedDB, from which the browser gets back what a crash took.
SLOW_DISK = """{
  const open = IDBFactory.prototype.open
  IDBFactory.prototype.open = function (...given) {
    const request = open.apply(this, given)
    request.addEventListener('success', event => {
      event.stopImmediatePropagation()
      setTimeout(() => request.dispatchEvent(new Event('success')), %d)
    }, {once: true})
    return request
  }
}"""
DELAYS = [0, 1000]  # In milliseconds.

ERRANDS = [
    ["Knit along", "Round done"],
    ["24 weeks", "Knit along", "Round done"],
    ["Full term"],
    ["Main color: Sky"],
    ["My hats", "New hat"],
    ["My hats", "Open Pumpkin Seed"],
]


def saved_hats(browser):
    text = browser.evaluate("Object.entries(localStorage).find(([key]) => key.endsWith('/hats'))[1]")
    return json.loads(text)["projects"]


def do_errands(browser, draw, count):
    for errand in draw.choices(ERRANDS, k=count):
        for label in errand:
            browser.click(label)


def do_drawn_work(browser, site, draw):
    """Gives what localStorage held partway through."""
    browser.visit(site)
    do_errands(browser, draw, draw.randint(0, 2))
    on_disk = browser.evaluate("({...localStorage})")
    do_errands(browser, draw, draw.randint(1, 3))
    time.sleep(2)
    return on_disk


def fall_back(browser, site, on_disk, delay):
    """Does to localStorage what a crash would, with no need to wait for Chromium to write it."""
    browser.visit(site + "icon.svg", shows="svg")
    browser.evaluate(f"localStorage.clear(); Object.assign(localStorage, {json.dumps(on_disk)}); 0")
    browser.call("Page.enable")
    browser.call("Page.addScriptToEvaluateOnNewDocument", source=SLOW_DISK % delay)


def a_hat_that_is_said_to_be_kept_is_kept(browser, site, seed):
    """However much was lost, however late it comes back, and even through another crash at once."""
    draw = random.Random(seed)
    on_disk = do_drawn_work(browser, site, draw)
    hats = saved_hats(browser)
    fall_back(browser, site, on_disk, draw.choice(DELAYS))
    browser.visit(site + LINK)
    expect_told_of_sent(browser)
    browser.kill()
    browser.start()
    browser.visit(site)
    expect_hats(browser, [hat["design"]["name"] for hat in hats] + ["Sent"])
    assert saved_hats(browser)[:-1] == hats


def the_page_is_as_a_reload_would_have_shown_it(browser, site, seed):
    draw = random.Random(seed)
    on_disk = do_drawn_work(browser, site, draw)
    browser.visit(site)
    parts = [OPEN_HAT, "aside [aria-pressed=true]", "main", ".current .round-number"]
    shown = [browser.texts(part) for part in parts]
    fall_back(browser, site, on_disk, draw.choice(DELAYS))
    browser.visit(site)
    for part, texts in zip(parts, shown):
        browser.expect(part, texts)


def a_press_as_soon_as_the_page_shows_loses_nothing(browser, site):
    browser.visit(site)
    for label in ["24 weeks", "Knit along", "Round done"]:
        browser.click(label)
    time.sleep(2)
    fall_back(browser, site, {}, DELAYS[-1])
    browser.visit(site)
    for label in ["28 weeks", "Knit along"]:
        browser.click(label)
    time.sleep(4)
    browser.expect(".tally", ["0 of 45 rounds done, in size 28 weeks"])
    browser.click("24 weeks")
    browser.expect(".tally", ["1 of 39 rounds done, in size 24 weeks"])


def the_page_works_and_a_link_waits_if_the_disk_never_answers(browser, site):
    fall_back(browser, site, {}, 1_000_000)
    browser.visit(site + LINK)
    for label in ["Knit along", "Round done"]:
        browser.click(label)
    browser.expect(".tally", ["1 of 51 rounds done, in size 32 weeks"])
    assert browser.evaluate("location.hash") == LINK
    assert "among your hats" not in browser.texts("body")[0]


def run(case, *given):
    with served_site() as site, Browser() as browser:
        try:
            case(browser, site, *given)
        except AssertionError as error:
            return f"{case.__name__}{given}: {error}"


cases = [
    (a_link_is_kept_with_the_work_before,),
    (the_last_size_is_open,),
    (the_last_hat_is_open,),
    (a_press_as_soon_as_the_page_shows_loses_nothing,),
    (the_page_works_and_a_link_waits_if_the_disk_never_answers,),
    *[(a_hat_that_is_said_to_be_kept_is_kept, seed) for seed in range(4)],
    *[(the_page_is_as_a_reload_would_have_shown_it, seed) for seed in range(4)],
]
with ThreadPoolExecutor(4) as pool:
    failures = [failure for failure in pool.map(lambda case: run(*case), cases) if failure]
sys.exit("\n".join(failures) or 0)
