#!/usr/bin/env python3
"""Reads the chart and the yarns off the screen in high contrast, where the browser picks the colors."""
import itertools
import sys

sys.dont_write_bytecode = True
from support.chromium import Browser, served_site

failures = []


def expect(is_so, what):
    if not is_so:
        failures.append(what)


def brightness(color):
    parts = [part / 255 for part in color]
    red, green, blue = [it / 12.92 if it <= 0.04045 else ((it + 0.055) / 1.055) ** 2.4 for it in parts]
    return 0.2126 * red + 0.7152 * green + 0.0722 * blue


def stands_out(one, other):
    """Whether two colors have the contrast that WCAG asks of a drawing."""
    dim, bright = sorted([brightness(one), brightness(other)])
    return (bright + 0.05) / (dim + 0.05) >= 3


def set_contrast(browser, scheme, is_high=True):
    features = {"prefers-color-scheme": scheme, "forced-colors": "active" if is_high else "none"}
    features = [{"name": name, "value": value} for name, value in features.items()]
    browser.call("Emulation.setEmulatedMedia", features=features)


def cells_across(browser, round_number):
    """Counts the stretches of paper along a round, above its symbols."""
    boxes = browser.boxes(f"[aria-label^='Round {round_number}, stitch']")
    (left, top, _, _), right = boxes[-1], boxes[0][2]
    line = browser.colors([[x, top + 3] for x in range(left + 3, right - 3)])
    is_paper = [not stands_out(color, line[0]) for color in line]
    return sum(kind for kind, _ in itertools.groupby(is_paper))


def check_round_11(browser, scheme):
    for step in ["Chart", "Knit along"]:
        browser.click(step)
        expect(cells_across(browser, 11) == 8, f"{scheme}, {step}: round 11 isn't eight cells")


with served_site() as site, Browser() as browser:
    for scheme in ["dark", "light"]:
        set_contrast(browser, scheme)
        browser.visit(site)
        check_round_11(browser, scheme)
sys.exit("\n".join(failures) or 0)
