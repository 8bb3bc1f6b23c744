#!/usr/bin/env python3
"""Reads the chart and the yarns off the screen in high contrast, where the browser picks the colors."""
import itertools
import sys

sys.dont_write_bytecode = True
from support.chromium import Browser, served_site

failures = []


def expect(is_so, what):
    if not is_so:
        failures.append(what)


def brightness(color):
    parts = [part / 255 for part in color]
    red, green, blue = [it / 12.92 if it <= 0.04045 else ((it + 0.055) / 1.055) ** 2.4 for it in parts]
    return 0.2126 * red + 0.7152 * green + 0.0722 * blue


def stands_out(one, other):
    """Whether two colors have the contrast that WCAG asks of a drawing."""
    dim, bright = sorted([brightness(one), brightness(other)])
    return (bright + 0.05) / (dim + 0.05) >= 3


def set_contrast(browser, scheme, is_high=True):
    features = {"prefers-color-scheme": scheme, "forced-colors": "active" if is_high else "none"}
    features["prefers-reduced-motion"] = "reduce"  # So that no color is caught while it fades.
    features = [{"name": name, "value": value} for name, value in features.items()]
    browser.call("Emulation.setEmulatedMedia", features=features)


def cells_across(browser, round_number):
    """Counts the stretches of paper along a round, above its symbols."""
    boxes = browser.boxes(f"[aria-label^='Round {round_number}, stitch']")
    (left, top, _, _), right = boxes[-1], boxes[0][2]
    line = browser.colors([[x, top + 3] for x in range(left + 3, right - 3)])
    is_paper = [not stands_out(color, line[0]) for color in line]
    return sum(kind for kind, _ in itertools.groupby(is_paper))


def check_round_11(browser, scheme):
    for step in ["Chart", "Knit along"]:
        browser.click(step)
        expect(cells_across(browser, 11) == 8, f"{scheme}, {step}: round 11 isn't eight cells")


def across_edges(browser, selector):
    """For each match, the colors from 6 pixels outside its left edge to 3 inside, near its top."""
    points = [[left + x, top + 4] for left, top, _, _ in browser.boxes(selector) for x in range(-6, 4)]
    assert points, f"there's no {selector}"
    colors = browser.colors(points)
    return [colors[at : at + 10] for at in range(0, len(colors), 10)]


def marks(edge):
    """The colors at an edge that stand out from the cell's own."""
    return {tuple(color) for color in edge[3:8] if stands_out(color, edge[-1])}


def check_lines(browser, where):
    """Every cell has a line beside it. The repeat's box and the cursor each have their own color."""
    grid = across_edges(browser, ".round:not(.current) .repeat .cell:not(.last)")
    expect(all(marks(edge) for edge in grid), f"{where}: two cells have no line between them")
    taken = set().union(*map(marks, grid))

    # Round 1 has no contrast yarn, and the cursor isn't in it.
    [box] = across_edges(browser, ".last[aria-label^='Round 1,']")
    expect(marks(box) - taken, f"{where}: the repeat's box doesn't stand out")
    if browser.boxes("#cursor"):
        [cursor] = across_edges(browser, "#cursor")
        expect(marks(cursor) - taken - marks(box), f"{where}: the cursor doesn't stand out")


def yarn_colors(browser):
    """Those of the yarn buttons, and of the chart's contrast stitches."""
    boxes = browser.boxes(".yarns button, .glyph-contrast")
    return browser.colors([[left + 7, top + 7] for left, top, _, _ in boxes])


def check_every_chart(browser, scheme):
    for hat in ["Little Hearts", "Sailor Stripes"]:
        for label in ["My hats", f"Open {hat}", "Chart", "Round 3, stitch 3"]:
            browser.click(label)
        for step in ["Chart", "Pattern", "Knit along"]:
            if step != "Chart":
                browser.click(step)
            where = f"{scheme}, {hat}, {step}"
            check_lines(browser, where)
            shown = yarn_colors(browser)
            set_contrast(browser, scheme, is_high=False)
            expect(shown == yarn_colors(browser), f"{where}: a yarn hasn't got its color")
            set_contrast(browser, scheme)


with served_site() as site, Browser() as browser:
    for scheme in ["dark", "light"]:
        set_contrast(browser, scheme)
        browser.visit(site)
        check_every_chart(browser, scheme)
        for label in ["My hats", "Open Little Hearts"]:
            browser.click(label)
        check_round_11(browser, scheme)
sys.exit("\n".join(failures) or 0)
