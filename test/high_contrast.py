#!/usr/bin/env python3
"""Checks that the legend is still a key to the pattern in a high-contrast theme.

A page test can't force colors. So this takes pictures of the legend, which high_contrast.js reads.
"""
import sys

from controls import BEAD
from devtools import REDUCED_MOTION, open_tab
from games import CITY, COLORS, SAMPLE

# Each has a game and its favorites.
CASES = {
    "a game with three favorites": (SAMPLE, ["friends", "sea", "craft"]),
    "a game with four": (CITY, ["solitude", "city", "craft", "rhythm"]),
}

# Each has a game, and what to click.
SCREENS = {
    "a turn": (SAMPLE[:14], None),
    "the fortune": (SAMPLE, None),
    "a turn brought back": (SAMPLE, BEAD),
}


def luminance(color):
    parts = [part / 255 for part in bytes.fromhex(color)]
    red, green, blue = [x / 12.92 if x <= 0.04045 else ((x + 0.055) / 1.055) ** 2.4 for x in parts]
    return 0.2126 * red + 0.7152 * green + 0.0722 * blue


def contrast(a, b):
    darker, lighter = sorted([luminance(a), luminance(b)])
    return (lighter + 0.05) / (darker + 0.05)


def read_legend(tab, answers, scheme):
    features = {"forced-colors": "active", "prefers-color-scheme": scheme}
    tab.call(
        "Emulation.setEmulatedMedia",
        features=[{"name": name, "value": value} for name, value in features.items()],
    )
    tab.open_game(answers)
    tab.run("document.querySelector('.legend').scrollIntoView()")
    tab.catch_up()
    picture = tab.call("Page.captureScreenshot")["data"]
    return dict(zip(COLORS, tab.run(f"entriesIn('{picture}')"), strict=True))


def problems_in(entries, favorites):
    for wish, entry in entries.items():
        bead, page = entry["bead"], entry["edge"][-1]
        if bead[len(bead) // 2] != COLORS[wish]:
            yield f"the bead of {wish} is {bead[len(bead) // 2]} in place of {COLORS[wish]}"
        if all(contrast(color, page) < 3 for color in bead):
            yield f"the bead of {wish} can't be seen against {page}"

    # A frame's thickness doesn't depend on telling colors apart.
    thickness = {
        wish: sum(contrast(color, entry["edge"][-1]) >= 3 for color in entry["edge"])
        for wish, entry in entries.items()
    }
    standing_out = [wish for wish in entries if thickness[wish] >= min(thickness.values()) + 2]
    if standing_out != favorites:
        yield f"{standing_out} stand out in place of {favorites}"


with open_tab("high_contrast.js", flags=[REDUCED_MOTION]) as tab:
    tab.resize(1280, 1000)
    problems = [
        f"{name}, {scheme}: {problem}"
        for name, (answers, favorites) in CASES.items()
        for scheme in ["light", "dark"]
        for problem in problems_in(read_legend(tab, answers, scheme), favorites)
    ]
    for name, (answers, target) in SCREENS.items():
        tab.open_game(answers)
        if target:
            tab.click(target)
        if marks := tab.run("marksThatLoseTheirColors()"):
            problems.append(f"{name}: nothing is left of {marks}")
sys.exit("\n".join(problems) if problems else 0)
