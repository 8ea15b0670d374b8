#!/usr/bin/env python3
"""Checks that the page paints its canvases again after the browser has wiped them.

A browser does that when its graphics process restarts. A page test can't wipe a canvas, so this
serves the site with wiped_canvases.js in front of it.
"""
import sys

from controls import BEAD
from devtools import REDUCED_MOTION, open_tab
from games import SAMPLE

# Without a GPU, painting the same thing twice gives the same pixels. With reduced motion, no
# animation paints over the loss.
FLAGS = ["--disable-gpu", REDUCED_MOTION]

RECALLED_TURN = ["picture", "picture"]
CASES = {
    "a turn": (SAMPLE[:10], ["picture", "kaleidoscope", "picture", *RECALLED_TURN]),
    "the fortune": (SAMPLE, ["kaleidoscope", "picture", *RECALLED_TURN]),
}


def wipe_with_a_turn_recalled(tab, answers):
    """Returns the kind of each canvas, and whether it came back."""
    tab.open_game(answers)
    tab.click(BEAD)
    tab.becomes_true(30, "document.querySelector('dialog canvas') && canvases().every(isPainted)")

    # The dialog may have taken the scroll bar away, and the kaleidoscope then needs a frame to fit.
    tab.catch_up()
    tab.run("wipeAll()")
    tab.becomes_true(20, "canvases().every(isBack)")
    return tab.run("comebacks()")


def problems_in(found, expected):
    if [kind for kind, _ in found] != expected:
        yield f"its canvases are {found} in place of {expected}"
    for number, (kind, is_back) in enumerate(found, start=1):
        if not is_back:
            yield f"canvas {number}, a {kind}, didn't come back"


with open_tab("wiped_canvases.js", flags=FLAGS) as tab:
    problems = [
        f"{name}: {problem}"
        for name, (answers, expected) in CASES.items()
        for problem in problems_in(wipe_with_a_turn_recalled(tab, answers), expected)
    ]
sys.exit("\n".join(problems) if problems else 0)
