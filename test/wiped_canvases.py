#!/usr/bin/env python3
"""Checks that the page paints its canvases again after the browser has wiped them.

A browser does that when its graphics process restarts. A page test can't wipe a canvas, so this
serves the site with wiped_canvases.js in front of it.
"""
import pathlib
import sys

from built_site import report_from
from games import SAMPLE

WIPER = pathlib.Path(__file__).with_suffix(".js")

# Without a GPU, painting the same thing twice gives the same pixels. With reduced motion, no
# animation paints over the loss.
FLAGS = ["--disable-gpu", "--force-prefers-reduced-motion"]

RECALLED_TURN = ["picture", "picture"]
CASES = {
    "a turn": (SAMPLE[:10], ["picture", "kaleidoscope", "picture", *RECALLED_TURN]),
    "the fortune": (SAMPLE, ["kaleidoscope", "picture", *RECALLED_TURN]),
}


def problems_in(found, expected):
    if [kind for kind, _ in found] != expected:
        yield f"its canvases are {found} in place of {expected}"
    for number, (kind, is_back) in enumerate(found, start=1):
        if not is_back:
            yield f"canvas {number}, a {kind}, didn't come back"


problems = [
    f"{name}: {problem}"
    for name, (answers, expected) in CASES.items()
    for problem in problems_in(report_from(WIPER, answers, FLAGS), expected)
]
sys.exit("\n".join(problems) if problems else 0)
