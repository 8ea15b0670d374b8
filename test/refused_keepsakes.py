#!/usr/bin/env python3
"""Checks that the page says so when the browser won't copy the words or make the picture.

A page test can't have the browser refuse either. So this serves the site with refused_keepsakes.js
in front of it.
"""
import pathlib
import sys

from built_site import report_from
from games import SAMPLE

PRESSER = pathlib.Path(__file__).with_suffix(".js")

# With reduced motion, the kaleidoscope on the page doesn't ask for its canvas at every frame.
FLAGS = ["--force-prefers-reduced-motion"]

# The cases that work show that a word of success, or a download, would have been seen.
EXPECTED = {
    "a refused clipboard": ["error: This browser wouldn't copy it."],
    "a working clipboard": ["success: Your fortune is copied, ready to paste."],
    "no PNG": ["error: This browser couldn't make the picture."],
    "no canvas": ["error: This browser couldn't make the picture."],
    "a working canvas": ["download: someday.png"],
}

found = report_from(PRESSER, SAMPLE, FLAGS)
problems = [
    f"{name}: the press brought {found[name]} in place of {expected}"
    for name, expected in EXPECTED.items()
    if found[name] != expected
]
sys.exit("\n".join(problems) if problems else 0)
