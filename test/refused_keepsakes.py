#!/usr/bin/env python3
"""Checks that the page says so when the browser won't copy the words or make the picture.

A page test can't have the browser refuse either. So this serves the site with refused_keepsakes.js
in front of it.
"""
import sys
import time

from devtools import REDUCED_MOTION, open_tab
from games import SAMPLE

# With reduced motion, the kaleidoscope on the page doesn't ask for its canvas at every frame.
FLAGS = [REDUCED_MOTION]

COPY, SAVE = "Copy the words", "Save the picture"

# Each names a browser in refused_keepsakes.js, and has a button and what that should bring. The
# cases that work show that a word of success, or a download, would have been seen.
CASES = {
    "a refused clipboard": (COPY, ["error: This browser wouldn't copy it."]),
    "a working clipboard": (COPY, ["success: Your fortune is copied, ready to paste."]),
    "no PNG": (SAVE, ["error: This browser couldn't make the picture."]),
    "no canvas": (SAVE, ["error: This browser couldn't make the picture."]),
    "a working canvas": (SAVE, ["download: someday.png"]),
}


def brought_by_press(tab, browser, label):
    tab.run(f"pressWith('{browser}', '{label}')")
    tab.becomes_true(15, "broughtByPress().length > 0")

    # This gives anything that shouldn't follow the time to show itself.
    time.sleep(0.5)
    return tab.run("broughtByPress()")


problems = []
with open_tab("refused_keepsakes.js", flags=FLAGS) as tab:
    tab.open_game(SAMPLE)
    for browser, (label, expected) in CASES.items():
        if (found := brought_by_press(tab, browser, label)) != expected:
            problems.append(f"{browser}: the press brought {found} in place of {expected}")
sys.exit("\n".join(problems) if problems else 0)
