#!/usr/bin/env python3
"""Checks that every word can be read when the browser's font is large.

A page test can't set the browser's font. So this serves the site with large_text.js in front of it.
"""
import pathlib
import sys

from built_site import CITY, first
from devtools import open_tab

READER = pathlib.Path(__file__).with_suffix(".js")

# Each has a game, and what to click.
SCREENS = {
    "turn 20": (first(19, CITY), None),
    "the fortune": (CITY, None),
    "turn 1 brought back": (CITY, '[aria-label^="Turn 1:"]'),
    "turn 21": (CITY, ".opening .ask"),
    "the start over question": (CITY, ".masthead button:last-of-type"),
}

# Each is a width and a font size.
PHONES = [(340, 32), (390, 32), (340, 24), (390, 24)]


def show_in(tab, width, font):
    tab.resize(width, 700)
    tab.call("Page.setFontSizes", fontSizes={"standard": font})
    tab.catch_up()


def problems_on_screen(tab):
    show_in(tab, 340, 16)
    usual_sizes = tab.run("fontSizes()")
    for width, font in PHONES:
        show_in(tab, width, font)
        problems = tab.run("layoutProblems()")
        sizes = zip(tab.run("fontSizes()"), usual_sizes, strict=True)
        if any(size < usual * font / 16 - 0.01 for size, usual in sizes):
            problems.append("some words are smaller than was asked for")
        if problems:
            yield f"{width} wide at {font}: {', '.join(problems[:5])}"


def problems_with_days(tab):
    tab.open_game(first(19, CITY))
    for width, font in [(340, 16), *PHONES]:
        show_in(tab, width, font)
        left, right = tab.middle_of(".option.left"), tab.middle_of(".option.right")
        is_above = left["x"] == right["x"] and left["y"] < right["y"]
        is_beside = left["y"] == right["y"] and left["x"] < right["x"]
        if not (is_beside if font == 16 else is_above):
            yield f"{width} wide at {font}: the days are at {left} and {right}"

    tab.call("Input.dispatchKeyEvent", type="keyDown", key="ArrowLeft")
    if tab.saved_answers()[19:] != ["rhythm>craft"]:
        yield "the left arrow didn't pick the upper day"


with open_tab(READER.read_text(), flags=["--force-prefers-reduced-motion"]) as tab:
    problems = list(problems_with_days(tab))
    for name, (answers, target) in SCREENS.items():
        tab.open_game(answers)
        if target:
            tab.click(target)
        problems += [f"{name}, {problem}" for problem in problems_on_screen(tab)]
sys.exit("\n".join(problems) if problems else 0)
