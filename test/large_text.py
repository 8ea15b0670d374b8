#!/usr/bin/env python3
"""Checks that every word can be read when the browser's font is large.

A page test can't set the browser's font. So this serves the site with large_text.js in front of it.
"""
import itertools
import sys

from controls import LEFT_DAY, RIGHT_DAY, SETTLE, START_OVER, TAKE_BACK, TAKE_INSTEAD
from devtools import REDUCED_MOTION, open_tab
from games import BOTH_WAYS, CHANGED_SAMPLE, CITY, CLOSE, SAMPLE, WAVERING, saved_game

# Each has a save, what to click, and something that then shows.
SCREENS = {
    "turn 20": (saved_game(CITY[:19]), None, ".option"),
    "the fortune": (saved_game(CITY), None, ".question"),
    "turn 1 brought back": (saved_game(CITY), '[aria-label^="Turn 1:"]', TAKE_INSTEAD),
    "turn 21": (saved_game(CITY), SETTLE, ".back"),
    "the start over question": (saved_game(CITY), START_OVER, "dialog"),
    "the first turn": (saved_game([]), None, "kbd"),
    "a dilemma that was just found": (saved_game(SAMPLE[:14]), None, ".aside .evidence"),
    "a hint that points both ways": (saved_game(BOTH_WAYS, seed=7), None, ".ways"),
    "a changed turn": (saved_game(CHANGED_SAMPLE), '[aria-label^="Turn 14:"]', TAKE_INSTEAD),
    "a choice that was taken back": (saved_game([*CITY, "solitude>sea"]), TAKE_BACK, ".toast"),
    "a save that can't be read": (saved_game(SAMPLE)[:300], None, ".alert"),
    # "Workbench" is the widest word on any screen.
    "the widest title": (saved_game(CHANGED_SAMPLE), None, ".opening"),
    "a fortune that changed": (saved_game([*CLOSE, "sea>city"]), None, ".revision"),
    "a fortune with many dilemmas": (saved_game(WAVERING), None, ".dilemma"),
}

# Each is a width and a font size.
PHONES = [(340, 32), (390, 32), (340, 24), (390, 24)]

# A layout is at its tightest just before the style sheets switch to a narrower one.
TIGHTEST = [(int(rems * 32), 32) for rems in [17.5, 32, 40, 52, 60, 64]]
SIZES = [*PHONES, *TIGHTEST, *itertools.product([340, 480], [16, 19, 28])]

# A touch screen has larger buttons, and a window with a mouse loses some width to its scroll bar.
WINDOWS = [(*size, False) for size in SIZES] + [(340, 32, True), (340, 19, True)]


def show_in(tab, width, font, is_phone=False):
    tab.resize(width, 700, is_phone=is_phone)
    tab.call("Page.setFontSizes", fontSizes={"standard": font})
    tab.catch_up()


def problems_on_screen(tab):
    show_in(tab, 340, 16)
    usual_sizes = tab.run("fontSizes()")
    for width, font, is_phone in WINDOWS:
        show_in(tab, width, font, is_phone)
        problems = tab.run("layoutProblems()")
        if (width, font) in PHONES:
            sizes = zip(tab.run("fontSizes()"), usual_sizes, strict=True)
            if any(size < usual * font / 16 - 0.01 for size, usual in sizes):
                problems.append("some words are smaller than was asked for")
        if problems:
            yield f"{width} wide at {font}: {', '.join(problems[:5])}"


def problems_with_days(tab):
    tab.open_game(CITY[:19])
    for width, font in [(340, 16), *PHONES]:
        show_in(tab, width, font)
        left, right = tab.middle_of(LEFT_DAY), tab.middle_of(RIGHT_DAY)
        is_above = left["x"] == right["x"] and left["y"] < right["y"]
        is_beside = left["y"] == right["y"] and left["x"] < right["x"]
        if not (is_beside if font == 16 else is_above):
            yield f"{width} wide at {font}: the days are at {left} and {right}"

    tab.call("Input.dispatchKeyEvent", type="keyDown", key="ArrowLeft")
    if tab.saved_answers()[19:] != ["rhythm>craft"]:
        yield "the left arrow didn't pick the upper day"


with open_tab("large_text.js", flags=[REDUCED_MOTION]) as tab:
    problems = list(problems_with_days(tab))
    for name, (save, target, shown) in SCREENS.items():
        tab.open_save(save)
        if target:
            tab.click(target)
        if not tab.run(f"!!document.querySelector('{shown}')"):
            problems.append(f"{name} has no {shown}")
        problems += [f"{name}, {problem}" for problem in problems_on_screen(tab)]
sys.exit("\n".join(problems) if problems else 0)
