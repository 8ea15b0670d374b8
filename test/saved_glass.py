#!/usr/bin/env python3
"""Saves the picture from the built site, and checks that its glass is that game's own pattern.

A page test can't look inside a PNG. So this serves the site with saved_glass.js in front of it.
"""
import colorsys
import sys

from devtools import REDUCED_MOTION, open_tab
from games import CHANGED_SAMPLE, CITY, COLORS, SAMPLE, WAVERING

WISHES = {tuple(bytes.fromhex(color)): wish for wish, color in COLORS.items()}

# With reduced motion, the kaleidoscope on the page lies just as the saved one does.
FLAGS = [REDUCED_MOTION]

# Each has its favorites, with the leading one first, and the wishes on its dilemma.
CASES = {
    "a game with a dilemma": (SAMPLE, ["friends", "sea", "craft"], ["sea", "craft", "friends"]),
    "a game without one": (CITY, ["solitude", "city", "craft", "rhythm"], []),
    "a changed game": (CHANGED_SAMPLE, ["sea", "craft"], []),
}


def read_glass(tab, answers):
    tab.open_game(answers)
    if not tab.becomes_true(60, "isPatternPainted()"):
        sys.exit("The kaleidoscope wasn't painted within a minute.")
    return tab.run("readGlass()")


def gap(a, b):
    return sum(abs(x - y) for x, y in zip(a, b))


def hue_gap(a, b):
    turns = abs(colorsys.rgb_to_hsv(*a)[0] - colorsys.rgb_to_hsv(*b)[0])
    return min(turns, 1 - turns)


def problems_in(found, favorites, circle):
    glass = [WISHES.get(tuple(color)) for color in found["saved"]]
    for wish in favorites:
        if glass.count(wish) < 20:
            yield f"its glass has next to none of the color of {wish}"

    # Light pales the glass at the center, so this finds the wish whose hue is nearest.
    nearest = min(WISHES, key=lambda color: sum(hue_gap(color, seen) for seen in found["center"]))
    if WISHES[nearest] != favorites[0]:
        yield f"its center is nearest to {WISHES[nearest]} in place of {favorites[0]}"

    # The two are painted at different sizes, so they differ along the edges of the beads.
    alike = sum(gap(a, b) < 60 for a, b in zip(found["saved"], found["shown"])) / len(glass)
    if alike < 0.9:
        yield f"only {alike:.0%} of its glass is like the page's"

    stitches = [WISHES.get(tuple(color)) for color in found["stitches"]]
    thread = circle * (48 // len(circle)) if circle else [None] * 48
    if stitches != thread:
        yield f"its thread is {stitches} in place of {thread}"


def problems_in_threads(found, count):
    if len(found["circles"]) != count:
        yield f"it has {len(found['circles'])} dilemmas in place of {count}"

    # Scaling the pattern blurs it a little, so this finds the wish whose color is nearest.
    for where in ["saved", "shown"]:
        for place, (circle, seen) in enumerate(zip(found["circles"], found[f"{where}Threads"])):
            nearest = [min(WISHES, key=lambda color: gap(color, stitch)) for stitch in seen]
            stitches = [f"#{bytes(color).hex()}" for color in nearest]
            if stitches != circle * (48 // len(circle)):
                yield f"its {where} ring {place + 1} is {stitches} in place of {circle}"


with open_tab("saving.js", "saved_glass.js", flags=FLAGS) as tab:
    problems = [
        f"{name}: {problem}"
        for name, (answers, favorites, circle) in CASES.items()
        for problem in problems_in(read_glass(tab, answers), favorites, circle)
    ]
    problems += [
        f"a waverer's game: {problem}"
        for problem in problems_in_threads(read_glass(tab, WAVERING), 17)
    ]
sys.exit("\n".join(problems) if problems else 0)
