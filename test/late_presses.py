#!/usr/bin/env python3
"""Checks that a press is a slip, or isn't, however late the page hears of it.

A page test's presses are heard as they're made. These carry their own times, and a second press is
heard either long after the first, or on its heels because the first was held up.
"""
import sys
import time

from controls import (
    ANSWER_IT, BEAD, CLOSE_TURN, KEEP_THEM, LEFT_DAY, RIGHT_DAY, SETTLE, SHAKE_THEM_OUT,
    START_OVER, TAKE_BACK, TAKE_INSTEAD,
)
from devtools import REDUCED_MOTION, open_tab
from games import CITY

EARLY = CITY[:13]

# Each has a game, what to open first, and two presses. The second changes the answers if it counts.
# A press is a tap on a control, a key, a key on a control, or a tap where the first one was.
AGAIN = "again"
SLIPS = {
    "two taps on a day": (EARLY, None, LEFT_DAY, LEFT_DAY),
    "two arrow keys": (EARLY, None, "ArrowLeft", "ArrowRight"),
    "an arrow key, and Enter on a day": (EARLY, None, "ArrowRight", (LEFT_DAY, "Enter")),
    "two taps on Take back": (EARLY, None, TAKE_BACK, TAKE_BACK),
    "Enter on Take back, and a tap": (EARLY, None, (TAKE_BACK, "Enter"), TAKE_BACK),
    "two taps on Settle the close calls": (CITY, None, SETTLE, AGAIN),
    "Answer it, and an arrow key": (CITY, None, (ANSWER_IT, "Enter"), "ArrowLeft"),
    "a bead, and Take this day instead": (CITY, None, (BEAD, "Enter"), TAKE_INSTEAD),
    "two taps on Keep them": (EARLY, START_OVER, KEEP_THEM, AGAIN),
    "two taps on Shake them out": (EARLY, START_OVER, SHAKE_THEM_OUT, AGAIN),
    "two taps on Close": (EARLY, BEAD, CLOSE_TURN, AGAIN),
    "two taps outside a turn, over Take back": (EARLY, BEAD, TAKE_BACK, AGAIN),
}
NEVER_SLIPS = {
    "Take back, and a day": (EARLY, None, TAKE_BACK, LEFT_DAY),
    "a day, and Take back": (EARLY, None, LEFT_DAY, TAKE_BACK),
    "Keep them, and the other day": (EARLY, START_OVER, KEEP_THEM, RIGHT_DAY),
}
KEY_CODES = {"ArrowLeft": 37, "ArrowRight": 39, "Enter": 13}


def press(tab, what, made_at):
    """Returns the point that was tapped, if one was."""
    if isinstance(what, tuple):
        tab.run(f"document.querySelector('{what[0]}').focus()")
        what = what[1]
    if isinstance(what, str) and what in KEY_CODES:
        key = {"key": what, "windowsVirtualKeyCode": KEY_CODES[what], "timestamp": made_at}
        text = "\r" if what == "Enter" else ""
        tab.call("Input.dispatchKeyEvent", type="keyDown", text=text, **key)
        tab.call("Input.dispatchKeyEvent", type="keyUp", **key)
        point = None
    else:
        point = what if isinstance(what, dict) else tab.middle_of(what)
        tab.reply_to(tab.send_tap(point, made_at))
    tab.catch_up()
    return point


def second_press_counts(tab, case, gap, is_heard_apart):
    answers, opener, one, other = case
    tab.open_game(answers)
    if opener:
        tab.click(opener)
    start = time.time()
    time.sleep(0 if is_heard_apart else gap)
    point = press(tab, one, start)
    between = tab.saved_answers()
    time.sleep(0.55 if is_heard_apart else 0)
    press(tab, point if other == AGAIN else other, start + gap)
    return tab.saved_answers() != between


problems = []
with open_tab(flags=[REDUCED_MOTION]) as tab:
    tab.resize(390, 844, is_phone=True)
    tries = [(name, case, 0.48, True, False) for name, case in SLIPS.items()]
    tries += [(name, case, 0.52, False, True) for name, case in SLIPS.items()]
    tries += [(name, case, 0.1, False, True) for name, case in NEVER_SLIPS.items()]
    for name, case, gap, is_heard_apart, should_count in tries:
        if second_press_counts(tab, case, gap, is_heard_apart) != should_count:
            outcome = "was ignored" if should_count else "counted"
            problems.append(f"{name}, {gap} s apart: the second {outcome}")
sys.exit("\n".join(problems) if problems else 0)
