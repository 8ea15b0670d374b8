#!/usr/bin/env python3
"""Taps twice on a phone whose CPU is slowed 20 times, without waiting for the page in between."""
import itertools
import sys
import time

from controls import BEAD, LEFT_DAY, SETTLE, TAKE_BACK, TAKE_INSTEAD
from devtools import open_tab
from games import CITY, SAMPLE

FIFTEEN = SAMPLE[:15]

# Each has a game, the two controls, the seconds between the taps and the answers that are left.
CASES = [
    (FIFTEEN, TAKE_BACK, TAKE_BACK, 0.3, SAMPLE[:14]),
    (FIFTEEN, LEFT_DAY, LEFT_DAY, 0.3, [*FIFTEEN, "rhythm>surprise"]),
    (FIFTEEN, TAKE_BACK, TAKE_BACK, 2, SAMPLE[:13]),
    (CITY, SETTLE, LEFT_DAY, 0.3, CITY),
    (CITY, BEAD, TAKE_INSTEAD, 0.3, CITY),
]

# A slowed CPU only sometimes keeps the second tap waiting long enough, so one try makes sure of it.
HOLDUPS = [0, 1]


def answers_after(tab, answers, one, other, gap, holdup):
    # A rehearsal finds where the second control will appear.
    tab.open_game(answers)
    tab.click(one)
    second_point = tab.middle_of(other)
    tab.open_game(answers)
    tab.run("document.getAnimations().forEach((animation) => animation.cancel())")
    first_point = tab.middle_of(one)

    tab.call("Emulation.setCPUThrottlingRate", rate=20)
    start = time.time()
    tab.send_tap(first_point, start)
    time.sleep(gap + holdup)
    tab.reply_to(tab.send_tap(second_point, start + gap))
    tab.call("Emulation.setCPUThrottlingRate", rate=1)
    tab.catch_up()
    return tab.saved_answers()


problems = []
with open_tab() as tab:
    tab.resize(390, 844, scale=3, is_phone=True)
    for (answers, one, other, gap, expected), holdup in itertools.product(CASES, HOLDUPS):
        found = answers_after(tab, answers, one, other, gap, holdup)
        if found != expected:
            problems.append(f"{one}, and {other} {gap} s later, left {len(found)}: {found[-8:]}")
sys.exit("\n".join(problems) if problems else 0)
