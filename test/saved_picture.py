#!/usr/bin/env python3
"""Saves the picture from the built site, and compares its words with ones worked out by hand.

A page test can't see the text on a canvas. So this serves the site with saved_picture.js in front
of it, which finds each line in the PNG.
"""
import sys

from devtools import open_tab
from games import (
    ANSWERED, CHANGED_SAMPLE, CITY, CLOSE, COLORS, LONGEST, ONLY_PLACES, SAMPLE, WAVERING,
    WORKBENCH,
)

FOOTER = "A work of fiction, from A Kaleidoscope of Somedays"

CASES = {
    "a game with a dilemma": (SAMPLE, [
        "The Long Table by the Sea",
        "You chose the sea on 4 of 5 offers. See turns 1, 7, 11, 20, but not turn 14.",
        "You will never own enough chairs.",
        "You chose a full table on 4 of 5 offers. See turns 2, 9, 14, 19, but not turn 8.",
        "You will never quite decide between the sea, making things and a full table.",
        "You chose the sea over making things, making things over a full table and a full table "
        "over the sea. That goes round in a circle. See turns 1, 8, 14.",
        FOOTER,
    ]),
    "a game that a change left without one": (CHANGED_SAMPLE, [
        "The Workbench by the Sea",
        "You chose making things on 3 of 4 offers. See turns 8, 10, 17, but not turn 1.",
        "You will tell the time by the tide.",
        "You chose the sea on 5 of 5 offers. See turns 1, 7, 11, 14, 20.",
        "You may yet have to choose between a full table and the city.",
        "You chose a full table, and you chose the city, but never between them. Your other "
        "answers don't settle it. See turns 2, 9, 19, 5, 13.",
        FOOTER,
    ]),
    "a game that a place leads": (WORKBENCH, [
        "The Workbench by the Sea",
        "You chose making things on 2 of 3 offers. See turns 15, 19, but not turn 4.",
        "You will tell the time by the tide.",
        "You chose the sea on 5 of 5 offers. See turns 4, 9, 11, 13, 20.",
        "You may yet have to choose between one dear person and a big question.",
        "You chose one dear person, and you chose a big question, but never between them. Your "
        "other answers don't settle it. See turns 6, 8, 16, 18, 3.",
        FOOTER,
    ]),
    "a place that wasn't mostly chosen": (CITY, [
        "A Room of Your Own above the City",
        "You chose the city on 2 of 4 offers, and never gave it up for another place. "
        "See turns 5, 10, but not turns 13, 18.",
        "You will turn out to be excellent company.",
        "You chose time alone on 5 of 5 offers. See turns 6, 9, 11, 13, 17.",
        "You may yet have to choose between one dear person and a steady rhythm.",
        "You chose one dear person, and you chose a steady rhythm, but never between them. Your "
        "other answers don't settle it. See turns 3, 7, 14, 12, 15, 18, 20.",
        FOOTER,
    ]),
    "a place with two close calls": (CLOSE, [
        "The Open Door above the City",
        "You chose the city on 3 of 5 offers. Nothing yet compares it with the sea or the "
        "mountains. See turns 3, 9, 11, but not turns 13, 18.",
        "You will be the turning point in other people's stories.",
        "You chose being needed on 5 of 5 offers. See turns 4, 7, 10, 13, 17.",
        "You may yet have to choose between the city and room for surprise.",
        "You chose the city, and you chose room for surprise, but never between them. Your "
        "other answers don't settle it. See turns 3, 9, 11, 16, 19.",
        FOOTER,
    ]),
    "two extra choices": ([*CLOSE, "sea>city", "surprise>slowness"], [
        "The Open Door in the Mountains",
        "You chose the mountains on 1 of 3 offers, and never gave it up for another place. "
        "See turn 12, but not turns 4, 19.",
        "You will be the turning point in other people's stories.",
        "You chose being needed on 5 of 5 offers. See turns 4, 7, 10, 13, 17.",
        "You may yet have to choose between the mountains and slow hours.",
        "You chose the mountains, and you chose slow hours, but never between them. Your "
        "other answers don't settle it. See turns 12, 5, 8, 14, 18, 20.",
        FOOTER,
    ]),
    "nothing left open": (ANSWERED, [
        "A Room of Your Own above the City",
        "You chose the city on 3 of 6 offers, and never gave it up for another place. "
        "See turns 5, 10, 29, but not turns 13, 18, 25.",
        "You will turn out to be excellent company.",
        "You chose time alone on 6 of 6 offers. See turns 6, 9, 11, 13, 17, 24.",
        FOOTER,
    ]),
    "a title with just one wish": (ONLY_PLACES, [
        "A Life by the Sea",
        "You will tell the time by the tide.",
        "You chose the sea on 9 of 9 offers. Nothing yet compares it with the city or the "
        "mountains. See turns 1, 2, 3, 4, 5, 6, 7, 8, 9.",
        "You may yet have to choose between the sea and the city.",
        "You chose the sea, and you chose the city, but never between them. Your other answers "
        "don't settle it. See turns 1, 2, 3, 4, 5, 6, 7, 8, 9, 10, 11, 12, 13, 14, 15, 16, 17, 18.",
        FOOTER,
    ]),
    "the longest dilemma": (LONGEST, [
        "The Unfinished Map by the Sea",
        "You chose the sea on 2 of 4 offers. "
        "See turns 2, 12, but not turns 4, 11.",
        "You will be wrong in ways that nobody has ever been wrong before.",
        "You chose a big question on 2 of 3 offers. See turns 7, 17, but not turn 16.",
        "You will never quite decide between a full table, one dear person, time alone, the sea, "
        "the city, the mountains, making things, being needed, a big question, slow hours, a "
        "steady rhythm and room for surprise.",
        "You chose a full table over one dear person, one dear person over time alone, time alone "
        "over the sea, the sea over the city, the city over the mountains, the mountains over "
        "making things, making things over being needed, being needed over a big question, a big "
        "question over slow hours, slow hours over a steady rhythm, a steady rhythm over room for "
        "surprise and room for surprise over a full table. That goes round in a circle. See turns "
        "9, 10, 11, 12, 13, 14, 15, 16, 17, 18, 19, 20.",
        FOOTER,
    ]),
    "a line that's one word too long": (WAVERING, [
        "The Unfinished Map by the Sea",
        "You chose the sea on 4 of 6 offers. See turns 4, 8, 10, 23, but not turns 17, 27.",
        "You will be wrong in ways that nobody has ever been wrong before.",
        "You chose a big question on 6 of 7 offers. "
        "See turns 13, 15, 17, 24, 26, 30, but not turn 2.",
        "You will never quite decide between a steady rhythm, a full table, one dear person, slow "
        "hours, the sea, room for surprise and a big question.",
        "You chose a steady rhythm over a full table, a full table over one dear person, one dear "
        "person over slow hours, slow hours over the sea, the sea over room for surprise, room for "
        "surprise over a big question and a big question over a steady rhythm. That goes round in "
        "a circle. See turns 29, 20, 3, 27, 10, 2, 30.",
        FOOTER,
    ]),
}


def problems_in(picture, answers, paragraphs):
    chosen = [COLORS[answer.split(">")[0]] for answer in answers]
    if picture["rim"] != chosen:
        yield f"its rim has {picture['rim']} in place of {chosen}"

    # Where the lines break depends on the machine's fonts.
    words = " ".join(line["text"] for line in picture["lines"])
    if words != " ".join(paragraphs):
        yield f"it says\n    {words}\n  in place of\n    {' '.join(paragraphs)}"

    title_font = picture["lines"][0]["font"]
    title_lines = [line["text"] for line in picture["lines"] if line["font"] == title_font]
    if " ".join(title_lines) != paragraphs[0]:
        yield f"its title is broken as {title_lines}"

    bottom_so_far = 0
    for line in picture["lines"]:
        if " " not in line["text"]:
            yield f"this is alone on a line: {line['text']}"
        if not line["shows"]:
            yield f"this can't be seen in the PNG: {line['text']}"
        fits_across = 0 <= line["left"] and line["right"] <= picture["width"]
        if not fits_across or line["bottom"] > picture["height"]:
            yield f"this runs off the edge: {line['text']}"
        if line["top"] < bottom_so_far:
            yield f"this runs into the line above: {line['text']}"
        bottom_so_far = line["bottom"]


problems = []
with open_tab("saving.js", "saved_picture.js") as tab:
    for name, (answers, paragraphs) in CASES.items():
        tab.open_game(answers)
        picture = tab.run("readSavedPicture()")
        problems += [f"{name}: {problem}" for problem in problems_in(picture, answers, paragraphs)]
sys.exit("\n".join(problems) if problems else 0)
