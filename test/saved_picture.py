#!/usr/bin/env python3
"""Saves the picture from the built site, and compares its words with ones worked out by hand.

A page test can't see the text on a canvas. So this serves the site with saved_picture.js in front
of it, which presses the button and reports each line that it finds in the PNG.
"""
import http.server
import json
import os
import pathlib
import queue
import signal
import subprocess
import sys
import tempfile
import threading

SITE = pathlib.Path(os.environ["SITE"])
READER = pathlib.Path(__file__).with_suffix(".js")
FOOTER = "A work of fiction, from A Kaleidoscope of Somedays"
COLORS = {
    "friends": "ff7849", "partner": "ff4f8b", "solitude": "ffb8c6",
    "sea": "2cd3f0", "city": "5b8cff", "mountains": "35dd96",
    "craft": "ffab24", "care": "b9e648", "discovery": "ffe97a",
    "slowness": "a98bff", "rhythm": "cfe0ff", "surprise": "ec6bff",
}

# This is sample_game in site/src/helpers.tests.
SAMPLE = """
    sea>craft friends>slowness care>rhythm partner>surprise city>solitude mountains>discovery
    sea>city craft>friends friends>partner craft>care sea>mountains partner>slowness city>slowness
    friends>sea partner>care discovery>rhythm craft>discovery partner>mountains friends>solitude
    sea>surprise
"""

# Turns 9 to 20 go round all twelve wishes, which makes the longest dilemma that there can be.
LONGEST = """
    solitude>friends sea>partner city>solitude mountains>sea craft>city care>mountains
    discovery>craft slowness>care friends>partner partner>solitude solitude>sea sea>city
    city>mountains mountains>craft craft>care care>discovery discovery>slowness slowness>rhythm
    rhythm>surprise surprise>friends
"""

CASES = {
    "a game with a dilemma": (SAMPLE, [
        "The Long Table by the Sea",
        "You will never own enough chairs.",
        "You chose a full table on 4 of 5 offers. See turns 2, 9, 14, 19, but not turn 8.",
        "You will never quite decide between the sea, making things and a full table.",
        "You chose the sea over making things, making things over a full table and a full table "
        "over the sea. That goes round in a circle. See turns 1, 8, 14.",
        FOOTER,
    ]),
    "a game without one": (SAMPLE.replace("friends>sea", "sea>friends"), [
        "The Workbench by the Sea",
        "You will tell the time by the tide.",
        "You chose the sea on 5 of 5 offers. See turns 1, 7, 11, 14, 20.",
        "You may yet have to choose between a full table and the city.",
        "You chose a full table, and you chose the city, but never between them. Your other "
        "answers don't settle it. See turns 2, 9, 19, 5, 13.",
        FOOTER,
    ]),
    "the longest dilemma": (LONGEST, [
        "The Unfinished Map by the Sea",
        "You will be wrong in ways that nobody has ever been wrong before.",
        "You chose a big question on 2 of 3 offers. See turns 7, 17, but not turn 16.",
        "You will never quite decide between a full table, one dear person, time alone, the sea, "
        "the city, the mountains, making things, being needed, a big question, slow hours, a "
        "steady rhythm and room for surprise.",
        "You chose a full table over one dear person, one dear person over time alone, time alone "
        "over the sea, the sea over the city, the city over the mountains, the mountains over "
        "making things, making things over being needed, being needed over a big question, a big "
        "question over slow hours, slow hours over a steady rhythm, a steady rhythm over room for "
        "surprise and room for surprise over a full table. That goes round in a circle. See turns "
        "9, 10, 11, 12, 13, 14, 15, 16, 17, 18, 19, 20.",
        FOOTER,
    ]),
}


def saved_game(answers):
    pairs = [answer.split(">") for answer in answers.split()]
    choices = [
        {"turn": turn, "chosen": chosen, "passed": passed}
        for turn, (chosen, passed) in enumerate(pairs, start=1)
    ]
    return json.dumps({"seed": 1, "choices": choices})


def serve(answers, reports):
    """Starts a server for the site, which opens on these answers and posts to `reports`."""
    page = (SITE / "index.html").read_text()
    page = page.replace("<title>", '<script src="/reader.js"></script><title>')
    reader = f"localStorage.somedays = {json.dumps(saved_game(answers))};\n{READER.read_text()}"
    added = {"/": ("text/html", page), "/reader.js": ("text/javascript", reader)}

    class Handler(http.server.SimpleHTTPRequestHandler):
        def __init__(self, *args):
            super().__init__(*args, directory=SITE)

        def do_GET(self):
            if self.path not in added:
                return super().do_GET()
            self.reply(*added[self.path])

        def do_POST(self):
            report = json.loads(self.rfile.read(int(self.headers["content-length"])))
            self.reply("text/plain", "")
            reports.put(report)

        def reply(self, content_type, text):
            self.send_response(200)
            self.send_header("content-type", f"{content_type}; charset=utf-8")
            self.end_headers()
            self.wfile.write(text.encode())

        def log_message(self, *_):
            pass

    server = http.server.ThreadingHTTPServer(("127.0.0.1", 0), Handler)
    threading.Thread(target=server.serve_forever, daemon=True).start()
    return server


def read_picture(answers):
    reports = queue.Queue()
    server = serve(answers, reports)
    with tempfile.TemporaryDirectory(ignore_cleanup_errors=True) as profile:
        command = [os.environ.get("CHROME_PATH", "chromium"), "--headless", "--no-first-run"]
        command += ["--disable-background-networking", f"--user-data-dir={profile}"]
        if os.environ.get("STET_NO_BROWSER_SANDBOX"):
            command.append("--no-sandbox")
        command.append(f"http://127.0.0.1:{server.server_port}/")
        browser = subprocess.Popen(
            command,
            env={**os.environ, "TMPDIR": profile},
            stderr=subprocess.DEVNULL,
            start_new_session=True,
        )
        try:
            return reports.get(timeout=120)
        except queue.Empty:
            sys.exit("Chromium didn't save a picture within two minutes.")
        finally:
            os.killpg(browser.pid, signal.SIGKILL)
            browser.wait()
            server.shutdown()


def problems_in(picture, answers, paragraphs):
    chosen = [COLORS[answer.split(">")[0]] for answer in answers.split()]
    if picture["rim"] != chosen:
        yield f"its rim has {picture['rim']} in place of {chosen}"

    # Where the lines break depends on the machine's fonts.
    words = " ".join(line["text"] for line in picture["lines"])
    if words != " ".join(paragraphs):
        yield f"it says\n    {words}\n  in place of\n    {' '.join(paragraphs)}"

    bottom_so_far = 0
    for line in picture["lines"]:
        if not line["shows"]:
            yield f"this can't be seen in the PNG: {line['text']}"
        fits_across = 0 <= line["left"] and line["right"] <= picture["width"]
        if not fits_across or line["bottom"] > picture["height"]:
            yield f"this runs off the edge: {line['text']}"
        if line["top"] < bottom_so_far:
            yield f"this runs into the line above: {line['text']}"
        bottom_so_far = line["bottom"]


problems = [
    f"{name}: {problem}"
    for name, (answers, paragraphs) in CASES.items()
    for problem in problems_in(read_picture(answers), answers, paragraphs)
]
sys.exit("\n".join(problems) if problems else 0)
