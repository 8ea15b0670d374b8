"""Drives the built site through Chromium's DevTools protocol, for the scripts beside this file."""
import contextlib
import json
import os
import pathlib
import select
import sys
import time

from built_site import chromium, serve
from games import saved_game

REDUCED_MOTION = "--force-prefers-reduced-motion"


@contextlib.contextmanager
def open_tab(*scripts, flags=()):
    """Gives a tab on the site. The `scripts`, from this folder, run before the page's own."""
    reader = "\n".join(pathlib.Path(__file__).with_name(name).read_text() for name in scripts)
    with serve(reader) as address, chromium(flags) as browser:
        yield Tab(browser, address)


class Tab:
    def __init__(self, browser, address):
        self.browser = browser
        self.last_id, self.unread, self.replies, self.session = 0, b"", {}, {}
        target = self.call("Target.createTarget", url=address)
        self.session = self.call("Target.attachToTarget", **target, flatten=True)
        self.wait_for_page()

    def send(self, method, **params):
        """Sends a command without waiting for the page, and returns the id of its reply."""
        self.last_id += 1
        command = {"id": self.last_id, "method": method, "params": params, **self.session}
        self.browser.stdin.write(json.dumps(command).encode() + b"\0")
        return self.last_id

    def reply_to(self, command_id):
        while command_id not in self.replies:
            is_ready = select.select([self.browser.stdout], [], [], 120)[0]
            received = os.read(self.browser.stdout.fileno(), 1 << 20) if is_ready else b""
            if not received:
                sys.exit("Chromium has stopped answering.")
            *messages, self.unread = (self.unread + received).split(b"\0")
            self.replies.update((reply.get("id"), reply) for reply in map(json.loads, messages))
        reply = self.replies.pop(command_id)
        if "error" in reply:
            raise RuntimeError(reply["error"])
        return reply["result"]

    def call(self, method, **params):
        return self.reply_to(self.send(method, **params))

    def run(self, code):
        """Returns the value of some JavaScript, or of the promise that it gives."""
        ran = self.call("Runtime.evaluate", expression=code, awaitPromise=True, returnByValue=True)
        if "exceptionDetails" in ran:
            raise RuntimeError(f"{code}: {ran['result'].get('description')}")
        return ran["result"].get("value")

    def becomes_true(self, seconds, condition):
        """Waits until some JavaScript is true, and returns False if it isn't in time."""
        deadline = time.monotonic() + seconds
        while not self.run(f"!!({condition})"):
            if time.monotonic() > deadline:
                return False
            time.sleep(0.02)
        return True

    def wait_for_page(self):
        if not self.becomes_true(60, "!window.isLeaving && document.querySelector('main')"):
            sys.exit("The page didn't appear within a minute.")

    def catch_up(self):
        """Waits until the page has drawn what it's been asked to."""
        self.run("new Promise((done) => requestAnimationFrame(() => requestAnimationFrame(done)))")

    def resize(self, width, height, scale=1, is_phone=False):
        size = {"width": width, "height": height, "deviceScaleFactor": scale, "mobile": is_phone}
        self.call("Emulation.setDeviceMetricsOverride", **size)
        self.call("Emulation.setTouchEmulationEnabled", enabled=is_phone)

    def open_game(self, answers):
        self.open_save(saved_game(answers))

    def open_save(self, text):
        self.run(f"localStorage.somedays = {json.dumps(text)}; isLeaving = true")
        self.call("Page.reload")
        self.wait_for_page()
        self.catch_up()

    def saved_answers(self):
        choices = json.loads(self.run("localStorage.somedays"))["choices"]
        return [f"{choice['chosen']}>{choice['passed']}" for choice in choices]

    def click(self, selector):
        self.run(f"document.querySelector({json.dumps(selector)}).click()")
        self.catch_up()

    def middle_of(self, selector):
        element = f"document.querySelector({json.dumps(selector)})"
        box = self.run(f"{element}.getBoundingClientRect().toJSON()")
        return {"x": box["x"] + box["width"] / 2, "y": box["y"] + box["height"] / 2}

    def send_tap(self, point, made_at):
        """Sends a tap that was made at this `time.time()`, and returns the id of its last reply."""
        touch = "Input.dispatchTouchEvent"
        self.send(touch, type="touchStart", touchPoints=[point], timestamp=made_at)
        return self.send(touch, type="touchEnd", touchPoints=[], timestamp=made_at)
