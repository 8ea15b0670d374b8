#!/usr/bin/env python3
"""Checks that a browser that blocks storage isn't told that its saved game couldn't be read.

A page test can fill the storage, but can't block it.
"""
import sys

from devtools import open_tab

with open_tab("blocked_storage.js") as tab:
    words = tab.run("document.body.innerText")
is_right = "Turn 1 of 20" in words and "couldn't be read" not in words
sys.exit(0 if is_right else f"The page says: {words}")
