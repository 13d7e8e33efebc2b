#!/usr/bin/env python3
"""Counts the stars, chores and twine by their pixels, in ordinary colors and in high contrast.

What you have must be filled in and the rest must be hollow, so that no color has to be told apart.
"""
import json
import re

from support.chromium import open_tab

THEMES = [("none", "dark"), ("active", "dark"), ("active", "light")]

# With both of the Root Cellar's tips tied on days 1, 4 and 7, it earns two stars.
TIES = [{"fraying_tie": {"x": 7, "y": 11}}, {"fraying_tie": {"x": 12, "y": 11}}]
DAY_7 = (TIES + ["end_day"] * 3) * 2 + TIES

# Each row of marks: what it tells a screen reader, and the box of each mark.
ROWS = """[...document.querySelectorAll('[role=img][aria-label*=" of "]:not(svg)')].map(row => [
  row.ariaLabel,
  [...row.querySelectorAll('.stars span, i')].map(mark => mark.getBoundingClientRect().toJSON()),
])"""


def pixel(tab, x, y):
    clip = {"x": int(x), "y": int(y), "width": 1, "height": 1, "scale": 1}
    return tab.send("Page.captureScreenshot", clip=clip)["data"]


def is_filled(tab, box):
    middle = pixel(tab, box["x"] + box["width"] / 2, box["y"] + box["height"] * 0.53)
    return middle != pixel(tab, box["x"], box["y"])


def counts(tab):
    found = []
    for label, boxes in tab.ask(ROWS):
        count, total = map(int, re.findall(r"\d+", label))
        filled = [is_filled(tab, box) for box in boxes]
        assert filled == [True] * count + [False] * (total - count), (label, filled)
        found.append(count)
    return found


def visit(tab, moves):
    records = {
        "The Root Cellar": {"moves": moves, "best_stars": 0},
        "The Old Gaol": {"moves": [], "best_stars": 1},
        "The Dragon's Keep": {"moves": [], "best_stars": 3},
    }
    tab.visit(1280, 800, saved=json.dumps({"title": "The Root Cellar", "records": records}))


with open_tab() as tab:
    for forced, scheme in THEMES:
        print("forced colors:", forced, scheme, flush=True)
        media = {
            "forced-colors": forced,
            "prefers-color-scheme": scheme,
            "prefers-reduced-motion": "reduce",
        }
        features = [{"name": name, "value": value} for name, value in media.items()]
        tab.send("Emulation.setEmulatedMedia", features=features)

        # The three buttons come first, and then the verdict, or the supplies and the forecast.
        visit(tab, ["end_day"] * 10)
        assert counts(tab) == [0, 1, 3, 0]
        visit(tab, DAY_7 + ["end_day"] * 4)
        assert counts(tab) == [0, 1, 3, 2]
        visit(tab, DAY_7)
        for _ in range(3):
            tab.send("Input.dispatchKeyEvent", type="keyDown", key=".")
        assert counts(tab) == [0, 1, 3, 1, 0, 2]
