#!/usr/bin/env python3
"""Plays the built page with a stylus. The Root Cellar has a thick stem at (11, 10)."""
from support.chromium import open_tab

SCREENS = [(390, 800), (1024, 768)]


def spot(tab, column, row):
    """Where a point of the plan is in the window. A whole number is the middle of its cell."""
    point = f"new DOMPoint({column * 40 + 20}, {row * 40 + 20})"
    return tab.ask(f"(p => [p.x, p.y])({point}.matrixTransform(board.getScreenCTM()))")


def pen(tab, kind, at, **state):
    tab.send("Input.dispatchMouseEvent", type=kind, x=at[0], y=at[1], pointerType="pen", **state)


def tap(tab, start, end=None):
    """A stylus that can't hover comes from nowhere, and leaves the page as it lifts."""
    end = end or start
    pen(tab, "mousePressed", start, button="left", buttons=1, force=0.5, clickCount=1)
    if end != start:
        pen(tab, "mouseMoved", end, button="left", buttons=1, force=0.5)
    pen(tab, "mouseReleased", end, button="left", clickCount=1)
    pen(tab, "mouseMoved", (-1, -1))


def pieces_and_chores(tab):
    return tab.count(".piece"), tab.count("[aria-label^=Chores] .full")


def advice(tab):
    return tab.ask("document.querySelector('.advice').innerText")


def first_tap_shows_and_second_cuts(tab):
    tap(tab, spot(tab, 11, 10))
    assert pieces_and_chores(tab) == (15, 3), pieces_and_chores(tab)
    assert advice(tab).startswith("Saw off 14 pieces, for two chores."), advice(tab)
    tap(tab, spot(tab, 11, 10))
    assert pieces_and_chores(tab) == (1, 1), pieces_and_chores(tab)


with open_tab() as tab:
    for screen in SCREENS:
        for check in [first_tap_shows_and_second_cuts]:
            print(check.__name__, screen, flush=True)
            tab.new_game(*screen)
            check(tab)
