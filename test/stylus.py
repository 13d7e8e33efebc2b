#!/usr/bin/env python3
"""Plays the built page with a stylus.

The Root Cellar has a thick stem at (11, 10), and a torch at (16, 9).
"""
import itertools

from support.chromium import open_tab

SCREENS = [(390, 800), (1024, 768)]


def spot(tab, column, row):
    """Where a point of the plan is in the window. A whole number is the middle of its cell."""
    point = f"new DOMPoint({column * 40 + 20}, {row * 40 + 20})"
    return tab.ask(f"(p => [p.x, p.y])({point}.matrixTransform(board.getScreenCTM()))")


def pen(tab, kind, at, **state):
    tab.send("Input.dispatchMouseEvent", type=kind, x=at[0], y=at[1], pointerType="pen", **state)


def tap(tab, start, end=None):
    """A stylus that can't hover comes from nowhere, and leaves the page as it lifts."""
    end = end or start
    pen(tab, "mousePressed", start, button="left", buttons=1, force=0.5, clickCount=1)
    if end != start:
        pen(tab, "mouseMoved", end, button="left", buttons=1, force=0.5)
    pen(tab, "mouseReleased", end, button="left", clickCount=1)
    tab.ask("0")  # Once the page is redrawn, Chromium takes there to be a mouse here as well.
    pen(tab, "mouseMoved", (-1, -1))


def pieces_and_chores(tab):
    return tab.count(".piece"), tab.count("[aria-label^=Chores] .full")


def advice(tab):
    return tab.ask("document.querySelector('.advice').innerText")


def first_tap_shows_and_second_cuts(tab):
    tap(tab, spot(tab, 11, 10))
    assert pieces_and_chores(tab) == (15, 3), pieces_and_chores(tab)
    assert advice(tab).startswith("Saw off 14 pieces, for two chores."), advice(tab)
    tap(tab, spot(tab, 11, 10))
    assert pieces_and_chores(tab) == (1, 1), pieces_and_chores(tab)


def no_first_tap_makes_a_move(tab):
    """Each tool is tried on a stem, a tip and a torch, with a still tap and with every slip."""
    for tool, (column, row), (across, down) in itertools.product(
        range(3), [(11, 10), (7, 11), (16, 9)], itertools.product([-1, 0, 1], repeat=2)
    ):
        tab.ask(f"document.querySelectorAll('.segmented button')[{tool}].click()")
        tap(
            tab,
            spot(tab, column + across * 0.45, row + down * 0.45),
            spot(tab, column + across * 0.7, row + down * 0.7),
        )
        assert tab.ask("localStorage.length") == 0, (tool, column, row, across, down)
        assert tab.count(".cursor") == 1, "the aim went with the stylus"

        # Escape drops the aim and the torch, so that the next tap is a first one too.
        tab.send("Input.dispatchKeyEvent", type="keyDown", key="Escape")


def hovering_shows_the_move_under_it(tab):
    pen(tab, "mouseMoved", spot(tab, 7, 9))
    assert advice(tab).startswith("Cut off 3 pieces."), advice(tab)
    tap(tab, spot(tab, 11, 10))
    assert pieces_and_chores(tab) == (15, 3), pieces_and_chores(tab)
    pen(tab, "mouseMoved", spot(tab, 7, 9))
    tap(tab, spot(tab, 7, 9))
    assert pieces_and_chores(tab) == (12, 2), pieces_and_chores(tab)


def a_drag_moves_a_torch(tab):
    tap(tab, spot(tab, 16, 9), spot(tab, 16, 8))
    assert tab.count(".sconce[transform='translate(660 340)']") == 1
    assert pieces_and_chores(tab) == (15, 2), pieces_and_chores(tab)


with open_tab() as tab:
    for screen, check in itertools.product(
        SCREENS,
        [
            no_first_tap_makes_a_move,
            first_tap_shows_and_second_cuts,
            hovering_shows_the_move_under_it,
            a_drag_moves_a_torch,
        ],
    ):
        print(check.__name__, screen, flush=True)
        tab.visit(*screen)
        check(tab)
