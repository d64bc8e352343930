#!/usr/bin/env python3
"""Drags with the mouse's right button, and with a pen. A page test has neither."""
import json
import sys

sys.dont_write_bytecode = True
from support.chromium import expect, open_site

PEAK = "[aria-label='Calls per hour at 23:00']"
BAR = ".booking"
EXAMPLE_POINTS = ["7", "16", "8.5", "2.5", "0.5"]


def book_ann(tab):
    """Books 22:00 to 04:00, and reloads so that there's nothing to undo."""
    tab.click("1-hour shifts")
    tab.click("Undo")
    expect(lambda: tab.is_disabled("Undo"), True)
    plan = json.loads(tab.run("localStorage['night-call-plan']"))
    plan["bookings"] = [{"name": "Ann", "start": 20, "end": 32}]
    tab.run(f"localStorage['night-call-plan'] = {json.dumps(plan)!r}")
    tab.call("Page.reload")
    expect(lambda: tab.texts(".booking b"), ["Ann"])


def changes(tab):
    """What differs from the example with Ann booked."""
    found = []
    if tab.texts(".tone-calls .handle") != EXAMPLE_POINTS:
        found.append("curve")
    if tab.run(f"document.querySelector({BAR!r}).ariaLabel") != "Ann, 22:00–04:00":
        found.append("booking")
    if not tab.is_disabled("Undo"):
        found.append("undo")
    return found


def check_drag(tab, selector, moves, **how):
    tab.drag(selector, **how)
    expect(lambda: changes(tab), [moves, "undo"] if moves else [])
    if moves:
        tab.click("Undo")
        expect(lambda: changes(tab), [])


with open_site() as tab:
    # It's tall enough that no step has to scroll.
    tab.resize(1280, 1400)
    book_ann(tab)
    check_drag(tab, BAR, across=120, button="right", moves=None)
    check_drag(tab, BAR, across=120, moves="booking")
    check_drag(tab, PEAK, down=40, button="right", moves=None)
    check_drag(tab, PEAK, down=12, pointer="pen", moves=None)
    check_drag(tab, PEAK, down=40, pointer="pen", moves="curve")
    check_drag(tab, PEAK, down=12, moves="curve")
