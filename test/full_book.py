#!/usr/bin/env python3
"""Fills every day that the built server's book has, with two callers racing for each slot. Then it
changes the compressor's figures, which have to be tested against every booking."""
import datetime
import time
from concurrent.futures import ThreadPoolExecutor

from built_server import started

FIGURES = {"supply": 100, "longest_run": 120, "rest": 30}

# These make four full runs a day, of ten-minute bookings.
STARTS = [run + offset for run in range(480, 1080, 150) for offset in range(0, 120, 10)]


def fill_the_book(owner):
    owner.succeed("workshop/set_compressor", change={"was": None, "now": FIGURES})
    tool = owner.succeed("tools/add", details={"name": "Blaster", "purpose": "", "draw": 70})
    today = datetime.date.fromisoformat(owner.succeed("sheets/of_day")["day"])
    plans = [
        {"tool_id": tool, "day": str(today + datetime.timedelta(ahead)), "from": start, "until": start + 10}
        for ahead in range(1, 91)
        for start in STARTS
        for _rival in range(2)
    ]
    with ThreadPoolExecutor(8) as callers:
        statuses = list(callers.map(lambda plan: owner.call("bookings/reserve", plan=plan)[0], plans))
    for i in range(0, len(plans), 2):
        assert sorted(statuses[i : i + 2]) == [200, 400], (plans[i], statuses[i : i + 2])


def change_the_figures(owner):
    status, refusal = owner.call("workshop/set_compressor", change={"was": FIGURES, "now": {**FIGURES, "rest": 31}})
    assert status == 400 and "would no longer fit" in refusal["message"], refusal
    began = time.monotonic()
    owner.succeed("workshop/set_compressor", change={"was": FIGURES, "now": {**FIGURES, "supply": 70}})
    print(f"New figures were tested against {90 * len(STARTS)} bookings in {time.monotonic() - began:.2f} s.")


with started() as first_owner:
    fill_the_book(first_owner)
    change_the_figures(first_owner)
