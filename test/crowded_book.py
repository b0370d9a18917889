#!/usr/bin/env python3
"""Six people book every five minutes of three weeks, side by side, on the built server. The owner
then has to be able to change the compressor's figures."""
import datetime
import time
from concurrent.futures import ThreadPoolExecutor

from built_server import invited, started

FIGURES = {"supply": 200, "longest_run": 600, "rest": 300}
TOOLS = [{"name": f"Pen {number}", "purpose": "", "draw": 30} for number in range(6)]


def book_every_mark(person, tool_id):
    today = datetime.date.fromisoformat(person.succeed("sheets/of_day")["day"])
    for ahead in range(1, 22):
        day = str(today + datetime.timedelta(ahead))
        for start in range(480, 1080, 5):
            person.succeed("bookings/reserve", plan={"tool_id": tool_id, "day": day, "from": start, "until": start + 5})


with started() as owner:
    owner.succeed("workshop/set_compressor", change={"was": None, "now": FIGURES})
    tool_ids = [owner.succeed("tools/add", details=tool) for tool in TOOLS]
    people = [invited(owner, f"preparator{number}") for number in range(len(TOOLS))]
    began = time.monotonic()
    with ThreadPoolExecutor(len(people)) as callers:
        list(callers.map(book_every_mark, people, tool_ids))
    print(f"Making the bookings took {time.monotonic() - began:.1f} s.")
    owner.succeed("workshop/set_compressor", change={"was": FIGURES, "now": {**FIGURES, "supply": 190}})
