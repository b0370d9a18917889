#!/usr/bin/env python3
"""Six people book every five minutes of three weeks, side by side, on the built server. Each call
that reads or changes many bookings then has to be quick, since the others wait for it."""
import datetime
import time
from concurrent.futures import ThreadPoolExecutor

from built_server import EVERY_DAY, invited, started

FIGURES = {"supply": 200, "longest_run": 600, "rest": 300}
TOOLS = [{"name": f"Pen {number}", "purpose": "", "draw": 30} for number in range(6)]


def book_every_mark(person, tool_id):
    today = datetime.date.fromisoformat(person.succeed("sheets/of_day")["day"])
    for ahead in range(1, 22):
        day = str(today + datetime.timedelta(ahead))
        for start in range(480, 1080, 5):
            person.succeed("bookings/reserve", plan={"tool_id": tool_id, "day": day, "from": start, "until": start + 5})


def calls_about_a_job(owner, taken_tool_id):
    tool_id = owner.succeed("tools/add", details={"name": "Scribe", "purpose": "", "draw": 10})
    first_day = str(datetime.date.fromisoformat(owner.succeed("sheets/of_day")["day"]) + datetime.timedelta(1))
    choices = {"tool_id": tool_id, "weekdays": EVERY_DAY, "from": 480, "until": 1080, "shortest": 5}
    for change in [{"tool_id": taken_tool_id}, {"shortest": 605}, {}]:
        yield "proposals/propose", {"needed": 12000, "first_day": first_day, "choices": {**choices, **change}}
    sittings = owner.succeed("proposals/propose", needed=12000, first_day=first_day, choices=choices)
    yield "jobs/book_new", {"specimen": "Drotops", "needed": 12000, "choices": choices, "sittings": sittings}
    yield "jobs/end", {"id": owner.succeed("jobs/mine")[0]["id"], "counted": len(sittings)}


def calls_about_many_bookings(owner, tool_ids, person_id):
    yield from calls_about_a_job(owner, tool_ids[0])
    figures = [FIGURES, {**FIGURES, "supply": 190}, {**FIGURES, "longest_run": 1440, "rest": 840}]
    for was, now in zip(figures, figures[1:]):
        yield "workshop/set_compressor", {"change": {"was": was, "now": now}}
    yield "sheets/of_day", {"asked_for": str(datetime.date.today() + datetime.timedelta(10))}
    yield "workshop/set_hours", {"change": {"was": {"opens": 480, "closes": 1080}, "now": {"opens": 0, "closes": 60}}}
    yield "tools/add", {"details": {**TOOLS[0], "name": "Needle"}}
    yield "tools/change", {"id": tool_ids[0], "edited": {"was": TOOLS[0], "now": {**TOOLS[0], "draw": 40}}}
    yield "tools/set_in_service", {"id": tool_ids[1], "is_in_service": False}
    yield "people/set_disabled", {"id": person_id, "is_disabled": True}


with started() as owner:
    owner.succeed("workshop/set_compressor", change={"was": None, "now": FIGURES})
    pens = [owner.succeed("tools/add", details=tool) for tool in TOOLS]
    people = [invited(owner, f"preparator{number}") for number in range(len(pens))]
    began = time.monotonic()
    with ThreadPoolExecutor(len(people)) as callers:
        list(callers.map(book_every_mark, people, pens))

    # This follows the machine's speed. A call that judges each booking afresh is well over it.
    allowed = (time.monotonic() - began) / 10
    outcomes = []
    for export, arguments in calls_about_many_bookings(owner, pens, people[-1].succeed("sheets/of_day")["viewer_id"]):
        began = time.monotonic()
        status, _ = owner.call(export, **arguments)
        outcomes.append((export, status, round(time.monotonic() - began, 2)))
    print(f"Each call was allowed {allowed:.1f} s:", *outcomes, sep="\n")
    assert all(status == 200 and taken < allowed for _, status, taken in outcomes)
