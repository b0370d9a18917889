#!/usr/bin/env python3
"""Books 200 hours in 2,400 sittings of five minutes on the built server, which is the most that a job
can have. The owner ends it, and its person dismisses the notices."""
import datetime
import time

from built_server import EVERY_DAY, invited, started


def timed(person, export, **arguments):
    began = time.monotonic()
    result = person.succeed(export, **arguments)
    print(f"{export} took {time.monotonic() - began:.2f} s.")
    return result


with started() as owner:
    owner.succeed("workshop/set_compressor", change={"was": None, "now": {"supply": 100, "longest_run": 5, "rest": 1}})
    tool_id = owner.succeed("tools/add", details={"name": "É" * 40, "purpose": "", "draw": 30})
    amina = invited(owner, "amina")
    choices = {"tool_id": tool_id, "weekdays": EVERY_DAY, "from": 480, "until": 1080, "shortest": 5}
    first_day = str(datetime.date.fromisoformat(amina.succeed("sheets/of_day")["day"]) + datetime.timedelta(2))
    sittings = timed(amina, "proposals/propose", needed=12000, first_day=first_day, choices=choices)
    assert len(sittings) == 2400
    job_id = timed(amina, "jobs/book_new", specimen="É" * 80, needed=12000, choices=choices, sittings=sittings)
    assert [job["booked"] for job in timed(amina, "jobs/mine")] == [12000]
    assert len(timed(amina, "sheets/mine")["coming"]) == timed(owner, "jobs/sittings_at_stake", id=job_id) == 2400
    timed(owner, "jobs/end", id=job_id, counted=2400)
    notices = timed(amina, "notices/mine")
    assert len(notices) == 2400
    for first in range(0, len(notices), 1000):
        timed(amina, "notices/dismiss_all", counted=notices[first : first + 1000])
    assert amina.succeed("notices/mine") == amina.succeed("jobs/mine") == []
