#!/usr/bin/env python3
"""Starts the built server on a book that was saved before there were jobs, and books one there.

The build of commit c90db01 wrote book_before_jobs.tar.gz. It has the tests' usual compressor, tools
and preparators, and three bookings on 9 January 2027."""
import datetime
import pathlib
import tarfile

from built_server import EVERY_DAY, signed_in, started

BOOKED_DAY = datetime.date(2027, 1, 9)


def saved_bookings(person):
    return [
        (it["preparator"], it["tool"], it["stint"]["span"]["start"] % 1440, it["stint"]["span"]["end"] % 1440, it["specimen"])
        for it in person.succeed("sheets/of_day", asked_for=str(BOOKED_DAY))["entries"]
    ]


def progress(person):
    return [(job["needed"], job["worked"], job["booked"]) for job in person.succeed("jobs/mine")]


def proposal(person, tool_id):
    today = datetime.date.fromisoformat(person.succeed("sheets/of_day")["day"])
    first_day = str(max(today, BOOKED_DAY) + datetime.timedelta(2))
    choices = {"tool_id": tool_id, "weekdays": EVERY_DAY, "from": 480, "until": 1080, "shortest": 30}
    sittings = person.succeed("proposals/propose", needed=600, first_day=first_day, choices=choices)
    assert [it["from"] for it in sittings] == [480, 630, 780, 930, 480], sittings
    return {"choices": choices, "sittings": sittings}


with tarfile.open(pathlib.Path(__file__).with_suffix(".tar.gz")) as saved:
    saved.extractall("data")
with started() as owner:
    amina = signed_in("amina")
    assert saved_bookings(amina) == [
        ("amina", "Chisel", 600, 660, "Drotops"), ("hassan", "Pen", 630, 675, ""), ("amina", "Needle", 690, 705, ""),
    ]
    assert progress(amina) == progress(signed_in("hassan")) == []
    tools = {tool["details"]["name"]: tool["id"] for tool in owner.succeed("tools/list")}
    job_id = amina.succeed("jobs/book_new", specimen="Walliserops", needed=600, **proposal(amina, tools["Pen"]))
    owner.succeed("tools/set_in_service", id=tools["Pen"], is_in_service=False)
    assert progress(amina) == [(600, 0, 0)]
    amina.succeed("jobs/book_the_rest", id=job_id, missing=600, **proposal(amina, tools["Needle"]))
with started():
    assert progress(signed_in("amina")) == [(600, 0, 600)]
