#!/usr/bin/env python3
"""Starts the built server on data that was saved before names had to differ or senders were kept.

The build of commit da425d8 wrote earlier_data.tar.gz. It has a compressor, two tools, the first
owner, a second called Karim, and two preparators, amina@ and hassan@, who are both named "amina".
Karim has open invitations to Spare as an owner, Omar as a foreman, and a third "amina", nadia@."""
import datetime
import pathlib
import tarfile

from built_server import signed_in, started


def listed(owner):
    return {person["email"].split("@")[0]: person for person in owner.succeed("people/list")}


def senders(owner):
    return {who: person.get("invited_by") for who, person in listed(owner).items() if person["is_invited"]}


def equal_names_stop_nothing(owner):
    namesakes = [signed_in("amina"), signed_in("hassan")]
    assert [person.succeed("account/viewer")["name"] for person in namesakes] == ["amina", "amina"]
    day = datetime.date.fromisoformat(owner.succeed("sheets/of_day")["day"]) + datetime.timedelta(1)
    for person, tool in zip(namesakes, owner.succeed("tools/list")):
        person.succeed("bookings/reserve", plan={"tool_id": tool["id"], "day": str(day), "from": 600, "until": 660})
        person.succeed("account/rename", change={"was": "amina", "now": "Amina"})
    owner.succeed("people/invite", name="amina", email="nadia@example.com", role="preparator")
    for person, name in zip(namesakes, ["Amina A", "Amina B"]):
        person.succeed("account/rename", change={"was": "Amina", "now": name})


def invitations_with_no_sender_stay(owner):
    ids = {who: person["id"] for who, person in listed(owner).items()}
    assert senders(owner) == {"spare": None, "omar": None, "nadia": "Owner"}
    signed_in("karim").succeed("people/set_role", id=ids["omar"], role="owner")
    assert owner.succeed("people/invitations_at_stake", id=ids["karim"], role=None) == ["Omar"]
    owner.succeed("people/set_disabled", id=ids["karim"], is_disabled=True)
    assert senders(owner) == {"spare": None, "nadia": "Owner"}
    owner.succeed("people/withdraw", id=ids["spare"])
    assert senders(owner) == {"nadia": "Owner"}


with tarfile.open(pathlib.Path(__file__).with_suffix(".tar.gz")) as saved:
    saved.extractall("data")
with started() as first_owner:
    equal_names_stop_nothing(first_owner)
    invitations_with_no_sender_stay(first_owner)
