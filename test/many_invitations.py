#!/usr/bin/env python3
"""An owner sends a thousand invitations, under the longest names, on the built server. That mustn't
stop another from demoting or disabling them."""
import time

from built_server import invited, started

COUNT = 1000

with started() as owner:
    karim = invited(owner, "karim")
    karim_id = owner.succeed("people/list")[1]["id"]
    owner.succeed("people/set_role", id=karim_id, role="owner")
    for number in range(COUNT):
        role = "owner" if number % 2 else "preparator"
        karim.succeed("people/invite", name=str(number).ljust(100, "É"), email=f"{number}@example.com", role=role)
    assert len(owner.succeed("people/invitations_at_stake", id=karim_id, role=None)) == COUNT

    for export, change, left in [("set_role", {"role": "foreman"}, COUNT // 2), ("set_disabled", {"is_disabled": True}, 0)]:
        began = time.monotonic()
        owner.succeed(f"people/{export}", id=karim_id, **change)
        print(f"{export} withdrew {COUNT // 2} invitations in {time.monotonic() - began:.2f} s.")
        assert sum(person["is_invited"] for person in owner.succeed("people/list")) == left
