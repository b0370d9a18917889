#!/usr/bin/env python3
"""Fills every day that the built server's book has, with two callers racing for each slot. Then it
changes the compressor's figures, which is the one call that has to test every booking."""
import datetime
import http.client
import json
import os
import subprocess
import time
import uuid
from concurrent.futures import ThreadPoolExecutor

LOGIN = {"email": "owner@example.com", "password": "a-password"}
FIGURES = {"supply": 100, "longest_run": 120, "rest": 30}

# These make four full runs a day, of ten-minute bookings.
STARTS = [run + offset for run in range(480, 1080, 150) for offset in range(0, 120, 10)]

cookie = ""


def call(name, **arguments):
    global cookie
    connection = http.client.HTTPConnection("127.0.0.1", int(os.environ["PORT"]), timeout=60)
    headers = {
        "content-type": "application/json",
        "cookie": cookie,
        "idempotency-key": str(uuid.uuid4()),
        "origin": os.environ["URL"],
    }
    connection.request("POST", f"/_calls/{name}", json.dumps(arguments), headers)
    reply = connection.getresponse()
    if name == "account/sign_in":
        cookie = "; ".join(it.split(";")[0] for it in reply.headers.get_all("set-cookie", []))
    body = reply.read()
    connection.close()
    return reply.status, json.loads(body or "null")


def succeed(name, **arguments):
    status, result = call(name, **arguments)
    assert status == 200, (name, status, result)
    return result


def sign_in_once_started():
    for _ in range(300):
        try:
            return succeed("account/sign_in", **LOGIN)
        except ConnectionError:
            time.sleep(0.1)
    raise SystemExit("The server didn't start.")


def fill_the_book():
    succeed("workshop/set_compressor", change={"was": None, "now": FIGURES})
    tool = succeed("tools/add", details={"name": "Blaster", "purpose": "", "draw": 70})
    today = datetime.date.fromisoformat(succeed("sheets/of_day")["day"])
    plans = [
        {"tool_id": tool, "day": str(today + datetime.timedelta(ahead)), "from": start, "until": start + 10}
        for ahead in range(1, 91)
        for start in STARTS
        for _rival in range(2)
    ]
    with ThreadPoolExecutor(8) as callers:
        statuses = list(callers.map(lambda plan: call("bookings/reserve", plan=plan)[0], plans))
    for i in range(0, len(plans), 2):
        assert sorted(statuses[i : i + 2]) == [200, 400], (plans[i], statuses[i : i + 2])


def change_the_figures():
    status, refusal = call("workshop/set_compressor", change={"was": FIGURES, "now": {**FIGURES, "rest": 31}})
    assert status == 400 and "would no longer fit" in refusal["message"], refusal
    began = time.monotonic()
    succeed("workshop/set_compressor", change={"was": FIGURES, "now": {**FIGURES, "supply": 70}})
    print(f"New figures were tested against {90 * len(STARTS)} bookings in {time.monotonic() - began:.2f} s.")


settings = {"ADMIN_EMAIL": LOGIN["email"], "ADMIN_PASSWORD": LOGIN["password"]}
with open("server.log", "w") as log:
    server = subprocess.Popen([os.environ["PROGRAM"]], env={**os.environ, **settings}, stderr=log)
    try:
        sign_in_once_started()
        fill_the_book()
        change_the_figures()
    finally:
        server.terminate()
        server.wait()
