"""Starts the built server and calls it, for the scripts in this folder."""
import contextlib
import http.client
import json
import os
import pathlib
import re
import subprocess
import time
import uuid

PASSWORD = "a-password"
EVERY_DAY = ["monday", "tuesday", "wednesday", "thursday", "friday", "saturday", "sunday"]
LOG = pathlib.Path("server.log")


class Person:
    cookie = ""

    def call(self, export, **arguments):
        connection = http.client.HTTPConnection("127.0.0.1", int(os.environ["PORT"]), timeout=60)
        headers = {
            "content-type": "application/json",
            "cookie": self.cookie,
            "idempotency-key": str(uuid.uuid4()),
            "origin": os.environ["URL"],
        }
        connection.request("POST", f"/_calls/{export}", json.dumps(arguments), headers)
        reply = connection.getresponse()
        if export == "account/sign_in":
            self.cookie = "; ".join(it.split(";")[0] for it in reply.headers.get_all("set-cookie", []))
        body = reply.read()
        connection.close()
        return reply.status, json.loads(body or "null")

    def succeed(self, export, **arguments):
        status, result = self.call(export, **arguments)
        assert status == 200, (export, status, result)
        return result


def signed_in(name):
    person = Person()
    person.succeed("account/sign_in", email=f"{name}@example.com", password=PASSWORD)
    return person


def wait_for(what, attempt):
    for _ in range(300):
        with contextlib.suppress(ConnectionError):
            if result := attempt():
                return result
        time.sleep(0.1)
    raise SystemExit(f"Gave up waiting for {what}.")


@contextlib.contextmanager
def started():
    """Gives the owner of a new workshop."""
    settings = {"ADMIN_EMAIL": "owner@example.com", "ADMIN_PASSWORD": PASSWORD, "SMTP": "log"}
    with LOG.open("w") as log:
        server = subprocess.Popen([os.environ["PROGRAM"]], env={**os.environ, **settings}, stderr=log)
        try:
            yield wait_for("the server", lambda: signed_in("owner"))
        finally:
            server.terminate()
            server.wait()


def invited(owner, name):
    logged_before = LOG.stat().st_size
    owner.succeed("people/invite", name=name, email=f"{name}@example.com", role="preparator")
    link = wait_for("the mail", lambda: re.search(rb'/reset#(\w+)"', LOG.read_bytes()[logged_before:]))
    Person().succeed("reset/set_password", code=link[1].decode(), password=PASSWORD)
    return signed_in(name)
