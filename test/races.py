#!/usr/bin/env python3
# Races real clients against the built server on four cores, and then kills it, to see that it has
# saved just the pledges that it accepted. stet runs this in an empty folder, with PROGRAM and PORT.
import datetime
import http.client
import json
import os
import re
import subprocess
import threading
import time
import uuid
from concurrent.futures import ThreadPoolExecutor

PORT = int(os.environ["PORT"])
PASSWORD = "a-long-password"
DRIVER_COUNT = 12
ROUNDS = 50

SETTINGS = {
    "DATA": "data",
    "STET_CORES": "4",
    "SMTP": "log",
    "ADMIN_EMAIL": "admin@example.com",
    "ADMIN_PASSWORD": PASSWORD,
    # It's about noon in this zone, so the day can't end during a run.
    "TZ": f"DEPOT{time.gmtime().tm_hour - 12:+}",
}


class Client:
    """One person. Each call has a new connection, so that any core may get it."""

    def __init__(self):
        self.cookie = ""

    def call(self, export, start_line=None, **arguments):
        """Returns the status and the reply. With `start_line`, it waits for the other callers."""
        headers = {"Content-Type": "application/json", "Idempotency-Key": str(uuid.uuid4())}
        if self.cookie:
            headers["Cookie"] = self.cookie
        connection = http.client.HTTPConnection("127.0.0.1", PORT, timeout=30)
        connection.connect()
        if start_line:
            start_line.wait(timeout=30)
        connection.request("POST", f"/_calls/{export}", json.dumps(arguments), headers)
        reply = connection.getresponse()
        self.cookie = reply.getheader("Set-Cookie", self.cookie).split(";")[0]
        body = json.loads(reply.read())
        connection.close()
        return reply.status, body

    def send(self, export, **arguments):
        status, body = self.call(export, **arguments)
        assert status == 200, (export, status, body)
        return body


def wait_for(what, find):
    deadline = time.monotonic() + 30
    while not (found := find()):
        assert time.monotonic() < deadline, f"gave up waiting for {what}:\n{printed()}"
        time.sleep(0.02)
    return found


def printed():
    with open("server.log") as log:
        return log.read()


def start_server():
    with open("server.log", "w") as log:
        return subprocess.Popen(
            [os.environ["PROGRAM"]], env=os.environ | SETTINGS, stdout=log, stderr=log
        )


def wait_until_ready():
    wait_for("the server to be ready on 4 cores", lambda: " on 4 cores" in printed())


def signed_in(name):
    client = Client()
    client.send("account/sign_in", email=f"{name}@example.com", password=PASSWORD)
    return client


def invite_drivers(dispatcher):
    """Returns a client for each driver, by their name."""
    names = [f"driver{number}" for number in range(DRIVER_COUNT)]
    for name in names:
        dispatcher.send("people/invite", name=name, email=f"{name}@example.com", role="driver")

    def mailed_codes():
        codes = set(re.findall(r"/reset#([\w.-]+)\W", printed()))
        return codes if len(codes) == len(names) else None

    for code in wait_for("the invitations", mailed_codes):
        Client().send("reset/set_password", code=code, password=PASSWORD)
    return {name: signed_in(name) for name in names}


def entry(duty, crates, day):
    return {"duty": duty, "load": {"by_day": [crates if it == day else 0 for it in range(7)]}}


# Each race has a site's space and daily sales, everyone's entry, and how many of those fit. In the
# last two, the dispatcher also tries to cut the space to 4 or to close tomorrow, and then only 2 fit.
RACES = [
    ("space", 8, 120, entry("filler", 2, 6), 4),
    ("sales", 20, 10, entry("filler", 1, 4), 3),
    ("key", 20, 120, entry("key_holder", 1, 6), 1),
    ("cut", 8, 120, entry("filler", 2, 6), 4),
    ("close", 20, 48, entry("filler", 1, 1), 6),
]


def run_race(pool, dispatcher, drivers, date, number, race):
    """Returns the site's id, and the space and the entries that the replies say it has."""
    kind, space, daily_sales, wanted, fitting = race
    details = {"name": f"{kind} {number}", "address": "", "week": {"sales": [daily_sales] * 7}}
    visit = {"date": date, "site_id": dispatcher.send("sites/add", details=details)}
    dispatcher.send("posting/post", space=space, **visit)

    start_line = threading.Barrier(len(drivers) + (kind in ("cut", "close")))
    pledges = {
        name: pool.submit(driver.call, "entries/save", start_line, change={"now": wanted}, **visit)
        for name, driver in drivers.items()
    }
    if kind == "cut":
        cut = {"was": space, "now": 4}
        status, reply = dispatcher.call("posting/set_space", start_line, space=cut, **visit)
        assert status in (200, 400), reply
        if status == 200:
            space, fitting = 4, 2
    if kind == "close":
        tomorrow = str(datetime.date.fromisoformat(date) + datetime.timedelta(days=1))
        run = {"id": visit["site_id"], "first": tomorrow, "last": tomorrow, "is_closed": True}
        status, reply = dispatcher.call("sites/set_closed", start_line, **run)
        assert status in (200, 400), reply
        if status == 200:
            fitting = 2

    statuses = {name: pledge.result()[0] for name, pledge in pledges.items()}
    expected = [200] * fitting + [400] * (len(drivers) - fitting)
    assert sorted(statuses.values()) == expected, (kind, statuses)
    entries = {name: wanted for name, status in statuses.items() if status == 200}
    return visit["site_id"], (space, entries)


def shown_visits(client):
    return {
        visit["site_id"]: (
            visit["capacity"]["space"],
            {member["name"]: member["signup"]["entry"] for member in visit["crew"]},
        )
        for visit in client.send("roster/on_date")["visits"]
    }


server = start_server()
try:
    wait_until_ready()
    dispatcher = signed_in("admin")
    drivers = invite_drivers(dispatcher)
    today = dispatcher.send("roster/on_date")["date"]
    with ThreadPoolExecutor(DRIVER_COUNT) as pool:
        accepted = dict(
            run_race(pool, dispatcher, drivers, today, number, race)
            for number in range(ROUNDS)
            for race in RACES
        )
    assert shown_visits(dispatcher) == accepted, "the roster isn't what the replies said"

    server.kill()
    server.wait()
    server = start_server()
    wait_until_ready()
    assert shown_visits(dispatcher) == accepted, "the roster changed when the server was killed"
finally:
    server.kill()
    server.wait()
