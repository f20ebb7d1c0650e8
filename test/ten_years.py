#!/usr/bin/env python3
"""Fills the built server with ten busy years, from several volunteers at once. Then it checks every
callout's minute against a search of all the possible crews, and that the heavy reads stay quick."""
import datetime
import http.client
import itertools
import json
import os
import random
import re
import subprocess
import tempfile
import time
import uuid
from concurrent.futures import ThreadPoolExecutor

CALLOUTS, VOLUNTEERS = 2000, 12
PORT = int(os.environ["PORT"])
PASSWORD = "a-long-password"

# Volunteer 0 can do both. The rest of these can do one thing, and the others neither.
DRIVERS, LEADERS = {0, 1, 2}, {0, 3, 4}


class Client:
    def __init__(self):
        self.cookie = ""

    def call(self, export, **arguments):
        connection = http.client.HTTPConnection("127.0.0.1", PORT, timeout=60)
        headers = {
            "content-type": "application/json",
            "origin": f"http://127.0.0.1:{PORT}",
            "idempotency-key": str(uuid.uuid4()),
            "cookie": self.cookie,
        }
        connection.request("POST", f"/_calls/{export}", json.dumps(arguments), headers)
        reply = connection.getresponse()
        body = reply.read()
        connection.close()
        assert reply.status == 200, (export, reply.status, body)
        self.cookie = (reply.getheader("set-cookie") or self.cookie).split(";")[0]
        return json.loads(body)


def eventually(attempt):
    for _ in range(600):
        try:
            return attempt()
        except (ConnectionError, IndexError):
            time.sleep(0.05)
    return attempt()


def signed_in(email):
    client = Client()
    client.call("account/sign_in", email=email, password=PASSWORD)
    return client


def add_volunteer(captain, number, log_path):
    email = f"v{number}@example.com"
    captain.call("people/invite", name=f"Volunteer {number}", email=email)
    code = eventually(lambda: re.findall(r"/reset#([\w.-]+)", open(log_path).read())[number])
    Client().call("reset/set_password", code=code, password=PASSWORD)

    skills = ["driver"] * (number in DRIVERS) + ["leader"] * (number in LEADERS)
    periods = [{"id": i, "skill": skill, "from": "2000-01-01"} for i, skill in enumerate(skills)]
    person = next(it for it in captain.call("people/list") if it["email"] == email)
    change = {"was": {"periods": []}, "now": {"periods": periods}}
    captain.call("roster/set_qualifications", id=person["id"], change=change)
    return signed_in(email)


def record(captain, number):
    alarm = datetime.datetime(2014, 1, 1) + datetime.timedelta(minutes=number * 2633)
    details = {"date": f"{alarm:%F}", "time": f"{alarm:%R}", "kind": "rescue", "place": "Plaza"}
    return {"id": captain.call("callouts/record", details=details), "details": details}


def report_all(volunteer, number, entries, turnouts):
    for entry, turnout in zip(entries, turnouts):
        if number in turnout:
            seen = {"entry": entry, "reply": "unanswered"}
            volunteer.call("answers/report", seen=seen, minutes=turnout[number])


def first_minute(turnout):
    crews = (
        four
        for four in itertools.combinations(turnout, 4)
        if any(a in DRIVERS and b in LEADERS for a, b in itertools.permutations(four, 2))
    )
    return min((max(turnout[person] for person in four) for four in crews), default=None)


def timed(client, export, **arguments):
    start = time.monotonic()
    result = client.call(export, **arguments)
    seconds = time.monotonic() - start
    print(f"{export}: {seconds:.3f} s")
    assert seconds < 5, f"{export} is too slow"
    return result


def check(log_path):
    captain = eventually(lambda: signed_in("captain@example.com"))
    volunteers = [add_volunteer(captain, number, log_path) for number in range(VOLUNTEERS)]
    dice = random.Random(1851)
    turnouts = [
        {person: dice.randrange(20) for person in range(VOLUNTEERS) if dice.random() < 0.5}
        for _ in range(CALLOUTS)
    ]
    with ThreadPoolExecutor(VOLUNTEERS) as pool:
        entries = list(pool.map(lambda number: record(captain, number), range(CALLOUTS)))
        list(pool.map(lambda n: report_all(volunteers[n], n, entries, turnouts), range(VOLUNTEERS)))

    summaries = timed(volunteers[0], "callouts/list", span="all_time")
    found = {summary["id"]: summary["verdict"].get("minute") for summary in summaries}
    assert found == {entry["id"]: first_minute(it) for entry, it in zip(entries, turnouts)}
    unanswered = sum(0 not in turnout for turnout in turnouts)
    assert timed(volunteers[0], "answers/count_to_do") == unanswered
    assert len(timed(captain, "training/suggestions", span="all_time")) == 5


def main():
    with tempfile.TemporaryDirectory() as folder:
        log_path = f"{folder}/log"
        settings = {
            "DATA": f"{folder}/data",
            "SMTP": "log",
            "ADMIN_EMAIL": "captain@example.com",
            "ADMIN_PASSWORD": PASSWORD,
        }
        with open(log_path, "w") as log:
            server = subprocess.Popen(
                [os.environ["PROGRAM"]], env=os.environ | settings, stdout=log, stderr=log
            )
        try:
            check(log_path)
        finally:
            server.terminate()
            server.wait()


main()
