#!/usr/bin/env python3
"""Fills the built server with a large random office, and compares its cases with a plain model.

The proofs cover the search for conflicts. This also covers what feeds it and what it's turned into.
"""
import json
import os
import random
import re
import subprocess
import time
import urllib.request
from itertools import combinations

PEOPLE, DUTIES, PAIRS = 200, 60, 150
PASSWORD = "a-password"
URL = os.environ["URL"]


def wait_for_log(pattern):
    for _ in range(6000):
        with open("server.log") as log:
            if found := re.search(pattern, log.read(), re.S):
                return found
        time.sleep(0.01)
    raise TimeoutError(pattern)


class Client:
    def __init__(self):
        self.opener = urllib.request.build_opener(
            urllib.request.ProxyHandler({}), urllib.request.HTTPCookieProcessor()
        )

    def call(self, export, **arguments):
        headers = {"content-type": "application/json", "origin": URL}
        request = urllib.request.Request(f"{URL}/_calls/{export}", json.dumps(arguments).encode(), headers)
        with self.opener.open(request, timeout=60) as reply:
            return json.load(reply)


def signed_in(email):
    client = Client()
    client.call("account/sign_in", email=email, password=PASSWORD)
    return client


def list_duties_and_pairs(auditor):
    wordings = [{"name": f"Duty {n}", "area": f"Area {n % 8}", "description": ""} for n in range(DUTIES)]
    duties = [auditor.call("duties/add", wording=wording) for wording in wordings]
    pairs = random.sample(list(combinations(duties, 2)), PAIRS)
    for one, other in pairs:
        auditor.call("pairs/forbid", concern={"risk": "high", "harm": ""}, one=other, other=one)
    return duties, [frozenset(pair) for pair in pairs]


def mailed_code(email):
    return wait_for_log(re.escape(f'to "{email}"') + r'.*?/reset#([\w-]+)"').group(1)


def invite_everyone(auditor):
    """Returns each person's address by their id."""
    for n in range(PEOPLE):
        email, profile = f"person{n}@example.com", {"name": f"Person {n}", "job_title": "Clerk"}
        auditor.call("people/invite", profile=profile, email=email, role="employee")
        mailed_code(email)  # Waiting keeps two mails' lines from mixing in the log.
    return {it["id"]: it["email"] for it in auditor.call("people/list") if it["role"] == "employee"}


def send_form(email, duties, stand_in):
    Client().call("reset/set_password", code=mailed_code(email), password=PASSWORD)
    person = signed_in(email)
    form = person.call("my_form/get")
    answers = {"duties": duties, "stand_in": stand_in, "note": ""}
    person.call("my_form/send", edition=form["edition"], change={"was": form["answers"], "now": answers})


def expected_conflicts(own, stand_ins, pairs, leavers):
    present = [person for person in own if person not in leavers]
    found = {(person, pair, None) for person in present for pair in pairs if pair <= own[person]}
    for absent in present:
        holder = stand_ins[absent]
        if holder is None or holder in leavers:
            continue
        usual = own.get(holder, set())
        found |= {(holder, pair, absent) for pair in pairs if pair <= usual | own[absent] and not pair <= usual}
    return found


def listed_conflicts(cases):
    for case in cases:
        pair = frozenset(case["forbidden"]["pair"]["ids"].values())
        for absent in [person["id"] for person in case["absences"]] or [None]:
            yield case["holder"]["id"], pair, absent


def compare_with_model():
    auditor = signed_in("lead@example.com")
    duties, pairs = list_duties_and_pairs(auditor)
    emails = invite_everyone(auditor)
    own, stand_ins = {}, {}
    for person in list(emails)[10:]:  # The first ten never answer.
        own[person] = set(random.sample(duties, random.randint(0, 8)))
        stand_ins[person] = random.choice([other for other in emails if other != person] + [None] * 20)
        send_form(emails[person], list(own[person]), stand_ins[person])

    leavers = random.sample(list(own), 10)
    for person in leavers:
        auditor.call("people/set_disabled", id=person, is_disabled=True)

    started = time.monotonic()
    cases = auditor.call("cases/list")
    print(f"{len(cases)} cases among {PEOPLE} people were listed in {time.monotonic() - started:.3f} s")
    listed, expected = list(listed_conflicts(cases)), expected_conflicts(own, stand_ins, pairs, leavers)
    assert len(listed) == len(expected) > PEOPLE, (len(listed), len(expected))
    assert set(listed) == expected


def main():
    random.seed(1)
    settings = {
        "ADMIN_EMAIL": "lead@example.com",
        "ADMIN_PASSWORD": PASSWORD,
        "SMTP": "log",
    }
    with open("server.log", "w") as log:
        server = subprocess.Popen([os.environ["PROGRAM"]], env=os.environ | settings, stdout=log, stderr=log)
    try:
        wait_for_log("ready")
        compare_with_model()
    finally:
        server.terminate()
        server.wait()


main()
