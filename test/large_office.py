#!/usr/bin/env python3
"""Fills the built server with a large random office, and compares it with a plain model.

The proofs cover the search for conflicts. This also covers what feeds it and what it's turned into.
"""
import json
import os
import random
import re
import subprocess
import time
import urllib.request
from collections import Counter
from itertools import combinations

PEOPLE, DUTIES, PAIRS, LEAVERS, ROUNDS = 200, 60, 150, 10, 1000
PASSWORD = "a-password"
URL = os.environ["URL"]


def wait_for_log(pattern):
    for _ in range(6000):
        with open("server.log") as log:
            if found := re.search(pattern, log.read(), re.S):
                return found
        time.sleep(0.01)
    raise TimeoutError(pattern)


class Client:
    def __init__(self):
        self.opener = urllib.request.build_opener(
            urllib.request.ProxyHandler({}), urllib.request.HTTPCookieProcessor()
        )

    def call(self, export, **arguments):
        headers = {"content-type": "application/json", "origin": URL}
        request = urllib.request.Request(f"{URL}/_calls/{export}", json.dumps(arguments).encode(), headers)
        with self.opener.open(request, timeout=60) as reply:
            return json.load(reply)


def signed_in(email):
    client = Client()
    client.call("account/sign_in", email=email, password=PASSWORD)
    return client


def list_duties_and_pairs(auditor):
    wordings = [{"name": f"Duty {n}", "area": f"Area {n % 8}", "description": ""} for n in range(DUTIES)]
    duties = [auditor.call("duties/add", wording=wording) for wording in wordings]
    pairs = random.sample(list(combinations(duties, 2)), PAIRS)
    for one, other in pairs:
        auditor.call("pairs/forbid", concern={"risk": "high", "harm": ""}, one=other, other=one)
    return duties, [frozenset(pair) for pair in pairs]


def mailed_code(email):
    return wait_for_log(re.escape(f'to "{email}"') + r'.*?/reset#([\w-]+)"').group(1)


def invite_everyone(auditor):
    """Returns each person's address by their id."""
    for n in range(PEOPLE):
        email, profile = f"person{n}@example.com", {"name": f"Person {n}", "job_title": "Clerk"}
        auditor.call("people/invite", profile=profile, email=email, role="employee")
        mailed_code(email)  # Waiting keeps two mails' lines from mixing in the log.
    return {it["id"]: it["email"] for it in auditor.call("people/list") if it["role"] == "employee"}


def send_form(email, duties, stand_in):
    Client().call("reset/set_password", code=mailed_code(email), password=PASSWORD)
    person = signed_in(email)
    form = person.call("my_form/get")
    answers = {"duties": duties, "stand_in": stand_in, "note": ""}
    person.call("my_form/send", edition=form["edition"], change={"was": form["answers"], "now": answers})


def expected_conflicts(own, stand_ins, pairs, leavers):
    present = [person for person in own if person not in leavers]
    found = {(person, pair, None) for person in present for pair in pairs if pair <= own[person]}
    for absent in present:
        holder = stand_ins[absent]
        if holder is None or holder in leavers:
            continue
        usual = own.get(holder, set())
        found |= {(holder, pair, absent) for pair in pairs if pair <= usual | own[absent] and not pair <= usual}
    return found


def listed_conflicts(cases):
    for case in cases:
        pair = frozenset(case["forbidden"]["pair"]["ids"].values())
        for absent in [person["id"] for person in case["absences"]] or [None]:
            yield case["holder"]["id"], pair, absent


def expected_outcome(absent, own, stand_ins, pairs, leavers, out_of_date):
    holder = stand_ins[absent]
    if not own[absent]:
        return "unknown" if absent in out_of_date else "clear"
    if holder is None or holder in leavers:
        return "uncovered"
    usual = own.get(holder, set())
    if any(pair <= usual | own[absent] and not pair <= usual for pair in pairs):
        return "conflict"
    return "unknown" if holder not in own or {absent, holder} & out_of_date else "clear"


def cases_in(conflicts):
    return {(holder, pair) for holder, pair, _ in conflicts}


def last_ended(auditor):
    ended = auditor.call("changes/list", page=1)["entries"][0]["ended"]
    return Counter((case["holder_id"], frozenset(case["pair"].values())) for case in ended)


def check_long_record(auditor):
    for _ in range(ROUNDS):
        auditor.call("forms/ask_again")
    started = time.monotonic()
    newest = auditor.call("changes/list", page=1)
    oldest = auditor.call("changes/list", page=newest["page_count"])
    count = newest["entries"][0]["number"] + 1
    print(f"Both ends of a record of {count} entries were read in {time.monotonic() - started:.3f} s")
    assert count == DUTIES + PAIRS + PEOPLE + 1 + LEAVERS + ROUNDS, count
    assert len(newest["entries"]) == 25 and oldest["entries"][-1]["number"] == 0


def compare_with_model():
    auditor = signed_in("lead@example.com")
    duties, pairs = list_duties_and_pairs(auditor)
    emails = invite_everyone(auditor)
    own, stand_ins = {}, {}
    for person in list(emails)[10:]:  # The first ten never answer.
        if len(own) == 40:
            auditor.call("forms/ask_again")
            out_of_date = set(own)
        own[person] = set(random.sample(duties, random.randint(0, 8)))
        stand_ins[person] = random.choice([other for other in emails if other != person] + [None] * 20)
        send_form(emails[person], list(own[person]), stand_ins[person])

    leavers = []
    for person in random.sample(list(own), LEAVERS):
        before = cases_in(expected_conflicts(own, stand_ins, pairs, leavers))
        auditor.call("people/set_disabled", id=person, is_disabled=True)
        leavers.append(person)
        after = cases_in(expected_conflicts(own, stand_ins, pairs, leavers))
        assert last_ended(auditor) == Counter(before - after)

    started = time.monotonic()
    cases = auditor.call("cases/list")
    print(f"{len(cases)} cases among {PEOPLE} people were listed in {time.monotonic() - started:.3f} s")
    listed, expected = list(listed_conflicts(cases)), expected_conflicts(own, stand_ins, pairs, leavers)
    assert len(listed) == len(expected) > PEOPLE, (len(listed), len(expected))
    assert set(listed) == expected

    outcomes = {it["absent"]["id"]: it["outcome"] for it in auditor.call("absences/list")}
    assert set(outcomes.values()) == {"conflict", "uncovered", "unknown", "clear"}
    assert outcomes == {
        person: expected_outcome(person, own, stand_ins, pairs, leavers, out_of_date)
        for person in own
        if person not in leavers
    }
    check_long_record(auditor)


def main():
    random.seed(1)
    settings = {
        "ADMIN_EMAIL": "lead@example.com",
        "ADMIN_PASSWORD": PASSWORD,
        "SMTP": "log",
    }
    with open("server.log", "w") as log:
        server = subprocess.Popen([os.environ["PROGRAM"]], env=os.environ | settings, stdout=log, stderr=log)
    try:
        wait_for_log("ready")
        compare_with_model()
    finally:
        server.terminate()
        server.wait()


main()
