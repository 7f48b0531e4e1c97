#!/usr/bin/env python3
"""Fills the built server with a large random office, and compares it with a plain model.

The proofs cover the search for conflicts. This also covers what feeds it and what it's turned into,
whom a suggestion prefers, and a renewal of hundreds of exceptions at once.
"""
import random
import re
import time
from collections import Counter
from datetime import date, timedelta
from itertools import combinations

from built_server import LEAD, accept_invitation, invite, send_form, signed_in, with_server

PEOPLE, DUTIES, PAIRS, LEAVERS, ROUNDS, AREAS = 200, 60, 150, 10, 1000, 8


def list_duties_and_pairs(auditor):
    wordings = [{"name": f"Duty {n}", "area": f"Area {n % AREAS}", "description": ""} for n in range(DUTIES)]
    duties = [auditor.call("duties/add", wording=wording) for wording in wordings]
    pairs = random.sample(list(combinations(duties, 2)), PAIRS)
    for one, other in pairs:
        auditor.call("pairs/forbid", concern={"risk": "high", "harm": ""}, one=other, other=one)
    return duties, [frozenset(pair) for pair in pairs]


def invite_everyone(auditor):
    """Returns each person's address by their id."""
    for n in range(PEOPLE):
        invite(auditor, f"Person {n}", f"person{n}@example.com", job_title="Clerk")
    return {it["id"]: it["email"] for it in auditor.call("people/list") if it["role"] == "employee"}


class Model:
    """`chosen[person][duty]` is whom they chose for each duty that they perform, or None.

    `duties` are in the order that they were added, and `people` in the order of their names.
    """

    def __init__(self, duties, pairs, people):
        self.duties, self.pairs, self.people = duties, pairs, people
        self.chosen, self.leavers, self.out_of_date = {}, set(), set()

    def own(self, person):
        return set(self.chosen.get(person, {}))

    def absentees(self):
        return [person for person in self.chosen if person not in self.leavers]

    def is_up_to_date(self, person):
        return person in self.chosen and person not in self.leavers and person not in self.out_of_date

    def takers(self, absent):
        return {duty: None if it in self.leavers else it for duty, it in self.chosen[absent].items()}

    def shares(self, absent):
        takers = self.takers(absent)
        return {it: {duty for duty in takers if takers[duty] == it} for it in takers.values() if it}

    def gains(self, absent):
        for holder, taken in self.shares(absent).items():
            usual = self.own(holder)
            yield from ((holder, pair, absent) for pair in self.pairs if pair <= usual | taken and not pair <= usual)

    def conflicts(self):
        found = set()
        for person in self.absentees():
            usual = self.own(person)
            found |= {(person, pair, None) for pair in self.pairs if pair <= usual} | set(self.gains(person))
        return found

    def outcome(self, absent):
        if any(self.gains(absent)):
            return "conflict"
        if None in self.takers(absent).values():
            return "uncovered"
        return "clear" if all(map(self.is_up_to_date, [absent, *self.shares(absent)])) else "unknown"

    def suggestion(self, absent):
        if self.outcome(absent) in ("unknown", "clear"):
            return "not_needed"
        if not self.is_up_to_date(absent):
            return "form_out_of_date"
        takers, given, forbidden = self.takers(absent), {}, set(self.pairs)
        in_order = [duty for duty in self.duties if duty in takers]

        def is_safe(person, duty):
            held = self.own(person) | {other for other in given if given[other] == person}
            return self.is_up_to_date(person) and not any({duty, other} in forbidden for other in held)

        def area(duty):
            return self.duties.index(duty) % AREAS

        for duty in in_order:
            if is_safe(takers[duty], duty):
                given[duty] = takers[duty]
        for duty in [duty for duty in in_order if duty not in given]:
            safe = [person for person in self.people if person != absent and is_safe(person, duty)]
            performers = [person for person in safe if duty in self.own(person)]
            neighbors = [person for person in safe if area(duty) in map(area, self.own(person))]
            given[duty] = (performers + neighbors + safe + [None])[0]
        return [(duty, takers[duty], given[duty]) for duty in in_order]


def listed_conflicts(cases):
    for case in cases:
        pair = frozenset(case["forbidden"]["pair"]["ids"].values())
        for absent in [person["id"] for person in case["absences"]] or [None]:
            yield case["holder"]["id"], pair, absent


def listed_suggestion(suggestion):
    if isinstance(suggestion, str):
        return suggestion
    return [
        (it["duty"]["id"], (it.get("on_form") or {}).get("id"), (it.get("suggested") or {}).get("id"))
        for it in suggestion["split"]
    ]


def cases_in(conflicts):
    return {(holder, pair) for holder, pair, _ in conflicts}


def last_ended(auditor):
    ended = auditor.call("changes/list", page=1)["entries"][0]["ended"]
    return Counter((case["holder_id"], frozenset(case["pair"].values())) for case in ended)


def check_long_record(auditor):
    for _ in range(ROUNDS):
        auditor.call("forms/ask_again")
    started = time.monotonic()
    newest = auditor.call("changes/list", page=1)
    oldest = auditor.call("changes/list", page=newest["page_count"])
    count = newest["entries"][0]["number"] + 1
    print(f"Both ends of a record of {count} entries were read in {time.monotonic() - started:.3f} s")
    assert count == DUTIES + PAIRS + PEOPLE + 1 + LEAVERS + ROUNDS, count
    assert len(newest["entries"]) == 25 and oldest["entries"][-1]["number"] == 0


def send_random_forms(auditor, model, emails):
    for person in list(emails)[10:]:  # The first ten never answer.
        if len(model.chosen) == 40:
            auditor.call("forms/ask_again")
            model.out_of_date = set(model.chosen)
        does_everything = len(model.chosen) in (100, 101)
        own = random.sample(model.duties, DUTIES if does_everything else random.randint(0, 8))
        choices = [other for other in emails if other != person] + [None] * 20
        main = random.choice(choices)
        splits = random.random() < 0.5
        handed = {duty: random.choice(choices) for duty in own if splits and random.random() < 0.5}
        model.chosen[person] = {duty: handed.get(duty, main) for duty in own}
        accept_invitation(emails[person])
        send_form(emails[person], duties=own, stand_in=main, handed=handed)


def check_absences(auditor, model):
    absences = auditor.call("absences/list")
    outcomes = {it["absent"]["id"]: it["outcome"] for it in absences}
    formless = {it["id"] for it in auditor.call("people/list")} - set(model.chosen)
    assert set(outcomes.values()) == {"conflict", "uncovered", "unknown", "clear"}
    assert outcomes == {person: model.outcome(person) for person in model.absentees()} | dict.fromkeys(formless, "unknown")
    assert {it["absent"]["id"] for it in absences if it.get("duty_count") is None} == formless != set()
    for person in formless:
        file = auditor.call("absences/file", id=person)
        assert (file["absence"]["shares"], file["suggestion"], file["others"]) == ([], "not_needed", [])

    slowest, kinds = 0, set()
    for person in model.absentees():
        started = time.monotonic()
        file = auditor.call("absences/file", id=person)
        slowest = max(slowest, time.monotonic() - started)
        shares = {it["person"]["id"]: {duty["id"] for duty in it["duties"]} for it in file["absence"]["shares"]}
        assert shares == model.shares(person) or not model.own(person)
        assert all(it["duties_in_common"] == len(model.own(person) & model.own(it["person"]["id"])) for it in file["others"])
        expected = model.suggestion(person)
        assert listed_suggestion(file["suggestion"]) == expected, (file["suggestion"], expected)
        kinds.add(expected if isinstance(expected, str) else "split")
    assert kinds == {"not_needed", "form_out_of_date", "split"}
    print(f"The slowest absence was read in {slowest:.3f} s")


def except_every_case(auditor):
    """Each ends in 2 to 13 days, or in 20, so that passing midnight changes nothing."""
    today = date.fromisoformat(auditor.call("exceptions/register")["today"])
    for case in auditor.call("cases/list"):
        ends_on = today + timedelta(days=random.choice([*range(2, 14), 20]))
        reason = "".join(random.choices("abc é\n", k=999)) + "."
        auditor.call("exceptions/record", seen=case, ends_on=str(ends_on), reason=reason)
    return today


def terms(exception):
    return exception["holder"]["id"], frozenset(exception["pair"]["ids"].values()), exception["reason"]


def check_renewal(auditor, model):
    today = except_every_case(auditor)
    for person in random.sample(model.absentees(), LEAVERS):
        auditor.call("people/set_disabled", id=person, is_disabled=True)
        model.leavers.add(person)

    before = {it["id"]: it for it in auditor.call("exceptions/register")["exceptions"]}
    soon = {id for id, it in before.items() if it["ends_on"] <= str(today + timedelta(days=14))}
    cases = cases_in(model.conflicts())
    gone = {id for id in soon if terms(before[id])[:2] not in cases}
    ticked = soon - gone - set(random.sample(sorted(soon), 5))
    assert gone and len(ticked) > PEOPLE and len(soon) < len(before)

    started = time.monotonic()
    listed = auditor.call("renewals/due")
    names = {it["pair"]["ids"][side]: it["pair"][side] for it in listed for side in ("first", "second")}
    count = auditor.call("renewals/renew", ticked=list(ticked), shown_names=names, ends_on="9999-12-31")
    print(f"{len(listed)} exceptions were listed, and {count} renewed, in {time.monotonic() - started:.3f} s")
    assert sorted(it["exception"]["id"] for it in listed) == sorted(soon) and count == len(ticked)
    assert {it["exception"]["id"] for it in listed if it.get("left_out")} == gone
    order = [(it["exception"]["ends_on"], model.people.index(it["exception"]["holder"]["id"])) for it in listed]
    assert order == sorted(order)

    after = {it["id"]: it for it in auditor.call("exceptions/register")["exceptions"]}
    assert all(after[id]["stage"] == "replaced" if id in ticked else after[id] == before[id] for id in before)
    added = [after[id] for id in after if id not in before]
    assert Counter(map(terms, added)) == Counter(terms(before[id]) for id in ticked)
    assert all((it["stage"], it["ends_on"]) == ("in_force", "9999-12-31") for it in added)


def compare_with_model():
    auditor = signed_in(LEAD)
    duties, pairs = list_duties_and_pairs(auditor)
    emails = invite_everyone(auditor)
    model = Model(duties, pairs, people=sorted(emails, key=lambda it: int(re.search(r"\d+", emails[it])[0])))
    send_random_forms(auditor, model, emails)

    for person in random.sample(list(model.chosen), LEAVERS):
        before = cases_in(model.conflicts())
        auditor.call("people/set_disabled", id=person, is_disabled=True)
        model.leavers.add(person)
        assert last_ended(auditor) == Counter(before - cases_in(model.conflicts()))

    started = time.monotonic()
    cases = auditor.call("cases/list")
    print(f"{len(cases)} cases among {PEOPLE} people were listed in {time.monotonic() - started:.3f} s")
    listed, expected = list(listed_conflicts(cases)), model.conflicts()
    assert len(listed) == len(expected) > PEOPLE, (len(listed), len(expected))
    assert set(listed) == expected

    check_absences(auditor, model)
    check_long_record(auditor)
    check_renewal(auditor, model)


random.seed(1)
with_server(compare_with_model)
