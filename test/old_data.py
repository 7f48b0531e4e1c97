#!/usr/bin/env python3
"""Starts the built server on data that was saved before cover could be split.

That release wrote before_split_cover.tgz. It has the standard list, and two made-up employees. Bo
approves refunds. Ann first assessed tax and named nobody, and then also prepared refunds and named
Bo. Its only case was Bo's, while Ann is away.
"""
import subprocess
from pathlib import Path

from built_server import LEAD, send_form, signed_in, with_server


def takers(version):
    return [(duty["name"], (duty.get("stand_in") or {}).get("name")) for duty in version["duties"]]


def check_old_forms():
    auditor = signed_in(LEAD)
    [case] = auditor.call("cases/list")
    [ann], pair = case["absences"], case["forbidden"]["pair"]
    assert (case["holder"]["name"], ann["name"]) == ("Bo", "Ann")
    assert (pair["first"], pair["second"]) == ("Prepare refunds", "Approve refunds")

    history = auditor.call("forms/history", person_id=ann["id"], page=0)
    assert history["status"] == "up_to_date"
    assert [takers(version) for version in history["versions"]] == [
        [("Prepare refunds", "Bo"), ("Assess tax", "Bo")],
        [("Assess tax", None)],
    ]

    send_form("ann@example.com", handed={pair["ids"]["first"]: None})
    assert auditor.call("cases/list") == []


subprocess.run(["tar", "xzf", Path(__file__).with_name("before_split_cover.tgz")], check=True)
with_server(check_old_forms)
