"""Starts the built server and calls it as the page would, for the scripts in this folder."""
import json
import os
import re
import subprocess
import time
import urllib.request

LEAD, PASSWORD = "lead@example.com", "a-password"
URL = os.environ["URL"]


def with_server(check):
    settings = {"ADMIN_EMAIL": LEAD, "ADMIN_PASSWORD": PASSWORD, "SMTP": "log"}
    with open("server.log", "w") as log:
        server = subprocess.Popen([os.environ["PROGRAM"]], env=os.environ | settings, stdout=log, stderr=log)
    try:
        wait_for_log("ready")
        check()
    finally:
        server.terminate()
        server.wait()


def wait_for_log(pattern):
    for _ in range(6000):
        with open("server.log") as log:
            if found := re.search(pattern, log.read(), re.S):
                return found
        time.sleep(0.01)
    raise TimeoutError(pattern)


class Client:
    def __init__(self):
        self.opener = urllib.request.build_opener(
            urllib.request.ProxyHandler({}), urllib.request.HTTPCookieProcessor()
        )

    def call(self, export, **arguments):
        headers = {"content-type": "application/json", "origin": URL}
        request = urllib.request.Request(f"{URL}/_calls/{export}", json.dumps(arguments).encode(), headers)
        with self.opener.open(request, timeout=60) as reply:
            return json.load(reply)


def signed_in(email):
    client = Client()
    client.call("account/sign_in", email=email, password=PASSWORD)
    return client


def mailed_code(email):
    return wait_for_log(re.escape(f'to "{email}"') + r'.*?/reset#([\w-]+)"').group(1)


def invite(auditor, name, email, job_title=""):
    auditor.call("people/invite", profile={"name": name, "job_title": job_title}, email=email, role="employee")
    mailed_code(email)  # Waiting keeps two mails' lines from mixing in the log.


def accept_invitation(email):
    Client().call("reset/set_password", code=mailed_code(email), password=PASSWORD)


def send_form(email, **changes):
    """Sends their saved answers with these changed. `handed` gives a stand-in, or None, by duty."""
    if "handed" in changes:
        changes["handed"] = [{"duty_id": duty, "stand_in": taker} for duty, taker in changes["handed"].items()]
    person = signed_in(email)
    form = person.call("my_form/get")
    saved = form["answers"]
    person.call("my_form/send", edition=form["edition"], change={"was": saved, "now": saved | changes})
