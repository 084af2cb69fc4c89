"""Runs the built server on an empty folder, and calls its exports as the page would."""
import http.cookiejar
import json
import os
import re
import subprocess
import time
import urllib.request
import uuid
from contextlib import contextmanager
from pathlib import Path

PASSWORD = "a-password"


class Person:
    def __init__(self, email):
        self.cookies = http.cookiejar.CookieJar()
        self.opener = urllib.request.build_opener(
            urllib.request.ProxyHandler({}), urllib.request.HTTPCookieProcessor(self.cookies)
        )
        if email:
            self.call("account/sign_in", email=email, password=PASSWORD)

    def call(self, export, **arguments):
        headers = {"Content-Type": "application/json", "Idempotency-Key": str(uuid.uuid4())}
        address = f"{os.environ['URL']}/_calls/{export}"
        request = urllib.request.Request(address, json.dumps(arguments).encode(), headers)
        with self.opener.open(request, timeout=60) as reply:
            return json.load(reply)


class Home:
    def __init__(self, log):
        self.log = log
        self.logged(r"listening on")
        self.manager = Person("manager@example.com")
        self.relatives = {}

    def logged(self, pattern):
        deadline = time.monotonic() + 60
        while not (found := re.search(pattern, self.log.read_text(), re.S)):
            assert time.monotonic() < deadline, f"the server never logged {pattern}"
            time.sleep(0.02)
        return found

    def admit(self, name, room):
        return self.manager.call("residents/add", profile={"name": name, "room": room})

    def _seen(self, resident, question):
        prompts = self.manager.call("answers/interview", resident_id=resident)
        prompt = next(it for it in prompts if it["question"]["id"] == question)
        place = dict(resident_id=resident, question_id=question, seen_revision=prompt["revision"])
        return place, prompt["question"]["wording"]

    def answer(self, resident, question, choice, words="", shares_words=True):
        place, wording = self._seen(resident, question)
        reply = {"choice": choice, "words": words}
        self.manager.call(
            "answers/record", **place, seen_wording=wording, reply=reply, shares_words=shares_words
        )

    def outcome(self, resident, question, kind):
        place, wording = self._seen(resident, question)
        self.manager.call("answers/record_outcome", **place, seen_wording=wording, kind=kind)

    def strike_out(self, resident, question):
        self.manager.call("answers/strike_out", **self._seen(resident, question)[0])

    def guess(self, resident, question, name, choice, words=""):
        """Has a niece guess, who first joins the resident's family if need be."""
        email = f"{name.split()[0].lower()}@example.com"
        if all(it["name"] != name for it in self.manager.call("family/list", resident_id=resident)):
            self.manager.call(
                "family/invite", resident_id=resident, name=name, email=email, relationship="Niece"
            )
        if name not in self.relatives:
            code = self.logged(rf'to "{email}".*?/reset#(\w+)"')[1]
            Person(None).call("reset/set_password", code=code, password=PASSWORD)
            self.relatives[name] = Person(email)
        place = dict(resident_id=resident, question_id=question, seen_guess=None)
        self.relatives[name].call("guesses/give", **place, reply={"choice": choice, "words": words})


@contextmanager
def new_home(folder):
    log = Path(folder, "server.log")
    settings = dict(SMTP="log", ADMIN_EMAIL="manager@example.com", ADMIN_PASSWORD=PASSWORD)
    with log.open("w") as out:
        server = subprocess.Popen(
            [os.environ["PROGRAM"]], cwd=folder, env=os.environ | settings, stdout=out, stderr=out
        )
    try:
        yield Home(log)
    finally:
        server.kill()
        server.wait()
