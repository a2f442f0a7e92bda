#!/usr/bin/env python3
"""Has a class answer the longest possible exercise, all at once, on the built server."""
import json
import os
import re
import subprocess
import time
import urllib.error
import urllib.request
import uuid
from concurrent.futures import ThreadPoolExecutor
from pathlib import Path

STUDENTS = 4
STEPS = 181
LONGEST = {"policy": "round_robin", "quantum": 1, "processes": [{"arrival": 30, "work": 30}] * 6}
PASSWORD = "a-long-password"
LOG = Path("server.log")


class Client:
    cookie = ""

    def call(self, export, **arguments):
        headers = {
            "Content-Type": "application/json",
            "Cookie": self.cookie,
            "Idempotency-Key": str(uuid.uuid4()),
            "Origin": os.environ["URL"],
        }
        url = f"{os.environ['URL']}/_calls/{export}"
        request = urllib.request.Request(url, json.dumps(arguments).encode(), headers)
        with urllib.request.urlopen(request, timeout=60) as reply:
            if cookies := reply.headers.get_all("Set-Cookie"):
                self.cookie = "; ".join(cookie.split(";")[0] for cookie in cookies)
            return json.load(reply)


def wait_for(find):
    for _ in range(600):
        if found := find():
            return found
        time.sleep(0.1)
    raise TimeoutError(LOG.read_text())


def is_serving():
    try:
        return urllib.request.urlopen(f"{os.environ['URL']}/healthz").status == 200
    except urllib.error.URLError:
        return False


def mailed_code(log_offset):
    # With SMTP=log, the server prints each mail.
    found = re.search(r"mail: +(\w{4}-\w{4}-\w{4})", LOG.read_text()[log_offset:])
    return found and found[1]


def new_student(number):
    student, log_offset = Client(), len(LOG.read_text())
    account = {"name": f"Student {number}", "email": f"{number}@example.com", "password": PASSWORD}
    student.call("account/join", **account, code=None)
    student.call("account/join", **account, code=wait_for(lambda: mailed_code(log_offset)))
    return student


def teach():
    instructor = Client()
    instructor.call("account/sign_in", email="admin@example.com", password=PASSWORD)
    class_id = instructor.call("classes/create", title="Systems")
    code = instructor.call("classes/taught", id=class_id)["code"]
    details = {"title": "Marathon", "due": None, "problem": LONGEST}
    exercise_id = instructor.call("exercises/create", class_id=class_id, details=details)
    draft = instructor.call("exercises/one", id=exercise_id)
    instructor.call("exercises/publish", seen=draft)

    def stay_idle(student):
        student.call("classes/join", code=code)
        for step in range(STEPS):
            student.call("attempts/answer", id=exercise_id, step=step, pick="idle")

    with ThreadPoolExecutor(STUDENTS) as pool:
        list(pool.map(stay_idle, [new_student(number) for number in range(STUDENTS)]))

    # Staying idle is only right at the first step, before anything has arrived.
    book = instructor.call("gradebook/of_class", class_id=class_id)
    marks = [student["grades"][0]["mark"] for student in book["students"]]
    assert marks == [{"right": 1, "answered": STEPS, "is_done": True}] * STUDENTS, marks
    assert [exercise["worth"] for exercise in book["exercises"]] == [STEPS], book["exercises"]
    assert [student["total"] for student in book["students"]] == [1] * STUDENTS, book["students"]
    blamed = [(it["confusion"], it["slips"]) for it in book["confusions"]]
    assert blamed == [("needless_idle", (STEPS - 1) * STUDENTS)], blamed


settings = {"ADMIN_EMAIL": "admin@example.com", "ADMIN_PASSWORD": PASSWORD, "SMTP": "log"}
with LOG.open("w") as log:
    server = subprocess.Popen(os.environ["PROGRAM"], env=os.environ | settings, stdout=log, stderr=log)
    try:
        wait_for(is_serving)
        teach()
    except urllib.error.HTTPError as refusal:
        raise SystemExit(f"{refusal.url}: {refusal.code} {refusal.read().decode()}")
    finally:
        server.terminate()
        server.wait()
