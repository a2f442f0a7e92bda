"""What the scripts share: the built server, clients that call it, and a class to set exercises in."""
import json
import os
import re
import subprocess
import time
import urllib.error
import urllib.request
import uuid
from contextlib import contextmanager
from pathlib import Path

PASSWORD = "a-long-password"
LOG = Path("server.log")


class Client:
    cookie = ""

    def call(self, export, **arguments):
        headers = {
            "Content-Type": "application/json",
            "Cookie": self.cookie,
            "Idempotency-Key": str(uuid.uuid4()),
            "Origin": os.environ["URL"],
        }
        url = f"{os.environ['URL']}/_calls/{export}"
        request = urllib.request.Request(url, json.dumps(arguments).encode(), headers)
        with urllib.request.urlopen(request, timeout=60) as reply:
            if cookies := reply.headers.get_all("Set-Cookie"):
                self.cookie = "; ".join(cookie.split(";")[0] for cookie in cookies)
            return json.load(reply)


def wait_for(find):
    for _ in range(600):
        if found := find():
            return found
        time.sleep(0.1)
    raise TimeoutError(LOG.read_text())


def is_serving():
    try:
        return urllib.request.urlopen(f"{os.environ['URL']}/healthz").status == 200
    except urllib.error.URLError:
        return False


def mailed_code(log_offset):
    # With SMTP=log, the server prints each mail.
    found = re.search(r"mail: +(\w{4}-\w{4}-\w{4})", LOG.read_text()[log_offset:])
    return found and found[1]


def new_student(number):
    student, log_offset = Client(), len(LOG.read_text())
    account = {"name": f"Student {number}", "email": f"{number}@example.com", "password": PASSWORD}
    student.call("account/join", **account, code=None)
    student.call("account/join", **account, code=wait_for(lambda: mailed_code(log_offset)))
    return student


def signed_in(email):
    client = Client()
    client.call("account/sign_in", email=email, password=PASSWORD)
    return client


def problem_of(policy, pairs, quantum=2):
    """Each pair is an arrival time and an amount of work."""
    return {"policy": policy, "quantum": quantum, "processes": [{"arrival": a, "work": w} for a, w in pairs]}


class Classroom:
    """A new class, which the admin teaches."""

    def __init__(self):
        self.instructor = signed_in("admin@example.com")
        self.id = self.instructor.call("classes/create", title="Systems")

    def enroll(self, student):
        student.call("classes/join", code=self.instructor.call("classes/taught", id=self.id)["code"])

    def draft(self, problem, has_versions=False):
        """Returns the exercise as it was saved, which is what `publish` takes."""
        details = {"title": "Quiz", "due": None, "problem": problem, "has_versions": has_versions}
        exercise_id = self.instructor.call("exercises/create", class_id=self.id, details=details)
        return self.instructor.call("exercises/one", id=exercise_id)

    def publish(self, draft):
        self.instructor.call("exercises/publish", seen=draft)
        return draft["id"]


@contextmanager
def serving():
    settings = {"ADMIN_EMAIL": "admin@example.com", "ADMIN_PASSWORD": PASSWORD, "SMTP": "log"}
    with LOG.open("w") as log:
        server = subprocess.Popen(os.environ["PROGRAM"], env=os.environ | settings, stdout=log, stderr=log)
        try:
            wait_for(is_serving)
            yield
        except urllib.error.HTTPError as refusal:
            raise SystemExit(f"{refusal.url}: {refusal.code} {refusal.read().decode()}")
        finally:
            server.terminate()
            server.wait()
