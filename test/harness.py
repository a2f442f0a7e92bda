"""What the scripts share: the built server, and clients that call it."""
import json
import os
import re
import subprocess
import time
import urllib.error
import urllib.request
import uuid
from contextlib import contextmanager
from pathlib import Path

PASSWORD = "a-long-password"
LOG = Path("server.log")


class Client:
    cookie = ""

    def call(self, export, **arguments):
        headers = {
            "Content-Type": "application/json",
            "Cookie": self.cookie,
            "Idempotency-Key": str(uuid.uuid4()),
            "Origin": os.environ["URL"],
        }
        url = f"{os.environ['URL']}/_calls/{export}"
        request = urllib.request.Request(url, json.dumps(arguments).encode(), headers)
        with urllib.request.urlopen(request, timeout=60) as reply:
            if cookies := reply.headers.get_all("Set-Cookie"):
                self.cookie = "; ".join(cookie.split(";")[0] for cookie in cookies)
            return json.load(reply)


def wait_for(find):
    for _ in range(600):
        if found := find():
            return found
        time.sleep(0.1)
    raise TimeoutError(LOG.read_text())


def is_serving():
    try:
        return urllib.request.urlopen(f"{os.environ['URL']}/healthz").status == 200
    except urllib.error.URLError:
        return False


def mailed_code(log_offset):
    # With SMTP=log, the server prints each mail.
    found = re.search(r"mail: +(\w{4}-\w{4}-\w{4})", LOG.read_text()[log_offset:])
    return found and found[1]


def new_student(number):
    student, log_offset = Client(), len(LOG.read_text())
    account = {"name": f"Student {number}", "email": f"{number}@example.com", "password": PASSWORD}
    student.call("account/join", **account, code=None)
    student.call("account/join", **account, code=wait_for(lambda: mailed_code(log_offset)))
    return student


def signed_in(email):
    client = Client()
    client.call("account/sign_in", email=email, password=PASSWORD)
    return client


@contextmanager
def serving():
    settings = {"ADMIN_EMAIL": "admin@example.com", "ADMIN_PASSWORD": PASSWORD, "SMTP": "log"}
    with LOG.open("w") as log:
        server = subprocess.Popen(os.environ["PROGRAM"], env=os.environ | settings, stdout=log, stderr=log)
        try:
            wait_for(is_serving)
            yield
        except urllib.error.HTTPError as refusal:
            raise SystemExit(f"{refusal.url}: {refusal.code} {refusal.read().decode()}")
        finally:
            server.terminate()
            server.wait()
