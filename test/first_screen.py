#!/usr/bin/env python3
"""The server draws a visit's first screen. It must offer no pick, since the script isn't there to take it."""
import os
import urllib.request

from harness import new_student, serving, signed_in

PROBLEM = {"policy": "first_come", "quantum": 2, "processes": [{"arrival": a, "work": 2} for a in [0, 2, 4]]}

with serving():
    instructor, student = signed_in("admin@example.com"), new_student(0)
    class_id = instructor.call("classes/create", title="Systems")
    details = {"title": "Quick", "due": None, "problem": PROBLEM}
    exercise_id = instructor.call("exercises/create", class_id=class_id, details=details)
    instructor.call("exercises/publish", seen=instructor.call("exercises/one", id=exercise_id))
    student.call("classes/join", code=instructor.call("classes/taught", id=class_id)["code"])
    student.call("practice/start", policy="first_come")

    for path in [f"/exercises/{exercise_id}", "/practice"]:
        headers = {"Cookie": student.cookie, "Accept": "text/html"}
        page = urllib.request.urlopen(urllib.request.Request(os.environ["URL"] + path, headers=headers)).read().decode()
        assert "Run A" not in page and "press its letter" not in page, path
        assert "policy-rule" in page, page
