#!/usr/bin/env python3
"""The server draws a visit's first screen. It must offer no pick, since the script isn't there to take it."""
import os
import urllib.request

from harness import Classroom, new_student, problem_of, serving

with serving():
    room = Classroom()
    exercise_id = room.publish(room.draft(problem_of("first_come", [(0, 2), (2, 2), (4, 2)])))
    student = new_student(0)
    room.enroll(student)
    student.call("practice/start", policy="first_come")

    for path in [f"/exercises/{exercise_id}", "/practice"]:
        headers = {"Cookie": student.cookie, "Accept": "text/html"}
        page = urllib.request.urlopen(urllib.request.Request(os.environ["URL"] + path, headers=headers)).read().decode()
        assert "Run A" not in page and "press its letter" not in page, path
        assert "policy-rule" in page, page
