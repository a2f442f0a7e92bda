#!/usr/bin/env python3
"""Has a class answer the longest possible exercise, all at once, on the built server."""
from concurrent.futures import ThreadPoolExecutor

from harness import new_student, serving, signed_in

STUDENTS = 4
STEPS = 181
LONGEST = {"policy": "round_robin", "quantum": 1, "processes": [{"arrival": 30, "work": 30}] * 6}


def teach():
    instructor = signed_in("admin@example.com")
    class_id = instructor.call("classes/create", title="Systems")
    code = instructor.call("classes/taught", id=class_id)["code"]
    details = {"title": "Marathon", "due": None, "problem": LONGEST}
    exercise_id = instructor.call("exercises/create", class_id=class_id, details=details)
    draft = instructor.call("exercises/one", id=exercise_id)
    instructor.call("exercises/publish", seen=draft)

    def stay_idle(student):
        student.call("classes/join", code=code)
        for step in range(STEPS):
            student.call("attempts/answer", id=exercise_id, step=step, pick="idle")

    with ThreadPoolExecutor(STUDENTS) as pool:
        list(pool.map(stay_idle, [new_student(number) for number in range(STUDENTS)]))

    # Staying idle is only right at the first step, before anything has arrived.
    book = instructor.call("gradebook/of_class", class_id=class_id)
    marks = [student["grades"][0]["mark"] for student in book["students"]]
    assert marks == [{"right": 1, "answered": STEPS, "is_done": True}] * STUDENTS, marks
    assert [exercise["worth"] for exercise in book["exercises"]] == [STEPS], book["exercises"]
    assert [student["total"] for student in book["students"]] == [1] * STUDENTS, book["students"]
    blamed = [(it["confusion"], it["slips"]) for it in book["confusions"]]
    assert blamed == [("needless_idle", (STEPS - 1) * STUDENTS)], blamed


with serving():
    teach()
