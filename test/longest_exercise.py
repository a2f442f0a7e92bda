#!/usr/bin/env python3
"""Has a class answer the longest possible exercise, all at once, on the built server."""
from concurrent.futures import ThreadPoolExecutor

from harness import Classroom, new_student, problem_of, serving

STUDENTS = 4
STEPS = 181
LONGEST = problem_of("round_robin", [(30, 30)] * 6, quantum=1)


def stay_idle(student):
    room.enroll(student)
    for step in range(STEPS):
        student.call("attempts/answer", id=exercise_id, step=step, pick="idle")


with serving():
    room = Classroom()
    exercise_id = room.publish(room.draft(LONGEST))
    with ThreadPoolExecutor(STUDENTS) as pool:
        list(pool.map(stay_idle, [new_student(number) for number in range(STUDENTS)]))

    # Staying idle is only right at the first step, before anything has arrived.
    book = room.instructor.call("gradebook/of_class", class_id=room.id)
    marks = [student["grades"][0]["mark"] for student in book["students"]]
    assert marks == [{"right": 1, "answered": STEPS, "is_done": True}] * STUDENTS, marks
    assert [exercise["worth"] for exercise in book["exercises"]] == [STEPS], book["exercises"]
    assert [student["total"] for student in book["students"]] == [1] * STUDENTS, book["students"]
    blamed = [(it["confusion"], it["slips"]) for it in book["confusions"]]
    assert blamed == [("needless_idle", (STEPS - 1) * STUDENTS)], blamed
