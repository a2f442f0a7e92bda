#!/usr/bin/env python3
"""Opens data that the last release without versions saved, and expects the figures that it gave."""
import zipfile
from pathlib import Path

from harness import serving, signed_in


def pairs_of(problem):
    return [(process["arrival"], process["work"]) for process in problem["processes"]]


# Two students picked AAABB and AB in Warm-up, and BACA and ABAAC- in Turns, which has closed.
zipfile.ZipFile(Path(__file__).parent / "samples/before_versions.zip").extractall()
with serving():
    instructor = signed_in("admin@example.com")
    class_id = instructor.call("classes/list")["taught"][0]["id"]
    exercises = instructor.call("exercises/list", class_id=class_id)
    assert not any(it["details"]["has_versions"] or it.get("versions") for it in exercises), exercises
    assert [(it["stage"], pairs_of(it["details"]["problem"])) for it in exercises] == [
        ("open", [(0, 5), (1, 3), (3, 2)]),
        ("closed", [(0, 4), (0, 1), (3, 1)]),
        ("draft", [(0, 7), (2, 4), (4, 1), (5, 3)]),
    ], exercises

    students = instructor.call("gradebook/of_class", class_id=class_id)["students"]
    marks = [[(grade["mark"]["right"], grade["out_of"]) for grade in it["grades"]] for it in students]
    assert marks == [[(4, 5), (4, 4)], [(1, 5), (5, 6)]], marks
    assert [it["total"] for it in students] == [91, 55], students

    for exercise, average, hardest in zip(exercises, [80, 90], [[(1, 1, 2), (5, 1, 1)], [(5, 1, 1)]]):
        results = instructor.call("results/of_exercise", id=exercise["id"])
        assert results["average"] == average and results["situations"] == [], results
        assert [(it["time"], it["missed"], it["faced"]) for it in results["hardest"]] == hardest, results

    student, warm_up = signed_in("1@example.com"), exercises[0]["id"]
    for step, place in [(2, 0), (3, 2), (4, 1)]:
        student.call("attempts/answer", id=warm_up, step=step, pick={"run": place})
    board = student.call("attempts/mine", id=warm_up)["board"]
    assert board["problem"] == exercises[0]["details"]["problem"], board
    assert board["mark"] == {"right": 4, "answered": 5, "is_done": True}, board
