#!/usr/bin/env python3
"""Opens data that was saved before round robin put newcomers first, and expects no mark to move."""
import shutil
import urllib.error
from pathlib import Path

from harness import serving, signed_in


def letters(board):
    return "".join("-" if it["ran"] == "idle" else "ABCDEF"[it["ran"]["run"]] for it in board["decisions"])


def solution(problem):
    return letters(instructor.call("authoring/preview", given=problem)["solution"])


def exercise(title):
    listed = instructor.call("exercises/list", class_id=class_id)
    return next(it for it in listed if it["details"]["title"] == title)


def answer(student, title, picks):
    exercise_id = exercise(title)["id"]
    answered = len(student.call("attempts/mine", id=exercise_id)["board"]["decisions"])
    for step, letter in enumerate(picks, answered):
        pick = "idle" if letter == "-" else {"run": "ABCDEF".index(letter)}
        student.call("attempts/answer", id=exercise_id, step=step, pick=pick)
    board = student.call("attempts/mine", id=exercise_id)["board"]
    return letters(board), board["mark"]["right"], board["mark"]["is_done"]


def stay_idle_in_practice(student, steps):
    practice = student.call("practice/current")
    answered = len(practice["board"]["decisions"])
    for step in range(answered, answered + steps):
        student.call("practice/answer", number=practice["number"], step=step, pick="idle")
    return letters(student.call("practice/current")["board"])


# In Meet, Ann picked A-B and Bo picked A-. Ann stayed idle throughout her version of Five.
def check_marks():
    book = instructor.call("gradebook/of_class", class_id=class_id)
    marks = [[(grade["mark"]["right"], grade["out_of"]) for grade in it["grades"]] for it in book["students"]]
    assert marks == [[(2, 3), (0, 18)], [(1, 3), (0, 18)], [(0, 3), (0, 18)]], marks
    assert [it["worth"] for it in book["exercises"]] == [3, 18], book
    assert [it["total"] for it in book["students"]] == [10, 5, 0], book
    assert answer(ann, "Meet", "") == ("AAB", 2, True)
    assert answer(ann, "Five", "") == ("BEEDEDAEDACDACACAC", 0, True)


def check_which_have_old_order():
    for title, is_old in [("Meet", True), ("Five", True), ("Meet draft", False), ("Four draft", False)]:
        saved = exercise(title)
        for problem in [saved["details"]["problem"], *(saved.get("versions") or [])]:
            assert (problem["tie_order"] == "running_first") == is_old, saved

    orders = [it.call("practice/current")["board"]["problem"]["tie_order"] for it in [ann, bo]]
    assert orders == ["running_first", "newcomer_first"], orders


def check_published():
    meet, five = exercise("Meet"), exercise("Five")
    assert solution(meet["details"]["problem"]) == "AAB"
    assert letters(instructor.call("results/of_exercise", id=meet["id"])["solution"]) == "AAB"
    assert [len(solution(version)) for version in five["versions"]] == [18] * 20

    # Nor does renaming it change anything for those who have yet to finish.
    change = {"was": meet["details"], "now": meet["details"] | {"title": "Week 1"}}
    instructor.call("exercises/update", id=meet["id"], change=change)
    assert answer(bo, "Week 1", "B") == answer(cy, "Week 1", "A-B") == ("AAB", 2, True)


def check_drafts():
    instructor.call("exercises/duplicate", id=exercise("Week 1")["id"])
    for title in ["Meet draft", "Week 1 (copy)"]:
        assert solution(exercise(title)["details"]["problem"]) == "ABAB"
        instructor.call("exercises/publish", seen=exercise(title))
        assert answer(cy, title, "A-AB") == ("ABAB", 3, True)

    four = exercise("Four draft")
    instructor.call("exercises/publish", seen=four)
    assert exercise("Four draft") == four | {"stage": "open"}


def check_outdated_draft():
    draft = exercise("Five draft")
    assert draft["details"]["problem"]["tie_order"] == "newcomer_first", draft
    assert {len(solution(version)) for version in draft["versions"]} == {18}
    assert {len(solution(version | {"tie_order": "newcomer_first"})) for version in draft["versions"]} != {18}
    try:
        instructor.call("exercises/publish", seen=draft)
        raise AssertionError("it was published with its old versions")
    except urllib.error.HTTPError as refusal:
        assert refusal.code == 400 and b"Edit it and save it" in refusal.read()

    instructor.call("exercises/update", id=draft["id"], change={"was": draft["details"], "now": draft["details"]})
    instructor.call("exercises/publish", seen=exercise("Five draft"))
    found = [(version["tie_order"], len(solution(version))) for version in exercise("Five draft")["versions"]]
    assert found == [("newcomer_first", 18)] * 20, found


# Ann's last pick was a slip at a tie between A and B, and she was shown A.
def check_practice():
    assert stay_idle_in_practice(ann, 0) == "AACA"
    assert stay_idle_in_practice(ann, 6) == "AACABBCADB"

    # Bo had made no pick, and B arrives as A's first turn ends.
    assert stay_idle_in_practice(bo, 2) == "AB"


shutil.copytree(Path(__file__).parent / "samples/before_newcomers", "data")
with serving():
    instructor = signed_in("admin@example.com")
    ann, bo, cy = [signed_in(f"{number}@example.com") for number in range(3)]
    class_id = instructor.call("classes/list")["taught"][0]["id"]
    check_marks()
    check_which_have_old_order()
    check_published()
    check_drafts()
    check_outdated_draft()
    check_practice()
    marked = instructor.call("gradebook/of_class", class_id=class_id)

# Converted rows and new ones are now side by side, and each keeps its order through a restart.
with serving():
    assert instructor.call("gradebook/of_class", class_id=class_id) == marked
    assert [it["worth"] for it in marked["exercises"]] == [3, 18, 4, 18, 7, 4], marked
    assert [stay_idle_in_practice(it, 0) for it in [ann, bo]] == ["AACABBCADB", "AB"]
