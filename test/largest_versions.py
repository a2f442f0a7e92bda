#!/usr/bin/env python3
"""Saves the patterns that take longest to make versions of, and many suggestions, on the built server."""
import time
from concurrent.futures import ThreadPoolExecutor

from harness import new_student, serving, signed_in

POLICIES = ["first_come", "shortest_job", "shortest_remaining", "round_robin"]


def problem(policy, pairs):
    return {"policy": policy, "quantum": 1, "processes": [{"arrival": a, "work": w} for a, w in pairs]}


def save(pattern):
    details = {"title": "Quiz", "due": None, "problem": pattern, "has_versions": True}
    began = time.monotonic()
    exercise_id = instructor.call("exercises/create", class_id=class_id, details=details)
    took = time.monotonic() - began
    assert took <= 5, (took, pattern)
    return instructor.call("exercises/one", id=exercise_id)


def follow_her_solution(student, exercise_id):
    student.call("classes/join", code=instructor.call("classes/taught", id=class_id)["code"])
    hers = student.call("attempts/mine", id=exercise_id)["board"]["problem"]
    for step, decision in enumerate(instructor.call("authoring/preview", given=hers)["solution"]["decisions"]):
        student.call("attempts/answer", id=exercise_id, step=step, pick=decision["ran"])


with serving():
    instructor = signed_in("admin@example.com")
    class_id = instructor.call("classes/create", title="Systems")

    longest = save(problem("round_robin", [(arrival, 30) for arrival in range(6)]))
    assert len(longest["versions"]) >= 10, longest
    for version in longest["versions"]:
        assert len(instructor.call("authoring/preview", given=version)["solution"]["decisions"]) == 180

    instructor.call("exercises/publish", seen=longest)
    with ThreadPoolExecutor(3) as pool:
        list(pool.map(follow_her_solution, [new_student(number) for number in range(3)], [longest["id"]] * 3))
    rows = instructor.call("results/of_exercise", id=longest["id"])["students"]
    assert [row["grade"]["mark"]["right"] for row in rows] == [180] * 3, rows
    assert len({row["version"] for row in rows}) == 3, rows

    # These have the most ties, or too few versions for the search to stop early.
    for policy in POLICIES:
        for pairs in [[(0, 30)] * 6, [(30, 30)] * 6, [(0, 20)] * 5, [(0, 6), (2, 4), (3, 2)]]:
            save(problem(policy, pairs))

    suggested = [instructor.call("authoring/suggest", policy=p, seed=seed) for p in POLICIES for seed in range(25)]
    counts = [len(save(pattern)["versions"]) for pattern in suggested]
    assert counts.count(20) >= 95, counts
