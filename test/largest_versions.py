#!/usr/bin/env python3
"""Saves the patterns that take longest to make versions of, and many suggestions, on the built server."""
import time
from concurrent.futures import ThreadPoolExecutor

from harness import Classroom, new_student, problem_of, serving

POLICIES = ["first_come", "shortest_job", "shortest_remaining", "round_robin"]


def save(pattern):
    began = time.monotonic()
    draft = room.draft(pattern, has_versions=True)
    took = time.monotonic() - began
    assert took <= 5, (took, pattern)
    return draft


def follow_her_solution(student, exercise_id):
    room.enroll(student)
    hers = student.call("attempts/mine", id=exercise_id)["board"]["problem"]
    for step, decision in enumerate(instructor.call("authoring/preview", given=hers)["solution"]["decisions"]):
        student.call("attempts/answer", id=exercise_id, step=step, pick=decision["ran"])


with serving():
    room = Classroom()
    instructor = room.instructor

    longest = save(problem_of("round_robin", [(arrival, 30) for arrival in range(6)], quantum=1))
    assert len(longest["versions"]) >= 10, longest
    for version in longest["versions"]:
        assert len(instructor.call("authoring/preview", given=version)["solution"]["decisions"]) == 180

    room.publish(longest)
    with ThreadPoolExecutor(3) as pool:
        list(pool.map(follow_her_solution, [new_student(number) for number in range(3)], [longest["id"]] * 3))
    rows = instructor.call("results/of_exercise", id=longest["id"])["students"]
    assert [row["grade"]["mark"]["right"] for row in rows] == [180] * 3, rows
    assert len({row["version"] for row in rows}) == 3, rows

    # These have the most ties, or too few versions for the search to stop early.
    for policy in POLICIES:
        for pairs in [[(0, 30)] * 6, [(30, 30)] * 6, [(0, 20)] * 5, [(0, 6), (2, 4), (3, 2)]]:
            save(problem_of(policy, pairs, quantum=1))

    suggested = [instructor.call("authoring/suggest", policy=p, seed=seed) for p in POLICIES for seed in range(25)]
    counts = [len(save(pattern)["versions"]) for pattern in suggested]
    assert counts.count(20) >= 95, counts
