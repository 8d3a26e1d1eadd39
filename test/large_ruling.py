#!/usr/bin/env python3
"""Runs the built server, and allows a chain of 40 claims with one ruling, where every other limit is reached too.

It fails if a request is refused, gives a wrong figure, or if the ruling takes a second.
"""
import time

import largest
from harness import running_server, sign_up, signed_in
from largest import CLAIMS, ENDS, INVENTIONS, LEVELS, NEARLY, TERMS

# The gate runs other scripts beside this one, so it goes by the best of this many authors.
AUTHORS = 3


def longest(text, limit):
    return text.ljust(limit, "\N{CHAIR}")


def longest_product(name, features):
    return {"name": longest(name, 60), "description": longest("", 1000), "features": features}


def set_up(instructor):
    """Each earlier invention lacks only the last feature of the first claim."""
    exercise = largest.create_exercise(instructor)
    lines = largest.outline(name=lambda n: longest(str(n), 60))
    for start in range(0, TERMS, LEVELS):  # The whole outline is too long for one request.
        instructor.call("vocabulary/add", exercise_id=exercise, outline="\n".join(lines[start:start + LEVELS]))
    for n in range(INVENTIONS):
        instructor.call("inventions/add", exercise_id=exercise, details=longest_product(str(n), NEARLY))
    instructor.call("client_invention/add", exercise_id=exercise, details=longest_product("Client", ENDS))
    return exercise


def seconds_to_allow_all(exercise, author, examiner):
    for wording in largest.chain_of_claims(title=lambda n: longest(str(n), 80), from_the_ends=True):
        author.call("claims/file", exercise_id=exercise, wording=wording)

    author_id = author.call("claims/mine", exercise_id=exercise)["author_id"]
    file = examiner.timed("cases/one", id={"exercise_id": exercise, "author_id": author_id, "number": 1})
    assert [it["number"] for it in file["narrower"]["claims"]] == list(range(2, CLAIMS + 1))
    start = time.monotonic()
    examiner.timed("rulings/rule", seen=file["case"], decision="allowed", reasons=longest("", 2000), along=file["narrower"])
    return time.monotonic() - start


def play():
    instructor = signed_in("admin@example.com")
    exercise = set_up(instructor)
    examiner, *authors = sign_up(1 + AUTHORS)
    for student in examiner, *authors:
        student.call("exercises/join", code=instructor.call("exercises/one", exercise_id=exercise)["code"])

    assert min(seconds_to_allow_all(exercise, author, examiner) for author in authors) < 1
    rows = instructor.call("progress/of_class", exercise_id=exercise)
    figures = sorted((row["allowed"], row["rulings"], row["rulings_against_chart"]) for row in rows)
    assert figures == [(0, AUTHORS * CLAIMS, 0)] + [(CLAIMS, 0, 0)] * AUTHORS


with running_server():
    play()
