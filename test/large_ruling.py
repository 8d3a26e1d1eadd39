#!/usr/bin/env python3
"""Runs the built server, and allows a chain of 40 claims with one ruling, where every other limit is reached too.

It fails if a request is refused, gives a wrong figure, or if the ruling takes a second.
"""
import time

from harness import running_server, sign_up, signed_in

CLAIMS, INVENTIONS, FEATURES, TERMS, LEVELS = 40, 40, 30, 500, 12

# The gate runs other scripts beside this one, so it goes by the best of this many authors.
AUTHORS = 3

# The tree is all chains of the greatest depth, and the client's invention has the ends of the first 30.
ENDS = [LEVELS * (chain + 1) for chain in range(FEATURES)]


def longest(text, limit):
    return text.ljust(limit, "\N{CHAIR}")


def product(name, features):
    return {"name": longest(name, 60), "description": longest("", 1000), "features": features}


def set_up(instructor):
    """Each earlier invention lacks only the last feature of the first claim."""
    exercise = instructor.call("exercises/create", details={"title": "Large", "brief": ""})
    for start in range(0, TERMS, LEVELS):
        outline = "\n".join(" " * (n - start) + longest(str(n), 60) for n in range(start, min(start + LEVELS, TERMS)))
        instructor.call("vocabulary/add", exercise_id=exercise, outline=outline)
    for n in range(INVENTIONS):
        instructor.call("inventions/add", exercise_id=exercise, details=product(str(n), ENDS[:-1] + [ENDS[-1] - 1]))
    instructor.call("client_invention/add", exercise_id=exercise, details=product("Client", ENDS))
    return exercise


def seconds_to_allow_all(exercise, author, examiner):
    for n in range(CLAIMS):
        features = [end - n % LEVELS for end in ENDS]
        wording = {"title": longest(str(n), 80), "builds_on": n or None, "features": features}
        author.call("claims/file", exercise_id=exercise, wording=wording)

    author_id = author.call("claims/mine", exercise_id=exercise)["author_id"]
    file = examiner.timed("cases/one", id={"exercise_id": exercise, "author_id": author_id, "number": 1})
    assert [it["number"] for it in file["narrower"]["claims"]] == list(range(2, CLAIMS + 1))
    start = time.monotonic()
    examiner.timed("rulings/rule", seen=file["case"], decision="allowed", reasons=longest("", 2000), along=file["narrower"])
    return time.monotonic() - start


def play():
    instructor = signed_in("admin@example.com")
    exercise = set_up(instructor)
    examiner, *authors = sign_up(1 + AUTHORS)
    for student in examiner, *authors:
        student.call("exercises/join", code=instructor.call("exercises/one", exercise_id=exercise)["code"])

    assert min(seconds_to_allow_all(exercise, author, examiner) for author in authors) < 1
    rows = instructor.call("progress/of_class", exercise_id=exercise)
    figures = sorted((row["allowed"], row["rulings"], row["rulings_against_chart"]) for row in rows)
    assert figures == [(0, AUTHORS * CLAIMS, 0)] + [(CLAIMS, 0, 0)] * AUTHORS


with running_server():
    play()
