#!/usr/bin/env python3
"""Runs the built server with a class of 60 whose every claim is allowed, a client's invention and 20 rivals.

It fails if a request is refused, gives a wrong figure, or is one of the heavy ones and takes a second.
"""
import time
from concurrent.futures import ThreadPoolExecutor

import largest
from harness import running_server, sign_up, signed_in
from largest import CLAIMS, ENDS, INVENTIONS, LEVELS, NEARLY, RIVALS, STUDENTS, product


def in_time(client, name, /, **arguments):
    """The gate runs other scripts beside this one, so it goes by the best of three tries."""
    for _ in range(3):
        start = time.monotonic()
        result = client.timed(name, **arguments)
        if time.monotonic() - start < 1:
            return result
    raise TimeoutError(f"{name} takes over a second")


def file_and_allow(exercise, author, examiner):
    author_id = author.call("claims/mine", exercise_id=exercise)["author_id"]
    for wording in largest.chain_of_claims():
        claim = {"exercise_id": exercise, "author_id": author_id}
        claim["number"] = author.call("claims/file", exercise_id=exercise, wording=wording)
        examiner.call("rulings/rule", seen=examiner.call("cases/one", id=claim)["case"], decision="allowed", reasons="")


def set_up(instructor):
    """The products come last, since the rulings are quicker without their charts."""
    exercise = largest.create_exercise(instructor)
    instructor.call("vocabulary/add", exercise_id=exercise, outline="\n".join(largest.outline()))
    code = instructor.call("exercises/one", exercise_id=exercise)["code"]
    students = list(sign_up(STUDENTS))
    for student in students:
        student.call("exercises/join", code=code)
    with ThreadPoolExecutor(4) as pool:
        list(pool.map(lambda n: file_and_allow(exercise, students[n], students[n - 1]), range(STUDENTS)))

    for n in range(RIVALS):
        instructor.call("rivals/add", exercise_id=exercise, details=product(f"Rival {n}", ENDS if n else NEARLY))
    instructor.timed("client_invention/add", exercise_id=exercise, details=product("Client", ENDS))
    return exercise, students[0]


def play():
    instructor = signed_in("admin@example.com")
    exercise, student = set_up(instructor)

    def caught():
        return {row["rivals_caught"] for row in in_time(instructor, "progress/of_class", exercise_id=exercise)}

    assert caught() == {RIVALS}

    # These anticipate the first 11 claims, which are the only ones that catch the first rival.
    for n in range(INVENTIONS):
        instructor.call("inventions/add", exercise_id=exercise, details=product(f"Invention {n}", NEARLY))
    assert caught() == {RIVALS - 1}
    assert in_time(instructor, "overview/of_exercise", exercise_id=exercise)["waiting"] == STUDENTS * (LEVELS - 1)

    instructor.timed("rivals/reveal_all", exercise_id=exercise)
    listed = in_time(student, "rivals/list", exercise_id=exercise)
    assert [len(it["by"]) for it in listed] == [0] + [CLAIMS - LEVELS + 1] * (RIVALS - 1)
    rows = in_time(student, "docket/rows", exercise_id=exercise)
    assert not any(row["is_undisclosed"] for row in rows)
    chart = in_time(student, "cases/one", id=rows[-1]["id"])["rivals"]
    assert chart["counts"] and len(chart["columns"]) == RIVALS

    rival = listed[0]["rival"]
    change = {"was": rival["details"], "now": product("Rival 0", ENDS)}
    instructor.timed("rivals/update", exercise_id=exercise, id=rival["id"], change=change)
    assert caught() == {RIVALS}

    # Every claim that's still allowed is then undisclosed, and is reopened.
    client = instructor.call("library/prior_art", exercise_id=exercise)["client"]
    change = {"was": client["details"], "now": product("Client", NEARLY)}
    instructor.timed("client_invention/update", exercise_id=exercise, id=client["id"], change=change)
    assert caught() == {0}
    assert instructor.call("overview/of_exercise", exercise_id=exercise)["waiting"] == STUDENTS * CLAIMS


with running_server():
    play()
