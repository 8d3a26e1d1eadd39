#!/usr/bin/env python3
"""Runs the built server with every limit of an exercise reached, and a class of 60.

It fails if a request is refused or gives a wrong figure, and prints how long the heavy ones take.
"""
import largest
from harness import Client, running_server, sign_up, signed_in
from largest import CLAIMS, ENDS, INVENTIONS, LEVELS, STUDENTS, TERMS, product

RETITLINGS = 450


def set_up(instructor):
    exercise = largest.create_exercise(instructor)
    instructor.timed("vocabulary/add", exercise_id=exercise, outline="\n".join(largest.outline()))
    for n in range(INVENTIONS):
        instructor.call("inventions/add", exercise_id=exercise, details=product(f"Invention {n}", ENDS))
    return exercise


def file_claims(student, exercise):
    """From the 13th on, they have a term that no invention has."""
    for n, wording in enumerate(largest.chain_of_claims()):
        if n >= LEVELS:
            wording["features"][-1] = TERMS
        student.call("claims/file", exercise_id=exercise, wording=wording)


def reword(author, exercise, number, call=Client.call, **changes):
    was = author.call("cases/own", exercise_id=exercise, number=number)["shown"]["wording"]
    change = {"was": {"wording": was}, "now": {"wording": {**was, **changes}}}
    call(author, "amendments/amend", exercise_id=exercise, number=number, change=change)


def allow(examiner, rows):
    for row in rows:
        case = examiner.call("cases/one", id=row["id"])["case"]
        examiner.call("rulings/rule", seen=case, decision="allowed", reasons="")


def correct_and_remove(instructor, author, examiner, exercise):
    """The examiner allows all of the author's claims, and the first of everyone else's."""

    def allowed():
        return instructor.call("overview/of_exercise", exercise_id=exercise)["allowed"]

    author_id, examiner_id = (it.call("claims/mine", exercise_id=exercise)["author_id"] for it in (author, examiner))
    rows = instructor.call("docket/rows", exercise_id=exercise)
    own = [row for row in rows if row["id"]["author_id"] == author_id]
    firsts = [row for row in rows[::CLAIMS] if row["id"]["author_id"] not in (author_id, examiner_id)]
    before = allowed()
    allow(examiner, own + firsts)

    reword(author, exercise, CLAIMS // 2, Client.timed, title="Corrected")
    assert allowed() == before + CLAIMS + len(firsts)
    reword(author, exercise, CLAIMS // 2, Client.timed, features=[TERMS - 1])
    assert allowed() == before + CLAIMS // 2 - 1 + len(firsts)

    instructor.timed("management/remove_student", exercise_id=exercise, student_id=examiner_id, reopens_rulings=True)
    assert allowed() == before


def read_long_history(author, reader, exercise):
    claim = {"exercise_id": exercise, "author_id": author.call("claims/mine", exercise_id=exercise)["author_id"], "number": 1}
    before = len(reader.call("history/of_claim", id=claim)["entries"])
    for n in range(RETITLINGS):
        reword(author, exercise, 1, title=f"Title {n}")

    excerpt = reader.timed("history/of_claim", id=claim)
    entries = excerpt["entries"]
    while excerpt["older_count"] > 0:
        assert len(entries) + excerpt["older_count"] == before + RETITLINGS
        excerpt = reader.call("history/of_claim", id=claim, before=entries[-1]["id"])
        entries += excerpt["entries"]
    assert len({entry["id"] for entry in entries}) == len(entries) == before + RETITLINGS
    assert "filed" in entries[-1]["event"]


def play():
    instructor = signed_in("admin@example.com")
    exercise = set_up(instructor)
    code = instructor.call("exercises/one", exercise_id=exercise)["code"]
    students = list(sign_up(STUDENTS))
    for student in students:
        student.call("exercises/join", code=code)
        file_claims(student, exercise)

    rows = student.timed("docket/rows", exercise_id=exercise)
    assert len(rows) == STUDENTS * CLAIMS
    assert sum(row["is_anticipated"] for row in rows) == STUDENTS * LEVELS

    case = student.timed("cases/one", id=rows[CLAIMS - 1]["id"])["case"]
    student.timed("rulings/rule", seen=case, decision="allowed", reasons="")
    assert student.timed("docket/queue", exercise_id=exercise)["size"] == (STUDENTS - 1) * CLAIMS - 1
    assert instructor.timed("overview/of_exercise", exercise_id=exercise)["allowed"] == 1
    assert len(instructor.timed("progress/of_class", exercise_id=exercise)) == STUDENTS

    was = {"name": f"term {TERMS}", "parent": TERMS - 1}
    change = {"was": was, "now": {**was, "name": "renamed"}}
    instructor.timed("vocabulary/update", exercise_id=exercise, id=TERMS, change=change)

    correct_and_remove(instructor, students[1], students[2], exercise)
    read_long_history(students[1], student, exercise)


with running_server():
    play()
