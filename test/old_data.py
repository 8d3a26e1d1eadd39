#!/usr/bin/env python3
"""Opens the data in before_rivals/, which was saved before there were clients and rivals.

replies.json is what the program of that time answered. To make both again, delete them, and run this
with that program and --record.
"""
import json
import pathlib
import shutil
import sys

from harness import running_server, sign_up, signed_in

SAVED = pathlib.Path(__file__).resolve().parent / "before_rivals"

# Each of these is new, and has to be false or none.
NEW_FIELDS = {"client", "disclosure", "is_undisclosed", "narrower", "rivals", "rivals_caught"}


def hold_a_class(instructor):
    """Leaves a ruling of each kind, one against the chart, an appeal, and claims that have none."""
    exercise = instructor.call("exercises/create", details={"title": "Stools", "brief": ""})
    instructor.call("head_start/load_sample", exercise_id=exercise)
    ann, bo = sign_up(2)
    for student in ann, bo:
        student.call("exercises/join", code=instructor.call("exercises/one", exercise_id=exercise)["code"])

    seat, saddle, magnet = 1, 9, 25
    for base, features in (None, [seat]), (1, [magnet]), (None, [seat]), (3, [saddle]), (None, [magnet]), (5, [seat]), (None, [saddle]):
        wording = {"title": "A stool", "builds_on": base, "features": features}
        ann.call("claims/file", exercise_id=exercise, wording=wording)
    ann.call("claims/withdraw", exercise_id=exercise, number=7, seen=wording)

    ids = [row["id"] for row in bo.call("docket/rows", exercise_id=exercise)]
    for id, decision in zip(ids, ["allowed", "allowed", {"anticipated": 1}, {"obvious": [1, 2]}, "unclear"]):
        bo.call("rulings/rule", seen=bo.call("cases/one", id=id)["case"], decision=decision, reasons="Why.")
    ann.call("reviews/appeal", seen=ann.call("cases/one", id=ids[3])["case"], explanation="No.")


def read_everything(instructor):
    exercise = instructor.call("exercises/mine")[0]["id"]
    names = "library/prior_art", "docket/rows", "overview/of_exercise", "progress/of_class"
    replies = {name: instructor.call(name, exercise_id=exercise) for name in names}
    for number in range(1, 8):
        id = {**replies["docket/rows"][0]["id"], "number": number}
        replies[f"claim {number}"] = [instructor.call(name, id=id) for name in ("cases/one", "history/of_claim")]
    return exercise, replies


def without_new_fields(value):
    if isinstance(value, list):
        return [without_new_fields(item) for item in value]
    if isinstance(value, dict):
        assert all(value.get(name) in (None, False) for name in NEW_FIELDS), value
        assert value.get("rivals_caught") is None, value
        return {name: without_new_fields(item) for name, item in value.items() if name not in NEW_FIELDS}
    return value


def record():
    with running_server():
        instructor = signed_in("admin@example.com")
        hold_a_class(instructor)
        _, replies = read_everything(instructor)
    shutil.copytree("data", SAVED / "data", ignore=shutil.ignore_patterns("earlier-pages", "state.room"))
    (SAVED / "replies.json").write_text(json.dumps(replies) + "\n")


def check():
    shutil.copytree(SAVED / "data", "data")
    with running_server():
        instructor, bo = signed_in("admin@example.com"), signed_in("s1@example.com")
        exercise, replies = read_everything(instructor)
        assert without_new_fields(replies) == json.loads((SAVED / "replies.json").read_text())
        assert instructor.call("rivals/list", exercise_id=exercise) == []

        waiting = replies["claim 6"][0]["case"]
        try:
            bo.call("rulings/rule", seen=waiting, decision="undisclosed", reasons="Why.")
            sys.exit("a rejection as undisclosed was taken")
        except AssertionError as refusal:
            assert "invention for the claim to describe" in str(refusal), refusal
        bo.call("rulings/rule", seen=waiting, decision="allowed", reasons="")


record() if "--record" in sys.argv else check()
