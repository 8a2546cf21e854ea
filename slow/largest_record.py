#!/usr/bin/env python3
"""Builds the largest record on the built server, by recording edited lessons again, and then reads it.

It takes about a minute, so the gate doesn't run it. Give it PROGRAM, PORT and URL, in an empty folder.
"""
import sys
from pathlib import Path

sys.path.append(str(Path(__file__).resolve().parent.parent / "test"))
from client import Server, call, different_words, log_in_as_head, sign_up

LESSONS = 1_000
SOUNDS = " ".join(["x" * 16] * 48)

with Server(STET_MEMORY="4G"):
    tutor = log_in_as_head()
    ann = sign_up("ann")

    # A request has room for only a third of a full copy's patterns.
    groups = different_words(200, 8)
    thirds = [groups[at::3] for at in range(3)]
    for third in thirds:
        call(tutor, "POST", "/patterns", {"patterns": [{"letters": group, "sounds": [SOUNDS]} for group in third]})
    call(tutor, "POST", "/words", {"words": [{"spelling": group, "sounds": [SOUNDS]} for group in groups]})

    for number in range(LESSONS):
        for third in thirds:
            teaches = [{"pattern": {"letters": group, "sounds": SOUNDS}} for group in third]
            call(tutor, "PUT", f"/lessons/l{number}", {"title": "A lesson", "position": 1, "teaches": teaches})
            call(tutor, "PUT", f"/students/{ann['id']}/lessons/l{number}")
        call(tutor, "DELETE", f"/lessons/l{number}", status=204)

    record = call(ann["token"], "GET", "/students/me/lessons")["items"]
    assert [len(lesson["taught"]) for lesson in record] == [200] * LESSONS
    assert call(ann["token"], "POST", "/students/me/check", {"passage": " ".join(groups)})["share"]["percent"] == 100
