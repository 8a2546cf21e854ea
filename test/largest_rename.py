#!/usr/bin/env python3
"""Renames the largest lesson for a large class on the built server, and kills and restarts it."""
from client import Server, call, different_words, log_in_as_head, sign_up

STUDENTS = 300


def add_largest_lesson(tutor, lesson):
    """Its 200 patterns nearly fill a request's 64 KiB."""
    groups, sounds = different_words(200, 8), " ".join(["x" * 16] * 16)
    call(tutor, "POST", "/patterns", {"patterns": [{"letters": group, "sounds": [sounds]} for group in groups]})
    teaches = [{"pattern": {"letters": group, "sounds": sounds}} for group in groups]
    return call(tutor, "PUT", f"/lessons/{lesson}", {"title": "A lesson", "position": 1, "teaches": teaches})


with Server() as server:
    tutor = log_in_as_head()
    old_id, new_id = "a" * 64, "b" * 64
    lesson = add_largest_lesson(tutor, old_id)
    recorded = {}
    for number in range(STUDENTS):
        student = sign_up(f"student{number}")["id"]
        recorded[student] = call(tutor, "PUT", f"/students/{student}/lessons/{old_id}")

    assert call(tutor, "POST", f"/lessons/{old_id}/rename", {"id": new_id}) == lesson | {"id": new_id}

    server.kill_and_restart()

    assert call(tutor, "GET", "/lessons")["items"] == [lesson | {"id": new_id}]
    for student, taught in recorded.items():
        assert call(tutor, "GET", f"/students/{student}/lessons")["items"] == [taught | {"id": new_id}]
