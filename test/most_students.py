#!/usr/bin/env python3
"""Revises the hardest score for the most students, while they all keep writing."""
import select
import time

from support.client import call, send
from support.largest import MOST_STUDENTS, full_list, hardest_exercise, largest_kit
from support.server import ADMIN_TOKEN, with_server
from support.studios import ONE_BEAT, add_account, add_exercises, link


def one_exercise_with_the_most_students():
    teacher_id, teacher = add_account("/teachers", name="tom")
    [id] = add_exercises(teacher, [ONE_BEAT])
    students = [add_account("/students", name=f"{n}", teacher_id=teacher_id) for n in range(MOST_STUDENTS)]
    for student_id, student in students:
        call(student, "PUT", f"/students/{student_id}/kit", largest_kit())
        call(teacher, "PUT", f"/students/{student_id}/substitutes", full_list())
        link(teacher, f"/students/{student_id}", [id])
    extra = {"name": "extra", "teacher_id": teacher_id}
    assert call(ADMIN_TOKEN, "POST", "/students", extra, 409)["code"] == "quota_reached"

    # While it's revised, the class sends more writes than the server runs at once, and they all wait.
    _, stranger = add_account("/teachers", name="tim")
    start = time.monotonic()
    revision = send(teacher, "PUT", f"/exercises/{id}", hardest_exercise("One"))
    time.sleep(0.5)
    writes = [send(token, "DELETE", f"/students/{each}/records/1") for each, token in students * 10]
    waits = []
    while not select.select([revision.sock], [], [], 0.1)[0]:
        asked = time.monotonic()
        call(stranger, "GET", "/me")
        waits.append(time.monotonic() - asked)
    assert revision.getresponse().status == 204
    taken = time.monotonic() - start
    print(f"revise the exercise: {taken:.2f} s, and a stranger waited {max(waits):.2f} s", flush=True)
    assert max(waits) < taken / 2
    assert all(write.getresponse().status == 404 for write in writes)
    assert len(call(student, "GET", f"/students/{student_id}/copies/{id}")["beats"]) == 512


with_server(one_exercise_with_the_most_students)
