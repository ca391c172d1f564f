#!/usr/bin/env python3
"""Runs the built server at its limits: the largest and hardest score, with the most copies."""
import http.client
import json
import os
import resource
import select
import subprocess
import time
import urllib.error
import urllib.request

ADMIN_TOKEN = "the-admin-token-for-this-script"
LIMBS = ["right_hand", "left_hand", "right_foot", "left_foot"]
MOST_COPIES = MOST_STUDENTS = 200


def call(token, method, path, body=None, expected=200):
    request = urllib.request.Request(
        os.environ["URL"] + path,
        method=method,
        data=None if body is None else json.dumps(body, indent=2).encode(),
        headers={"authorization": f"Bearer {token}", "content-type": "application/json"},
    )
    try:
        response = urllib.request.urlopen(request, timeout=150)
    except urllib.error.HTTPError as refusal:
        response = refusal
    text = response.read()
    assert response.status == expected, (method, path, response.status, text[:300])
    return json.loads(text) if text else None


def send(token, method, path, body=None):
    """Sends a request, and returns its connection without waiting for the reply."""
    connection = http.client.HTTPConnection("127.0.0.1", os.environ["PORT"], timeout=200)
    connection.request(method, path, body and json.dumps(body), {"authorization": f"Bearer {token}"})
    return connection


def timed(label, *args, **options):
    start = time.monotonic()
    reply = call(*args, **options)
    print(f"{label}: {time.monotonic() - start:.2f} s", flush=True)
    return reply


def add_account(path, **fields):
    id = call(ADMIN_TOKEN, "POST", path, fields, 201)["id"]
    return id, call(ADMIN_TOKEN, "POST", f"/accounts/{id}/token", expected=201)["token"]


def long_name(name):
    return name.rjust(32, "x")


def hardest_exercise(title):
    """Each note has eight substitutes in the kit, but the last two always need the same limb. So
    the search tries every combination on every beat before it drops a note."""
    beat = [
        {"limb": limb, "instrument": long_name(f"drum_{n}"), "priority": 100 - n, "essential": n == 0}
        for n, limb in enumerate(LIMBS)
    ]
    substitutes = [
        {"from": long_name(f"drum_{n // 8}"), "to": long_name(f"pad_{n:02}"), "limb": LIMBS[min(n // 8, 2)]}
        for n in range(64)
    ]
    return {"title": title, "score": {"beats": [beat] * 512, "substitutes": substitutes}}


def largest_kit():
    replaces = [long_name(f"gone_{n}") for n in range(32)]
    return {"pieces": [{"instrument": long_name(f"pad_{n:02}"), "replaces": replaces} for n in range(32)]}


def one_student_with_the_most_copies():
    teacher_id, teacher = add_account("/teachers", name="tess")
    student_id, student = add_account("/students", name="sam", teacher_id=teacher_id)
    path = f"/students/{student_id}"
    ids = [
        call(teacher, "POST", "/exercises", hardest_exercise(f"{n}"), 201)["id"]
        for n in range(MOST_COPIES + 1)
    ]
    extra = ids.pop()
    for id in ids:
        call(teacher, "PUT", f"{path}/copies/{id}", expected=204)
    assert call(teacher, "PUT", f"{path}/copies/{extra}", expected=409)["code"] == "quota_reached"

    impact = timed("set the kit", student, "PUT", f"{path}/kit", largest_kit())
    assert impact == {"rearranged": ids, "unplayable": []}

    copy = timed("show a copy", student, "GET", f"{path}/copies/{ids[0]}")
    assert [(len(beat["notes"]), len(beat["dropped"])) for beat in copy["beats"]] == [(3, 1)] * 512
    record = {"exercise_id": ids[0], "arrangement_id": copy["arrangement_id"], "bpm": 120}
    timed("set a record", student, "POST", f"{path}/records", record, 201)
    call(teacher, "POST", f"{path}/routines", {"title": "All", "exercise_ids": ids[:100]}, 201)

    impact = timed("empty the kit", student, "PUT", f"{path}/kit", {"pieces": []})
    assert impact == {"rearranged": [], "unplayable": ids}
    assert call(teacher, "GET", f"{path}/routines")["items"][0]["blocked_by"] == ids[:100]
    assert call(teacher, "GET", f"{path}/records")["items"][0]["arrangement"] == "earlier"
    assert len(call(teacher, "GET", f"{path}/arrangements/{copy['arrangement_id']}")["beats"]) == 512


def one_exercise_with_the_most_students():
    teacher_id, teacher = add_account("/teachers", name="tom")
    simple = {"title": "One", "score": {"beats": [[{"limb": "left_hand", "instrument": "snare"}]]}}
    id = call(teacher, "POST", "/exercises", simple, 201)["id"]
    students = [add_account("/students", name=f"{n}", teacher_id=teacher_id) for n in range(MOST_STUDENTS)]
    for student_id, student in students:
        call(student, "PUT", f"/students/{student_id}/kit", largest_kit())
        call(teacher, "PUT", f"/students/{student_id}/copies/{id}", expected=204)
    extra = {"name": "extra", "teacher_id": teacher_id}
    assert call(ADMIN_TOKEN, "POST", "/students", extra, 409)["code"] == "quota_reached"

    # While it's revised, the class sends more writes than the server runs at once, and they all wait.
    _, stranger = add_account("/teachers", name="tim")
    start = time.monotonic()
    revision = send(teacher, "PUT", f"/exercises/{id}", hardest_exercise("One"))
    time.sleep(0.5)
    writes = [send(token, "DELETE", f"/students/{each}/records/1") for each, token in students * 10]
    waits = []
    while not select.select([revision.sock], [], [], 0.1)[0]:
        asked = time.monotonic()
        call(stranger, "GET", "/me")
        waits.append(time.monotonic() - asked)
    assert revision.getresponse().status == 204
    taken = time.monotonic() - start
    print(f"revise the exercise: {taken:.2f} s, and a stranger waited {max(waits):.2f} s", flush=True)
    assert max(waits) < taken / 2
    assert all(write.getresponse().status == 404 for write in writes)
    assert len(call(student, "GET", f"/students/{student_id}/copies/{id}")["beats"]) == 512


def wait_for_server():
    for _ in range(600):
        try:
            return urllib.request.urlopen(os.environ["URL"] + "/healthz", timeout=5)
        except OSError:
            time.sleep(0.1)
    raise SystemExit("the server didn't start")


_, most_files = resource.getrlimit(resource.RLIMIT_NOFILE)
resource.setrlimit(resource.RLIMIT_NOFILE, (most_files, most_files))
server = subprocess.Popen([os.environ["PROGRAM"]], env={**os.environ, "ADMIN_TOKEN": ADMIN_TOKEN})
try:
    wait_for_server()
    one_student_with_the_most_copies()
    one_exercise_with_the_most_students()
finally:
    server.terminate()
    server.wait()
