"""What the scripts share: the built server, and the largest and hardest score, kit and list."""
import http.client
import json
import os
import resource
import select
import subprocess
import time
import urllib.error
import urllib.request

ADMIN_TOKEN = "the-admin-token-for-this-script"
LIMBS = ["right_hand", "left_hand", "right_foot", "left_foot"]


def call(token, method, path, body=None, expected=200):
    request = urllib.request.Request(
        os.environ["URL"] + path,
        method=method,
        data=None if body is None else json.dumps(body, indent=2).encode(),
        headers={"authorization": f"Bearer {token}", "content-type": "application/json"},
    )
    try:
        response = urllib.request.urlopen(request, timeout=150)
    except urllib.error.HTTPError as refusal:
        response = refusal
    text = response.read()
    assert response.status == expected, (method, path, response.status, text[:300])
    return json.loads(text) if text else None


def send(token, method, path, body=None):
    """Sends a request, and returns its connection without waiting for the reply."""
    connection = http.client.HTTPConnection("127.0.0.1", os.environ["PORT"], timeout=200)
    connection.request(method, path, body and json.dumps(body), {"authorization": f"Bearer {token}"})
    return connection


def timed(label, *args, **options):
    start = time.monotonic()
    reply = call(*args, **options)
    print(f"{label}: {time.monotonic() - start:.2f} s", flush=True)
    return reply


def add_account(path, **fields):
    id = call(ADMIN_TOKEN, "POST", path, fields, 201)["id"]
    return id, call(ADMIN_TOKEN, "POST", f"/accounts/{id}/token", expected=201)["token"]


def long_name(name):
    return name.rjust(32, "x")


def one_limb_each(note, _choice):
    """The last two notes always need the same limb."""
    return LIMBS[min(note, 2)]


def three_limbs_each(_note, choice):
    """The four notes have to share three limbs, which lets the search skip the least."""
    return LIMBS[choice % 3]


def hardest_exercise(title, limb_of=one_limb_each):
    """Each note has eight substitutes in the kit, but there are never enough limbs for all four. So
    the search has to rule out every combination on every beat before it drops a note."""
    beat = [
        {"limb": limb, "instrument": long_name(f"drum_{n}"), "priority": 100 - n, "essential": n == 0}
        for n, limb in enumerate(LIMBS)
    ]
    substitutes = [
        {"from": long_name(f"drum_{n // 8}"), "to": long_name(f"pad_{n:02}"), "limb": limb_of(n // 8, n % 8)}
        for n in range(64)
    ]
    return {"title": title, "score": {"beats": [beat] * 512, "substitutes": substitutes}}


def full_list(limb_of=one_limb_each):
    """Gives each note of the hardest exercise four more substitutes in the kit. The first three
    notes get the last one's pads, so they seldom rule each other out."""
    first_pads = [24, 28, 26] + [20] * 13
    entries = [
        {"from": long_name(f"drum_{n}"), "to": long_name(f"pad_{first + i}"), "limb": limb_of(n, 8 + i)}
        for n, first in enumerate(first_pads)
        for i in range(4)
    ]
    return {"substitutes": entries}


def largest_kit():
    replaces = [long_name(f"gone_{n}") for n in range(32)]
    return {"pieces": [{"instrument": long_name(f"pad_{n:02}"), "replaces": replaces} for n in range(32)]}


def wait_for_server():
    for _ in range(600):
        try:
            return urllib.request.urlopen(os.environ["URL"] + "/healthz", timeout=5)
        except OSError:
            time.sleep(0.1)
    raise SystemExit("the server didn't start")


def with_server(scene):
    _, most_files = resource.getrlimit(resource.RLIMIT_NOFILE)
    resource.setrlimit(resource.RLIMIT_NOFILE, (most_files, most_files))
    server = subprocess.Popen([os.environ["PROGRAM"]], env={**os.environ, "ADMIN_TOKEN": ADMIN_TOKEN})
    try:
        wait_for_server()
        scene()
    finally:
        server.terminate()
        server.wait()


def add_busy_studio(copies):
    """Returns three students, each with a full list and that many copies of the hardest score."""
    teacher_id, teacher = add_account("/teachers", name="tess")
    ids = [call(teacher, "POST", "/exercises", hardest_exercise(f"{n}"), 201)["id"] for n in range(copies)]
    students = [add_account("/students", name=f"{n}", teacher_id=teacher_id) for n in range(3)]
    for student_id, _ in students:
        call(teacher, "PUT", f"/students/{student_id}/substitutes", full_list())
        for id in ids:
            call(teacher, "PUT", f"/students/{student_id}/copies/{id}", expected=204)
    return students


def add_lone_student():
    return add_account("/students", name="sam", teacher_id=add_account("/teachers", name="tom")[0])


def longest_read_during(connections, student_id, student):
    """Reads a kit again and again, until each connection has its reply."""
    longest = 0
    for connection in connections:
        reply = select.poll()
        reply.register(connection.sock, select.POLLIN)
        while not reply.poll(100):
            asked = time.monotonic()
            call(student, "GET", f"/students/{student_id}/kit")
            longest = max(longest, time.monotonic() - asked)
    return longest
