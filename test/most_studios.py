#!/usr/bin/env python3
"""Reads a kit while four studios rewrite, and more studios wait to write than the server runs at once."""
import time

from support.client import longest_read_during, send
from support.largest import largest_kit
from support.server import with_server
from support.studios import add_busy_studio, add_lone_student


def a_crowd_behind_busy_studios():
    busy = [student for _ in range(4) for student in add_busy_studio(copies=70)]
    crowd = [add_lone_student() for _ in range(800)]
    reader = add_lone_student()

    start = time.monotonic()
    changes = [send(token, "PUT", f"/students/{id}/kit", largest_kit()) for id, token in busy]
    time.sleep(0.5)
    writes = [send(token, "DELETE", f"/students/{id}/records/1") for id, token in crowd]
    longest = longest_read_during(changes, *reader)
    taken = time.monotonic() - start
    print(f"change the kits: {taken:.2f} s, and a stranger waited {longest:.2f} s", flush=True)
    assert longest < taken / 2
    assert all(change.getresponse().status == 200 for change in changes)
    assert all(write.getresponse().status == 404 for write in writes)


with_server(a_crowd_behind_busy_studios)
