#!/usr/bin/env python3
"""Reads a kit while five studios, and then ten, rewrite the most copies of the hardest score.

It takes about four minutes, and needs the machine to itself. Run it on an empty database:

    DATA=$(mktemp -d) PROGRAM=tmp/main PORT=8080 URL=http://127.0.0.1:8080 PYTHONPATH=test \\
      kit/bin/with-database slow/busy_studios.py
"""
import json

from support.client import call, longest_read_during, send
from support.largest import MOST_COPIES, largest_kit
from support.server import with_server
from support.studios import add_busy_studio, add_lone_student


def five_and_then_ten_busy_studios():
    reader, busy = add_lone_student(), []
    for studios in [5, 10]:
        for id, token in busy:
            call(token, "PUT", f"/students/{id}/kit", {"pieces": []})
        busy += [student for _ in range(5) for student in add_busy_studio(MOST_COPIES)]

        changes = [send(token, "PUT", f"/students/{id}/kit", largest_kit()) for id, token in busy]
        longest = longest_read_during(changes, *reader)
        print(f"with {studios} busy studios, a stranger waited {longest:.2f} s", flush=True)
        assert longest < 3
        for change in changes:
            reply = change.getresponse()
            assert reply.status == 200 and len(json.load(reply)["rearranged"]) == MOST_COPIES


with_server(five_and_then_ten_busy_studios)
