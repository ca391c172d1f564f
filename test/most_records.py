#!/usr/bin/env python3
"""Reads the bests of a student who has the most copies, routines and records."""
import os
import subprocess
import time

from support.client import call, timed
from support.largest import MOST_COPIES, MOST_RECORDS, MOST_ROUTINES
from support.server import with_server
from support.studios import ONE_BEAT, add_copies, add_lesson


def run_sql(statement):
    subprocess.run(["psql", "-qX", os.environ["DATABASE_URL"], "-c", statement], check=True)


def read_list(token, path):
    """Returns all of a list's items, and expects each page in under a second."""
    items, query, slowest = [], "", 0
    while True:
        start = time.monotonic()
        page = call(token, "GET", path + query)
        slowest = max(slowest, time.monotonic() - start)
        items += page["items"]
        if "next" not in page:
            break
        query = f"?after={page['next']}"
    print(f"the slowest page of {path}: {slowest:.3f} s", flush=True)
    assert slowest < 1
    return items


def check_bests(token, path):
    bests = {}
    for record in read_list(token, f"{path}/records"):
        if record["bpm"] > bests.get(record["exercise_id"], {"bpm": 0})["bpm"]:
            bests[record["exercise_id"]] = {"record_id": record["id"], "bpm": record["bpm"], "set_at": record["set_at"]}

    copies = read_list(token, f"{path}/copies")
    assert len(copies) == MOST_COPIES and {copy["exercise_id"]: copy["best"] for copy in copies} == bests
    routines = read_list(token, f"{path}/routines")
    assert len(routines) == MOST_ROUTINES
    for routine in routines:
        assert routine["bpm"] == min(bests[id]["bpm"] for id in routine["exercise_ids"])


def one_student_with_the_most_records():
    teacher, student, path = add_lesson()

    # The exercises all have the same notes, so an arrangement's id doesn't narrow the records down.
    ids = add_copies(teacher, path, [ONE_BEAT] * MOST_COPIES)
    for n in range(MOST_ROUTINES):
        routine = {"title": f"{n}", "exercise_ids": (ids * 2)[n % MOST_COPIES:][:100]}
        call(teacher, "POST", f"{path}/routines", routine, 201)

    played = call(student, "GET", f"{path}/copies/{ids[0]}")["arrangement_id"]
    record = {"exercise_id": ids[0], "arrangement_id": played, "bpm": 60}
    call(student, "POST", f"{path}/records", record, 201)

    # All but the first and the last go straight into the table, to save time. Many of them tie.
    student_id = call(student, "GET", "/me")["id"]
    run_sql(f"""
        insert into speed_record (student_id, id, exercise_id, arrangement_id, bpm)
          select {student_id}, n, {ids[0]} + n % {MOST_COPIES}, '{played}', 60 + n % {MOST_COPIES} + n % 7
          from generate_series(2, {MOST_RECORDS - 1}) n;
        update id_counter set last_id = {MOST_RECORDS - 1} where series = 'records'
    """)
    last = timed("set the last record", student, "POST", f"{path}/records", {**record, "bpm": 5_000}, 201)
    assert last == {"id": MOST_RECORDS, "is_best": True}
    assert timed("show a copy", student, "GET", f"{path}/copies/{ids[0]}")["best"]["bpm"] == 5_000

    # Postgres may choose another plan once it knows how large the tables have become.
    check_bests(student, path)
    run_sql("analyze student, exercise, exercise_copy, routine, speed_record")
    check_bests(teacher, path)


with_server(one_student_with_the_most_records)
