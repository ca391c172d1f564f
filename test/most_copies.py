#!/usr/bin/env python3
"""Changes the kit of a student who has a full list and the most copies of the hardest score."""
from support.client import call, timed
from support.largest import MOST_COPIES, full_list, hardest_exercise, largest_kit
from support.server import with_server
from support.studios import add_copies, add_exercises, add_lesson


def one_student_with_the_most_copies():
    teacher, student, path = add_lesson()
    call(teacher, "PUT", f"{path}/substitutes", full_list())
    ids = add_copies(teacher, path, (hardest_exercise(f"{n}") for n in range(MOST_COPIES)))
    [extra] = add_exercises(teacher, [hardest_exercise("extra")])
    assert call(teacher, "PUT", f"{path}/copies/{extra}", expected=409)["code"] == "quota_reached"

    impact = timed("set the kit", student, "PUT", f"{path}/kit", largest_kit())
    assert impact == {"rearranged": ids, "unplayable": []}

    copy = timed("show a copy", student, "GET", f"{path}/copies/{ids[0]}")
    assert [(len(beat["notes"]), len(beat["dropped"])) for beat in copy["beats"]] == [(3, 1)] * 512
    record = {"exercise_id": ids[0], "arrangement_id": copy["arrangement_id"], "bpm": 120}
    timed("set a record", student, "POST", f"{path}/records", record, 201)
    call(teacher, "POST", f"{path}/routines", {"title": "All", "exercise_ids": ids[:100]}, 201)

    impact = timed("empty the kit", student, "PUT", f"{path}/kit", {"pieces": []})
    assert impact == {"rearranged": [], "unplayable": ids}
    assert call(teacher, "GET", f"{path}/routines")["items"][0]["blocked_by"] == ids[:100]
    assert call(teacher, "GET", f"{path}/records")["items"][0]["arrangement"] == "earlier"
    assert len(call(teacher, "GET", f"{path}/arrangements/{copy['arrangement_id']}")["beats"]) == 512


with_server(one_student_with_the_most_copies)
