#!/usr/bin/env python3
"""Changes the kit of a student who has a full list and the most copies of the hardest score."""
from largest import add_account, call, full_list, hardest_exercise, largest_kit, timed, with_server

MOST_COPIES = 200


def one_student_with_the_most_copies():
    teacher_id, teacher = add_account("/teachers", name="tess")
    student_id, student = add_account("/students", name="sam", teacher_id=teacher_id)
    path = f"/students/{student_id}"
    call(teacher, "PUT", f"{path}/substitutes", full_list())
    ids = [
        call(teacher, "POST", "/exercises", hardest_exercise(f"{n}"), 201)["id"]
        for n in range(MOST_COPIES + 1)
    ]
    extra = ids.pop()
    for id in ids:
        call(teacher, "PUT", f"{path}/copies/{id}", expected=204)
    assert call(teacher, "PUT", f"{path}/copies/{extra}", expected=409)["code"] == "quota_reached"

    impact = timed("set the kit", student, "PUT", f"{path}/kit", largest_kit())
    assert impact == {"rearranged": ids, "unplayable": []}

    copy = timed("show a copy", student, "GET", f"{path}/copies/{ids[0]}")
    assert [(len(beat["notes"]), len(beat["dropped"])) for beat in copy["beats"]] == [(3, 1)] * 512
    record = {"exercise_id": ids[0], "arrangement_id": copy["arrangement_id"], "bpm": 120}
    timed("set a record", student, "POST", f"{path}/records", record, 201)
    call(teacher, "POST", f"{path}/routines", {"title": "All", "exercise_ids": ids[:100]}, 201)

    impact = timed("empty the kit", student, "PUT", f"{path}/kit", {"pieces": []})
    assert impact == {"rearranged": [], "unplayable": ids}
    assert call(teacher, "GET", f"{path}/routines")["items"][0]["blocked_by"] == ids[:100]
    assert call(teacher, "GET", f"{path}/records")["items"][0]["arrangement"] == "earlier"
    assert len(call(teacher, "GET", f"{path}/arrangements/{copy['arrangement_id']}")["beats"]) == 512


with_server(one_student_with_the_most_copies)
