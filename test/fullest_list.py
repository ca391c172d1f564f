#!/usr/bin/env python3
"""Sets a full standing list for a student who has the most copies of the hardest score."""
from support.client import call, timed
from support.largest import (
    MOST_COPIES, full_list, hardest_exercise, largest_kit, long_name, one_limb_each, three_limbs_each,
)
from support.server import with_server
from support.studios import add_copies, add_lesson


def set_a_full_list(copies, limb_of):
    teacher, student, path = add_lesson()
    call(student, "PUT", f"{path}/kit", largest_kit())
    ids = add_copies(teacher, path, (hardest_exercise(f"{n}", limb_of) for n in range(copies)))

    impact = timed(f"set a list for {copies} copies", teacher, "PUT", f"{path}/substitutes", full_list(limb_of))
    assert impact == {"rearranged": ids, "unplayable": []}
    assert call(student, "GET", f"{path}/substitutes") == full_list(limb_of)

    copy = call(student, "GET", f"{path}/copies/{ids[-1]}")
    assert [(len(beat["notes"]), len(beat["dropped"])) for beat in copy["beats"]] == [(3, 1)] * 512
    assert copy["beats"][0]["notes"][0]["played"]["instrument"] == long_name("pad_24")

    call(teacher, "DELETE", f"{path}/copies/{ids[-1]}", expected=204)
    timed("link a copy", teacher, "PUT", f"{path}/copies/{ids[-1]}", expected=204)
    assert call(student, "GET", f"{path}/copies/{ids[-1]}") == copy


def full_lists():
    set_a_full_list(MOST_COPIES, one_limb_each)
    set_a_full_list(20, three_limbs_each)  # The limit on CPU time is for each copy, so a few will do.


with_server(full_lists)
