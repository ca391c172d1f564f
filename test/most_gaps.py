#!/usr/bin/env python3
"""Lists the gaps of a student with the most copies, in which each note is for another instrument."""
from support.client import call, timed
from support.largest import LIMBS, MOST_COPIES, full_list, hardest_exercise, largest_kit, long_name
from support.server import with_server
from support.studios import add_copies, add_lesson


def name(number):
    return long_name(f"{number:06}")


def exercise(first):
    draft = hardest_exercise(f"{first}")
    draft["score"]["own_substitutes_only"] = [long_name(f"own_{n}") for n in range(32)]
    draft["score"]["beats"] = [
        [{"limb": limb, "instrument": name(first + 4 * beat + n), "essential": True} for n, limb in enumerate(LIMBS)]
        for beat in range(512)
    ]
    return draft


def one_student_with_the_most_gaps():
    teacher, student, path = add_lesson()
    call(student, "PUT", f"{path}/kit", largest_kit())
    call(teacher, "PUT", f"{path}/substitutes", full_list())
    ids = add_copies(teacher, path, (exercise(2048 * n) for n in range(MOST_COPIES)))

    first = timed("list the gaps", student, "GET", f"{path}/gaps")
    second = timed("list the next page", teacher, "GET", f"{path}/gaps?after={first['next']}")
    assert first["items"] + second["items"] == [
        {"instrument": name(n), "exercise_ids": ids[:1], "essential_in": ids[:1], "suggestions": []} for n in range(200)
    ]
    assert timed("list the students", teacher, "GET", "/students")["items"][0]["unplayable"] == MOST_COPIES


with_server(one_student_with_the_most_gaps)
