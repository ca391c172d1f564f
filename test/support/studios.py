"""Sets up teachers, their students and their copies."""
from support.client import call
from support.largest import full_list, hardest_exercise
from support.server import ADMIN_TOKEN

ONE_BEAT = {"title": "One", "score": {"beats": [[{"limb": "left_hand", "instrument": "snare"}]]}}


def add_account(path, **fields):
    id = call(ADMIN_TOKEN, "POST", path, fields, 201)["id"]
    return id, call(ADMIN_TOKEN, "POST", f"/accounts/{id}/token", expected=201)["token"]


def add_lesson():
    """Returns the tokens of a new teacher and their student, and the path of the student's practice."""
    teacher_id, teacher = add_account("/teachers", name="tess")
    student_id, student = add_account("/students", name="sam", teacher_id=teacher_id)
    return teacher, student, f"/students/{student_id}"


def add_exercises(teacher, drafts):
    return [call(teacher, "POST", "/exercises", draft, 201)["id"] for draft in drafts]


def link(teacher, path, ids):
    for id in ids:
        call(teacher, "PUT", f"{path}/copies/{id}", expected=204)


def add_copies(teacher, path, drafts):
    """Adds an exercise for each draft and links it to the student. Returns their ids."""
    ids = add_exercises(teacher, drafts)
    link(teacher, path, ids)
    return ids


def add_busy_studio(copies):
    """Returns three students, each with a full list and that many copies of the hardest score."""
    teacher_id, teacher = add_account("/teachers", name="tess")
    ids = add_exercises(teacher, (hardest_exercise(f"{n}") for n in range(copies)))
    students = [add_account("/students", name=f"{n}", teacher_id=teacher_id) for n in range(3)]
    for student_id, _ in students:
        call(teacher, "PUT", f"/students/{student_id}/substitutes", full_list())
        link(teacher, f"/students/{student_id}", ids)
    return students


def add_lone_student():
    return add_account("/students", name="sam", teacher_id=add_account("/teachers", name="tom")[0])
