// Who may see and change what. The searches find each route by themselves, even a new one.
import keys
import server/access_test { Customer }
import server/request_search
import server/scenarios
import server/test_db
import /src/kit { Kit }
import ./helpers {
  add_exercise, add_routine, add_student, groove, link, may, new_student_id, new_teacher_id, revise,
  set_list, with_server, with_stored_token,
}
import ./lessons { with_lesson }

with scenarios
with Keys, keys.KeyChecks = helpers.fake_keys()

// A teacher with two students, who has used every route.
fn set_up_studio(name: Str) -> Customer {
  teacher = with_stored_token(name, new_teacher_id(name))
  student = with_stored_token("{name} one", new_student_id("{name} one", teacher))
  classmate = add_student("{name} two", teacher)
  exercise = groove.replace("Groove", "{name}'s groove")
  (id, other) = (add_exercise(teacher, exercise), add_exercise(teacher, exercise))
  _ = revise(teacher, id, exercise)
  for each_student in [student, classmate] {
    for each_id in [id, other] { _ = link(teacher, each_student, each_id) }
    _ = set_list(teacher, each_student, [may("snare", "{name}_pad")])
    for bpm in [100, 120] {
      _ = add_routine(teacher, each_student, [id, other], "{name}'s routine")
      _ = each_student.record(id, each_student.arrangement_of(id), bpm)
    }
  }

  _ = student.client.get("{student.path()}/arrangements/{student.arrangement_of(id)}")

  // The pieces are put back, so that these work again when they're replayed.
  _ = student.remove_piece("crash")
  _ = student.replace_piece("ride", "pad")
  _ = student.set_kit(Kit.full())
  mistake = student.record(id, student.arrangement_of(id), 1200).int_at("id")
  _ = student.delete_record(mistake)
  lists = ["copies", "routines", "records"].map(list => "{student.path()}/{list}")
  for list in lists + ["/students", "/exercises"] {
    _ = teacher.client.get("{list}?after={teacher.client.get("{list}?limit=1").text_at("next")}")
  }

  Customer {
    people: [teacher.client, student.client],
    staff: [helpers.admin()],
    staff_only: ["POST /teachers", "POST /students", "/accounts/*"],
    never_changes: [
      ([student.client], "select * from exercise"),
      ([student.client], "select * from routine"),
      ([student.client], "select * from student where id <> {student.id}"),
      ([student.client], "select * from exercise_copy where student_id <> {student.id}"),
      ([student.client], "select * from speed_record where student_id <> {student.id}"),
      ([student.client], "select id, standing_list from student"),
      ([teacher.client], "select id, teacher_id, kit from student"),
      ([teacher.client], "select * from speed_record"),
    ],
  }
}

test "each route keeps teachers and students to what's theirs" {
  set_time_limit(10m)
  access_test.run(with_server, set_up_studio, read_rows: test_db.rows)
}

test "no request makes the server panic or answer 500" (seed: request_search.Seed) {
  set_time_limit(10m)
  request_search.run(with_server, seed, set_up_studio)
}

// To the searches above, two students of one teacher are the same customer. Those in
// classmates.tests tell them apart.
test "a student can't see a classmate's practice" {
  with_lesson((tess, sam, id) => {
    (sue, played) = (add_student("sue", tess), sam.arrangement_of(id))
    record = sam.record(id, played, 120).int_at("id")
    _ = add_routine(tess, sam, [id])

    for part in [
      "kit",
      "substitutes",
      "gaps",
      "copies",
      "copies/{id}",
      "routines",
      "records",
      "arrangements/{played}",
    ] {
      expect sam.client.get("{sam.path()}/{part}").status() == 200
      expect sue.client.get("{sam.path()}/{part}").status() == 404
    }

    for list in ["copies", "routines", "records"] {
      expect sue.client.get("{sue.path()}/{list}").int_at("items.size") == 0
    }

    expect sue.copy_of(id).status() == 404
    expect sue.client.get("{sue.path()}/arrangements/{played}").status() == 404
    expect sue.delete_record(record).status() == 404
  })
}
