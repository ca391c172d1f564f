// Two students of one teacher may have the same exercises, but share nothing else. The searches
// find each route by themselves, even a new one.
import json
import keys
import server/access_test { Customer }
import server/scenarios
import server/test_db
import /src/kit { Kit }
import ./helpers {
  add_exercise, add_routine, add_student, groove, link, new_teacher_id, with_server,
  with_stored_token,
}

with scenarios
with Keys, keys.KeyChecks = helpers.fake_keys()

const teacher_id = 2
const shared_id = 1  // An exercise that every student has.

fn with_studio(scene: fn()) {
  with_server(() => {
    tess = with_stored_token("tess", new_teacher_id("tess"))
    expect tess.id == teacher_id and add_exercise(tess) == shared_id
    scene()
  })
}

// Here each customer is one student, and the teacher is staff, who may see them both.
fn set_up_student(name: Str) -> Customer {
  tess = with_stored_token("tess", teacher_id)
  student = add_student(name, tess)
  exercise = groove.replace("Groove", "{name}'s groove")
  own_id = add_exercise(tess, exercise)
  for id in [own_id, shared_id] { _ = link(tess, student, id) }
  _ = tess.client.put("/exercises/{own_id}", exercise)
  _ = student.copy_of(own_id)
  _ = student.client.put("{student.path()}/kit", json.encode(Kit.of([
    "snare",
    "kick",
    "ride",
    name,
  ])))
  _ = student.replace_piece("snare", "pad")
  for bpm in [100, 120] {
    _ = add_routine(tess, student, [own_id, shared_id], "{name}'s routine")
    _ = student.record(shared_id, student.arrangement_of(shared_id), bpm)
  }

  _ = student.client.get("{student.path()}/arrangements/{student.arrangement_of(shared_id)}")
  for list in ["copies", "routines", "records"] {
    path = "{student.path()}/{list}"
    _ = student.client.get("{path}?after={student.client.get("{path}?limit=1").text_at("next")}")
  }

  Customer {
    people: [student.client],
    staff: [tess.client, helpers.admin()],
    staff_only: [
      "/teachers",
      "/students",
      "/accounts/*",
      "/exercises/*",
      "PUT DELETE /students/:student_id/copies/:exercise_id",
      "POST DELETE /students/:student_id/routines/*",
    ],
  }
}

test "each route keeps a student from their classmate's practice" {
  set_time_limit(10m)
  access_test.run(with_studio, set_up_student)
}
