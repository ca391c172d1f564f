// Two students of one teacher may have the same exercises, but share nothing else. The searches
// find each route by themselves, even a new one.
import keys
import server/access_test { Customer }
import server/scenarios
import server/two_worlds
import /src/kit { Kit }
import ./helpers {
  add_exercise, add_routine, add_student, add_teacher, groove, link, may, new_teacher_id, revise,
  set_list, unlink, with_server, with_stored_token,
}

with scenarios
with Keys, keys.KeyChecks = helpers.fake_keys()

const teacher_id = 2
const shared_id = 1  // An exercise that every student has.

fn with_studio(scene: fn()) {
  with_server(() => {
    tess = with_stored_token("tess", new_teacher_id("tess"))
    expect tess.id == teacher_id and add_exercise(tess) == shared_id
    scene()
  })
}

// Here each customer is one student, and the teacher is staff, who may see them both.
fn set_up_student(name: Str) -> Customer {
  tess = with_stored_token("tess", teacher_id)
  student = add_student(name, tess)
  exercise = groove.replace("Groove", "{name}'s groove")
  own_id = add_exercise(tess, exercise)
  for id in [own_id, shared_id] { _ = link(tess, student, id) }
  _ = revise(tess, own_id, exercise)
  _ = student.copy_of(own_id)
  _ = student.set_kit(Kit.of(["snare", "kick", "ride", name]))
  _ = student.replace_piece("snare", "pad")
  _ = set_list(tess, student, [may("hi_hat", name)])
  for bpm in [100, 120] {
    _ = add_routine(tess, student, [own_id, shared_id], "{name}'s routine")
    _ = student.record(shared_id, student.arrangement_of(shared_id), bpm)
  }

  _ = student.client.get("{student.path()}/arrangements/{student.arrangement_of(shared_id)}")
  for list in ["copies", "routines", "records"] {
    path = "{student.path()}/{list}"
    _ = student.client.get("{path}?after={student.client.get("{path}?limit=1").text_at("next")}")
  }

  Customer {
    people: [student.client],
    staff: [tess.client, helpers.admin()],
    staff_only: [
      "/teachers",
      "/students",
      "/accounts/*",
      "/exercises/*",
      "PUT /students/:student_id/substitutes",
      "PUT DELETE /students/:student_id/copies/:exercise_id",
      "POST DELETE /students/:student_id/routines/*",
    ],
  }
}

test "each route keeps a student from their classmate's practice" {
  set_time_limit(10m)
  access_test.run(with_studio, set_up_student)
}

test "no reply to a student depends on a classmate's practice" {
  set_time_limit(10m)
  is_adding = each(true, false)
  two_worlds.run(with_server, worlds => {
    tess = add_teacher("tess")
    (sam, sue) = (add_student("sam", tess), add_student("sue", tess))
    (id, other) = (add_exercise(tess), add_exercise(tess))
    for student in [sam, sue] { _ = link(tess, student, id) }
    played = sam.arrangement_of(id)
    (record, routine) = (sam.record(id, played, 100), add_routine(tess, sam, [id]))

    _ = worlds.secretly(owner: sam.client, outsiders: [sue.client], () => if is_adding {
      _ = (link(tess, sam, other), add_routine(tess, sam, [other]), sam.record(id, played, 120))
      _ = set_list(tess, sam, [may("snare", "ride")])
      sam.replace_piece("snare", "pad")
    } else {
      _ = sam.client.delete("{sam.path()}/records/{record.int_at("id")}")
      _ = tess.client.delete("{sam.path()}/routines/{routine.int_at("id")}")
      unlink(tess, sam, id)
    })

    // The search changes one input at a time, so it wouldn't find a record that's accepted.
    _ = sue.client.get("{sue.path()}/arrangements/{played}")
    for bpm in [90, 95] {
      expect sue.record(id, played, bpm).status() == 201
      expect add_routine(tess, sue, [id]).status() == 201
    }

    worlds.also_get(["routines", "records"].map(list => "{sue.path()}/{list}?limit=1"))
  })
}

test "each student's routines and records are numbered from 1, and no id comes back" {
  with_server(() => {
    tess = add_teacher("tess")
    id = add_exercise(tess)
    for student in [add_student("sam", tess), add_student("sue", tess)] {
      _ = link(tess, student, id)
      for number in 1..=2 {
        expect student.record(id, student.arrangement_of(id), 100).int_at("id") == number
        expect add_routine(tess, student, [id]).int_at("id") == number
        expect student.delete_record(number).status() == 204
        expect tess.client.delete("{student.path()}/routines/{number}").status() == 204
      }
    }
  })
}
