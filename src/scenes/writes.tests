// Every route that writes, for the scenes that try each of them in turn.
import keys
import server/scenarios { Reply }
import /src/access { Role }
import /src/kit { Kit }
import ./helpers {
  add_exercise, add_routine, admin, groove, link, may, revise, set_list, unlink, with_server,
}
import ./lessons { Lesson }

with scenarios
with Keys, keys.KeyChecks = helpers.fake_keys()

// One that can repeat succeeds however often it's sent.
pub table Write  | sender: Role | can_repeat: Bool | route: Str {
  set_kit        | :student     | true             | "PUT /students/:student_id/kit"
  add_piece      | :student     | false            | "POST /students/:student_id/kit/pieces"
  replace_piece  | :student     | false            | "PUT /students/:student_id/kit/pieces/:piece"
  remove_piece   | :student     | false            | "DELETE /students/:student_id/kit/pieces/:piece"
  add_record     | :student     | true             | "POST /students/:student_id/records"
  delete_record  | :student     | false            | "DELETE /students/:student_id/records/:id"
  add_exercise   | :teacher     | true             | "POST /exercises"
  revise         | :teacher     | true             | "PUT /exercises/:id"
  link           | :teacher     | true             | "PUT /students/:student_id/copies/:exercise_id"
  unlink         | :teacher     | false            | "DELETE /students/:student_id/copies/:exercise_id"
  set_list       | :teacher     | true             | "PUT /students/:student_id/substitutes"
  add_routine    | :teacher     | true             | "POST /students/:student_id/routines"
  delete_routine | :teacher     | false            | "DELETE /students/:student_id/routines/:id"
  add_teacher    | :admin       | true             | "POST /teachers"
  add_student    | :admin       | true             | "POST /students"
  replace_token  | :admin       | false            | "POST /accounts/:id/token"
}

// Those of a teacher and a student.
pub const studio_writes = Write.all.filter(write => write.sender != :admin)

// The kit has no cowbell, so a standing list for one changes every copy of this.
const exercise = groove.replace(`true}]]`, `true}],[{"limb":"right_hand","instrument":"cowbell"}]]`)

// A lesson in which each write succeeds. The student has record 1 and routine 1, and the teacher
// has a spare exercise.
pub fn open_for_writes() -> Lesson {
  lesson = Lesson.open(exercise)
  expect add_exercise(lesson.teacher, exercise) == on_spare(lesson).exercise_id
  _ = lesson.student.record(lesson.exercise_id, lesson.played, 100)
  _ = add_routine(lesson.teacher, lesson.student, [lesson.exercise_id])
  lesson
}

// Aims a write at the spare exercise, which isn't linked.
pub fn on_spare(lesson: Lesson) -> Lesson {
  Lesson { ..lesson, exercise_id: lesson.exercise_id + 1 }
}

// Each write to a kit, a list or an original changes the strokes of the lesson's copy.
pub fn Write.send(self, lesson: Lesson) -> Reply {
  (teacher, student, id) = (lesson.teacher, lesson.student, lesson.exercise_id)
  match self {
    :set_kit => student.set_kit(Kit.of([]))
    :add_piece => student.add_piece("cowbell")
    :replace_piece => student.replace_piece("snare", "pad")
    :remove_piece => student.remove_piece("hi_hat")
    :add_record => student.record(id, lesson.played, 120)
    :delete_record => student.delete_record(1)
    :add_exercise => teacher.client.post("/exercises", groove)
    :revise => revise(teacher, id, exercise.replace("kick", "hi_hat_pedal"))
    :link => link(teacher, student, id)
    :unlink => unlink(teacher, student, id)
    :set_list => set_list(teacher, student, [
      may("snare", "pad", :left_foot),
      may("hi_hat", "ride"),
      may("cowbell", "crash"),
    ])
    :add_routine => add_routine(teacher, student, [id])
    :delete_routine => teacher.client.delete("{student.path()}/routines/1")
    :add_teacher => admin().post("/teachers", `{"name":"new"}`)
    :add_student => admin().post("/students", "\{\"name\":\"new\",\"teacher_id\":{teacher.id}}")
    :replace_token => admin().post("/accounts/{student.id}/token", "")
  }
}

test "there's a write for each route that isn't a GET, and it succeeds" {
  with_server(() => {
    served = scenarios.served_routes().filter(((method, _)) => method != "GET")
    expect served.map(((method, pattern)) => "{method} {pattern}").sorted()
      == Write.all.map(write => "{write.route}").sorted()
    for write in Write.all { expect write.send(open_for_writes()).status() < 300 }
  })
}
