// The set-up that many scenes start from: a teacher, a student, and an exercise that they share.
import /src/score { Limb }
import ./helpers {
  Person, add_exercise, add_student, add_teacher, groove, link, may, multiply, one_beat,
  with_server,
}

// `played` is the id of the arrangement that the student's copy began with.
pub data Lesson { teacher: Person, student: Person, exercise_id: Int, played: Text }

pub fn Lesson.open(exercise: Str = groove) -> Lesson {
  teacher = add_teacher("tess")
  (student, exercise_id) = (add_student("sam", teacher), add_exercise(teacher, exercise))
  expect link(teacher, student, exercise_id).status() == 204
  Lesson { teacher, student, exercise_id, played: student.arrangement_of(exercise_id) }
}

pub fn Lesson.patient(self) -> Lesson {
  Lesson { ..self, teacher: @teacher.patient(), student: @student.patient() }
}

pub fn Lesson.at_second_server(self) -> Lesson {
  Lesson { ..self, teacher: @teacher.at_second_server(), student: @student.at_second_server() }
}

// Gives the student this many more copies, of the groove.
pub fn Lesson.add_copies(self, count: Int) {
  id = add_exercise(@teacher)
  _ = link(@teacher, @student, id)
  multiply(id, count - 1)
}

// An exercise of one beat on the snare, which may go to a pad.
pub fn snare_study(limb: Limb = :left_hand) -> Text {
  one_beat(limb, "snare", [may("snare", "pad")])
}

// Runs a scene with the teacher, the student and the exercise's id, which is 1.
pub fn with_lesson(exercise: Str = groove, scene: fn(Person, Person, Int)) {
  with_server(() => {
    lesson = Lesson.open(exercise)
    scene(lesson.teacher, lesson.student, lesson.exercise_id)
  })
}

// The same, once the student has set record 1, of 120.
pub fn with_record(scene: fn(Person, Person, Int)) {
  with_lesson((tess, sam, id) => {
    expect sam.record(id, sam.arrangement_of(id), 120).status() == 201
    expect sam.best(id) == "120 by record 1"
    scene(tess, sam, id)
  })
}
