// A rewrite of many long scores takes seconds. Here a slow database stands in for those scores.
import keys
import tasks
import server/scenarios { Reply, set_peer }
import ./helpers { Person, add_exercise, add_student, add_teacher, groove, link, with_server }

with scenarios
with Keys, keys.KeyChecks = helpers.fake_keys()

// The student has every exercise, and is the last of those who have the first.
data Studio { teacher: Person, student: Person, exercise_id: Int, played: Text }

fn Studio.open(name: Str, size: Int) -> Studio {
  teacher = add_teacher(name)
  ids = List.filled_by(size, _ => add_exercise(teacher))
  students = List.filled_by(size, n => add_student("{name} {n}", teacher))
  student = students[size - 1]
  for each_student in students { _ = link(teacher, each_student, ids[0]) }
  for id in ids { _ = link(teacher, student, id) }
  Studio { teacher, student, exercise_id: ids[0], played: student.arrangement_of(ids[0]) }
}

// Sends one slow write, and repeats another for as long as that takes. All of them have to be
// saved.
fn expect_saved_despite(slow: fn() -> Reply, other: concurrent fn() -> Reply) {
  set_peer("sql", :slow(100ms))
  (reply, _) = tasks.race(
    slow,
    () => while tasks.sleep(100ms) is :woke {
      expect tasks.uncanceled(forever, other).status() < 300
    },
  )

  expect reply.status() < 300
}

test "a slow revision is saved while a student keeps changing their kit" {
  set_time_limit(5m)
  with_server(() => {
    studio = Studio.open("tess", 20)
    expect_saved_despite(
      () => studio.teacher.client.put("/exercises/{studio.exercise_id}", groove),
      () => studio.student.client.put("{studio.student.path()}/kit", `{"pieces":[]}`),
    )
  })
}
