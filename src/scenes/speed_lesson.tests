// One story of two students who set speeds to beat. Each part goes on from the one before.
import keys
import server/scenarios { wait }
import ./helpers {
  Person, add_exercise, add_routine, add_student, add_teacher, link, one_beat, with_server,
}

with scenarios
with Keys, keys.KeyChecks = helpers.fake_keys()

// The ids of the exercises.
const a = 1
const b = 2

// Sets a record a minute after the last, and returns the reply's body.
fn Person.play(self, exercise_id: Int, bpm: Int) -> Text {
  wait(1m)
  reply = @record(exercise_id, @arrangement_of(exercise_id), bpm)
  expect reply.status() == 201
  reply.body
}

fn Person.delete_record(self, id: Int) {
  expect @client.delete("{@path()}/records/{id}").status() == 204
}

data Lesson { tess: Person, sam: Person, ann: Person }

// Sam's routines are Daily and then Warm-up.
fn Lesson.open() -> Lesson {
  tess = add_teacher("tess")
  (sam, ann) = (add_student("sam", tess), add_student("ann", tess))
  expect add_exercise(tess, one_beat(:right_hand, "snare")) == a
  expect add_exercise(tess, one_beat(:right_foot, "kick")) == b
  for student in [sam, ann] {
    for id in [a, b] { _ = link(tess, student, id) }
  }

  _ = (add_routine(tess, sam, [a, b], "Daily"), add_routine(tess, sam, [a, a], "Warm-up"))
  Lesson { tess, sam, ann }
}

fn Lesson.start_with_no_bests(self) {
  expect @sam.best(a) == "none" and @sam.best(b) == "none"
  copies = @sam.client.get("{@sam.path()}/copies")
  expect copies.int_at("items.size") == 2 and not copies.body.contains("best")

  routines = @sam.client.get("{@sam.path()}/routines")
  for i in 0..2 { expect routines.json_at("items.{i}.playable") == "true" }
  expect @sam.routine_speeds() == ["none", "none"]
}

fn Lesson.set_first_records(self) {
  expect @sam.play(a, 100) == `{"id":1,"is_best":true}`
  expect @sam.play(a, 120) == `{"id":2,"is_best":true}`
  expect @sam.play(a, 110) == `{"id":3,"is_best":false}`

  set_at = @sam.client.get("{@sam.path()}/records").json_at("items.1.set_at")
  best = `{"record_id":2,"bpm":120,"set_at":` + set_at + "}"
  expect @sam.copy_of(a).json_at("best") == best
  expect @sam.client.get("{@sam.path()}/copies").json_at("items.0.best") == best
  expect @sam.best(b) == "none" and @sam.routine_speeds() == ["none", "120"]
}

fn Lesson.equal_the_best(self) {
  expect @sam.play(a, 120) == `{"id":4,"is_best":false}`
  expect @sam.best(a) == "120 by record 2"
  expect @sam.play(b, 90) == `{"id":5,"is_best":true}`
  expect @sam.routine_speeds() == ["90", "120"]
}

fn Lesson.let_a_classmate_play(self) {
  paths = ["copies", "copies/{a}", "copies/{b}", "routines"].map(part => "{@sam.path()}/{part}")
  before = paths.map(path => @sam.client.get(path).body)
  expect @ann.play(a, 100) == `{"id":1,"is_best":true}`
  expect @ann.play(a, 200) == `{"id":2,"is_best":true}`
  expect @ann.best(a) == "200 by record 2" and @ann.best(b) == "none"
  for viewer in [@sam, @tess] {
    expect paths.map(path => viewer.client.get(path).body) == before
  }
}

fn Lesson.delete_the_best(self) {
  @sam.delete_record(2)
  expect @sam.best(a) == "120 by record 4"
  @sam.delete_record(4)
  expect @sam.best(a) == "110 by record 3" and @sam.routine_speeds() == ["90", "110"]
}

fn Lesson.delete_every_record_on_one(self) {
  expect @sam.play(b, 130) == `{"id":6,"is_best":true}`
  expect @sam.routine_speeds() == ["110", "110"]
  for id in [5, 6] { @sam.delete_record(id) }
  expect @sam.best(b) == "none" and @sam.routine_speeds() == ["none", "110"]
  expect @sam.client.get("{@sam.path()}/routines").json_at("items.0.playable") == "true"
}

test "a student's bests and routines follow the records that they set and delete" {
  with_server(() => {
    lesson = Lesson.open()
    lesson.start_with_no_bests()
    lesson.set_first_records()
    lesson.equal_the_best()
    lesson.let_a_classmate_play()
    lesson.delete_the_best()
    lesson.delete_every_record_on_one()
  })
}
