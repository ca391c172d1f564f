// A copy has to match its original, kit and standing list, however requests overlap or fail.
import keys
import tasks
import server/scenarios { Reply, wait }
import /src/turns
import ./helpers {
  Person, add_exercise, add_student, add_teacher, groove, link, may, revise, set_list, with_server,
}
import ./lessons { Lesson, with_lesson }

with scenarios
with Keys, keys.KeyChecks = helpers.fake_keys()

test "a link, a revision and two kit changes at once all reach the copy" {
  set_time_limit(5m)
  with_server(() => {
    tess = add_teacher("tess")
    (sam, id) = (add_student("sam", tess), add_exercise(tess))
    statuses = simulate(only: [], () => tasks.map_index(4, i => match i {
      0 => link(tess, sam, id).status()
      1 => revise(tess, id, groove.replace("kick", "hi_hat_pedal")).status()
      2 => sam.replace_piece("snare", "pad").status()
      else => sam.remove_piece("hi_hat").status()
    }))

    expect statuses == [204, 204, 200, 200]
    expect sam.plays(id) == "hi_hat_pedal pad | pad"
  })
}

test "a list, a link, a revision and a kit change at once all reach the copy" {
  set_time_limit(5m)
  with_server(() => {
    tess = add_teacher("tess")
    (sam, id) = (add_student("sam", tess), add_exercise(tess))
    statuses = simulate(only: [], () => tasks.map_index(4, i => match i {
      0 => set_list(tess, sam, [may("crash", "ride")]).status()
      1 => link(tess, sam, id).status()
      2 => revise(tess, id, groove.replace("snare", "crash")).status()
      else => sam.remove_piece("crash").status()
    }))

    expect statuses == [200, 204, 204, 200]
    expect sam.plays(id) == "kick hi_hat | hi_hat ride"
  })
}

test "a record that races a kit change is refused, or belongs to the earlier arrangement" {
  set_time_limit(5m)
  with_server(() => {
    Lesson { student: sam, exercise_id: id, played, .. } = Lesson.open()
    statuses = simulate(only: [], () => tasks.map_index(2, i => {
      if i == 0 { sam.record(id, played, 120).status() } else { sam.remove_piece("kick").status() }
    }))

    expect statuses[1] == 200
    expect (statuses[0] == 201 and sam.records() == ["120 earlier"])
      or (statuses[0] == 409 and sam.records() == [])
  })
}

test "deleting an arrangement's last record doesn't lose one that's set at the same time" {
  set_time_limit(5m)
  with_server(() => {
    Lesson { student: sam, exercise_id: id, played, .. } = Lesson.open()
    first = sam.record(id, played, 100).int_at("id")
    statuses = simulate(only: [], () => tasks.map_index(2, i => match i {
      0 => sam.record(id, played, 120).status()
      else => sam.delete_record(first).status()
    }))

    expect statuses == [201, 204] and sam.records() == ["120 current"]
    expect sam.client.get("{sam.path()}/arrangements/{played}").status() == 200
  })
}

test "a student's first records, set at once, each get an id of their own" {
  set_time_limit(5m)
  with_server(() => {
    Lesson { student: sam, exercise_id: id, played, .. } = Lesson.open()
    replies = simulate(only: [], () => tasks.map_index(3, _ => sam.record(id, played, 120)))
    expect replies.map(reply => reply.int_at("id")).sorted() == [1, 2, 3]
  })
}

// A write goes on after its client is cut off, so it could commit between two of a test's reads.
fn wait_for_end_of(reply: Reply) {
  if reply.end is not :status(_) { wait(turns.time_limit) }
}

test "whatever fails, a kit and its copies change together or not at all" {
  set_time_limit(5m)
  with_lesson((tess, sam, id) => {
    other = add_exercise(tess)
    _ = link(tess, sam, other)
    reply = simulate(() => sam.remove_piece("kick"))
    wait_for_end_of(reply)

    has_kick = sam.client.get("{sam.path()}/kit").contains("kick")
    if reply.end is :status(200) { expect not has_kick }
    for each_id in [id, other] { expect sam.plays(each_id).contains("kick") == has_kick }
  })
}

test "whatever fails, a standing list and its copies change together or not at all" {
  set_time_limit(5m)
  with_lesson((tess, sam, id) => {
    other = add_exercise(tess)
    _ = sam.remove_piece("snare")
    _ = link(tess, sam, other)
    reply = simulate(() => set_list(tess, sam, [may("snare", "ride")]))
    wait_for_end_of(reply)

    is_listed = sam.standing_list().contains("ride")
    if reply.end is :status(200) { expect is_listed }
    for each_id in [id, other] {
      expect sam.plays(each_id)
        == if is_listed { "kick hi_hat | hi_hat ride" } else { "loses_essential_notes" }
    }
  })
}

// A teacher, an exercise, and three students who each play it on a different kit.
fn with_class(scene: fn(Person, [Person], Int)) {
  with_lesson((tess, sam, id) => {
    (sue, sid) = (add_student("sue", tess), add_student("sid", tess))
    _ = (sue.replace_piece("snare", "pad"), sid.remove_piece("hi_hat_pedal"))
    for student in [sue, sid] { _ = link(tess, student, id) }
    scene(tess, [sam, sue, sid], id)
  })
}

const on_pedal = groove.replace("kick", "hi_hat_pedal")

test "whatever fails, an original and all of its copies change together or not at all" {
  set_time_limit(5m)
  with_class((tess, students, id) => {
    sam = students[0]
    _ = sam.record(id, sam.arrangement_of(id), 120)
    reply = simulate(() => revise(tess, id, on_pedal))
    wait_for_end_of(reply)

    is_revised = tess.client.get("/exercises/{id}").contains("hi_hat_pedal")
    if reply.end is :status(204) { expect is_revised }
    expect students.map(student => student.plays(id))
      == if is_revised {
        [
          "hi_hat_pedal hi_hat | snare hi_hat",
          "hi_hat_pedal hi_hat | hi_hat pad",
          "hi_hat | snare hi_hat",
        ]
      } else {
        ["kick hi_hat | snare hi_hat", "kick hi_hat | hi_hat pad", "kick hi_hat | snare hi_hat"]
      }

    expect sam.records() == [if is_revised { "120 earlier" } else { "120 current" }]
  })
}

test "a revision and each student's kit change at once all reach the copies" {
  set_time_limit(5m)
  with_class((tess, students, id) => {
    statuses = simulate(only: [], () => tasks.map_index(4, i => match i {
      0 => students[0].remove_piece("snare").status()
      1 => students[1].remove_piece("hi_hat").status()
      2 => students[2].add_piece("hi_hat_pedal").status()
      else => revise(tess, id, on_pedal).status()
    }))

    expect statuses == [200, 200, 200, 204]
    expect students.map(student => student.plays(id))
      == ["loses_essential_notes", "hi_hat_pedal pad | pad", "hi_hat_pedal hi_hat | snare hi_hat"]
  })
}
