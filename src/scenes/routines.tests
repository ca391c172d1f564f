import keys
import server/scenarios
import ./helpers {
  Person, add_exercise, add_routine, add_student, add_teacher, groove, link, unlink, with_server,
}
import ./lessons { snare_study, with_lesson }

with scenarios
with Keys, keys.KeyChecks = helpers.fake_keys()

// For each of the student's routines, whether it's playable and what blocks it.
fn states(caller: Person, student: Person) -> List<Text> {
  reply = caller.client.get("{student.path()}/routines")
  List.filled_by(reply.int_at("items.size"), i => {
    "{reply.json_at("items.{i}.playable")} {reply.json_at("items.{i}.blocked_by")}"
  })
}

test "both see that a routine is playable only while all of its exercises are" {
  with_server(() => {
    tess = add_teacher("tess")
    (sam, sue) = (add_student("sam", tess), add_student("sue", tess))
    (on_snare, on_ride) = (add_exercise(tess), add_exercise(tess, groove.replace("snare", "ride")))
    for student in [sam, sue] {
      for id in [on_snare, on_ride] { _ = link(tess, student, id) }
      _ = add_routine(tess, student, [on_ride, on_snare, on_ride])
      _ = add_routine(tess, student, [on_snare])
    }

    expect sam.client.get("{sam.path()}/routines").json_at("items.0.exercise_ids") == "[2,1,2]"
    _ = sam.remove_piece("ride")
    expect states(sam, sam) == ["false [2]", "true []"] and states(tess, sam) == states(sam, sam)
    expect states(sue, sue) == ["true []", "true []"]

    _ = sam.add_piece("pad")
    expect states(sam, sam) == ["true []", "true []"]

    _ = unlink(tess, sam, on_snare)
    expect states(sam, sam) == ["false [1]", "false [1]"]
  })
}

test "a routine has its lowest best as its speed, but only while each of its exercises has one" {
  with_server(() => {
    tess = add_teacher("tess")
    sam = add_student("sam", tess)
    (on_snare, on_ride) = (add_exercise(tess), add_exercise(tess, groove.replace("snare", "ride")))
    for id in [on_snare, on_ride] { _ = link(tess, sam, id) }
    _ = (add_routine(tess, sam, [on_snare, on_ride, on_snare]), add_routine(tess, sam, [on_snare]))
    _ = sam.record(on_snare, sam.arrangement_of(on_snare), 120)
    expect sam.routine_speeds() == ["none", "120"]
    _ = sam.record(on_ride, sam.arrangement_of(on_ride), 100)
    expect sam.routine_speeds() == ["100", "120"]

    // The first is blocked, and then playable on notes that have no record.
    _ = sam.remove_piece("ride")
    expect sam.routine_speeds() == ["none", "120"]
    _ = sam.add_piece("pad")
    expect states(sam, sam) == ["true []", "true []"] and sam.routine_speeds() == ["none", "120"]
    _ = sam.record(on_ride, sam.arrangement_of(on_ride), 150)
    expect sam.routine_speeds() == ["120", "120"]

    _ = unlink(tess, sam, on_snare)
    expect sam.routine_speeds() == ["none", "none"]
  })
}

test "only the teacher sets or deletes a routine, and only of linked exercises" {
  with_lesson((tess, sam, id) => {
    sue = add_student("sue", tess)
    expect add_routine(tess, sue, [id]).text_at("code") == "not_linked"
    expect add_routine(tess, sam, []).status() == 400
      and add_routine(sam, sam, [id]).status() == 403

    routine = add_routine(tess, sam, [id]).int_at("id")
    expect sam.client.delete("{sam.path()}/routines/{routine}").status() == 403
    expect tess.client.delete("{sue.path()}/routines/{routine}").status() == 404
    expect tess.client.delete("{sam.path()}/routines/{routine}").status() == 204
    expect states(sam, sam) == []
  })
}

test "a routine may have an exercise 100 times, and no more" {
  with_lesson(snare_study(), (tess, sam, id) => {
    expect add_routine(tess, sam, List.filled(100, id)).status() == 201
    expect add_routine(tess, sam, List.filled(101, id)).status() == 400
  })
}
