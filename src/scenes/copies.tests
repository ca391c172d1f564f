import keys
import server/scenarios
import /src/kit { Kit }
import ./helpers { add_exercise, add_student, add_teacher, link, unlink, with_server }

with scenarios
with Keys, keys.KeyChecks = helpers.fake_keys()

test "a linked exercise is arranged for the kit that the student has" {
  with_server(() => {
    tess = add_teacher("tess")
    (sam, sue, id) = (add_student("sam", tess), add_student("sue", tess), add_exercise(tess))
    _ = sue.set_kit(Kit.of(["pad"]))
    expect link(tess, sam, id).status() == 204 and link(tess, sue, id).status() == 204

    expect sam.plays(id) == "kick hi_hat | snare hi_hat"
    expect sue.plays(id) == "pad | pad"
    expect sue.copy_of(id).text_at("beats.1.notes.0.written.instrument") == "snare"
    expect sue.copy_of(id).text_at("beats.1.dropped.0.instrument") == "hi_hat"
    expect tess.client.get("{sue.path()}/copies/{id}").body == sue.copy_of(id).body
  })
}

test "a copy that can't keep an essential note is marked unplayable, and has no beats" {
  with_server(() => {
    tess = add_teacher("tess")
    (sam, id) = (add_student("sam", tess), add_exercise(tess))
    _ = sam.remove_piece("snare")
    _ = link(tess, sam, id)

    expect sam.plays(id) == "loses_essential_notes"
    expect sam.copy_of(id).int_at("obstacles.0.beat") == 2
      and not sam.copy_of(id).contains("played")
    expect sam.client.get("{sam.path()}/copies").json_at("items")
      == `[{"exercise_id":1,"title":"Groove","playable":false}]`
  })
}

test "only the student's teacher links and unlinks, and only their own exercises" {
  with_server(() => {
    (tess, tom) = (add_teacher("tess"), add_teacher("tom"))
    (sam, id, toms) = (add_student("sam", tess), add_exercise(tess), add_exercise(tom))
    expect link(sam, sam, id).status() == 403
    expect link(tom, sam, toms).status() == 404 and link(tess, sam, toms).status() == 404
    expect sam.copy_of(id).status() == 404

    expect link(tess, sam, id).status() == 204 and link(tess, sam, id).status() == 204
    expect unlink(sam, sam, id).status() == 403
    expect unlink(tess, sam, id).status() == 204
    expect sam.copy_of(id).status() == 404
  })
}
