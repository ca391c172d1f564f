import json
import keys
import server/scenarios
import ./helpers {
  add_exercise, add_student, add_teacher, admin, groove, link, revise, with_server,
}

with scenarios
with Keys, keys.KeyChecks = helpers.fake_keys()

test "a teacher reads back their own exercises, and nobody else's" {
  with_server(() => {
    (tess, tom) = (add_teacher("tess"), add_teacher("tom"))
    id = add_exercise(tess)
    expect tess.client.get("/exercises").body == `{"items":[{"id":1,"title":"Groove"}]}`
    expect tess.client.get("/exercises/{id}").json_at("score.beats.1.1")
      == `{"limb":"left_hand","instrument":"snare","priority":0,"essential":true}`

    expect tom.client.get("/exercises").int_at("items.size") == 0
    expect tom.client.get("/exercises/{id}").status() == 404
    expect admin().post("/exercises", groove).status() == 403
  })
}

test "an exercise that gives one limb two notes at once is refused" {
  with_server(() => {
    reply = add_teacher("tess").client.post("/exercises", groove.replace("left_hand", "right_hand"))
    expect reply.status() == 400 and reply.text_at("field") == "score.beats[1]"
    expect reply.contains("can't use a limb or an instrument twice")
  })
}

test "an exercise that keeps 33 instruments to its own substitutes is refused" {
  with_server(() => {
    names = json.encode(List.filled_by(33, i => "drum_{i}"))
    body = groove.replace(`"beats"`, "\"own_substitutes_only\":{names},\"beats\"")
    expect add_teacher("tess").client.post("/exercises", body).status() == 400
  })
}

test "a title has 1 to 100 characters, however many bytes they take" {
  (characters, status) = each((0, 400), (100, 201), (101, 400))
  with_server(() => {
    body = groove.replace("Groove", "é".repeat(characters))
    expect add_teacher("tess").client.post("/exercises", body).status() == status
  })
}

test "revising an exercise rewrites each of its copies, for that student's kit" {
  with_server(() => {
    (tess, tom) = (add_teacher("tess"), add_teacher("tom"))
    (sam, sue) = (add_student("sam", tess), add_student("sue", tess))
    (id, other) = (add_exercise(tess), add_exercise(tess))
    _ = sue.remove_piece("snare")
    for student in [sam, sue] {
      for each_id in [id, other] { _ = link(tess, student, each_id) }
    }

    revised = groove.replace(`"to":"pad"`, `"to":"high_tom"`).replace("kick", "hi_hat_pedal")
    expect revise(tom, id, revised).status() == 404
    expect revise(sue, id, revised).status() == 403
    expect sue.plays(id) == "loses_essential_notes"

    expect revise(tess, id, revised).status() == 204
    expect sam.plays(id) == "hi_hat_pedal hi_hat | snare hi_hat"
    expect sue.plays(id) == "hi_hat_pedal hi_hat | hi_hat high_tom"
    expect sue.plays(other) == "loses_essential_notes"
  })
}
