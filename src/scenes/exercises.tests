import keys
import server/scenarios
import ./helpers { add_exercise, add_teacher, admin, groove, with_server }

with scenarios
with Keys, keys.KeyChecks = helpers.fake_keys()

test "a teacher reads back their own exercises, and nobody else's" {
  with_server(() => {
    (tess, tom) = (add_teacher("tess"), add_teacher("tom"))
    id = add_exercise(tess)
    expect tess.client.get("/exercises").body == `{"items":[{"id":1,"title":"Groove"}]}`
    expect tess.client.get("/exercises/{id}").json_at("score.beats.1.1")
      == `{"limb":"left_hand","instrument":"snare","priority":0,"essential":true}`

    expect tom.client.get("/exercises").int_at("items.size") == 0
    expect tom.client.get("/exercises/{id}").status() == 404
    expect admin().post("/exercises", groove).status() == 403
  })
}

test "an exercise that gives one limb two notes at once is refused" {
  with_server(() => {
    reply = add_teacher("tess").client.post("/exercises", groove.replace("left_hand", "right_hand"))
    expect reply.status() == 400 and reply.text_at("field") == "score.beats[1]"
    expect reply.contains("can't use a limb or an instrument twice")
  })
}
