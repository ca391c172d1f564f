// What a write is told if the server stops before it's done.
import keys
import tasks
import server/scenarios { set_peer, wait }
import ./slow_bodies { upload_behind_rewrite }
import ./helpers { add_exercise, add_student, add_teacher, link, one_beat, revise, with_server }

with scenarios
with Keys, keys.KeyChecks = helpers.fake_keys()

test "an exercise that's still waiting when the server stops is told that nothing was done" {
  with_server(() => {
    tess = add_teacher("tess")
    (reply, _) = tasks.all(
      () => upload_behind_rewrite(tess, 500ms, 10s),
      () => {
        wait(20s)
        scenarios.send_sigterm()
      },
    )

    expect reply.status() == 503 and reply.header("retry-after") == "1"
    expect reply.text_at("error") == "the request timed out before it started, so nothing was done"
  })
}

test "a revision that's running when the server stops isn't told that nothing was done" {
  with_server(() => {
    tess = add_teacher("tess").patient()
    id = add_exercise(tess)
    for n in 0..20 { _ = link(tess, add_student("student {n}", tess), id) }

    set_peer("sql", :slow(700ms))
    (reply, _) = tasks.all(
      () => revise(tess, id, one_beat(:left_hand, "snare")),
      () => {
        wait(10s)
        scenarios.send_sigterm()
      },
    )

    expect reply.status() == 504
  })
}
