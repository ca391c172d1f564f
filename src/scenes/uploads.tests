// Requests whose bodies are slow to arrive.
import keys
import server/scenarios
import ./helpers {
  add_exercise, add_routine, add_student, add_teacher, groove, link, send_part, with_server,
}

with scenarios
with Keys, keys.KeyChecks = helpers.fake_keys()

test "a teacher's stalled upload doesn't hold up her next write" {
  with_server(() => {
    tess = add_teacher("tess")
    (sam, id) = (add_student("sam", tess), add_exercise(tess))
    _ = link(tess, sam, id)

    body = groove.pad_end(230_000)
    head = tess.head("POST", "/exercises", "content-length: {body.size}")
    expect send_part("upload", head + body[..70_000]) is none

    began = Clock.monotonic()
    expect add_routine(tess, sam, [id]).status() == 201
    expect Clock.monotonic() - began < 1s

    scenarios.wait(2s)
    expect send_part("upload", body[70_000..]) == 201
  })
}
