// How large a request's body may be. health.tests has the health check's own limit, and
// slow_bodies.tests also tries each route on either side of its limit.
import keys
import server/scenarios
import ./helpers { Framing, add_exercise, add_student, add_teacher, groove, send_part, with_server }
import ./lessons { with_lesson }

with scenarios
with Keys, keys.KeyChecks = helpers.fake_keys()

test "an exercise may be 1 MiB, and a kit or a routine 64 KiB" {
  size = each(65_536, 65_537, 200_000, 1_048_576, 1_048_577)
  with_lesson((tess, sam, _) => {
    exercise = tess.client.post("/exercises", groove.pad_end(size))
    expect exercise.status() == if size <= 1_048_576 { 201 } else { 413 }

    kit = `{"pieces":[{"instrument":"pad"}]}`.pad_end(size)
    routine = `{"title":"Daily","exercise_ids":[1]}`.pad_end(size)
    replies = [
      sam.client.put("{sam.path()}/kit", kit),
      tess.client.post("{sam.path()}/routines", routine),
    ]
    expect replies.map(reply => reply.status())
      == if size <= 65_536 { [200, 201] } else { [413, 413] }
  })
}

test "an exercise of over 1 MiB that has a key gets 413 in chunks, and 400 if it states its size" {
  (framing, status) = each((Framing.chunked, 413), (:sized, 400))
  with_server(() => {
    tess = add_teacher("tess").with_key("k")
    request = framing.request(tess.client, "POST", "/exercises", groove.pad_end(1_048_577))
    expect send_part("upload", request) == status
  })
}

test "a bad key is refused first, then a student, then a bad id, and only then a body's size" {
  set_time_limit(5m)
  (framing, size) = (each(Framing.all), each(1_000, 65_537, 1_048_577))
  with_server(() => {
    tess = add_teacher("tess")
    (sam, id) = (add_student("sam", tess), add_exercise(tess))
    refusals = [
      (sam.with_key("").client, "PUT", "/exercises/x", 400),
      (sam.client, "POST", "/exercises", 403),
      (sam.client, "PUT", "/exercises/x", 403),
      (tess.client, "PUT", "/exercises/x", 404),
      (tess.client, "PUT", "/exercises/{id + 1}", if size > 1_048_576 { 413 } else { 404 }),
    ]
    for n, (client, method, path, status) in refusals {
      request = framing.request(client, method, path, groove.pad_end(size))
      expect send_part("upload {n}", request) == status
    }
  })
}

// A server that hasn't answered is holding all that it has been sent. This finds each route by
// itself, even a new one.
test "without a token, no request gets more than 64 KiB of its body in before it's refused" {
  set_time_limit(5m)
  (framing, size) = (each(Framing.all), each(65_538, 1_048_576, 1_048_577))
  has_ended_token = each(false, true)
  with_server(() => {
    stranger = if has_ended_token { add_teacher("tess").client } else { scenarios.anonymous() }
    if has_ended_token { _ = helpers.signed_in("tess", 2) }

    routes = scenarios.served_routes()
    expect routes.has(("GET", "/healthz"))
    others: List<(Text, Text)> = [
      ("HEAD", "/healthz"),
      ("OPTIONS", "/exercises"),
      ("POST", "/nowhere"),
    ]
    body = " ".repeat(size)
    for n, (method, pattern) in routes + others {
      request = framing.request(stranger, method, scenarios.fill_in_path(pattern, ["1"])[0], body)
      body_start = request.find_bytes("  ") else panic("the body is spaces")
      expect send_part("upload {n}", request[..body_start + 65_537]) is some(401 | 404 | 405 | 413)
    }
  })
}
