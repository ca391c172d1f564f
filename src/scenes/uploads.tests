// Requests whose bodies are slow to arrive.
import keys
import server/scenarios
import ./helpers {
  Framing, Person, add_exercise, add_routine, add_student, add_teacher, groove, link, send_part,
  with_server,
}

with scenarios
with Keys, keys.KeyChecks = helpers.fake_keys()

test "a teacher's stalled upload doesn't hold up her next write" {
  with_server(() => {
    tess = add_teacher("tess")
    (sam, id) = (add_student("sam", tess), add_exercise(tess))
    _ = link(tess, sam, id)

    body = groove.pad_end(230_000)
    head = helpers.head(tess.client, "POST", "/exercises", "content-length: {body.size}")
    expect send_part("upload", head + body[..70_000]) is none

    began = Clock.monotonic()
    expect add_routine(tess, sam, [id]).status() == 201
    expect Clock.monotonic() - began < 1s

    scenarios.wait(2s)
    expect send_part("upload", body[70_000..]) == 201
  })
}

fn sender_for(method: Str, pattern: Str, teacher: Person, student: Person) -> Person {
  if pattern.contains("/kit") or pattern.contains("/records") { return student }
  is_for_admin = method == "POST" and ["/teachers", "/students", "/accounts/:id/token"].has(pattern)
  if is_for_admin { Person { id: 1, client: helpers.admin() } } else { teacher }
}

// A route that takes no body ignores one, however large.
fn takes_body(method: Str, pattern: Str) -> Bool {
  method is "POST" | "PUT" and not pattern.ends_with("/token") and not pattern.contains("/copies")
}

// This finds each route by itself, even a new one.
test "no request that's still arriving holds up its sender, and one that's too large gets 413" {
  set_time_limit(5m)
  (framing, size) = (each(Framing.all), each(1_000, 65_536, 65_537, 1_048_576, 1_048_577))
  with_server(() => {
    tess = add_teacher("tess")
    sam = add_student("sam", tess)
    for n, (method, pattern) in scenarios.served_routes() {
      if method == "GET" and not pattern.ends_with("/gaps") { continue }
      sender = sender_for(method, pattern, tess, sam)
      path = scenarios.fill_in_path(pattern.replace(":student_id", "{sam.id}"), ["99"])[0]
      request = framing.request(sender.client, method, path, "\{}".pad_end(size))
      early = send_part("upload {n}", request[..request.size - 100])

      began = Clock.monotonic()
      expect sender.client.call(method, path, "\{}").status() < 500
      expect Clock.monotonic() - began < 1s

      status = early else send_part("upload {n}", request[request.size - 100..])
      limit = if pattern.starts_with("/exercises") { 1_048_576 } else { 65_536 }
      expect status is some(200..=499)
      expect (status == 413) == (takes_body(method, pattern) and size > limit)
    }
  })
}

// A server that hasn't answered is holding all that it has been sent. This finds each route by
// itself, even a new one.
test "without a token, no request gets more than 64 KiB of its body in before it's refused" {
  set_time_limit(5m)
  (framing, size) = (each(Framing.all), each(65_538, 1_048_576, 1_048_577))
  has_ended_token = each(false, true)
  with_server(() => {
    stranger = if has_ended_token { add_teacher("tess").client } else { scenarios.anonymous() }
    if has_ended_token { _ = helpers.signed_in("tess", 2) }

    routes = scenarios.served_routes()
    expect routes.has(("GET", "/healthz"))
    others: List<(Text, Text)> = [
      ("HEAD", "/healthz"),
      ("OPTIONS", "/exercises"),
      ("POST", "/nowhere"),
    ]
    body = " ".repeat(size)
    for n, (method, pattern) in routes + others {
      request = framing.request(stranger, method, scenarios.fill_in_path(pattern, ["1"])[0], body)
      body_start = request.find_bytes("  ") else panic("the body is spaces")
      expect send_part("upload {n}", request[..body_start + 65_537]) is some(401 | 404 | 405 | 413)
    }
  })
}

test "an upload may take longer to arrive than a write may wait" {
  with_server(() => {
    tess = add_teacher("tess").client.with_timeout(10m).with_slow_body(230s)
    expect tess.post("/exercises", groove.pad_end(230_000)).status() == 201
  })
}
