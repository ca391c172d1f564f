// Requests whose bodies are slow to arrive.
import keys
import tasks
import server/scenarios { Reply, set_peer, wait }
import ./helpers {
  Framing, Person, add_exercise, add_routine, add_student, add_teacher, groove, link, may, one_beat,
  send_part, set_list, with_server,
}
import ./lessons { with_lesson }

with scenarios
with Keys, keys.KeyChecks = helpers.fake_keys()

test "a stalled exercise holds up none of its teacher's writes, and is then saved" {
  (is_revision, framing) = (each(false, true), each(Framing.all))
  (size, sent) = each((230_000, 71_000), (1_048_576, 500_000))
  with_lesson(one_beat(:left_hand, "snare"), (tess, sam, id) => {
    (method, path) = if is_revision { ("PUT", "/exercises/{id}") } else { ("POST", "/exercises") }
    body = one_beat(:right_hand, "snare").pad_end(size)
    request = framing.request(tess.client, method, path, body)
    expect send_part("upload", request[..sent]) is none

    began = Clock.monotonic()
    expect add_routine(tess, sam, [id]).status() == 201
    expect set_list(tess, sam, [may("snare", "pad")]).status() == 200
    expect Clock.monotonic() - began < 1s

    wait(2s)
    expect send_part("upload", request[sent..]) == if is_revision { 204 } else { 201 }
    limb = sam.copy_of(id).text_at("beats.0.notes.0.played.limb")
    expect limb == if is_revision { "right_hand" } else { "left_hand" }
    expect sam.plays(id) == "snare"
  })
}

fn sender_for(method: Str, pattern: Str, teacher: Person, student: Person) -> Person {
  if pattern.contains("/kit") or pattern.contains("/records") { return student }
  is_for_admin = method == "POST" and ["/teachers", "/students", "/accounts/:id/token"].has(pattern)
  if is_for_admin { Person { id: 1, client: helpers.admin() } } else { teacher }
}

// A route that takes no body ignores one, however large.
fn takes_body(method: Str, pattern: Str) -> Bool {
  method is "POST" | "PUT" and not pattern.ends_with("/token") and not pattern.contains("/copies")
}

// This finds each route by itself, even a new one.
test "no request that's still arriving holds up its sender, and one that's too large gets 413" {
  set_time_limit(5m)
  (framing, size) = (each(Framing.all), each(1_000, 65_536, 65_537, 1_048_576, 1_048_577))
  with_server(() => {
    tess = add_teacher("tess")
    sam = add_student("sam", tess)
    for n, (method, pattern) in scenarios.served_routes() {
      if method == "GET" and not pattern.ends_with("/gaps") { continue }
      sender = sender_for(method, pattern, tess, sam)
      path = scenarios.fill_in_path(pattern.replace(":student_id", "{sam.id}"), ["99"])[0]
      request = framing.request(sender.client, method, path, "\{}".pad_end(size))
      early = send_part("upload {n}", request[..request.size - 100])

      began = Clock.monotonic()
      expect sender.client.call(method, path, "\{}").status() < 500
      expect Clock.monotonic() - began < 1s

      status = early else send_part("upload {n}", request[request.size - 100..])
      limit = if pattern.starts_with("/exercises") { 1_048_576 } else { 65_536 }
      expect status is some(200..=499)
      expect (status == 413) == (takes_body(method, pattern) and size > limit)
    }
  })
}

test "an upload may take longer to arrive than a write may wait" {
  with_server(() => {
    tess = add_teacher("tess").client.with_timeout(10m).with_slow_body(230s)
    expect tess.post("/exercises", groove.pad_end(230_000)).status() == 201
  })
}

// Sends a large exercise. Just before it has arrived, the teacher's turn goes to a rewrite that
// takes about 200 times `delay`.
pub fn upload_behind_rewrite(tess: Person, delay: Duration, arrives_in: Duration) -> Reply {
  sam = add_student("sam", tess)
  _ = link(tess, sam, add_exercise(tess))
  helpers.multiply(1, 199)
  (reply, _) = tasks.all(
    () => {
      upload = tess.client.with_timeout(10m).with_slow_body(arrives_in)
      upload.post("/exercises", groove.pad_end(230_000))
    },
    () => {
      wait(arrives_in - 5s)
      set_peer("sql", :slow(delay))
      set_list(tess.patient(), sam, [may("snare", "pad")])
    },
  )

  set_peer("sql", :ok)
  reply
}

test "an exercise may wait two minutes for its turn, however long it took to arrive" {
  set_time_limit(5m)
  arrives_in = each(10s, 200s)
  (delay, status) = each((500ms, 201), (700ms, 429))
  with_server(() => {
    tess = add_teacher("tess")
    expect upload_behind_rewrite(tess, delay, arrives_in).status() == status
    expect (tess.client.get("/exercises/201").status() == 200) == (status == 201)
  })
}
