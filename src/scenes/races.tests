// A copy has to match its original and its student's kit, however requests overlap or fail.
import keys
import tasks
import server/scenarios
import ./helpers { Person, add_exercise, add_student, add_teacher, groove, link, with_server }

with scenarios
with Keys, keys.KeyChecks = helpers.fake_keys()

// A teacher, their student, and an exercise that isn't linked yet.
fn with_lesson(scene: fn(Person, Person, Int)) {
  with_server(() => {
    tess = add_teacher("tess")
    scene(tess, add_student("sam", tess), add_exercise(tess))
  })
}

test "a link, a revision and two kit changes at once all reach the copy" {
  set_time_limit(5m)
  with_lesson((tess, sam, id) => {
    statuses = simulate(only: [], () => tasks.map_index(4, i => match i {
      0 => link(tess, sam, id).status()
      1 => tess.client.put("/exercises/{id}", groove.replace("kick", "hi_hat_pedal")).status()
      2 => sam.replace_piece("snare", "pad").status()
      else => sam.remove_piece("hi_hat").status()
    }))

    expect statuses == [204, 204, 200, 200]
    expect sam.plays(id) == "hi_hat_pedal pad | pad"
  })
}

test "a record that races a kit change is refused, or belongs to the earlier arrangement" {
  set_time_limit(5m)
  with_lesson((tess, sam, id) => {
    _ = link(tess, sam, id)
    played = sam.arrangement_of(id)
    statuses = simulate(only: [], () => tasks.map_index(2, i => {
      if i == 0 { sam.record(id, played, 120).status() } else { sam.remove_piece("kick").status() }
    }))

    expect statuses[1] == 200
    expect (statuses[0] == 201 and sam.records() == ["120 earlier"])
      or (statuses[0] == 409 and sam.records() == [])
  })
}

test "deleting an arrangement's last record doesn't lose one that's set at the same time" {
  set_time_limit(5m)
  with_lesson((tess, sam, id) => {
    _ = link(tess, sam, id)
    played = sam.arrangement_of(id)
    first = sam.record(id, played, 100).int_at("id")
    statuses = simulate(only: [], () => tasks.map_index(2, i => match i {
      0 => sam.record(id, played, 120).status()
      else => sam.client.delete("{sam.path()}/records/{first}").status()
    }))

    expect statuses == [201, 204] and sam.records() == ["120 current"]
    expect sam.client.get("{sam.path()}/arrangements/{played}").status() == 200
  })
}

test "whatever fails, a kit and its copies change together or not at all" {
  set_time_limit(5m)
  with_lesson((tess, sam, id) => {
    other = add_exercise(tess)
    for each_id in [id, other] { _ = link(tess, sam, each_id) }
    reply = simulate(() => sam.remove_piece("kick"))

    has_kick = sam.client.get("{sam.path()}/kit").contains("kick")
    if reply.end is :status(200) { expect not has_kick }
    for each_id in [id, other] { expect sam.plays(each_id).contains("kick") == has_kick }
  })
}

test "a retry doesn't set a record twice, even if a reply is lost" {
  set_time_limit(5m)
  with_lesson((tess, sam, id) => {
    _ = link(tess, sam, id)
    played = sam.arrangement_of(id)
    retrying = Person { id: sam.id, client: sam.client.with_header("idempotency-key", "k") }
    _ = simulate(only: [:lost_reply], () => retrying.record(id, played, 120))
    expect retrying.record(id, played, 120).status() == 201 and sam.records() == ["120 current"]
  })
}
