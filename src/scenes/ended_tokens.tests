// A token may have been stolen, so once it's ended, no write that was sent with it may begin.
import json
import keys
import sql
import tasks
import server/scenarios { Reply, set_peer, wait }
import ./helpers {
  Person, add_exercise, add_student, add_teacher, execute, link, send_part, signed_in, with_server,
}

with scenarios
with Keys, keys.KeyChecks = helpers.fake_keys()

const one_beat: Str =
  `{"title":"One","score":{"beats":[[{"limb":"right_foot","instrument":"kick"}]]}}`

// Sam has a copy of exercise 1, which is one beat.
data Lesson { tess: Person, sam: Person, played: Text }

fn Lesson.open() -> Lesson {
  tess = add_teacher("tess").patient()
  sam = add_student("sam", tess).patient()
  _ = link(tess, sam, add_exercise(tess, one_beat))
  Lesson { tess, sam, played: sam.arrangement_of(1) }
}

// Gives Sam copies of exercises 2 to `last`. With a slow database, these stand in for hard scores.
fn Lesson.link_up_to(self, last: Int) {
  _ = link(@tess, @sam, add_exercise(@tess))
  execute("""
    insert into exercise (teacher_id, title, score)
    select teacher_id, title, score from exercise, generate_series(3, {last}::int) where id = 2
    """)
  execute("""
    insert into exercise_copy (student_id, exercise_id, outcome, arrangement_id, setup_version)
    select student_id, id, outcome, arrangement_id, setup_version
    from exercise_copy, generate_series(3, {last}::int) id where exercise_id = 2
    """)
}

fn Person.with_key(self, key: Str) -> Person {
  Person { id: @id, client: @client.with_header("idempotency-key", key) }
}

test "writes that wait behind a rewrite get 401 if their token is ended, however long they wait" {
  set_time_limit(5m)

  // The rewrite takes about 2, 10, 50 or 140 seconds.
  delay = each(10ms, 50ms, 250ms, 700ms)
  with_server(() => {
    lesson = Lesson.open()
    (sam, played) = (lesson.sam, lesson.played)
    _ = sam.record(1, played, 100)
    lesson.link_up_to(200)

    set_peer("sql", :slow(delay))
    replies = tasks.map_index(5, n => {
      if n > 0 { wait(delay * 20) }
      match n {
        0 => sam.replace_piece("snare", "pad")
        1 => sam.with_key("slow").record(1, played, 120)
        2 => sam.client.delete("{sam.path()}/records/1")
        3 => sam.add_piece("cowbell")
        else => {
          wait(delay * 20)
          helpers.admin().post("/accounts/{sam.id}/token", "")
        }
      }
    })

    set_peer("sql", :ok)
    expect replies.map(reply => reply.status()) == [200, 401, 401, 401, 201]
    expect replies[0].int_at("rearranged.size") == 199

    renewed = Person { id: sam.id, client: helpers.with_token("sam", replies[4].text_at("token")) }
    expect renewed.records() == ["100 current"]
    expect not renewed.client.get("{sam.path()}/kit").contains("cowbell")
    expect renewed.with_key("slow").record(1, played, 120).body == `{"id":2,"is_best":true}`
  })
}

test "a record gets 401 if its token is ended while its body is arriving" {
  with_server(() => {
    Lesson { sam, played, .. } = Lesson.open()
    body =
      json.object().put("exercise_id", 1).put("arrangement_id", played).put("bpm", 120).finish()
    head = sam.head("POST", "{sam.path()}/records", "content-length: {body.size}")
    expect send_part("record", head + body[..10]) is none

    renewed = signed_in("sam", sam.id)
    wait(1s)
    expect send_part("record", body[10..]) == 401
    expect renewed.records().is_empty()
  })
}
