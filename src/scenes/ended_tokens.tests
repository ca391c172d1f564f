// A token may have been stolen, so once it's ended, no write that was sent with it may begin.
import json
import keys
import tasks
import server/scenarios { Reply, set_peer, wait }
import /src/kit { Kit }
import ./helpers {
  Framing, Person, add_teacher, groove, one_beat, send_part, set_list, signed_in, with_server,
}
import ./lessons { Lesson, snare_study, with_lesson }
import ./writes { Write, on_spare, open_for_writes, studio_writes }

with scenarios
with Keys, keys.KeyChecks = helpers.fake_keys()

// The copy is of one beat on the kick, so it's the same whatever becomes of the snare.
fn open_on_kick() -> Lesson { Lesson.open(one_beat(:right_foot, "kick")).patient() }

// A write waits in memory for its sender's rewrite on the same server. For any other, it waits in
// the database.
type Server = same | other

fn Server.reach(self, lesson: Lesson) -> Lesson {
  if self is :same { return lesson }
  helpers.start_second_server()
  lesson.at_second_server()
}

test "writes that wait behind a rewrite get 401 if their token is ended, however long they wait" {
  set_time_limit(5m)

  // The rewrite takes about 2, 10, 50 or 140 seconds.
  (delay, server) = (each(10ms, 50ms, 250ms, 700ms), each(Server.all))
  with_server(() => {
    lesson = open_on_kick()
    (sam, played) = (lesson.student, lesson.played)
    _ = sam.record(1, played, 100)
    lesson.add_copies(199)

    sender = server.reach(lesson).student
    set_peer("sql", :slow(delay))
    replies = tasks.map_index(5, n => {
      if n > 0 { wait(delay * 20) }
      match n {
        0 => sam.replace_piece("snare", "pad")
        1 => sender.with_key("slow").record(1, played, 120)
        2 => sender.client.delete("{sam.path()}/records/1")
        3 => sender.add_piece("cowbell")
        else => {
          wait(delay * 20)
          helpers.admin().post("/accounts/{sam.id}/token", "")
        }
      }
    })

    set_peer("sql", :ok)
    expect replies.map(reply => reply.status()) == [200, 401, 401, 401, 201]
    expect replies[0].int_at("rearranged.size") == 199

    renewed = Person { id: sam.id, client: helpers.with_token("sam", replies[4].text_at("token")) }
    expect renewed.records() == ["100 current"]
    expect not renewed.client.get("{sam.path()}/kit").contains("cowbell")
    expect renewed.with_key("slow").record(1, played, 120).body == `{"id":2,"is_best":true}`
  })
}

test "a record gets 401 if its token is ended while its body is arriving" {
  with_server(() => {
    Lesson { student: sam, played, .. } = open_on_kick()
    body =
      json.object().put("exercise_id", 1).put("arrangement_id", played).put("bpm", 120).finish()
    head = helpers.head(sam.client, "POST", "{sam.path()}/records", "content-length: {body.size}")
    expect send_part("record", head + body[..10]) is none

    renewed = signed_in("sam", sam.id)
    wait(1s)
    expect send_part("record", body[10..]) == 401
    expect renewed.records().is_empty()
  })
}

test "an exercise gets 401 if its token is ended while it's arriving" {
  (framing, size) = (each(Framing.all), each(1_000, 65_537))
  with_server(() => {
    tess = add_teacher("tess")
    request = framing.request(tess.client, "POST", "/exercises", groove.pad_end(size))
    expect send_part("upload", request[..500]) is none

    renewed = helpers.signed_in("tess", tess.id)
    expect send_part("upload", request[500..]) == 401
    expect renewed.client.get("/exercises").int_at("items.size") == 0
  })
}

test "requests for gaps that are still waiting get 401 once their token is ended" {
  // The library also looks at a token after some seconds, so only the short wait tests the queue.
  delay = each(10ms, 100ms)
  with_lesson(snare_study(), (_, sam, _) => {
    set_peer("sql", :slow(delay))
    asked_at = Clock.monotonic() + delay * 50
    (answers, ended_at) = tasks.all(
      () => tasks.map_index(30, _ => {
        status = sam.patient().client.get("{sam.path()}/gaps").status()
        (Clock.monotonic(), status)
      }),
      () => {
        wait(asked_at - Clock.monotonic())
        _ = signed_in("sam", sam.id)
        Clock.monotonic()
      },
    )

    early = answers.filter(((at, _)) => at < asked_at)
    expect not early.is_empty() and early.all(((_, status)) => status == 200)

    // The one that had its turn when the token was ended may still be answered.
    expect answers.count(((at, status)) => at > ended_at and status != 401) <= 1

    statuses = answers.sorted_by(((at, _)) => at).map(((_, status)) => status)
    served = statuses.count(status => status == 200)
    expect served < 30 and statuses == List.filled(served, 200) + List.filled(30 - served, 401)
  })
}

// ## Every write, wherever it waits

fn view(lesson: Lesson) -> List<Text> {
  (tess, sam) = (lesson.teacher, lesson.student)
  parts = ["kit", "substitutes", "copies", "routines", "records"].map(part => "{sam.path()}/{part}")
  (parts + ["/exercises"]).map(path => tess.client.get(path).body)
}

type Rewriter = student | teacher

// Ends the token that a write is sent with, and returns the lesson with the new one.
fn renew_sender(write: Write, lesson: Lesson) -> Lesson {
  if write.sender is :student {
    Lesson { ..lesson, student: signed_in("sam", lesson.student.id) }
  } else {
    Lesson { ..lesson, teacher: signed_in("tess", lesson.teacher.id) }
  }
}

// The admin's token is a setting, so it can't be ended while the server runs.
test "no write begins once its token is ended, whoever it waits for and on whichever server" {
  set_time_limit(10m)
  (write, rewriter, server) = (each(studio_writes), each(Rewriter.all), each(Server.all))
  if rewriter is :student and write is :add_exercise { return }  // It has no need to wait.
  with_server(() => {
    opened = open_for_writes().patient()
    opened.add_copies(59)
    lesson = if write is :link { on_spare(opened) } else { opened }
    before = view(lesson)

    reached = server.reach(lesson)
    set_peer("sql", :slow(100ms))
    (rewrite, (reply, renewed)) = tasks.all(
      () => match rewriter {
        :student => lesson.student.set_kit(Kit.full())
        :teacher => set_list(lesson.teacher, lesson.student, [])
      },
      () => {
        wait(2s)
        tasks.all(
          () => write.send(reached),
          () => {
            wait(2s)
            renew_sender(write, lesson)
          },
        )
      },
    )

    set_peer("sql", :ok)
    expect rewrite.status() == 200 and reply.status() == 401
    expect view(renewed) == before

    // Only the token was wrong.
    expect write.send(renewed).status() < 300 and view(renewed) != before
  })
}

test "a write whose token is ended just as its turn comes is either saved or gets 401" {
  set_time_limit(5m)
  step = each(0..=30)
  with_server(() => {
    lesson = open_on_kick()
    sam = lesson.student
    lesson.add_copies(59)
    set_peer("sql", :slow(100ms))
    (_, (reply, renewed)) = tasks.all(
      () => sam.replace_piece("snare", "pad"),
      () => tasks.all(
        () => {
          wait(1s)
          sam.add_piece("cowbell")
        },
        () => {
          wait(7s + 80ms * step)
          signed_in("sam", sam.id)
        },
      ),
    )

    is_saved = renewed.client.get("{sam.path()}/kit").contains("cowbell")
    expect reply.status() == if is_saved { 200 } else { 401 }
    if step is 0 | 30 { expect is_saved == (step == 30) }  // So the steps do span that moment.
  })
}
