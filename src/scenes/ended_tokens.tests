// A token may have been stolen, so once it's ended, no write that was sent with it may begin.
import json
import keys
import tasks
import server/scenarios { Reply, set_peer, wait }
import /src/kit { Kit }
import ./helpers {
  Person, add_exercise, add_routine, add_student, add_teacher, link, one_beat, send_part, set_list,
  signed_in, with_server,
}

with scenarios
with Keys, keys.KeyChecks = helpers.fake_keys()

// Sam has a copy of exercise 1, which is one beat.
data Lesson { tess: Person, sam: Person, played: Text }

fn Lesson.open() -> Lesson {
  tess = add_teacher("tess").patient()
  sam = add_student("sam", tess).patient()
  _ = link(tess, sam, add_exercise(tess, one_beat(:right_foot, "kick")))
  Lesson { tess, sam, played: sam.arrangement_of(1) }
}

// Gives Sam copies of exercises 2 to `last`.
fn Lesson.link_up_to(self, last: Int) {
  _ = link(@tess, @sam, add_exercise(@tess))
  helpers.multiply(2, last - 2)
}

// A write waits in memory for its sender's rewrite on the same server. For any other, it waits in
// the database.
type Server = same | other

fn Server.reach(self, person: Person) -> Person {
  if self is :same { return person }
  helpers.start_second_server()
  person.at_second_server()
}

test "writes that wait behind a rewrite get 401 if their token is ended, however long they wait" {
  set_time_limit(5m)

  // The rewrite takes about 2, 10, 50 or 140 seconds.
  (delay, server) = (each(10ms, 50ms, 250ms, 700ms), each(Server.all))
  with_server(() => {
    lesson = Lesson.open()
    (sam, played) = (lesson.sam, lesson.played)
    _ = sam.record(1, played, 100)
    lesson.link_up_to(200)

    sender = server.reach(sam)
    set_peer("sql", :slow(delay))
    replies = tasks.map_index(5, n => {
      if n > 0 { wait(delay * 20) }
      match n {
        0 => sam.replace_piece("snare", "pad")
        1 => sender.with_key("slow").record(1, played, 120)
        2 => sender.client.delete("{sam.path()}/records/1")
        3 => sender.add_piece("cowbell")
        else => {
          wait(delay * 20)
          helpers.admin().post("/accounts/{sam.id}/token", "")
        }
      }
    })

    set_peer("sql", :ok)
    expect replies.map(reply => reply.status()) == [200, 401, 401, 401, 201]
    expect replies[0].int_at("rearranged.size") == 199

    renewed = Person { id: sam.id, client: helpers.with_token("sam", replies[4].text_at("token")) }
    expect renewed.records() == ["100 current"]
    expect not renewed.client.get("{sam.path()}/kit").contains("cowbell")
    expect renewed.with_key("slow").record(1, played, 120).body == `{"id":2,"is_best":true}`
  })
}

test "a record gets 401 if its token is ended while its body is arriving" {
  with_server(() => {
    Lesson { sam, played, .. } = Lesson.open()
    body =
      json.object().put("exercise_id", 1).put("arrangement_id", played).put("bpm", 120).finish()
    head = helpers.head(sam.client, "POST", "{sam.path()}/records", "content-length: {body.size}")
    expect send_part("record", head + body[..10]) is none

    renewed = signed_in("sam", sam.id)
    wait(1s)
    expect send_part("record", body[10..]) == 401
    expect renewed.records().is_empty()
  })
}

// ## Every write, wherever it waits

// Each would change what's seen, if it were done.
data Write { by: Person, method: Text, path: Text, body: Text = "" }

fn Lesson.writes(self) -> List<Write> {
  (sam, tess, at) = (@sam, @tess, @sam.path())
  record = json.object().put("exercise_id", 1).put("arrangement_id", @played).put("bpm", 120)
  cowbell = `{"instrument":"cowbell"}`
  [
    Write { by: sam, method: "PUT", path: "{at}/kit", body: `{"pieces":[]}` },
    Write { by: sam, method: "POST", path: "{at}/kit/pieces", body: cowbell },
    Write { by: sam, method: "PUT", path: "{at}/kit/pieces/kick", body: cowbell },
    Write { by: sam, method: "DELETE", path: "{at}/kit/pieces/kick" },
    Write { by: sam, method: "POST", path: "{at}/records", body: record.finish() },
    Write { by: sam, method: "DELETE", path: "{at}/records/1" },
    Write { by: tess, method: "POST", path: "/exercises", body: helpers.groove },
    Write { by: tess, method: "PUT", path: "/exercises/1", body: helpers.groove },
    Write { by: tess, method: "PUT", path: "{at}/copies/61" },
    Write { by: tess, method: "DELETE", path: "{at}/copies/1" },
    Write {
      by: tess,
      method: "PUT",
      path: "{at}/substitutes",
      body: `{"substitutes":[{"from":"kick","to":"ride"}]}`,
    },
    Write {
      by: tess,
      method: "POST",
      path: "{at}/routines",
      body: `{"title":"New","exercise_ids":[1]}`,
    },
    Write { by: tess, method: "DELETE", path: "{at}/routines/1" },
  ]
}

// The admin has three more, but a token that's a setting can't be ended while the server runs.
const write_routes = 13

test "the next test has a write for each route" {
  with_server(() => {
    expect Lesson.open().writes().size == write_routes
    expect scenarios.served_routes().count(((method, _)) => method != "GET") == write_routes + 3
  })
}

fn view(tess: Person, sam: Person) -> List<Text> {
  parts = ["kit", "substitutes", "copies", "routines", "records"].map(part => "{sam.path()}/{part}")
  (parts + ["/exercises"]).map(path => tess.client.get(path).body)
}

type Rewriter = student | teacher

test "no write begins once its token is ended, whoever it waits for and on whichever server" {
  set_time_limit(10m)
  (n, rewriter, server) = (each(0..write_routes), each(Rewriter.all), each(Server.all))
  with_server(() => {
    lesson = Lesson.open()
    (tess, sam, write) = (lesson.tess, lesson.sam, lesson.writes()[n])
    if rewriter is :student and write.path == "/exercises" { return }  // It has no need to wait.
    lesson.link_up_to(60)
    _ = (add_exercise(tess), sam.record(1, lesson.played, 100), add_routine(tess, sam, [1]))
    before = view(tess, sam)

    sender = server.reach(write.by)
    set_peer("sql", :slow(100ms))
    (rewrite, (reply, _)) = tasks.all(
      () => match rewriter {
        :student => sam.set_kit(Kit.full())
        :teacher => set_list(tess, sam, [])
      },
      () => {
        wait(2s)
        tasks.all(
          () => sender.client.call(write.method, write.path, write.body),
          () => {
            wait(2s)
            signed_in("renewed", sender.id)
          },
        )
      },
    )

    set_peer("sql", :ok)
    expect rewrite.status() == 200 and reply.status() == 401
    expect view(signed_in("tess", tess.id), sam) == before

    // Only the token was wrong.
    renewed = signed_in("renewed", sender.id)
    expect renewed.client.call(write.method, write.path, write.body).status() < 300
  })
}

test "a write that was saved under a key is still only done once after a new token" {
  with_server(() => {
    Lesson { sam, played, .. } = Lesson.open()
    first = sam.with_key("once").record(1, played, 120).body
    renewed = signed_in("sam", sam.id)
    expect renewed.with_key("once").record(1, played, 120).body == first
    expect renewed.records().size == 1
  })
}

test "a write whose token is ended just as its turn comes is either saved or gets 401" {
  set_time_limit(5m)
  step = each(0..=30)
  with_server(() => {
    lesson = Lesson.open()
    sam = lesson.sam
    lesson.link_up_to(60)
    set_peer("sql", :slow(100ms))
    (_, (reply, renewed)) = tasks.all(
      () => sam.replace_piece("snare", "pad"),
      () => tasks.all(
        () => {
          wait(1s)
          sam.add_piece("cowbell")
        },
        () => {
          wait(7s + 80ms * step)
          signed_in("sam", sam.id)
        },
      ),
    )

    is_saved = renewed.client.get("{sam.path()}/kit").contains("cowbell")
    expect reply.status() == if is_saved { 200 } else { 401 }
    if step is 0 | 30 { expect is_saved == (step == 30) }  // So the steps do span that moment.
  })
}
