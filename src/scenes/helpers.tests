// Helpers for tests that run the real server beside an empty database, on a simulated network and
// clock.
import codec
import json
import keys { FakeKeys }
import sha256
import sql
import system { FakeLog }
import server/db { Schema }
import server/scenarios { Reply, TestClient, as_user }
import server/test_db
import /src/arrangement { ArrangedBeat }
import /src/database
import /src/kit { Kit }
import /src/main
import /src/score { Instrument, Limb, Note, Score, Substitute, Substitutes }

const admin_token: Str = "the admin's token for tests"

// The test database accepts any client, so its password is empty.
pub fn fake_keys() -> FakeKeys {
  FakeKeys.with_keys([("DATABASE_URL", "".bytes), ("ADMIN_TOKEN", admin_token.bytes)])
}

pub fn with_server(scene: fn()) { test_db.run(main.main, database.Migrations.steps, scene) }

pub fn with_token(name: Str, token: Str) -> TestClient {
  as_user(name).with_header("authorization", "Bearer {token}")
}

pub fn admin() -> TestClient { with_token("admin", admin_token) }

pub data Person { id: Int, client: TestClient }

pub fn signed_in(name: Str, id: Int) -> Person {
  Person { id, client: with_token(name, admin().post("/accounts/{id}/token", "").text_at("token")) }
}

// Waits for a reply for longer than the server makes anyone wait.
pub fn Person.patient(self) -> Person { Person { id: @id, client: @client.with_timeout(5m) } }

pub fn Person.with_key(self, key: Str) -> Person {
  Person { id: @id, client: @client.with_header("idempotency-key", key) }
}

const second_port = 9090

// Starts another server on the same database. A server makes some requests wait for each other in
// its own memory, so only a race between two servers tests the database's locks.
pub fn start_second_server() {
  // The first starts afresh too. With its statements already prepared, it would win every race.
  scenarios.kill()
  scenarios.start([])
  scenarios.main_host().start_service("PORT={second_port} DATABASE_URL={test_db.url}")
}

pub fn Person.at_second_server(self) -> Person {
  Person { id: @id, client: @client.with_port(second_port) }
}

// Sends a statement straight to the scene's database, in a transaction of its own.
pub fn execute(statement: sql.Statement) {
  with db.Pool = db.new_pool(), db.Db = test_db.of_scene() {
    db.transaction(tx => tx.execute(statement))
  }
}

// Whether the database refuses a statement, and for this reason. That's a constraint's name, or
// else part of the error's message, which for some errors is only in the log.
pub fn is_refused_by(reason: Str, statement: sql.Statement) -> Bool {
  with Log = FakeLog.new() {
    execute(statement) catch e {
      if e.cause is :constraint(name) | :foreign_key(name) { return name == reason }
      return "{e.detail()}".contains(reason) or Log.lines.any(line => line.contains(reason))
    }
  }

  false
}

// Stores a token without a request for it. The request search replays the requests of its set-up,
// and one for a token would sign that person out for the rest of the run.
pub fn with_stored_token(name: Str, id: Int) -> Person {
  token = codec.hex(sha256.sha256("{name} {id}"))
  execute("update account set token_hash = {sha256.sha256(token)} where id = {id}") catch e {
    panic("{e}")
  }

  Person { id, client: with_token(name, token) }
}

pub fn new_teacher_id(name: Str) -> Int {
  admin().post("/teachers", json.object().put("name", name).finish()).int_at("id")
}

pub fn new_student_id(name: Str, teacher: Person) -> Int {
  body = json.object().put("name", name).put("teacher_id", teacher.id).finish()
  admin().post("/students", body).int_at("id")
}

pub fn add_teacher(name: Str) -> Person { signed_in(name, new_teacher_id(name)) }

pub fn add_student(name: Str, teacher: Person) -> Person {
  signed_in(name, new_student_id(name, teacher))
}

// The start of a request, for a test that sends its body a part at a time.
pub fn head(client: TestClient, method: Str, path: Str, framing: Str) -> Text {
  headers = client.headers.map(((name, value)) => "{name}: {value}\r\n").join("")
  "{method} {path} HTTP/1.1\r\nhost: localhost\r\n{headers}{framing}\r\n\r\n"
}

// A body either states its size, or comes in chunks.
pub type Framing = sized | chunked

pub fn Framing.request(self, client: TestClient, method: Str, path: Str, body: Str) -> Text {
  match self {
    :sized => head(client, method, path, "content-length: {body.size}") + body
    :chunked => head(client, method, path, "transfer-encoding: chunked")
      + "{body.size.hex(1)}\r\n{body}\r\n0\r\n\r\n"
  }
}

// Sends more of a request, and returns the status of a reply that comes within a second.
pub fn send_part(connection: Str, part: Str) -> Int? {
  reply = scenarios.write_bytes(connection, part.bytes, 1s)
  if reply.end is :status(status) { return status }
  (try reply.body.words().get(1)).to_int()
}

// Where a student's kit, copies, routines and records are.
pub fn Person.path(self) -> Text { "/students/{@id}" }

pub fn Person.set_kit(self, kit: Kit) -> Reply { @client.put("{@path()}/kit", json.encode(kit)) }

pub fn Person.add_piece(self, instrument: Str) -> Reply {
  @client.post("{@path()}/kit/pieces", json.object().put("instrument", instrument).finish())
}

pub fn Person.remove_piece(self, instrument: Str) -> Reply {
  @client.delete("{@path()}/kit/pieces/{instrument}")
}

pub fn Person.replace_piece(self, instrument: Str, replacement: Str) -> Reply {
  @client.put(
    "{@path()}/kit/pieces/{instrument}",
    json.object().put("instrument", replacement).finish(),
  )
}

pub fn may(from: Instrument, to: Instrument, limb: Limb? = none) -> Substitute {
  Substitute { from, to, limb }
}

pub fn set_list(teacher: Person, student: Person, entries: List<Substitute>) -> Reply {
  body = json.object().put("substitutes", entries).finish()
  teacher.client.put("{student.path()}/substitutes", body)
}

pub fn Person.standing_list(self) -> Text { @client.get("{@path()}/substitutes").body }

// Each gap's instrument, exercise_ids, essential_in and suggestions, as in
// `snare [1,2] [1] ["pad"]`.
pub fn Person.gaps(self, query: Str = "") -> List<Text> {
  reply = @client.get("{@path()}/gaps{query}")
  List.filled_by(reply.int_at("items.size"), i => {
    lists = ["exercise_ids", "essential_in", "suggestions"].map(
      field => reply.json_at("items.{i}.{field}")
    )
    "{reply.text_at("items.{i}.instrument")} {lists.join(" ")}"
  })
}

// The body that adds or revises an exercise.
pub fn draft(score: Score, title: Str = "Study") -> Text {
  json.object().put("title", title).put("score", score).finish()
}

// The draft of an exercise that has just one note.
pub fn one_beat(limb: Limb, instrument: Instrument, substitutes: Substitutes = []) -> Text {
  draft(Score { beats: [[Note { limb, instrument }]], substitutes })
}

// A rock beat. Its snare is essential, and shares the second beat with the hi-hat. Both may move to
// a pad, and the kick may move nowhere.
pub const groove: Str = `
  {"title":"Groove","score":{
  "beats":[
    [{"limb":"right_foot","instrument":"kick"},{"limb":"right_hand","instrument":"hi_hat"}],
    [{"limb":"right_hand","instrument":"hi_hat"},
     {"limb":"left_hand","instrument":"snare","essential":true}]],
  "substitutes":[{"from":"snare","to":"pad"},{"from":"hi_hat","to":"pad"}]}}
  `

pub fn add_exercise(teacher: Person, body: Str = groove) -> Int {
  teacher.client.post("/exercises", body).int_at("id")
}

pub fn revise(teacher: Person, exercise_id: Int, body: Str) -> Reply {
  teacher.client.put("/exercises/{exercise_id}", body)
}

pub fn link(teacher: Person, student: Person, exercise_id: Int) -> Reply {
  teacher.client.put("{student.path()}/copies/{exercise_id}", "")
}

pub fn unlink(teacher: Person, student: Person, exercise_id: Int) -> Reply {
  teacher.client.delete("{student.path()}/copies/{exercise_id}")
}

// Adds `count` exercises just like one that has never been revised, and gives them to the students
// who have it. With a slow database, many copies stand in for hard scores.
pub fn multiply(exercise_id: Int, count: Int) {
  execute("""
    with added as (
      insert into exercise (teacher_id, title, score)
      select teacher_id, title, score from exercise, generate_series(1, {count}::int)
      where id = {exercise_id} returning id)
    insert into exercise_copy (student_id, exercise_id, outcome, arrangement_id, setup_version)
    select student_id, added.id, outcome, arrangement_id, setup_version
    from exercise_copy, added where exercise_id = {exercise_id}
    """) catch e {
    panic("{e}")
  }
}

pub fn Person.copy_of(self, exercise_id: Int) -> Reply {
  @client.get("{@path()}/copies/{exercise_id}")
}

// The instruments that a copy has the student strike, as in "kick hi_hat | snare", or else why it's
// unplayable.
pub fn Person.plays(self, exercise_id: Int) -> Text {
  reply = @copy_of(exercise_id)
  if reply.json_at("playable") == "false" { return reply.text_at("reason") }
  beats = json.decode<List<ArrangedBeat>>(reply.json_at("beats")) catch e { panic("{e}") }
  beats.map(beat => beat.notes.map(note => note.played.instrument).join(" ")).join(" | ")
}

pub fn add_routine(
  teacher: Person,
  student: Person,
  exercise_ids: List<Int>,
  title: Str = "Daily",
) -> Reply {
  body = json.object().put("title", title).put("exercise_ids", exercise_ids).finish()
  teacher.client.post("{student.path()}/routines", body)
}

// The speed of each of the student's routines, as in "120", or else "none".
pub fn Person.routine_speeds(self) -> List<Text> {
  reply = @client.get("{@path()}/routines")
  List.filled_by(reply.int_at("items.size"), i => {
    if reply.json_at("items.{i}").contains(`"bpm"`) {
      reply.json_at("items.{i}.bpm")
    } else {
      "none"
    }
  })
}

pub fn Person.arrangement_of(self, exercise_id: Int) -> Text {
  @copy_of(exercise_id).text_at("arrangement_id")
}

pub fn Person.record(self, exercise_id: Int, arrangement_id: Str, bpm: Int) -> Reply {
  body = json.object()
    .put("exercise_id", exercise_id)
    .put("arrangement_id", arrangement_id)
    .put("bpm", bpm)
  @client.post("{@path()}/records", body.finish())
}

pub fn Person.delete_record(self, id: Int) -> Reply { @client.delete("{@path()}/records/{id}") }

// The best that a copy shows, as in "120 by record 2", or else "none".
pub fn Person.best(self, exercise_id: Int) -> Text {
  reply = @copy_of(exercise_id)
  expect reply.status() == 200
  if not reply.contains(`"best"`) { return "none" }
  "{reply.int_at("best.bpm")} by record {reply.int_at("best.record_id")}"
}

// The student's records, as in "120 current".
pub fn Person.records(self, query: Str = "") -> List<Text> {
  reply = @client.get("{@path()}/records{query}")
  List.filled_by(reply.int_at("items.size"), i => {
    "{reply.int_at("items.{i}.bpm")} {reply.text_at("items.{i}.arrangement")}"
  })
}
