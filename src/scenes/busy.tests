// A rewrite of many long scores takes seconds. Here a slow database stands in for those scores.
import keys
import sql
import tasks
import server/db { Schema }
import server/scenarios { Reply, kill, set_peer, start, wait }
import server/test_db
import /src/database
import /src/main
import /src/kit { Kit }
import ./helpers {
  Person, add_exercise, add_student, add_teacher, groove, link, may, revise, set_list, with_server,
}
import ./lessons { Lesson }
import ./writes { Write }

with scenarios
with Keys, keys.KeyChecks = helpers.fake_keys()

// All of the students have the lesson's exercise. The lesson's student is the last of them, and has
// as many exercises as there are students.
data Studio { lesson: Lesson, students: List<Person> }

fn Studio.open(name: Str, size: Int) -> Studio {
  teacher = add_teacher(name).patient()
  ids = List.filled_by(size, _ => add_exercise(teacher))
  students = List.filled_by(size, n => add_student("{name} {n}", teacher).patient())
  student = students[size - 1]
  for each_student in students { _ = link(teacher, each_student, ids[0]) }
  for id in ids { _ = link(teacher, student, id) }
  played = student.arrangement_of(ids[0])
  Studio { lesson: Lesson { teacher, student, exercise_id: ids[0], played }, students }
}

fn Studio.with_student(self, n: Int) -> Studio {
  Studio { ..self, lesson: Lesson { ..@lesson, student: @students[n] } }
}

const rewrites = [Write.revise, :set_kit, :set_list]
const repeatable = Write.all.filter(write => write.can_repeat)

// A rewrite that's sent this way changes no stroke, so a record can be set at any time.
fn Studio.send(self, write: Write) -> Reply {
  match write {
    :revise => revise(@lesson.teacher, @lesson.exercise_id, groove)
    :set_kit => @lesson.student.set_kit(Kit.of(["kick", "snare", "hi_hat"]))
    :set_list => set_list(@lesson.teacher, @lesson.student, [may("snare", "pad")])
    else => write.send(@lesson)
  }
}

fn Studio.read(self, part: Str) -> Reply {
  @lesson.student.client.get("{@lesson.student.path()}/{part}")
}

// Sends one slow write, and repeats another for as long as that takes. All of them have to be
// saved.
fn expect_saved_despite(slow: fn() -> Reply, other: concurrent fn() -> Reply) {
  set_peer("sql", :slow(100ms))
  (reply, _) = tasks.race(
    slow,
    () => while tasks.sleep(100ms) is :woke {
      expect tasks.uncanceled(forever, other).status() < 300
    },
  )

  expect reply.status() < 300
}

test "a slow rewrite is saved, whoever else keeps writing" {
  set_time_limit(10m)
  (slow, other, is_same_studio) = (each(rewrites), each(repeatable), each(true, false))
  with_server(() => {
    studio = Studio.open("tess", 20)
    busy = if is_same_studio { copy studio } else { Studio.open("tom", 1) }
    expect_saved_despite(() => studio.send(slow), () => other.send(busy.lesson))
  })
}

// How long a request takes, which has to succeed.
fn time_of(request: fn() -> Reply) -> Duration {
  began = Clock.monotonic()
  expect request().status() < 300
  Clock.monotonic() - began
}

// Sends more requests at once than the server has connections to the database. They all have to
// succeed, and a bystander's request mustn't wait for them.
fn expect_no_wait_for(
  size: Int = 20,
  after: Duration = 1500ms,
  crowd: concurrent fn(Int) -> Reply,
  bystander: concurrent fn() -> Reply,
) {
  // The bystander may be given a new connection, which is slower. After a restart they all are new.
  kill()
  start([])
  set_peer("sql", :slow(100ms))
  alone = time_of(bystander)
  (replies, beside) = tasks.all(
    () => tasks.map_index(size, crowd),
    () => {
      wait(after)
      time_of(bystander)
    },
  )

  expect beside < alone + 500ms
  expect replies.all(reply => reply.status() < 300)
}

test "whatever piles up behind a studio's slow rewrite, another studio doesn't wait" {
  set_time_limit(10m)
  (slow, other) = (each(rewrites), each(repeatable))
  is_whole_class = each(true, false)
  with_server(() => {
    (studio, stranger) = (Studio.open("tess", 20), Studio.open("tom", 1))
    expect_no_wait_for(
      n => {
        if n == 0 { return studio.send(slow) }
        wait(700ms)
        if is_whole_class { studio.with_student(n).send(other) } else { studio.send(other) }
      },
      () => {
        expect stranger.read("kit").status() == 200
        stranger.send(:add_record)
      },
    )
  })
}

test "a student's burst of writes doesn't hold up a classmate" {
  set_time_limit(5m)
  other = each(Write.set_kit, :add_record)
  with_server(() => {
    studio = Studio.open("tess", 20)
    expect_no_wait_for(
      n => studio.send(if n == 0 { :set_kit } else { other }),
      () => studio.with_student(0).send(:add_record),
    )
  })
}

test "students whose requests are slow to arrive don't hold up a classmate" {
  with_server(() => {
    studio = Studio.open("tess", 10)
    expect_no_wait_for(
      n => {
        student = studio.students[n % 9]
        slow = Person { id: student.id, client: student.client.with_slow_body(10s) }
        slow.record(studio.lesson.exercise_id, studio.lesson.played, 120)
      },
      () => studio.send(:add_record),
    )
  })
}

test "a write that waits too long for its turn is refused, and isn't saved" {
  with_server(() => {
    studio = Studio.open("tess", 1)
    set_peer("sql", :slow(500ms))
    replies = tasks.map_index(40, _ => studio.send(:add_record))
    set_peer("sql", :ok)

    refused = replies.filter(reply => reply.status() != 201)
    expect not refused.is_empty() and studio.lesson.student.records().size == 40 - refused.size
    expect refused.all(reply => reply.status() == 429 and reply.header("retry-after") == "10")
  })
}

test "a whole class's requests for gaps take turns, so they can't fill the connections" {
  with_server(() => {
    studio = Studio.open("tess", 10)
    set_peer("sql", :slow(100ms))
    times = tasks.map_index(10, n => time_of(() => studio.with_student(n).read("gaps"))).sorted()
    for n in 1..10 { expect times[n] - times[n - 1] >= 200ms }
  })
}

test "a burst of requests for gaps doesn't hold up the student's writes, or another studio's gaps" {
  is_same_studio = each(true, false)
  with_server(() => {
    (studio, stranger) = (Studio.open("tess", 1), Studio.open("tom", 1))
    expect_no_wait_for(
      _ => studio.read("gaps"),
      () => if is_same_studio { studio.send(:add_record) } else { stranger.read("gaps") },
    )
  })
}

test "a request for gaps doesn't wait for a slow rewrite" {
  set_time_limit(5m)
  with_server(() => {
    studio = Studio.open("tess", 20)
    expect_no_wait_for(_ => studio.send(:set_kit), () => studio.read("gaps"))
  })
}

// ## Many busy studios

// It has three students, whose rewrites each take about five seconds.
fn Studio.open_large(name: Str) -> Studio {
  studio = Studio.open(name, 3)
  helpers.multiply(studio.lesson.exercise_id, 40)
  studio
}

// A request for gaps, or any write, may be one of those that keep the server busy.
fn Studio.keep_busy(self, slow: Write, n: Int) -> Reply {
  match n {
    0 => @with_student(0).send(slow)
    1 => @with_student(1).send(:set_kit)
    2 => @with_student(2).send(:set_kit)
    3 => @with_student(0).send(:add_record)
    else => @read("gaps")
  }
}

test "ten busy studios hold up neither another's reads nor a new token, even with a small pool" {
  set_time_limit(10m)
  (slow, connections) = (each(rewrites), each(16, 8))
  is_read = each(true, false)
  test_db.run(main.main, database.Migrations.steps, settings: ["SQL_POOL={connections}"], () => {
    studios = List.filled_by(10, n => Studio.open_large("teacher {n}"))
    stranger = Studio.open("tom", 1)
    expect_no_wait_for(
      size: 50,
      n => studios[n / 5].keep_busy(slow, n % 5),
      () => if is_read {
        expect stranger.read("kit").status() == 200
        stranger.read("copies")
      } else {
        stranger.send(:replace_token)
      },
    )
  })
}

// Teachers 1001 to 1100 each have one student, whose id is 1000 more, and who has one routine.
const a_hundred_studios: Sql = `
  insert into account (id, name, role, token_hash)
    select id, 'teacher', 'teacher', sha256(('the token of teacher ' || id)::bytea)
    from generate_series(1001, 1100) id;
  insert into account (id, name, role)
    select id, 'student', 'student' from generate_series(2001, 2100) id;
  insert into student select id, id - 1000, '{"pieces":[]}' from generate_series(2001, 2100) id;
  insert into routine (student_id, id, title, exercise_ids) select id, 1, 'Daily', '{1}' from student
  `

test "a hundred studios that ask for gaps or write don't hold up another's read" {
  set_time_limit(10m)
  wants_gaps = each(true, false)
  test_db.run(main.main, database.Migrations.steps, inserts: [a_hundred_studios], () => {
    stranger = Studio.open("tom", 1)
    expect_no_wait_for(
      size: 100,
      after: 2500ms,  // By then they've all signed in, which is slow on a database like this.
      n => {
        teacher = helpers.with_token("teacher", "the token of teacher {1001 + n}").with_timeout(5m)
        path = "/students/{2001 + n}"
        if wants_gaps { teacher.get("{path}/gaps") } else { teacher.delete("{path}/routines/1") }
      },
      () => stranger.read("kit"),
    )
  })
}
