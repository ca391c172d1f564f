// The scripts in test/ reach the quotas on students and copies.
import keys
import sql
import tasks
import server/db { Schema }
import server/scenarios { set_peer }
import server/test_db
import /src/api { Quota }
import /src/database
import /src/main
import ./helpers { Person, add_routine, groove, link }

with scenarios
with Keys, keys.KeyChecks = helpers.fake_keys()

// Teacher 2 has room for one more exercise, and student 3 for one more routine.
const nearly_full: Sql = `
  insert into account (name, role) values ('tess', 'teacher'), ('sam', 'student');
  insert into student values (3, 2, '{"pieces":[{"instrument":"snare"}]}');
  insert into exercise (teacher_id, title, score)
    select 2, 'Old', '{"beats":[[{"limb":"left_hand","instrument":"snare"}]]}'
    from generate_series(1, 9999);
  insert into routine (id, student_id, title, exercise_ids)
    select n, 3, 'Old', '{1}' from generate_series(1, 999) n;
  insert into id_counter values (3, 'routines', 999)
  `

// Repeats the student's one record until there's room for just one more. The numbers are kept apart
// from the ones that the server gives out.
const repeat_record: Sql = `
  insert into speed_record (id, student_id, exercise_id, arrangement_id, bpm)
    select 100 + n, student_id, exercise_id, arrangement_id, bpm
    from speed_record, generate_series(1, 9998) n
  `

test "exercises, routines and records are accepted up to their quotas, and then refused" {
  test_db.run(main.main, database.Migrations.steps, inserts: [nearly_full], () => {
    (tess, sam) = (helpers.signed_in("tess", 2), helpers.signed_in("sam", 3))
    _ = link(tess, sam, 1)
    _ = sam.record(1, sam.arrangement_of(1), 60)
    helpers.execute("{repeat_record}")
    for status in [201, 409] {
      expect tess.client.post("/exercises", groove).status() == status
      expect add_routine(tess, sam, [1]).status() == status
      expect sam.record(1, sam.arrangement_of(1), 100).status() == status
    }

    expect tess.client.get("/exercises").int_at("items.size") == 100
    expect sam.records().size == 100
  })
}

// Leaves room for one more student, and one more of student 3's copies.
const more_students_and_copies: Sql = `
  insert into account (name, role) select 'old', 'student' from generate_series(1, 198);
  insert into student select id, 2, '{"pieces":[]}' from account where name = 'old';
  insert into exercise_copy select 3, n, '"loses_every_note"', null, 0 from generate_series(101, 298) n
  `

test "of two requests at once for a quota's last place, just one gets it" {
  inserts = [nearly_full, more_students_and_copies]
  test_db.run(main.main, database.Migrations.steps, inserts: inserts, () => {
    (tess, sam) = (helpers.signed_in("tess", 2), helpers.signed_in("sam", 3))
    _ = link(tess, sam, 1)
    played = sam.arrangement_of(1)
    _ = sam.record(1, played, 60)
    helpers.execute("{repeat_record}")
    helpers.start_second_server()
    admin = Person { id: 1, client: helpers.admin() }
    (admins, teachers, students) = (
      [admin, admin.at_second_server()],
      [tess, tess.at_second_server()],
      [sam, sam.at_second_server()],
    )

    set_peer("sql", :slow(100ms))  // So the two go step by step together.
    for quota in Quota.all {
      statuses = tasks.map_index(2, i => match quota {
        :exercises_per_teacher => teachers[i].client.post("/exercises", groove).status()
        :students_per_teacher =>
          admins[i].client.post("/students", `{"name":"new","teacher_id":2}`).status()
        :copies_per_student => link(teachers[i], sam, 2 + i).status()
        :routines_per_student => add_routine(teachers[i], sam, [1]).status()
        :records_per_student => students[i].record(1, played, 100).status()
      })

      expect statuses.sorted() == [if quota == :copies_per_student { 204 } else { 201 }, 409]
    }
  })
}
