// test/largest.py reaches the quotas on students and copies.
import keys
import sql
import server/db { Schema }
import server/scenarios
import server/test_db
import /src/database
import /src/main
import ./helpers { add_routine, groove, link }

with scenarios
with Keys, keys.KeyChecks = helpers.fake_keys()

// Teacher 2 has room for one more exercise, and student 3 for one more routine.
const nearly_full: Sql = `
  insert into account (name, role) values ('tess', 'teacher'), ('sam', 'student');
  insert into student values (3, 2, '{"pieces":[{"instrument":"snare"}]}');
  insert into exercise (teacher_id, title, score)
    select 2, 'Old', '{"beats":[[{"limb":"left_hand","instrument":"snare"}]]}'
    from generate_series(1, 9999);
  insert into routine (id, student_id, title, exercise_ids)
    select n, 3, 'Old', '{1}' from generate_series(1, 999) n;
  insert into id_counter values (3, 'routines', 999)
  `

// Repeats the student's one record until there's room for just one more. The numbers are kept apart
// from the ones that the server gives out.
const repeat_record: Sql = `
  insert into speed_record (id, student_id, exercise_id, arrangement_id, bpm)
    select 100 + n, student_id, exercise_id, arrangement_id, bpm
    from speed_record, generate_series(1, 9998) n
  `

test "exercises, routines and records are accepted up to their quotas, and then refused" {
  test_db.run(main.main, database.Migrations.steps, inserts: [nearly_full], () => {
    (tess, sam) = (helpers.signed_in("tess", 2), helpers.signed_in("sam", 3))
    _ = link(tess, sam, 1)
    _ = sam.record(1, sam.arrangement_of(1), 60)
    helpers.execute("{repeat_record}")
    for status in [201, 409] {
      expect tess.client.post("/exercises", groove).status() == status
      expect add_routine(tess, sam, [1]).status() == status
      expect sam.record(1, sam.arrangement_of(1), 100).status() == status
    }

    expect tess.client.get("/exercises").int_at("items.size") == 100
    expect sam.records().size == 100
  })
}
