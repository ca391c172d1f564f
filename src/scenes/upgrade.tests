// Starts the server on a database that an earlier release has filled.
import keys
import sql
import server/db { Schema }
import server/scenarios
import server/test_db
import /src/database
import /src/main
import ./helpers { add_routine, may, set_list, signed_in }

with scenarios
with Keys, keys.KeyChecks = helpers.fake_keys()

const first_release_steps = 8

// Student 3 has an unplayable copy, a playable one, a routine and a record. Their second routine
// and record have been deleted.
const first_release_rows: Sql = `
  insert into account (name, role) values ('tess', 'teacher'), ('sam', 'student');
  insert into student values (3, 2, '{"pieces":[{"instrument":"snare"}]}');
  insert into exercise (teacher_id, title, score) values
    (2, 'Snare', '{"beats":[[{"limb":"left_hand","instrument":"snare"}],[]]}'),
    (2, 'Kick', '{"beats":[[{"limb":"right_foot","instrument":"kick"}]]}');
  insert into exercise_copy values
    (3, 1, '{"playable":[
      {"notes":[{"written":{"limb":"left_hand","instrument":"snare"},
                 "played":{"limb":"left_hand","instrument":"snare"}}],"dropped":[]},
      {"notes":[],"dropped":[]}]}', 'f2bd87fe3dd295f1c3b960a945ca2548'),
    (3, 2, '"loses_every_note"', null);
  insert into routine (student_id, title, exercise_ids) values (3, 'Daily', '{1,2}'), (3, 'Old', '{1}');
  insert into recorded_arrangement
    values (3, 'f2bd87fe3dd295f1c3b960a945ca2548', '{"beats":[[{"limb":"left_hand","instrument":"snare"}],[]]}');
  insert into speed_record (student_id, exercise_id, arrangement_id, bpm)
    values (3, 1, 'f2bd87fe3dd295f1c3b960a945ca2548', 60), (3, 1, 'f2bd87fe3dd295f1c3b960a945ca2548', 70);
  delete from routine where id = 2;
  delete from speed_record where id = 2
  `

test "an upgrade keeps a student's practice, and they carry on with it" {
  steps = database.Migrations.steps[..first_release_steps]
  test_db.run(main.main, steps, inserts: [first_release_rows], () => {
    (tess, sam) = (signed_in("tess", 2), signed_in("sam", 3))
    expect sam.plays(1) == "snare | " and sam.plays(2) == "loses_every_note"
    expect sam.client.get("{sam.path()}/routines").json_at("items.0.blocked_by") == "[2]"
    expect sam.standing_list() == `{"substitutes":[]}` and sam.gaps() == ["kick [2] [] []"]
    expect sam.copy_of(1).json_at("original.own_substitutes_only") == "[]"
    expect tess.client.get("/exercises/1").json_at("score.own_substitutes_only") == "[]"

    expect sam.record(1, sam.arrangement_of(1), 80).int_at("id") == 3
    expect add_routine(tess, sam, [1]).int_at("id") == 3
    expect sam.add_piece("kick").body == `{"rearranged":[2],"unplayable":[]}`
    expect sam.records() == ["60 current", "80 current"]

    _ = sam.remove_piece("kick")
    expect set_list(tess, sam, [may("kick", "snare")]).body == `{"rearranged":[2],"unplayable":[]}`
  })
}

const steps_before_bests = 23

// Student 3 has a copy of each exercise, two routines, and records of 95 and 80 on the first.
const rows_before_bests: Sql = `
  insert into account (name, role) values ('tess', 'teacher'), ('sam', 'student');
  insert into student values (3, 2, '{"pieces":[{"instrument":"kick"},{"instrument":"snare"}]}');
  insert into exercise (teacher_id, title, score) values
    (2, 'A', '{"beats":[[{"limb":"right_hand","instrument":"snare"}]]}'),
    (2, 'B', '{"beats":[[{"limb":"right_foot","instrument":"kick"}]]}');
  insert into exercise_copy
    select 3, id,
      format('{"playable":[{"notes":[{"written":%1$s,"played":%1$s}],"dropped":[]}]}',
        score #> '{beats,0,0}')::jsonb,
      arrangement_id_of(score -> 'beats', '$[*]')
    from exercise;
  insert into routine (student_id, id, title, exercise_ids)
    values (3, 1, 'Daily', '{1,2}'), (3, 2, 'Warm-up', '{1,1}');
  insert into recorded_arrangement
    select 3, arrangement_id_of(score -> 'beats', '$[*]'), score from exercise where id = 1;
  insert into speed_record (student_id, id, exercise_id, arrangement_id, bpm)
    select 3, number, 1, id, bpm from recorded_arrangement, (values (1, 95), (2, 80)) old (number, bpm);
  insert into id_counter values (3, 'routines', 2), (3, 'records', 2)
  `

test "records from before an upgrade count toward a best" {
  steps = database.Migrations.steps[..steps_before_bests]
  test_db.run(main.main, steps, inserts: [rows_before_bests], () => {
    sam = signed_in("sam", 3)
    expect sam.best(1) == "95 by record 1" and sam.routine_speeds() == ["none", "95"]
    expect sam.record(1, sam.arrangement_of(1), 90).body == `{"id":3,"is_best":false}`
  })
}
