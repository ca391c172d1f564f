// The tables. Every statement in the program is checked against them when it's tested.
import server/db
import server/db_rules
import server/idempotency_sql

pub type Migrations {}

// At startup the server runs any of these that it hasn't run before. To change a table, add a step
// at the end, and never edit one that has run.
pub Migrations is db.Schema {
  steps = [
    // Another app has another id, so neither starts on the other's database.
    db.app_id("95d3c0da0e30e7c2"),
    idempotency_sql.create_table,
    db.step(
      "create_account",
      """
        create table account (
          id bigserial primary key,
          name text not null,
          role text not null,
          token_hash bytea unique);
        insert into account (name, role) values ('admin', 'admin')
        """,
    ),
    db.step(
      "create_exercise",
      """
        create table exercise (
          id bigserial primary key,
          teacher_id bigint not null references account,
          title text not null,
          score jsonb not null);
        create index exercise_by_teacher on exercise (teacher_id, id)
        """,
    ),
    db.step(
      "create_student",
      """
        create table student (
          id bigint primary key references account,
          teacher_id bigint not null references account,
          kit jsonb not null);
        create index student_by_teacher on student (teacher_id, id)
        """,
    ),
    // A copy has an arrangement if it's playable.
    db.step(
      "create_exercise_copy",
      """
        create table exercise_copy (
          student_id bigint not null references student,
          exercise_id bigint not null references exercise,
          outcome jsonb not null,
          arrangement_id text,
          primary key (student_id, exercise_id));
        create index copy_by_exercise on exercise_copy (exercise_id)
        """,
    ),
    db.step(
      "create_routine",
      """
        create table routine (
          id bigserial primary key,
          student_id bigint not null references student,
          title text not null,
          exercise_ids bigint[] not null);
        create index routine_by_student on routine (student_id, id)
        """,
    ),
    // A record refers to the exercise and not to the copy, so that it outlasts being unlinked.
    db.step(
      "create_speed_record",
      """
        create table recorded_arrangement (
          student_id bigint not null references student,
          id text not null,
          pattern jsonb not null,
          primary key (student_id, id));
        create table speed_record (
          id bigserial primary key,
          student_id bigint not null references student,
          exercise_id bigint not null references exercise,
          arrangement_id text not null,
          bpm integer not null,
          set_at timestamptz not null default now(),
          foreign key (student_id, arrangement_id) references recorded_arrangement);
        create index record_by_student on speed_record (student_id, id);
        create index record_by_arrangement on speed_record (student_id, arrangement_id)
        """,
    ),
    // Each student's routines and records are numbered apart, since the gaps in shared ids would
    // count what other students have done. Existing students go on from the last shared id.
    db.step(
      "create_id_counter",
      """
        create table id_counter (
          student_id bigint not null references student,
          series text not null,
          last_id bigint not null,
          primary key (student_id, series));
        insert into id_counter
          select id, 'routines', (select last_value from routine_id_seq) from student
          union all
          select id, 'records', (select last_value from speed_record_id_seq) from student
        """,
    ).block_rollback(),
    db.step(
      "key_routine_by_student",
      """
        alter table routine
          alter column id drop default,
          drop constraint routine_pkey,
          add primary key (student_id, id);
        drop index routine_by_student
        """,
    ),
    db.step(
      "key_speed_record_by_student",
      """
        alter table speed_record
          alter column id drop default,
          drop constraint speed_record_pkey,
          add primary key (student_id, id);
        drop index record_by_student
        """,
    ),
    // Works out an id as Pattern.id does. `strokes` says where they are in each beat. The id of an
    // unplayable outcome, which has no beats, is null. As PL/pgSQL, it isn't planned at each write.
    db.step(
      "create_arrangement_id_of",
      `
        create function arrangement_id_of(beats jsonb, strokes jsonpath) returns text
        language plpgsql immutable as $$ begin return (
          select left(encode(sha256(convert_to(
            '{"beats":[' || string_agg('[' || coalesce((
              select string_agg(
                '{"limb":' || (stroke -> 'limb')::text
                  || ',"instrument":' || (stroke -> 'instrument')::text || '}',
                ',' order by array_position(
                  array['right_hand', 'left_hand', 'right_foot', 'left_foot'], stroke ->> 'limb'))
              from jsonb_path_query(beat, strokes) stroke
            ), '') || ']', ',' order by number) || ']}', 'UTF8')), 'hex'), 32)
          from jsonb_array_elements(beats) with ordinality numbered (beat, number));
        end $$
        `,
    ),
    // Routines and records go by a copy's id, and its own reply by its outcome.
    db.step(
      "copy_id_matches_outcome",
      `
        alter table exercise_copy add constraint copy_id_matches_outcome check (arrangement_id
          is not distinct from arrangement_id_of(outcome -> 'playable', '$.notes[*].played'))
        `,
    ),
    // A record is set on what its student plays at the time, and stays with those strokes.
    db.step(
      "arrangement_id_matches_pattern",
      `
        alter table recorded_arrangement add constraint arrangement_id_matches_pattern
          check (id is not distinct from arrangement_id_of(pattern -> 'beats', '$[*]'))
        `,
    ),
    // As one of db_rules, this would slow every write to a copy.
    db.step(
      "record_is_on_current_arrangement",
      """
        create function check_new_record() returns trigger language plpgsql as $$ begin
          if new.arrangement_id is distinct from (select arrangement_id from exercise_copy
              where student_id = new.student_id and exercise_id = new.exercise_id) then
            raise check_violation using constraint = 'record_is_on_current_arrangement';
          end if;
          return new;
        end $$;
        create trigger record_is_on_current_arrangement before insert on speed_record
          for each row execute function check_new_record()
        """,
    ),
    db_rules.on_update(
      "record_stays_with_arrangement",
      "speed_record",
      """
        new.student_id = old.student_id and new.exercise_id = old.exercise_id
          and new.arrangement_id = old.arrangement_id
        """,
    ),
    // A copy names the versions of the kit and the original that it was made from, and those have
    // to be the current ones at each commit. So neither can change unless its copies are rewritten.
    db.step(
      "add_kit_version",
      """
        alter table student
          add column kit_version bigint not null default 0,
          add unique (id, kit_version)
        """,
    ),
    db.step(
      "add_score_version",
      """
        alter table exercise
          add column score_version bigint not null default 0,
          add unique (id, score_version)
        """,
    ),
    db.step(
      "add_versions_to_copy",
      """
        alter table exercise_copy
          add column kit_version bigint not null default 0,
          add column score_version bigint not null default 0,
          add constraint copy_is_for_current_kit foreign key (student_id, kit_version)
            references student (id, kit_version) deferrable initially deferred,
          add constraint copy_is_of_current_score foreign key (exercise_id, score_version)
            references exercise (id, score_version) deferrable initially deferred
        """,
    ).block_rollback(),
    db_rules.on_update(
      "changed_kit_has_new_version",
      "student",
      "new.kit_version > old.kit_version or (new.kit_version = old.kit_version and new.kit = old.kit)",
    ),
    db_rules.on_update(
      "changed_score_has_new_version",
      "exercise",
      """
        new.score_version > old.score_version
          or (new.score_version = old.score_version and new.score = old.score)
        """,
    ),
    // A standing list shares the kit's version, so it can't change either unless the copies are
    // rewritten. An earlier release would make them without it.
    db.step(
      "add_standing_list",
      "alter table student add column standing_list jsonb not null default '[]'",
    ).block_rollback(),
    db_rules.on_update(
      "changed_list_has_new_version",
      "student",
      "new.kit_version > old.kit_version or new.standing_list = old.standing_list",
    ),
    // A copy's best is the first of its arrangement's entries in this.
    db.step(
      "index_record_by_speed",
      """
        create index concurrently if not exists record_by_speed
          on speed_record (student_id, exercise_id, arrangement_id, bpm desc, id)
        """,
    ),
    // A server from before standing lists may still be running, and would make copies without them.
    // Its writes to copies name the old column, and so fail. The first release's name no version,
    // so they fail for want of a default, or by the next rule.
    db.step(
      "rename_copy_kit_version",
      """
        alter table exercise_copy alter column kit_version drop default;
        alter table exercise_copy rename column kit_version to setup_version
        """,
    ).block_rollback(),
    db_rules.on_update(
      "changed_copy_has_new_version",
      "exercise_copy",
      """
        new.setup_version > old.setup_version or new.score_version > old.score_version
          or new.outcome = old.outcome
        """,
    ),
  ]
}
