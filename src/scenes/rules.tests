// Sends the database the writes that a faulty route might, and expects it to refuse each one.
import keys
import sql
import server/scenarios
import ./helpers { Person, add_exercise, add_student, execute, is_refused_by, link, revise, unlink }
import ./lessons { with_lesson }

with scenarios
with Keys, keys.KeyChecks = helpers.fake_keys()

// Teacher 2 has linked exercise 1 to students 3 and 4. Student 4 can't play it.
fn with_copies(scene: fn(Person, Person)) {
  with_lesson((tess, sam, id) => {
    sue = add_student("sue", tess)
    _ = (sue.remove_piece("snare"), link(tess, sue, id))
    scene(tess, sam)
  })
}

test "a copy's arrangement id can't differ from its outcome's" {
  with_copies((_, _) => {
    rule = "copy_id_matches_outcome"
    expect is_refused_by(
      rule,
      "update exercise_copy set arrangement_id = null where student_id = 3",
    )
    expect is_refused_by(rule, "update exercise_copy set arrangement_id = 'x' where student_id = 3")
    expect is_refused_by(rule, "update exercise_copy set arrangement_id = 'x' where student_id = 4")
    expect is_refused_by(rule, """
      update exercise_copy set outcome = to_jsonb('loses_every_note'::text) where student_id = 3
      """)
    expect is_refused_by(rule, """
      update exercise_copy set outcome = replace(outcome::text, 'kick', 'ride')::jsonb
      where student_id = 3
      """)
  })
}

test "a kit or an original can't change unless each of its copies is rewritten" {
  with_copies((_, _) => {
    (kit, score) = (`{"pieces":[]}`, `{"beats":[[{"limb":"left_hand","instrument":"ride"}]]}`)
    expect is_refused_by(
      "changed_kit_has_new_version",
      "update student set kit = {kit}::text::jsonb where id = 3",
    )
    expect is_refused_by(
      "changed_score_has_new_version",
      "update exercise set score = {score}::text::jsonb",
    )
    expect is_refused_by(
      "copy_is_for_current_kit",
      """
        update student set kit = {kit}::text::jsonb, kit_version = kit_version + 1 where id = 3
        """,
    )

    // This one misses student 4's copy.
    expect is_refused_by(
      "copy_is_of_current_score",
      """
        with rewritten as (update exercise_copy set score_version = 1 where student_id = 3)
        update exercise set score = {score}::text::jsonb, score_version = 1
        """,
    )
  })
}

test "a standing list can't change unless each of the student's copies is rewritten" {
  with_copies((_, _) => {
    list = `[{"from":"snare","to":"ride"}]`
    expect is_refused_by(
      "changed_list_has_new_version",
      "update student set standing_list = {list}::text::jsonb",
    )
    expect is_refused_by(
      "copy_is_for_current_kit",
      "update student set standing_list = {list}::text::jsonb, kit_version = kit_version + 1",
    )
  })
}

test "a copy can't be made from an earlier kit or an earlier original" {
  with_copies((tess, sam) => {
    _ = (sam.remove_piece("kick"), revise(tess, 1, helpers.groove))
    expect is_refused_by("copy_is_for_current_kit", "update exercise_copy set setup_version = 0")
    expect is_refused_by("copy_is_of_current_score", "update exercise_copy set score_version = 0")
  })
}

test "a copy's notes can't change unless it names a newer kit, list or original" {
  with_copies((_, _) => {
    expect is_refused_by(
      "changed_copy_has_new_version",
      """
        update exercise_copy set outcome = to_jsonb('loses_every_note'::text), arrangement_id = null
        """,
    )
  })
}

test "a record can't be set on other notes, or moved to them" {
  with_copies((tess, sam) => {
    _ = link(tess, sam, add_exercise(tess))
    earlier = sam.arrangement_of(1)
    _ = sam.record(1, earlier, 120)
    _ = sam.replace_piece("snare", "pad")
    current = sam.arrangement_of(1)
    _ = sam.record(1, current, 140)
    _ = unlink(tess, sam, 2)

    for (exercise_id, arrangement_id) in [(1, earlier), (2, current)] {
      expect is_refused_by(
        "record_is_on_current_arrangement",
        """
          insert into speed_record (student_id, id, exercise_id, arrangement_id, bpm)
          values (3, 9, {exercise_id}, {arrangement_id}, 200)
          """,
      )
    }

    rule = "record_stays_with_arrangement"
    expect is_refused_by(rule, "update speed_record set arrangement_id = {current}")
    expect is_refused_by(rule, "update speed_record set exercise_id = 2")
    expect is_refused_by(
      "arrangement_id_matches_pattern",
      """
        update recorded_arrangement set pattern = replace(pattern::text, 'kick', 'ride')::jsonb
        """,
    )
    expect is_refused_by(
      "speed_record_student_id_arrangement_id_fkey",
      "delete from recorded_arrangement",
    )
    expect sam.records() == ["120 earlier", "140 current"]
  })
}

test "a request that would break a constraint is the server's fault, and changes nothing" {
  with_copies((tess, sam) => {
    execute("alter table exercise_copy add check (outcome::text not like '%pad%')")
    expect sam.replace_piece("snare", "pad").status() == 500
    expect sam.plays(1) == "kick hi_hat | snare hi_hat"
    expect not sam.client.get("{sam.path()}/kit").contains("pad")

    // Postgres refuses this too, but here the caller is at fault.
    expect tess.client.post("/exercises", helpers.groove.replace("Groove", `\u0000`)).status()
      == 400
  })
}
