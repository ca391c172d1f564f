// Speed records. Each stays with the arrangement that it was set on, and is current only while the
// student's copy has that arrangement.
import error
import json { AsText, Json }
import sql { Row }
import server/db { Page, Tx }
import server/http { Created }
import server/row
import server/verbs { Verbs }
import ./access { Bearer, TheStudent, Viewer }
import ./api { Paging, Quota }
import ./arrangement { Outcome }
import ./bests
import ./pattern { Pattern }
import ./turns

pub fn add_routes(edit router: http.Router<Bearer>) {
  router.query("GET /students/:student_id/records", list_records)
  router.query("GET /students/:student_id/arrangements/:id", show_arrangement)
  router.with(turns.options, group => {
    group.change("POST /students/:student_id/records", add_record)
    group.change("DELETE /students/:student_id/records/:id", delete_record)
  })
}

type ArrangementAge = current | earlier
ArrangementAge is Row

data Record is Json, Row {
  id: Int,
  exercise_id: Int,
  bpm: Int,
  set_at: Moment,
  arrangement_id: Text,
  arrangement: ArrangementAge,
}

data Filter is http.Query { exercise_id: Int? = none }

fn list_records(viewer: Viewer, edit tx: Tx, filter: Filter, paging: Paging) -> Page<Record> {
  var records: sql.Rows<Record> = """
    select id, exercise_id, bpm, set_at, speed_record.arrangement_id,
      case when speed_record.arrangement_id = exercise_copy.arrangement_id
        then 'current' else 'earlier' end as arrangement
    from {access.records(viewer)} left join {access.copies(viewer)} using (exercise_id)
    """
  if filter.exercise_id is some(id) { records = records.where("exercise_id = {id}") }
  tx.page<Record>(records, "id", paging.page())
}

type Bpm = Int where 1 <= it <= 5_000

// The student says which arrangement they played, in case the copy was rewritten in the meantime.
data NewRecord is Json { exercise_id: Int, arrangement_id: Text, bpm: Bpm }

data AddedRecord is Json { id: Int, is_best: Bool }

fn add_record(student: TheStudent, edit tx: Tx, new: NewRecord) -> Created<AddedRecord> {
  viewer = student.viewer
  outcome = error.found(
    tx.one<AsText<Outcome>>(
      "select outcome from {access.copies(viewer)} where exercise_id = {new.exercise_id}"
    )
  )
  :playable(beats) =
    outcome.value else fail error.conflict("the exercise is unplayable", code: "unplayable")
  played = Pattern.of(beats)
  if played.id() != new.arrangement_id {
    fail error.conflict(
      "that isn't the exercise's current arrangement",
      code: "arrangement_changed",
    )
  }

  Quota.records_per_student.check_room(
    row.required(tx.one<Int>("select count(*) from {access.records(viewer)}"))
  )
  tx.execute("""
    insert into {access.own_arrangements(student).under_parent(viewer.student_id)} (id, pattern)
    values ({new.arrangement_id}, {AsText(played)}) on conflict (student_id, id) do nothing
    """)
  id = access.next_id(viewer, edit tx, :records)
  tx.execute("""
    insert into {access.own_records(student).under_parent(viewer.student_id)}
      (id, exercise_id, arrangement_id, bpm)
    values ({id}, {new.exercise_id}, {new.arrangement_id}, {new.bpm})
    """)
  best = bests.on_exercise(viewer, edit tx, new.exercise_id)
  Created(AddedRecord { id, is_best: best?.record_id == id })
}

// An arrangement is kept for as long as it has a record.
fn delete_record(student: TheStudent, edit tx: Tx, id: Int) {
  arrangement_id = error.found(
    tx.execute_one<Text>(
      "delete from {access.own_records(student)} where id = {id} returning arrangement_id"
    )
  )
  other = tx.one<Int>(
    "select id from {access.records(student.viewer)} where arrangement_id = {arrangement_id} limit 1"
  )
  if other is none {
    tx.must_change("delete from {access.own_arrangements(student)} where id = {arrangement_id}")
  }
}

fn show_arrangement(viewer: Viewer, edit tx: Tx, id: Str) -> Pattern {
  error.found(
    tx.one<AsText<Pattern>>("select pattern from {access.arrangements(viewer)} where id = {id}")
  ).value
}
