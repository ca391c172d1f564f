// A student's best speed on each of their copies. It isn't stored, but is found from the records,
// so it can't be out of date.
import json { Json }
import sql { Row }
import server/db { Tx }
import ./access { Viewer }

pub data Best is Json, Row { record_id: Int, bpm: Int, set_at: Moment }

data Found is Row { exercise_id: Int, best: Best }

// The bests of those exercises that have one. Only a record on the copy's current arrangement
// counts, since any other was set on different notes. Records are numbered under the student's
// lock, so of two that are equally fast, the one with the lower id was set first.
pub fn by_exercise(viewer: Viewer, edit tx: Tx, exercise_ids: [Int]) -> Map<Int, Best> {
  found = tx.all<Found>("""
    select exercise_id, record_id, bpm, set_at
    from {access.copies(viewer)}, lateral (
      select id as record_id, bpm, set_at from {access.records(viewer)}
      where speed_record.exercise_id = exercise_copy.exercise_id
        and speed_record.arrangement_id = exercise_copy.arrangement_id
      order by bpm desc, id limit 1) best
    where exercise_id = any({exercise_ids})
    """)
  Map.of(found, row => (row.exercise_id, row.best))
}

pub fn on_exercise(viewer: Viewer, edit tx: Tx, exercise_id: Int) -> Best? {
  by_exercise(viewer, edit tx, [exercise_id]).get(exercise_id)
}
