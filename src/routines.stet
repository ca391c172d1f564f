// Practice routines: the exercises that a teacher sets a student to play, in order. Whether one is
// playable, and how fast, isn't stored. It's read from the copies and their bests, so it can't be
// out of date.
import error
import json { Json }
import sql { Row }
import server/db { Page, Tx }
import server/http { Created }
import server/row
import server/verbs { Verbs }
import ./access { Bearer, TheirTeacher, Viewer }
import ./api { Added, Name, Paging, Quota }
import ./bests { Best }
import ./turns

pub fn add_routes(edit router: http.Router<Bearer>) {
  router.query("GET /students/:student_id/routines", list_routines)
  router.with(turns.options, group => {
    group.change("POST /students/:student_id/routines", add_routine)
    group.change("DELETE /students/:student_id/routines/:id", delete_routine)
  })
}

data Routine is Row { id: Int, title: Text, exercise_ids: List<Int> }

data RoutineView is Json {
  id: Int,
  title: Text,
  exercise_ids: List<Int>,
  playable: Bool,
  blocked_by: List<Int>,  // Its exercises that are unplayable, or no longer linked.
  bpm: Int?,              // The speed at which the student can play the whole of it.
}

fn Routine.view(self, playable_ids: Set<Int>, best_on: Map<Int, Best>) -> RoutineView {
  claim result.playable == every id in @exercise_ids { playable_ids.has(id) }

  // It's blocked by just those of its exercises that can't be played, and names each once.
  claim every id: Int {
    result.blocked_by.has(id) == (@exercise_ids.has(id) and not playable_ids.has(id))
  }

  claim every id in result.blocked_by { result.blocked_by.count_of(id) == 1 }
  claim result.id == @id and result.title == @title and result.exercise_ids == @exercise_ids

  // It has a speed just when each of its exercises has a best. That's one of those bests, and is
  // never above any of them.
  claim (result.bpm is not none)
    == (not @exercise_ids.is_empty() and every id in @exercise_ids { best_on.has(id) })
  claim if result.bpm is some(bpm) {
    (any id in @exercise_ids { best_on.get(id) is some(best) and bpm == best.bpm })
      and every id in @exercise_ids { best_on.get(id) is some(best) and bpm <= best.bpm }
  }

  var blocked_by = List<Int>()
  for id in @exercise_ids {
    if not playable_ids.has(id) { blocked_by.push_unique(id) }
  }

  RoutineView {
    id: @id,
    title: @title,
    exercise_ids: @exercise_ids,
    playable: blocked_by.is_empty(),
    blocked_by,
    bpm: @speed(best_on),
  }
}

fn Routine.speed(self, best_on: Map<Int, Best>) -> Int? {
  var speeds = List<Int>()
  for id in @exercise_ids { speeds.push((try best_on.get(id)).bpm) }
  speeds.min()
}

fn list_routines(viewer: Viewer, edit tx: Tx, paging: Paging) -> Page<RoutineView> {
  page = tx.page<Routine>(access.routines(viewer), "id", paging.page())
  playable_ids = Set.of(
    tx.all<Int>("select exercise_id from {access.copies(viewer)} where arrangement_id is not null")
  )
  best_on = bests.by_exercise(viewer, edit tx, playable_ids.keys())
  Page { items: page.items.map(routine => routine.view(playable_ids, best_on)), next: page.next }
}

// An exercise may come up more than once.
type ExerciseIds = List<Int> where 1 <= it.size <= 100
data NewRoutine is Json { title: Name, exercise_ids: ExerciseIds }

fn add_routine(caller: TheirTeacher, edit tx: Tx, new: NewRoutine) -> Created<Added> {
  viewer = caller.viewer
  linked = tx.all<Int>("select exercise_id from {access.copies(viewer)}")
  if new.exercise_ids.any(id => not linked.has(id)) {
    fail error.conflict("each exercise has to be linked to the student", code: "not_linked")
  }

  Quota.routines_per_student.check_room(
    row.required(tx.one<Int>("select count(*) from {access.routines(viewer)}"))
  )
  id = access.next_id(viewer, edit tx, :routines)
  tx.execute("""
    insert into {access.routines_to_write(caller).under_parent(viewer.student_id)}
      (id, title, exercise_ids)
    values ({id}, {new.title}, {new.exercise_ids}::bigint[])
    """)
  Created(Added { id })
}

fn delete_routine(caller: TheirTeacher, edit tx: Tx, id: Int) {
  tx.must_change("delete from {access.routines_to_write(caller)} where id = {id}")
}
