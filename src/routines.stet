// Practice routines: the exercises that a teacher sets a student to play, in order. Whether one is
// playable isn't stored. It's read from the copies, so it can't be out of date.
import error
import json { Json }
import sql { Row }
import server/db { Page, Tx }
import server/http { Created }
import server/row
import server/verbs { Verbs }
import ./access { TheirTeacher, Viewer }
import ./api { Added, Name, Paging, Quota }

pub fn add_routes(edit router: http.Router<Text>) {
  router.query("GET /students/:student_id/routines", list_routines)
  router.change("POST /students/:student_id/routines", add_routine)
  router.change("DELETE /students/:student_id/routines/:id", delete_routine)
}

data Routine is Row { id: Int, title: Text, exercise_ids: List<Int> }

data RoutineView is Json {
  id: Int,
  title: Text,
  exercise_ids: List<Int>,
  playable: Bool,
  blocked_by: List<Int>,  // Its exercises that are unplayable, or no longer linked.
}

fn Routine.view(self, playable_ids: Set<Int>) -> RoutineView {
  claim result.playable == every id in @exercise_ids { playable_ids.has(id) }

  // It's blocked by just those of its exercises that can't be played, and names each once.
  claim every id: Int {
    result.blocked_by.has(id) == (@exercise_ids.has(id) and not playable_ids.has(id))
  }

  claim every id in result.blocked_by { result.blocked_by.count_of(id) == 1 }
  claim result.id == @id and result.title == @title and result.exercise_ids == @exercise_ids

  var blocked_by = List<Int>()
  for id in @exercise_ids {
    if not playable_ids.has(id) { blocked_by.push_unique(id) }
  }

  RoutineView {
    id: @id,
    title: @title,
    exercise_ids: @exercise_ids,
    playable: blocked_by.is_empty(),
    blocked_by,
  }
}

fn list_routines(viewer: Viewer, edit tx: Tx, paging: Paging) -> Page<RoutineView> {
  page = tx.page<Routine>(access.routines(viewer), "id", paging.page())
  playable_ids = Set.of(
    tx.all<Int>("select exercise_id from {access.copies(viewer)} where arrangement_id is not null")
  )
  Page { items: page.items.map(routine => routine.view(playable_ids)), next: page.next }
}

// An exercise may come up more than once.
type ExerciseIds = List<Int> where 1 <= it.size <= 100
data NewRoutine is Json { title: Name, exercise_ids: ExerciseIds }

fn add_routine(caller: TheirTeacher, edit tx: Tx, new: NewRoutine) -> Created<Added> {
  viewer = caller.viewer
  linked = tx.all<Int>("select exercise_id from {access.copies(viewer)}")
  if new.exercise_ids.any(id => not linked.has(id)) {
    fail error.conflict("each exercise has to be linked to the student", code: "not_linked")
  }

  Quota.routines_per_student.check_room(
    row.required(tx.one<Int>("select count(*) from {access.routines(viewer)}"))
  )
  id = access.next_id(viewer, edit tx, :routines)
  tx.execute("""
    insert into {access.routines_to_write(caller).under_parent(viewer.student_id)}
      (id, title, exercise_ids)
    values ({id}, {new.title}, {new.exercise_ids}::bigint[])
    """)
  Created(Added { id })
}

fn delete_routine(caller: TheirTeacher, edit tx: Tx, id: Int) {
  tx.must_change("delete from {access.routines_to_write(caller)} where id = {id}")
}
