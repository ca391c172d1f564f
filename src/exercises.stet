// A teacher's original exercises.
import error
import json { AsText, Json }
import sql { Row }
import server/db { Page, Tx }
import server/http { Created }
import server/row
import server/verbs { Verbs }
import ./access { Author, Bearer, Teacher }
import ./api { Added, Name, Paging, Quota }
import ./copies
import ./score { Score }
import ./turns { Scheduler }

// These take a score, so main names them to the scheduler.
const route_to_add = "POST /exercises"
const route_to_revise = "PUT /exercises/:id"
pub const uploads: List<Text> = [route_to_add, route_to_revise]

pub fn add_routes(edit router: http.Router<Bearer>, scheduler: Scheduler) {
  router.read("GET /exercises", list_exercises)
  router.query("GET /exercises/:id", show_exercise)
  scheduler.add_upload(edit router, route_to_add, add_exercise)
  scheduler.add_upload(edit router, route_to_revise, revise_exercise)
}

data Summary is Json, Row { id: Int, title: Text }

fn list_exercises(teacher: Teacher, paging: Paging) -> Page<Summary> {
  db.page<Summary>(access.own_exercises(teacher), "id", paging.page())
}

data Exercise is Json, Row { id: Int, title: Text, score: AsText<Score> }

fn show_exercise(teacher: Teacher, edit tx: Tx, id: Int) -> Exercise {
  error.found(tx.find<Exercise>(access.own_exercises(teacher), id))
}

data Draft is Json { title: Name, score: Score }

fn add_exercise(author: Author, edit tx: Tx, draft: Draft) -> Created<Added> {
  teacher = author.teacher
  exercises = access.own_exercises(teacher)
  Quota.exercises_per_teacher.check_room(
    row.required(tx.one<Int>("select count(*) from {exercises}"))
  )
  id = row.required(tx.execute_one<Int>("""
    insert into {exercises} (teacher_id, title, score)
    values ({teacher.id}, {draft.title}, {AsText(draft.score)}) returning id
    """))
  Created(Added { id })
}

fn revise_exercise(author: Author, edit tx: Tx, id: Int, draft: Draft) {
  teacher = author.teacher

  // The students are locked first, since one who's setting a record waits for the exercise's row.
  holders = access.lock_holders(author, edit tx, id)
  tx.must_change("""
    update {access.own_exercises(teacher)}
    set title = {draft.title}, score = {AsText(draft.score)}, score_version = score_version + 1
    where id = {id}
    """)
  copies.rewrite_for_original(teacher, edit tx, id, holders)
}
