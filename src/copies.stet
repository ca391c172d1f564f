// A student's copies of their teacher's exercises. Each is stored as it's arranged for their kit.
import error
import format
import json { AsText, Json }
import sql { Row }
import server/db { Page, Tx }
import server/http
import server/verbs { Verbs }
import ./access { Bearer, Original, Setup, Teacher, TheirTeacher, Viewer }
import ./api { Paging, Quota }
import ./arrangement { ArrangedBeat, Obstacle, Outcome }
import ./bests { Best }
import ./pattern { Pattern }
import ./score { Score }
import ./turns

pub fn add_routes(edit router: http.Router<Bearer>) {
  router.query("GET /students/:student_id/copies", list_copies)
  router.query("GET /students/:student_id/copies/:exercise_id", show_copy)
  router.with(turns.options, group => {
    group.change("PUT /students/:student_id/copies/:exercise_id", link)
    group.change("DELETE /students/:student_id/copies/:exercise_id", unlink)
  })
}

// ## Reading

data Summary is Json, Row { exercise_id: Int, title: Text, playable: Bool, arrangement_id: Text? }
data SummaryView is Json { summary: format.Flat<Summary>, best: Best? }

fn list_copies(viewer: Viewer, edit tx: Tx, paging: Paging) -> Page<SummaryView> {
  summaries: sql.Rows<Summary> = """
    select exercise_id, title, arrangement_id is not null as playable, arrangement_id
    from {access.copies(viewer)} join {access.linked_exercises(viewer)} on exercise.id = exercise_id
    """
  page = tx.page<Summary>(summaries, "exercise_id", paging.page())
  best_on = bests.by_exercise(viewer, edit tx, page.items.map(summary => summary.exercise_id))
  items = page.items.map(summary => SummaryView {
    summary: format.Flat(summary),
    best: best_on.get(summary.exercise_id),
  })

  Page { items, next: page.next }
}

data Stored is Row {
  title: Text,
  score: AsText<Score>,
  outcome: AsText<Outcome>,
  arrangement_id: Text?,
}

data CopyView is Json {
  exercise_id: Int,
  title: Text,
  playable: Bool,
  arrangement_id: Text?,
  best: Best?,
  beats: List<ArrangedBeat>? = none,
  reason: Text? = none,
  obstacles: List<Obstacle>? = none,
  original: Score,
}

fn show_copy(viewer: Viewer, edit tx: Tx, exercise_id: Int) -> CopyView {
  stored = error.found(tx.one<Stored>("""
    select title, score, outcome, arrangement_id
    from {access.copies(viewer)} join {access.linked_exercises(viewer)} on exercise.id = exercise_id
    where exercise_id = {exercise_id}
    """))
  view = CopyView {
    exercise_id,
    title: stored.title,
    playable: stored.outcome.value is :playable(_),
    arrangement_id: stored.arrangement_id,
    best: bests.on_exercise(viewer, edit tx, exercise_id),
    original: stored.score.value,
  }

  match stored.outcome.value {
    :playable(beats) => CopyView { ..view, beats }
    :loses_essential_notes(obstacles) => CopyView {
      ..view,
      reason: "loses_essential_notes",
      obstacles,
    }
    :loses_every_note => CopyView { ..view, reason: "loses_every_note" }
  }
}

// ## Storing

// All that's stored for a copy comes from one of these.
type Arranged { original: Original, setup: Setup, outcome: Outcome, arrangement_id: Text? }
  claim @outcome == arrangement.arrange(@original.score, @setup.kit, @setup.standing)
  claim (@arrangement_id is not none) == (@outcome is :playable(_))

fn Arranged.of(original: Original, setup: Setup) -> Arranged {
  outcome = arrangement.arrange(original.score, setup.kit, setup.standing)
  arrangement_id = if outcome is :playable(beats) { some(Pattern.of(beats).id()) } else { none }
  Arranged { original, setup, outcome, arrangement_id }
}

fn Arranged.insert(self, edit tx: Tx) {
  viewer = @setup.viewer
  tx.execute("""
    insert into {access.copies_to_write(viewer).under_parent(viewer.student_id)}
      (exercise_id, outcome, arrangement_id, setup_version, score_version)
    values ({@original.id}, {AsText(@outcome)}, {@arrangement_id},
      {@setup.version}, {@original.version})
    """)
}

fn Arranged.update(self, edit tx: Tx) {
  tx.must_change("""
    update {access.copies_to_write(@setup.viewer)}
    set outcome = {AsText(@outcome)}, arrangement_id = {@arrangement_id},
      setup_version = {@setup.version}, score_version = {@original.version}
    where exercise_id = {@original.id}
    """)
}

// ## Linking

// Linking an exercise a second time changes nothing.
fn link(caller: TheirTeacher, edit tx: Tx, exercise_id: Int) {
  original =
    access.original_in(access.own_exercises(caller.teacher).read_only(), edit tx, exercise_id)
  linked = tx.all<Int>("select exercise_id from {access.copies(caller.viewer)}")
  if linked.has(exercise_id) { return }
  Quota.copies_per_student.check_room(linked.size)

  Arranged.of(original, access.setup_of(caller.viewer, edit tx)).insert(edit tx)
}

fn unlink(caller: TheirTeacher, edit tx: Tx, exercise_id: Int) {
  tx.must_change(
    "delete from {access.copies_to_write(caller.viewer)} where exercise_id = {exercise_id}"
  )
}

// ## Rewriting
// Whatever changes a kit, a standing list or an original rewrites the copies in the same
// transaction. A copy is always made from the original, so a note that was dropped comes back when
// there's room for it.

// What a change to a kit or a standing list did to the student's copies, by their exercises' ids.
pub data Impact is Json {
  rearranged: List<Int> = [],  // These can be played, and not as they were before.
  unplayable: List<Int> = [],  // These can't be played, whether or not they could before.
}

data Current is Row { exercise_id: Int, arrangement_id: Text? }

pub fn rewrite_for_setup(viewer: Viewer, edit tx: Tx) -> Impact {
  setup = access.setup_of(viewer, edit tx)
  var impact = Impact {}
  for current in tx.all<Current>(
    "select exercise_id, arrangement_id from {access.copies(viewer)} order by exercise_id"
  ) {
    // Scores can be large, so they're read one at a time.
    original = access.original_in(access.linked_exercises(viewer), edit tx, current.exercise_id)
    arranged = Arranged.of(original, setup)
    arranged.update(edit tx)
    match arranged.arrangement_id {
      some(id) => if id != current.arrangement_id { impact.rearranged.push(current.exercise_id) }
      none => impact.unplayable.push(current.exercise_id)
    }
  }

  impact
}

pub fn rewrite_for_original(teacher: Teacher, edit tx: Tx, exercise_id: Int, holders: [Viewer]) {
  original = access.original_in(access.own_exercises(teacher).read_only(), edit tx, exercise_id)
  for viewer in holders {
    Arranged.of(original, access.setup_of(viewer, edit tx)).update(edit tx)
  }
}
