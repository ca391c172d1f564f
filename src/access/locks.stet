// A caller who may write is only admitted with locks that keep what they read true until the
// commit. The teacher's lock covers their originals and who has copies of them. A student's covers
// their kit, standing list, copies, routines and records. The teacher's is always taken first.
part of access

// Waits for each account's lock in turn, and keeps them until the commit. Fails with 401 if the
// caller's token has been ended by then.
fn lock_and_require_live_token(edit tx: Tx, caller: Bearer, accounts: [Int]) {
  _ = tx.all<Text>("""
    select pg_advisory_xact_lock(hashtextextended(current_schema() || ' account ' || id, 0))::text
    from unnest({accounts}::bigint[]) id
    """)

  // This is a statement of its own, since the last one can't see what was saved while it waited.
  caller.require_live_token_by(query => tx.one<Int>(query))
}

// Locks and returns the teacher's students who have a copy of the exercise. Like any wait for
// locks, it may end in 401.
pub fn lock_holders(author: Author, edit tx: Tx, exercise_id: Int) -> List<Viewer> {
  teacher = author.teacher
  student_ids = tx.all<Int>("""
    select student_id from {studio_copies(teacher)}
    where exercise_id = {exercise_id} order by student_id
    """)
  lock_and_require_live_token(edit tx, author.bearer, student_ids)
  student_ids.map(student_id => Viewer { student_id, teacher_id: teacher.id })
}
