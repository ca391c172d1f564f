// A handler takes one of these first, and only runs once its `admit` has let the caller in.
part of access

spec fn is_account(caller: SignedIn<Bearer>, id: Int) -> Bool { caller.id.account_id == id }

fn teacher_of(caller: SignedIn<Bearer>) -> Teacher {
  if caller.role != Int(Role.teacher) { fail error.forbidden("only a teacher may do that") }
  Teacher { id: caller.id.account_id }
}

pub check Teacher { pub readonly id: Int }

pub Teacher is verbs.Caller<Bearer> {
  checks = ["teacher"]
  may_write = false

  fn admit(take by: SignedIn<Bearer>, _given: (), edit _tx: verbs.NoDatabase) -> Teacher {
    claim if succeeds { by.role == Int(Role.teacher) and is_account(by, result.id) }

    teacher_of(by)
  }
}

// A teacher who holds their lock.
pub check Author { pub readonly teacher: Teacher, bearer: Bearer }

pub Author is verbs.Caller<Bearer> {
  checks = ["teacher"]

  fn admit(take by: SignedIn<Bearer>, _given: (), edit tx: Tx) -> Author {
    claim if succeeds {
      by.role == Int(Role.teacher) and is_account(by, result.teacher.id)
    }

    teacher = teacher_of(by)
    lock_and_require_live_token(edit tx, by.id, [teacher.id])
    Author { teacher, bearer: by.id }
  }
}

// The student whom the path names, or their teacher. Anyone else gets 404.
pub check Viewer { pub readonly student_id: Int, teacher_id: Int }

pub data AboutStudent { student_id: Int }

fn find_teacher_id(edit tx: Tx, student_id: Int) -> Int {
  error.found(tx.one<Int>("select teacher_id from {Students.rows()} where id = {student_id}"))
}

fn viewer_of(caller: SignedIn<Bearer>, student_id: Int, edit tx: Tx) -> Viewer {
  me = caller.id.account_id
  teacher_id = find_teacher_id(edit tx, student_id)
  if me != student_id and me != teacher_id { fail error.not_found() }
  Viewer { student_id, teacher_id }
}

pub Viewer is verbs.Caller<Bearer> {
  checks = ["student or their teacher"]
  may_write = false

  fn admit(take by: SignedIn<Bearer>, given: AboutStudent, edit tx: Tx) -> Viewer {
    claim if succeeds {
      result.student_id == given.student_id
        and find_teacher_id(student_id: given.student_id) returned result.teacher_id
        and (is_account(by, result.student_id) or is_account(by, result.teacher_id))
    }

    viewer_of(by, given.student_id, edit tx)
  }
}

pub check TheStudent { pub readonly viewer: Viewer }

pub TheStudent is verbs.Caller<Bearer> {
  checks = ["student or their teacher", "student"]

  fn admit(take by: SignedIn<Bearer>, given: AboutStudent, edit tx: Tx) -> TheStudent {
    claim if succeeds {
      result.viewer.student_id == given.student_id and is_account(by, given.student_id)
    }

    viewer = viewer_of(by, given.student_id, edit tx)
    if by.id.account_id != viewer.student_id {
      fail error.forbidden("only the student may do that")
    }

    lock_and_require_live_token(edit tx, by.id, [viewer.student_id])
    TheStudent { viewer }
  }
}

pub check TheirTeacher { pub readonly viewer: Viewer, pub readonly teacher: Teacher }

pub TheirTeacher is verbs.Caller<Bearer> {
  checks = ["student or their teacher", "teacher"]

  fn admit(take by: SignedIn<Bearer>, given: AboutStudent, edit tx: Tx) -> TheirTeacher {
    claim if succeeds {
      result.viewer.student_id == given.student_id
        and find_teacher_id(student_id: given.student_id) returned result.viewer.teacher_id
        and is_account(by, result.viewer.teacher_id)
        and is_account(by, result.teacher.id)
    }

    viewer = viewer_of(by, given.student_id, edit tx)
    if by.id.account_id != viewer.teacher_id {
      fail error.forbidden("only the teacher may do that")
    }

    lock_and_require_live_token(edit tx, by.id, [viewer.teacher_id, viewer.student_id])
    TheirTeacher { viewer, teacher: Teacher { id: viewer.teacher_id } }
  }
}
