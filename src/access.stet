// Who is calling, and which rows they may reach. A statement takes each table from one of these
// functions, so a handler can't forget whose the rows are.
//
// A caller who may write is only admitted with locks that keep what they read true until the
// commit. The teacher's lock covers their originals and who has copies of them. A student's covers
// their kit, standing list, copies, routines and records. The teacher's is always taken first.
// Each wait for locks ends with another look at the caller's token.

import error
import json { AsText, Json }
import keys
import sql { Row }
import server/auth
import server/db { Tx }
import server/http { SignedIn, Staff }
import server/row
import server/tables
import server/verbs
import ./kit { Kit }
import ./score { Score, StandingList }

// ## Callers

// In order of rank, since the library knows a role by its number.
pub type Role = student | teacher | admin
pub Role is Json
pub Role is Row

// The first migration adds this account.
const admin_id = 1

data TokenOwner is Row { id: Int, role: Role }

// Whoever sent a request. The admin's token is a setting, so it has no hash.
pub type Bearer { pub readonly account_id: Int, pub readonly studio_id: Int, token_hash: [u8; 32]? }

pub fn Bearer.is_admin(self) -> Bool { @account_id == admin_id }

// The library knows a caller by this, so an idempotency key outlasts a token.
fn account_name(bearer: Bearer) -> Text { "{bearer.account_id}" }

pub fn sign_in(request: http.SignInRequest, admin_token: keys.Key) -> auth.SignIn<Bearer> {
  proof = auth.verify_key("ADMIN_TOKEN", request.bearer(), admin_token) catch e {
    return auth.key_unavailable(e)
  }

  if proof is not none {
    admin = Bearer { account_id: admin_id, studio_id: admin_id, token_hash: none }
    return auth.by_proof_lookup_with_id(proof, _ => :found(admin, Int(Role.admin)), account_name)
  }

  // A busy server gives each studio a share of its requests, however many students that has.
  auth.by_hash_with_id(request.bearer(), find_bearer, account_name)
    .limit_by_tenant(bearer => "studio {bearer.studio_id}")
}

fn find_bearer(take hash: [u8; 32]) -> auth.LookupResult<Bearer> {
  owner = Accounts.whole().find_by_token<TokenOwner>("token_hash", hash) else return :unknown
  bearer = Bearer { account_id: owner.id, studio_id: studio_of(owner.id), token_hash: hash }
  :found(bearer, Int(owner.role))
}

spec fn is_account(caller: SignedIn<Bearer>, id: Int) -> Bool { caller.id.account_id == id }

fn token_ended() -> error.Error { error.new(401, "the token has been ended") }

// A request signs in before its body arrives, and may then wait for minutes.
pub fn Bearer.require_live_token(self) {
  hash = @token_hash else return
  if Accounts.whole().find_by_token<TokenOwner>("token_hash", hash) is none { fail token_ended() }
}

// Waits for each account's lock in turn, and keeps them until the commit. Fails with 401 if the
// caller's token has been ended by then.
fn lock(edit tx: Tx, by: SignedIn<Bearer>, accounts: [Int]) {
  _ = tx.all<Text>("""
    select pg_advisory_xact_lock(hashtextextended(current_schema() || ' account ' || id, 0))::text
    from unnest({accounts}::bigint[]) id
    """)

  // This is a statement of its own, since the last one can't see what was saved while it waited.
  hash = by.id.token_hash else return
  if tx.one<Int>("select id from {own_account(by)} where token_hash = {hash}") is none {
    fail token_ended()
  }
}

pub fn teacher_of(caller: SignedIn<Bearer>) -> Teacher {
  if caller.role != Int(Role.teacher) { fail error.forbidden("only a teacher may do that") }
  Teacher { id: caller.id.account_id }
}

pub check Teacher { pub readonly id: Int }

pub Teacher is verbs.Caller<Bearer> {
  checks = ["teacher"]
  may_write = false

  fn admit(take by: SignedIn<Bearer>, _given: (), edit _tx: verbs.NoDatabase) -> Teacher {
    claim if succeeds { by.role == Int(Role.teacher) and is_account(by, result.id) }

    teacher_of(by)
  }
}

// A teacher who holds their lock.
pub check Author { pub readonly teacher: Teacher, by: SignedIn<Bearer> }

pub Author is verbs.Caller<Bearer> {
  checks = ["teacher"]

  fn admit(take by: SignedIn<Bearer>, _given: (), edit tx: Tx) -> Author {
    claim if succeeds {
      by.role == Int(Role.teacher) and is_account(by, result.teacher.id)
    }

    teacher = teacher_of(by)
    lock(edit tx, by, [teacher.id])
    Author { teacher, by }
  }
}

// The student whom the path names, or their teacher. Anyone else gets 404.
pub check Viewer { pub readonly student_id: Int, teacher_id: Int }

pub data AboutStudent { student_id: Int }

fn find_teacher_id(edit tx: Tx, student_id: Int) -> Int {
  error.found(tx.one<Int>("select teacher_id from {Students.rows()} where id = {student_id}"))
}

fn viewer_of(caller: SignedIn<Bearer>, student_id: Int, edit tx: Tx) -> Viewer {
  me = caller.id.account_id
  teacher_id = find_teacher_id(edit tx, student_id)
  if me != student_id and me != teacher_id { fail error.not_found() }
  Viewer { student_id, teacher_id }
}

pub Viewer is verbs.Caller<Bearer> {
  checks = ["student or their teacher"]
  may_write = false

  fn admit(take by: SignedIn<Bearer>, given: AboutStudent, edit tx: Tx) -> Viewer {
    claim if succeeds {
      result.student_id == given.student_id
        and find_teacher_id(student_id: given.student_id) returned result.teacher_id
        and (is_account(by, result.student_id) or is_account(by, result.teacher_id))
    }

    viewer_of(by, given.student_id, edit tx)
  }
}

pub check TheStudent { pub readonly viewer: Viewer }

pub TheStudent is verbs.Caller<Bearer> {
  checks = ["student or their teacher", "student"]

  fn admit(take by: SignedIn<Bearer>, given: AboutStudent, edit tx: Tx) -> TheStudent {
    claim if succeeds {
      result.viewer.student_id == given.student_id and is_account(by, given.student_id)
    }

    viewer = viewer_of(by, given.student_id, edit tx)
    if by.id.account_id != viewer.student_id {
      fail error.forbidden("only the student may do that")
    }

    lock(edit tx, by, [viewer.student_id])
    TheStudent { viewer }
  }
}

pub check TheirTeacher { pub readonly viewer: Viewer, pub readonly teacher: Teacher }

pub TheirTeacher is verbs.Caller<Bearer> {
  checks = ["student or their teacher", "teacher"]

  fn admit(take by: SignedIn<Bearer>, given: AboutStudent, edit tx: Tx) -> TheirTeacher {
    claim if succeeds {
      result.viewer.student_id == given.student_id
        and find_teacher_id(student_id: given.student_id) returned result.viewer.teacher_id
        and is_account(by, result.viewer.teacher_id)
        and is_account(by, result.teacher.id)
    }

    viewer = viewer_of(by, given.student_id, edit tx)
    if by.id.account_id != viewer.teacher_id {
      fail error.forbidden("only the teacher may do that")
    }

    lock(edit tx, by, [viewer.teacher_id, viewer.student_id])
    TheirTeacher { viewer, teacher: Teacher { id: viewer.teacher_id } }
  }
}

// ## Accounts

pub type Accounts {}

Accounts is tables.OfMember {
  name = "account"
  member_column = "id"
}

pub fn own_account(caller: SignedIn<Bearer>) -> sql.Rows<Accounts> {
  Accounts.readable(caller.owner())
}

// The admin's own account is left out, since a stored token would outlast a change of ADMIN_TOKEN.
pub fn accounts_for_admin(admin: Staff<Bearer>) -> sql.Writable<Accounts, sql.Everyone> {
  Accounts.whole().for_staff(admin).where("role <> {Role.admin}")
}

// ## Exercises

pub type Exercises {}

Exercises is tables.Shared {
  name = "exercise"
  fixed = ["teacher_id"]
}

// This is the only way to write an original, and it takes a teacher.
pub fn own_exercises(teacher: Teacher) -> sql.Writable<Exercises, sql.Everyone> {
  Exercises.rows().restrict_to("teacher_id = {teacher.id}")
}

// An original as it was read. Only this module makes one, so its version belongs to its score.
pub check Original { pub readonly id: Int, pub readonly score: Score, pub readonly version: Int }

data ScoreRow is Row { score: AsText<Score>, score_version: Int }

// Fails with 404 unless it's one of these exercises.
pub fn original_in(exercises: sql.Rows<Exercises>, edit tx: Tx, id: Int) -> Original {
  found =
    error.found(tx.one<ScoreRow>("select score, score_version from {exercises} where id = {id}"))
  Original { id, score: found.score.value, version: found.score_version }
}

// ## Students

pub type Students {}

Students is tables.Shared {
  name = "student"
  fixed = ["id", "teacher_id"]
}

// A studio is a teacher and their students, and has the teacher's id.
fn studio_of(id: Int) -> Int {
  db.one<Int>("select teacher_id from {Students.rows()} where id = {id}") else id
}

// Only the admin adds students, so the admin's lock keeps a count of them true.
pub fn students_for_admin(
  admin: Staff<Bearer>,
  edit tx: Tx,
) -> sql.Writable<Students, sql.Everyone> {
  lock(edit tx, http.caller_of_staff(admin), [admin_id])
  Students.whole().for_staff(admin)
}

fn students_of(teacher: Teacher) -> sql.Writable<Students, sql.Everyone> {
  Students.rows().where("teacher_id = {teacher.id}")
}

pub data StudentName is Json, Row { id: Int, name: Text }

pub fn student_names(teacher: Teacher) -> sql.Rows<StudentName> {
  Accounts.whole().any_owner_read<StudentName>(
    "id in (select student.id from {students_of(teacher)})"
  )
}

// A viewer reaches this one student, and the rows that are under them.
fn student_of(viewer: Viewer) -> sql.Writable<Students, sql.Everyone> {
  Students.rows().where("id = {viewer.student_id}")
}

// A student's kit and standing list as they were read. The two share a version, which is the column
// kit_version, and in a copy setup_version. Only this module makes one, so its version belongs to
// its contents.
pub check Setup {
  pub readonly viewer: Viewer,
  pub readonly kit: Kit,
  pub readonly standing: StandingList,
  pub readonly version: Int,
}

data KitRow is Row { kit: AsText<Kit>, standing_list: AsText<StandingList>, kit_version: Int }

pub fn setup_of(viewer: Viewer, edit tx: Tx) -> Setup {
  found =
    row.required(tx.one<KitRow>("select kit, standing_list, kit_version from {student_of(viewer)}"))
  Setup {
    viewer,
    kit: found.kit.value,
    standing: found.standing_list.value,
    version: found.kit_version,
  }
}

pub fn own_student(student: TheStudent) -> sql.Writable<Students, sql.Everyone> {
  student_of(student.viewer)
}

pub fn standing_list_to_write(caller: TheirTeacher) -> sql.Writable<Students, sql.Everyone> {
  student_of(caller.viewer)
}

// ## Copies

pub type Copies {}

Copies is tables.OfParent {
  Parent = Students
  name = "exercise_copy"
  parent_column = "student_id"
}

pub fn copies(viewer: Viewer) -> sql.Rows<Copies> {
  Copies.under(student_of(viewer).as_parents()).readable()
}

// Either party's change can rewrite a copy. package.stet lets only copies.stet call this.
pub fn copies_to_write(viewer: Viewer) -> sql.Writable<Copies, sql.Children> {
  Copies.under(student_of(viewer).as_parents()).writable()
}

// The originals that the student has copies of.
pub fn linked_exercises(viewer: Viewer) -> sql.Rows<Exercises> {
  Exercises.rows()
    .where("id in (select exercise_copy.exercise_id from {copies(viewer)})")
    .read_only()
}

// The copies of all of the teacher's students.
pub fn studio_copies(teacher: Teacher) -> sql.Rows<Copies> {
  Copies.under(students_of(teacher).as_parents()).readable()
}

// Locks and returns the teacher's students who have a copy of the exercise.
pub fn lock_holders(author: Author, edit tx: Tx, exercise_id: Int) -> List<Viewer> {
  teacher = author.teacher
  student_ids = tx.all<Int>("""
    select student_id from {studio_copies(teacher)}
    where exercise_id = {exercise_id} order by student_id
    """)
  lock(edit tx, author.by, student_ids)
  student_ids.map(student_id => Viewer { student_id, teacher_id: teacher.id })
}

// ## The ids of a student's routines and records

type Counters {}

Counters is tables.OfParent {
  Parent = Students
  name = "id_counter"
  parent_column = "student_id"
}

pub type Series = routines | records
pub Series is Row

// An id is never given out again, so a repeated delete can't remove a newer row.
pub fn next_id(viewer: Viewer, edit tx: Tx, series: Series) -> Int {
  counters = Counters.under(student_of(viewer).as_parents()).writable()
  tx.execute("""
    insert into {counters.under_parent(viewer.student_id)} (series, last_id) values ({series}, 0)
    on conflict (student_id, series) do nothing
    """)
  row.required(
    tx.execute_one<Int>(
      "update {counters} set last_id = last_id + 1 where series = {series} returning last_id"
    )
  )
}

// ## Routines

pub type Routines {}

Routines is tables.OfParent {
  Parent = Students
  name = "routine"
  parent_column = "student_id"
}

pub fn routines(viewer: Viewer) -> sql.Rows<Routines> {
  Routines.under(student_of(viewer).as_parents()).readable()
}

pub fn routines_to_write(caller: TheirTeacher) -> sql.Writable<Routines, sql.Children> {
  Routines.under(student_of(caller.viewer).as_parents()).writable()
}

// ## Speed records, and the arrangements that they were set on

pub type Records {}

Records is tables.OfParent {
  Parent = Students
  name = "speed_record"
  parent_column = "student_id"
  fixed = ["exercise_id", "arrangement_id"]
  mentions = ["arrangement_id"]
}

pub type Arrangements {}

Arrangements is tables.OfParent {
  Parent = Students
  name = "recorded_arrangement"
  parent_column = "student_id"
  fixed = ["id", "pattern"]
}

pub fn records(viewer: Viewer) -> sql.Rows<Records> {
  Records.under(student_of(viewer).as_parents()).readable()
}

pub fn own_records(student: TheStudent) -> sql.Writable<Records, sql.Children> {
  Records.under(student_of(student.viewer).as_parents()).writable()
}

pub fn arrangements(viewer: Viewer) -> sql.Rows<Arrangements> {
  Arrangements.under(student_of(viewer).as_parents()).readable()
}

pub fn own_arrangements(student: TheStudent) -> sql.Writable<Arrangements, sql.Children> {
  Arrangements.under(student_of(student.viewer).as_parents()).writable()
}
