// The tables, and the rows of each that a caller may reach.
part of access

// ## Accounts

pub type Accounts {}

Accounts is tables.OfMember {
  name = "account"
  member_column = "id"
}

pub fn own_account(caller: SignedIn<Bearer>) -> sql.Rows<Accounts> {
  Accounts.readable(caller.owner())
}

// The admin's own account is left out, since a stored token would outlast a change of ADMIN_TOKEN.
pub fn accounts_for_admin(admin: Staff<Bearer>) -> sql.Writable<Accounts, sql.Everyone> {
  Accounts.whole().for_staff(admin).where("role <> {Role.admin}")
}

// ## Exercises

pub type Exercises {}

Exercises is tables.Shared {
  name = "exercise"
  fixed = ["teacher_id"]
}

// This is the only way to write an original, and it takes a teacher.
pub fn own_exercises(teacher: Teacher) -> sql.Writable<Exercises, sql.Everyone> {
  Exercises.rows().restrict_to("teacher_id = {teacher.id}")
}

// ## Students

pub type Students {}

Students is tables.Shared {
  name = "student"
  fixed = ["id", "teacher_id"]
}

// Only the admin adds students, so the admin's lock keeps a count of them true.
pub fn students_for_admin(
  admin: Staff<Bearer>,
  edit tx: Tx,
) -> sql.Writable<Students, sql.Everyone> {
  lock_and_require_live_token(edit tx, http.caller_of_staff(admin).id, [admin_id])
  Students.whole().for_staff(admin)
}

fn students_of(teacher: Teacher) -> sql.Writable<Students, sql.Everyone> {
  Students.rows().where("teacher_id = {teacher.id}")
}

pub data StudentName is Json, Row { id: Int, name: Text }

pub fn student_names(teacher: Teacher) -> sql.Rows<StudentName> {
  Accounts.whole().any_owner_read<StudentName>(
    "id in (select student.id from {students_of(teacher)})"
  )
}

// A viewer reaches this one student, and the rows that are under them.
fn student_of(viewer: Viewer) -> sql.Writable<Students, sql.Everyone> {
  Students.rows().where("id = {viewer.student_id}")
}

pub fn kit_to_write(student: TheStudent) -> sql.Writable<Students, sql.Everyone> {
  student_of(student.viewer)
}

pub fn standing_list_to_write(caller: TheirTeacher) -> sql.Writable<Students, sql.Everyone> {
  student_of(caller.viewer)
}

// ## Copies

pub type Copies {}

Copies is tables.OfParent {
  Parent = Students
  name = "exercise_copy"
  parent_column = "student_id"
}

pub fn copies(viewer: Viewer) -> sql.Rows<Copies> {
  Copies.under(student_of(viewer).as_parents()).readable()
}

// Either party's change can rewrite a copy. package.stet lets only copies.stet call this.
pub fn copies_to_write(viewer: Viewer) -> sql.Writable<Copies, sql.Children> {
  Copies.under(student_of(viewer).as_parents()).writable()
}

// The originals that the student has copies of.
pub fn linked_exercises(viewer: Viewer) -> sql.Rows<Exercises> {
  Exercises.rows()
    .where("id in (select exercise_copy.exercise_id from {copies(viewer)})")
    .read_only()
}

// The copies of all of the teacher's students.
pub fn studio_copies(teacher: Teacher) -> sql.Rows<Copies> {
  Copies.under(students_of(teacher).as_parents()).readable()
}

// ## Routines

pub type Routines {}

Routines is tables.OfParent {
  Parent = Students
  name = "routine"
  parent_column = "student_id"
}

pub fn routines(viewer: Viewer) -> sql.Rows<Routines> {
  Routines.under(student_of(viewer).as_parents()).readable()
}

pub fn routines_to_write(caller: TheirTeacher) -> sql.Writable<Routines, sql.Children> {
  Routines.under(student_of(caller.viewer).as_parents()).writable()
}

// ## Speed records, and the arrangements that they were set on

pub type Records {}

Records is tables.OfParent {
  Parent = Students
  name = "speed_record"
  parent_column = "student_id"
  fixed = ["exercise_id", "arrangement_id"]
  mentions = ["arrangement_id"]
}

pub type Arrangements {}

Arrangements is tables.OfParent {
  Parent = Students
  name = "recorded_arrangement"
  parent_column = "student_id"
  fixed = ["id", "pattern"]
}

pub fn records(viewer: Viewer) -> sql.Rows<Records> {
  Records.under(student_of(viewer).as_parents()).readable()
}

pub fn own_records(student: TheStudent) -> sql.Writable<Records, sql.Children> {
  Records.under(student_of(student.viewer).as_parents()).writable()
}

pub fn arrangements(viewer: Viewer) -> sql.Rows<Arrangements> {
  Arrangements.under(student_of(viewer).as_parents()).readable()
}

pub fn own_arrangements(student: TheStudent) -> sql.Writable<Arrangements, sql.Children> {
  Arrangements.under(student_of(student.viewer).as_parents()).writable()
}
