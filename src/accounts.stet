// The admin adds accounts, and hands out their tokens.
import error
import json { AsText, Json }
import sql { Row }
import server/auth
import server/db { Page, Tx }
import server/http { Created, SignedIn, Staff }
import server/row
import server/verbs { Verbs }
import ./access { Bearer, Role, Teacher }
import ./api { Added, Name, Paging, Quota }
import ./kit { Kit }

pub fn add_routes(edit router: http.Router<Bearer>) {
  router.read("GET /me", show_own_account)
  router.change("POST /teachers", add_teacher)
  router.change("POST /students", add_student)
  router.read("GET /students", list_students)

  // A token is never stored, so a retry can't be sent the same one. It gets a new one.
  router.change("POST /accounts/:id/token", replace_token, key: :ignored)
}

data Account is Json, Row { id: Int, name: Text, role: Role }

fn show_own_account(caller: SignedIn<Bearer>) -> Account {
  row.required(db.one<Account>("select id, name, role from {access.own_account(caller)}"))
}

data NewTeacher is Json { name: Name }

fn add_teacher(admin: Staff<Bearer>, edit tx: Tx, new: NewTeacher) -> Created<Added> {
  Created(Added { id: add_account(admin, edit tx, new.name, :teacher) })
}

data NewStudent is Json { name: Name, teacher_id: Int }

fn add_student(admin: Staff<Bearer>, edit tx: Tx, new: NewStudent) -> Created<Added> {
  teacher = tx.find<Account>(access.accounts_for_admin(admin), new.teacher_id)
  if teacher?.role != :teacher { fail error.not_found("there's no such teacher") }

  students = access.students_for_admin(admin, edit tx)
  Quota.students_per_teacher.check_room(
    row.required(tx.one<Int>("select count(*) from {students} where teacher_id = {new.teacher_id}"))
  )

  id = add_account(admin, edit tx, new.name, :student)
  tx.execute("""
    insert into {students} (id, teacher_id, kit) values ({id}, {new.teacher_id}, {AsText(Kit.full())})
    """)
  Created(Added { id })
}

// `unplayable` counts the student's linked exercises that can't be played.
data StudentSummary is Json, Row { id: Int, name: Text, unplayable: Int }

fn list_students(teacher: Teacher, paging: Paging) -> Page<StudentSummary> {
  summaries: sql.Rows<StudentSummary> = """
    select id, name, (
      select count(*) from {access.studio_copies(teacher)}
      where exercise_copy.student_id = named.id and exercise_copy.arrangement_id is null
    ) as unplayable
    from {access.student_names(teacher)} named
    """
  db.page<StudentSummary>(summaries, "id", paging.page())
}

fn add_account(admin: Staff<Bearer>, edit tx: Tx, name: Name, role: Role) -> Int {
  row.required(tx.execute_one<Int>("""
    insert into {access.accounts_for_admin(admin)} (name, role) values ({name}, {role})
    returning id
    """))
}

// The account's last token stops working.
fn replace_token(admin: Staff<Bearer>, edit tx: Tx, id: Int) -> http.Response {
  token = auth.new_token()
  tx.must_change(
    "update {access.accounts_for_admin(admin)} set token_hash = {token.hash} where id = {id}"
  )
  http.json_with_token(201, "token", token)
}
