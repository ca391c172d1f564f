// The admin adds accounts, and hands out their tokens.
import json { Json }
import sql { Row }
import server/auth
import server/db { Tx }
import server/http { Created, SignedIn, Staff }
import server/row
import server/verbs { Verbs }
import ./access { Role }
import ./api { Added, Name }

pub fn add_routes(edit router: http.Router<Text>) {
  router.read("GET /me", show_own_account)
  router.change("POST /teachers", add_teacher)

  // A token is never stored, so a retry can't be sent the same one. It gets a new one.
  router.change("POST /accounts/:id/token", replace_token, key: :ignored)
}

data Account is Json, Row { id: Int, name: Text, role: Role }

fn show_own_account(caller: SignedIn<Text>) -> Account {
  row.required(db.one<Account>("select id, name, role from {access.own_account(caller)}"))
}

data NewTeacher is Json { name: Name }

fn add_teacher(admin: Staff<Text>, edit tx: Tx, new: NewTeacher) -> Created<Added> {
  Created(Added { id: add_account(admin, edit tx, new.name, :teacher) })
}

fn add_account(admin: Staff<Text>, edit tx: Tx, name: Name, role: Role) -> Int {
  row.required(tx.execute_one<Int>("""
    insert into {access.accounts_for_admin(admin)} (name, role) values ({name}, {role})
    returning id
    """))
}

// The account's last token stops working.
fn replace_token(admin: Staff<Text>, edit tx: Tx, id: Int) -> http.Response {
  token = auth.new_token()
  tx.must_change(
    "update {access.accounts_for_admin(admin)} set token_hash = {token.hash} where id = {id}"
  )
  http.json_with_token(201, "token", token)
}
