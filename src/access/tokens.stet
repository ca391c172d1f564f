// Who sent a request, which is known by its token.
part of access

// In order of rank, since the library knows a role by its number.
pub type Role = student | teacher | admin
pub Role is Json
pub Role is Row

// The first migration adds this account.
const admin_id = 1

data TokenOwner is Row { id: Int, role: Role }

// Whoever sent a request. The admin's token is a setting, so it has no hash.
pub type Bearer { pub readonly account_id: Int, pub readonly studio_id: Int, token_hash: [u8; 32]? }

pub fn Bearer.is_admin(self) -> Bool { @account_id == admin_id }

// The library knows a caller by this, so an idempotency key outlasts a token.
fn account_name(bearer: Bearer) -> Text { "{bearer.account_id}" }

pub fn sign_in(request: http.SignInRequest, admin_token: keys.Key) -> auth.SignIn<Bearer> {
  proof = auth.verify_key("ADMIN_TOKEN", request.bearer(), admin_token) catch e {
    return auth.key_unavailable(e)
  }

  if proof is not none {
    admin = Bearer { account_id: admin_id, studio_id: admin_id, token_hash: none }
    return auth.by_proof_lookup_with_id(proof, _ => :found(admin, Int(Role.admin)), account_name)
  }

  // A busy server gives each studio a share of its requests, however many students that has.
  auth.by_hash_with_id(request.bearer(), find_bearer, account_name)
    .limit_by_tenant(bearer => "studio {bearer.studio_id}")
}

fn find_bearer(take hash: [u8; 32]) -> auth.LookupResult<Bearer> {
  owner = Accounts.whole().find_by_token<TokenOwner>("token_hash", hash) else return :unknown
  bearer = Bearer { account_id: owner.id, studio_id: studio_of(owner.id), token_hash: hash }
  :found(bearer, Int(owner.role))
}

// A studio is a teacher and their students, and has the teacher's id.
fn studio_of(id: Int) -> Int {
  db.one<Int>("select teacher_id from {Students.rows()} where id = {id}") else id
}

// Fails with 401 if the token has been ended. A request signs in before its body arrives, and may
// then wait for minutes, so each of its waits ends with this.
pub fn Bearer.require_live_token(self) { @require_live_token_by(query => db.one<Int>(query)) }

// `find` sends the query, which in a transaction has to go through that.
fn Bearer.require_live_token_by(self, find: fn(sql.Statement<Int>) -> Int? fails error.Error) {
  hash = @token_hash else return
  holder = Accounts.whole().any_owner_read<TokenOwner>("id = {@account_id} and token_hash = {hash}")
  if find("select id from {holder}") is none { fail error.new(401, "the token has been ended") }
}
