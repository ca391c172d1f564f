// What the routes have in common.
import error
import json { Json }
import server/http
import server/owned

// In bytes, for every route that takes no score.
pub const max_body = 65_536

// The longest score fits in this, even if it's indented.
pub const max_score_body = 1 << 20

// A person's name, or a title.
pub type Name = Text where 1 <= it.char_count() <= 100

pub data Added is Json { id: Int }

// Reads a list's `after` and `limit` from the query string.
pub type Paging = owned.Wanted<100>

// How many of a thing one owner may keep.
pub table Quota         | most: Int {
  exercises_per_teacher | 10_000
  students_per_teacher  | 200
  copies_per_student    | 200
  routines_per_student  | 1_000
  records_per_student   | 10_000
}

// Fails unless there's room for one more.
pub fn Quota.check_room(self, used: Int) {
  if used >= @most {
    fail error.conflict("the limit of {@most} is reached", code: "quota_reached")
  }
}

// Each handler refuses a bad request itself. So a write that breaks one of the database's
// constraints is our bug, and mustn't be answered with the library's 400 or 409.
pub fn render_error(request: http.Request, failure: error.Error) -> http.Response {
  if failure.cause is :constraint(name) | :foreign_key(name) {
    return http.json_errors(request, error.other("a write broke the constraint {name}"))
  }

  http.json_errors(request, failure)
}
